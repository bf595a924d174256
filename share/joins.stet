// Decides whether two neighboring turns can be joined, and where to cut them.
import ./overlaps
import ./overlaps { Overlap }
import ./words { Word }

// Fewer words than this could match by chance.
const least_agreed_words = 5

// How much an editor is shown on each side of an overlap.
const context_words = 12

// `wording` takes the place of the earlier turn's last `replaced` words and the later turn's first
// `skipped` words.
pub data Cut { replaced: Size = 0, wording: List<Word> = [], skipped: Size = 0 }

// Each turn's version of an overlap, with the words that lead into it and out of it.
pub data Excerpt { before: List<Word>, ending: List<Word>, opening: List<Word>, after: List<Word> }

// An editor's wording for an overlap, and what they were shown when they chose it.
pub data Settlement { excerpt: Excerpt, wording: List<Word> }

pub type Dispute = differs | no_overlap | too_short | repeats | outdated | out_of_reach

// A dispute has a reason only if a settlement has lapsed. Otherwise `doubt_about` gives one, which
// takes too long to do for every join on a board.
pub type Join = agreed(Cut) | settled(Cut) | disputed(Dispute?)

pub fn Join.cut(self) -> Cut? {
  claim (result is none) == (self is :disputed(_))

  match self {
    :agreed(cut) | :settled(cut) => cut
    :disputed(_) => none
  }
}

// Returns none if either turn is too short for the overlap.
pub fn excerpt_of(earlier: [Word], later: [Word], overlap: Overlap) -> Excerpt? {
  if overlap.ending > earlier.size or overlap.opening > later.size { return none }
  start = earlier.size - overlap.ending
  Excerpt {
    before: earlier[max(0, start - context_words)..start],
    ending: earlier[start..],
    opening: later[..overlap.opening],
    after: later[overlap.opening..min(later.size, overlap.opening + context_words)],
  }
}

pub fn Settlement.overlap(self) -> Overlap {
  Overlap { ending: @excerpt.ending.size, opening: @excerpt.opening.size }
}

// What two turns read as, once they've been cut and joined.
pub spec fn joined(earlier: [Word], cut: Cut, later: [Word]) -> [Word] {
  earlier[..earlier.size - cut.replaced] + cut.wording + later[cut.skipped..]
}

// A turn as the record will have it, once `settlement` has reworded its start. The next join is
// judged on this, since both overlaps of a short turn may have the same words.
pub fn as_settled(turn: [Word], settlement: Settlement?) -> List<Word> {
  settled = settlement else return turn
  rest = turn.strip_prefix(settled.excerpt.opening) else return turn
  settled.wording + rest
}

// A settlement that no longer fits is never passed over, since the editor may have made it to
// overrule a false match.
pub fn judge(earlier: [Word], later: [Word], settlement: Settlement?) -> Join {
  claim if result.cut() is some(cut) { cut.replaced <= earlier.size and cut.skipped <= later.size }

  // An agreed overlap is in both turns and appears once, between the rest of each.
  claim if result is :agreed(cut) {
    shared = later[..cut.skipped]
    settlement is none
      and shared.count(word => word != "\n") >= 5
      and earlier.ends_with(shared)
      and joined(earlier, cut, later)
        == earlier[..earlier.size - shared.size] + shared + later[shared.size..]
  }

  // Words aren't lost or doubled on a guess, where a speaker has repeated three or more.
  claim if result is :agreed(cut) {
    every size in 3..=later.size { size == cut.skipped or not earlier.ends_with(later[..size]) }
  }

  claim if result is :disputed(why) {
    if settlement is none { why is none } else { why == :outdated }
  }

  // An editor's wording replaces the two passages that they were shown, and nothing else.
  claim if result is :settled(cut) {
    settlement is some(Settlement { excerpt: Excerpt { ending, opening, .. }, wording })
      and earlier.ends_with(ending)
      and later.starts_with(opening)
      and joined(earlier, cut, later)
        == earlier[..earlier.size - ending.size] + wording + later[opening.size..]
  }

  settled = settlement else return compare(earlier, later)
  if excerpt_of(earlier, later, settled.overlap()) != settled.excerpt {
    return :disputed(:outdated)
  }

  :settled(settled.cut())
}

fn compare(earlier: [Word], later: [Word]) -> Join {
  size = overlaps.longest_exact(earlier, later)

  // If the turns also line up on fewer words, or nearly on more, a speaker may have repeated them.
  is_certain = later[..size].count(words.is_spoken) >= least_agreed_words
    and overlaps.longest_exact(earlier, later[..size - 1]) == 0
    and not overlaps.may_be_longer(earlier, later, size)
  if is_certain { :agreed(Cut { skipped: size }) } else { :disputed(none) }
}

// The overlap that an editor will be shown, and what's wrong with it.
pub fn doubt_about(earlier: [Word], later: [Word]) -> (Overlap, Dispute) {
  // Nobody is told that turns don't overlap, if they do exactly.
  claim if result.1 is :no_overlap {
    every size in 3..=later.size { not earlier.ends_with(later[..size]) }
  }

  overlap = overlaps.likeliest(earlier, later)
  (overlap, fault_in(earlier.last_items(overlap.ending), later[..overlap.opening]))
}

fn fault_in(ending: [Word], opening: [Word]) -> Dispute {
  if opening.is_empty() { return :no_overlap }
  if ending != opening { return :differs }
  if opening.count(words.is_spoken) < least_agreed_words { :too_short } else { :repeats }
}

// Reads a wording that was sent as text. That can't have two breaks in a row, as a turn can once
// its start has been reworded, so this puts back any that are before the last `rewordable` words.
pub fn Excerpt.read_wording(self, text: Str, rewordable: Int) -> List<Word> {
  wording = words.split(text)
  fixed = @ending.first_items(max(0, @ending.size - rewordable))
  rest = wording.strip_prefix(words.split(words.to_text(fixed))) else return wording
  fixed + rest
}

// The cut starts where the wording first departs from the earlier turn, whose words before that may
// be public already.
pub fn Settlement.cut(self) -> Cut {
  kept = common_start(@excerpt.ending, @wording)
  Cut {
    replaced: @excerpt.ending.size - kept,
    wording: @wording[kept..],
    skipped: @excerpt.opening.size,
  }
}

pub fn common_start(a: [Word], b: [Word]) -> Size {
  claim result <= min(a.size, b.size) and a[..result] == b[..result]

  var size = 0
  while size < min(a.size, b.size) and a[size] == b[size] { size += 1 }
  size
}
