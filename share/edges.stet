// Checks the two edges of an overlap. The earlier turn's last words should be where it ends in the
// later turn, and the later turn's first words where it starts in the earlier.
import ./joins
import ./overlaps { Overlap }
import ./words { Word }

const sought_words = 3

// Words that aren't at their edge, and the size that would put them there, on the other turn's side
// of the overlap.
pub data Stray { sought: List<Word>, size: Size }

pub type Edge = start | end

pub fn Edge.stray(self, earlier: [Word], later: [Word], overlap: Overlap) -> Stray? {
  match self {
    :start => stray_start(earlier, later, overlap.ending)
    :end => stray_end(earlier, later, overlap.opening)
  }
}

// The overlap with this edge where the stray words are.
pub fn Edge.moved(self, overlap: Overlap, stray: Stray) -> Overlap {
  match self {
    :start => Overlap { ..overlap, ending: stray.size }
    :end => Overlap { ..overlap, opening: stray.size }
  }
}

// `opening` is how many words of `later` the overlap has. Returns none if the earlier turn's last
// words are where it ends, or are nowhere in `later`.
fn stray_end(earlier: [Word], later: [Word], opening: Size) -> Stray? {
  sought = spelled(earlier).last_items(sought_words)
  if sought.size < sought_words { return none }
  marks_after = earlier[sought[sought_words - 1].at + 1..]

  theirs = spelled(later)
  var sizes = List<Size>()
  for count in sought_words..=theirs.size {
    if theirs[count - sought_words..count].map(it => it.letters) != sought.map(it => it.letters) {
      continue
    }

    end = theirs[count - 1].at + 1
    if end <= opening <= (theirs.get(count)?.at else later.size) { return none }

    // A dash or a heading's mark that both turns have there would otherwise be printed twice.
    sizes.push(end + joins.common_start(marks_after, later[end..]))
  }

  size = try sizes.min_by(it => ((it - opening).abs(), -it))
  Stray { sought: sought.map(it => earlier[it.at]), size }
}

// The same backwards, where `ending` is how many words of `earlier` the overlap has.
fn stray_start(earlier: [Word], later: [Word], ending: Size) -> Stray? {
  stray = try stray_end(later.reversed(), earlier.reversed(), ending)
  Stray { sought: stray.sought.reversed(), size: stray.size }
}

data Spelled { at: Size, letters: Text }

// Leaves out paragraph breaks, and words that are all punctuation.
fn spelled(turn: [Word]) -> List<Spelled> {
  all = List.filled_by(turn.size, at => Spelled { at, letters: overlaps.letters_of(turn[at]) })
  all.filter(it => not it.letters.is_empty())
}
