// Finds where two turns probably cover the same speech, though their reporters heard it
// differently. This only proposes. joins.stet decides whether they agree.
import fnv
import unicode
import ./loose_ends
import ./words { Word }

// The last `ending` words of the earlier turn and the first `opening` words of the later one.
pub data Overlap { ending: Size = 0, opening: Size = 0 }

// How far from the join to look for differences. Words before that may be public already.
const window = loose_ends.reach

const match_points = 2
const slip_penalty = 1

// Two words in common, such as "of the", are only chance.
const least_words = 3

// A word of the later turn, and what an alignment earns by matching it.
data Clue { spelling: Text, points: Int }

// One way to line the turns up, which begins at word `start` of the earlier turn's window.
data Alignment { score: Int, start: Size, slips: Int = 0 }

data NearMatch { overlap: Overlap = Overlap {}, slips: Int = 0 }

// Returns an empty overlap if the turns have too little in common.
pub fn likeliest(earlier: [Word], later: [Word]) -> Overlap {
  claim result.ending <= earlier.size and result.opening <= later.size

  // Three or more words that end one turn and begin the next are never left outside the overlap,
  // where they'd be printed twice.
  claim every size in 3..=later.size {
    if earlier.ends_with(later[..size]) { size <= min(result.ending, result.opening) }
  }

  // If the two versions differ, the earlier one is among the words that the record holds back.
  claim result.ending <= loose_ends.reach
    or earlier[earlier.size - result.ending..] == later[..result.opening]

  var near = closest(earlier, later, repeat_points: match_points)

  // Any two stretches of a roll call line up on "Mr" and "Aye", with a slip for each name, and the
  // longer the better. Counting each word only once leaves it to the names.
  if near.slips > 1 { near = closest(earlier, later, repeat_points: 0) }

  size = longest_exact(earlier, later)
  if size > min(near.overlap.ending, near.overlap.opening) {
    return Overlap { ending: size, opening: size }
  }

  near.overlap
}

// Whether the turns line up better on more than `size` words, with repeated words counted in full.
pub fn may_be_longer(earlier: [Word], later: [Word], size: Size) -> Bool {
  near = closest(earlier, later, repeat_points: match_points).overlap
  max(near.ending, near.opening) > size
}

// The most words that end one turn and begin the next, or 0 if they could be chance.
pub fn longest_exact(earlier: [Word], later: [Word]) -> Size {
  claim result <= later.size and earlier.ends_with(later[..result])
  claim every size in least_words..=later.size {
    if earlier.ends_with(later[..size]) { size <= result }
  }

  // Turns that repeat one word nearly match at every size, and numbers are quicker to compare.
  (ending, opening) = (earlier.map(fingerprint), later.map(fingerprint))
  for size in reverse least_words..=later.size {
    if ending.ends_with(opening[..size]) and earlier.ends_with(later[..size]) { return size }
  }

  0
}

fn fingerprint(word: Word) -> u64 { fnv.hash_64(word) }

// `repeat_points` is what a match earns if the later turn has had that word before.
fn closest(earlier: [Word], later: [Word], repeat_points: Int) -> NearMatch {
  claim result.overlap.ending <= min(earlier.size, window) and result.overlap.opening <= later.size

  ending = earlier[max(0, earlier.size - window)..].map(spelling)
  opening = clues(later[..min(later.size, window)], repeat_points)
  var best = NearMatch {}, best_score = least_words * match_points
  for used, alignment in align(ending, opening) {
    invariant best.overlap.ending <= ending.size and best.overlap.opening <= opening.size

    if alignment.score < best_score { continue }
    overlap = Overlap { ending: ending.size - alignment.start, opening: used }
    best = NearMatch { overlap, slips: alignment.slips }
    best_score = alignment.score
  }

  best
}

fn clues(opening: [Word], repeat_points: Int) -> List<Clue> {
  claim result.size == opening.size

  var seen = Set<Text>()
  opening.map(word => {
    spelled = spelling(word)
    points = if seen.has(spelled) { repeat_points } else { match_points }
    seen.add(spelled)
    Clue { spelling: spelled, points }
  })
}

// Item n of the result is the best way to line up some end of `ending` with the first n words of
// `opening`. This is Needleman and Wunsch's method, with no charge for skipping the start of
// `ending`.
fn align(ending: [Text], opening: [Clue]) -> List<Alignment> {
  claim result.size == opening.size + 1

  var row = List.filled_by(opening.size + 1, n => Alignment {
    score: -n * slip_penalty,
    start: 0,
    slips: n,
  })

  for i, ours in ending {
    var diagonal = row[0]
    row[0] = Alignment { score: 0, start: i + 1 }
    for j, theirs in opening {
      paired = if ours == theirs.spelling {
        diagonal.plus(theirs.points)
      } else {
        diagonal.slipped()
      }

      skipped = better(row[j], row[j + 1]).slipped()
      diagonal = row[j + 1]
      row[j + 1] = better(paired, skipped)
    }
  }

  row
}

fn Alignment.plus(self, points: Int) -> Alignment { Alignment { ..self, score: @score + points } }

fn Alignment.slipped(self) -> Alignment {
  Alignment { ..self, score: @score - slip_penalty, slips: @slips + 1 }
}

// A tie goes to the longer, so that a misheard first word is shown beside the word that it's for.
fn better(a: Alignment, b: Alignment) -> Alignment {
  if a.score > b.score or (a.score == b.score and a.start <= b.start) { a } else { b }
}

// A word without its capitals and punctuation. One that's all punctuation stays as it is.
fn spelling(word: Word) -> Text {
  letters = unicode.split_where(word, c => not unicode.is_word_char(c)).join("")
  if letters.is_empty() { word } else { unicode.lower(letters) }
}
