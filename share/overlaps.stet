// Finds where two turns probably cover the same speech, though their reporters heard it
// differently. This only proposes. joins.stet decides whether they agree.
import unicode
import ./words { Word }

// The last `ending` words of the earlier turn and the first `opening` words of the later one.
pub data Overlap { ending: Size = 0, opening: Size = 0 }

// How far from the join to look, which is about two minutes of speech.
const window = 300

const match_points = 2
const slip_penalty = 1

// Two words in common, such as "of the", are only chance.
const least_score = 3 * match_points

// One way to line the turns up, which begins at word `start` of the earlier turn's window.
data Alignment { score: Int, start: Size }

// Returns an empty overlap if the turns have too little in common.
pub fn likeliest(earlier: [Word], later: [Word]) -> Overlap {
  claim result.ending <= earlier.size and result.opening <= later.size

  ending = earlier[max(0, earlier.size - window)..].map(spelling)
  opening = later[..min(later.size, window)].map(spelling)
  var best = Overlap {}, best_score = least_score
  for used, alignment in align(ending, opening) {
    invariant best.ending <= ending.size and best.opening <= opening.size

    if alignment.score < best_score { continue }
    best = Overlap { ending: ending.size - alignment.start, opening: used }
    best_score = alignment.score
  }

  best
}

// Item n of the result is the best way to line up some end of `ending` with the first n words of
// `opening`. This is Needleman and Wunsch's method, with no charge for skipping the start of
// `ending`.
fn align(ending: [Text], opening: [Text]) -> List<Alignment> {
  claim result.size == opening.size + 1

  var row = List.filled_by(opening.size + 1, n => Alignment { score: -n * slip_penalty, start: 0 })
  for i, ours in ending {
    var diagonal = row[0]
    row[0] = Alignment { score: 0, start: i + 1 }
    for j, theirs in opening {
      paired = diagonal.plus(if ours == theirs { match_points } else { -slip_penalty })
      skipped = better(row[j], row[j + 1]).plus(-slip_penalty)
      diagonal = row[j + 1]
      row[j + 1] = better(paired, skipped)
    }
  }

  row
}

fn Alignment.plus(self, points: Int) -> Alignment { Alignment { ..self, score: @score + points } }

// A tie goes to the longer, so that a misheard first word is shown beside the word that it's for.
fn better(a: Alignment, b: Alignment) -> Alignment {
  if a.score > b.score or (a.score == b.score and a.start <= b.start) { a } else { b }
}

// A word without its capitals and punctuation. One that's all punctuation stays as it is.
fn spelling(word: Word) -> Text {
  letters = unicode.split_where(word, c => not unicode.is_word_char(c)).join("")
  if letters.is_empty() { word } else { unicode.lower(letters) }
}
