// Finds where two turns probably cover the same speech, though their reporters heard it
// differently. This only proposes. joins.stet decides whether they agree.
import fnv
import unicode
import ./alignment
import ./alignment { Alignment, Points, slip_penalty, WordNumber }
import ./words { Word }

// The last `ending` words of the earlier turn and the first `opening` words of the later one.
pub data Overlap { ending: Size = 0, opening: Size = 0 }

const match_points = 2

// Two words in common, such as "of the", are only chance.
const least_words = 3

// This many words are enough to recognize a list, such as a roll call.
const sample_words = 300

// Returns an empty overlap if the turns have too little in common.
pub fn likeliest(earlier: [Word], later: [Word]) -> Overlap {
  claim result.ending <= earlier.size and result.opening <= later.size

  // Three or more words that end one turn and begin the next are never left outside the overlap,
  // where they'd be printed twice.
  claim every size in 3..=later.size {
    if earlier.ends_with(later[..size]) { size <= min(result.ending, result.opening) }
  }

  (ours, theirs) = word_numbers(earlier, later)
  var near = closest(ours, theirs, repeat_points: match_points)

  // Any two stretches of a roll call line up on "Mr" and "Aye", with a slip for each name, and the
  // longer the better. Counting each word only once leaves it to the names.
  if has_several_slips(near) and not starts_alike(ours.last_items(near.ending), theirs) {
    near = closest(ours, theirs, repeat_points: 0)
  }

  size = longest_exact(earlier, later)
  if size > min(near.ending, near.opening) { return Overlap { ending: size, opening: size } }
  Overlap { ending: near.ending, opening: near.opening }
}

// Whether turns that match exactly on `size` words line up as well on more, with repeated words
// counted in full. A board asks this of each join, so it looks no further than it has to.
pub fn may_be_longer(earlier: [Word], later: [Word], size: Size) -> Bool {
  (ours, theirs) = word_numbers(earlier, later)
  furthest = alignment.longest_to_score(ours, theirs, match_points, score: size * match_points)
  is_longer_within(ours, theirs, size, window: min(furthest, sample_words))
    or (furthest > sample_words and is_longer_within(ours, theirs, size, window: furthest))
}

fn is_longer_within(earlier: [WordNumber], later: [WordNumber], size: Size, window: Size) -> Bool {
  if window <= size { return false }
  near = closest(earlier.last_items(window), later.first_items(window), repeat_points: match_points)
  max(near.ending, near.opening) > size
}

// The most words that end one turn and begin the next, or 0 if they could be chance.
pub fn longest_exact(earlier: [Word], later: [Word]) -> Size {
  claim result <= later.size and earlier.ends_with(later[..result])
  claim every size in least_words..=later.size {
    if earlier.ends_with(later[..size]) { size <= result }
  }

  // Turns that repeat one word nearly match at every size, and numbers are quicker to compare.
  (ending, opening) = (earlier.map(fingerprint), later.map(fingerprint))
  for size in reverse least_words..=later.size {
    if ending.ends_with(opening[..size]) and earlier.ends_with(later[..size]) { return size }
  }

  0
}

fn fingerprint(word: Word) -> u64 { fnv.hash_64(word) }

// `repeat_points` is what a match earns if the later turn has had that word before.
fn closest(earlier: [WordNumber], later: [WordNumber], repeat_points: Points) -> Alignment {
  claim result.ending <= earlier.size and result.opening <= later.size

  var seen = Set<WordNumber>()
  points = later.map(word => Points(if seen.add(word) { match_points } else { repeat_points }))
  near = alignment.best(earlier, later, points)
  if near.score < least_words * match_points { Alignment {} } else { near }
}

// This is for an alignment in which every match earned its full points.
fn has_several_slips(near: Alignment) -> Bool {
  near.score < (max(near.ending, near.opening) - 1) * match_points - slip_penalty
}

// Whether the start of a long overlap lines up with each word counted only once. The whole of it
// might not, since the longer it goes on, the fewer of its words are new.
fn starts_alike(ending: [WordNumber], later: [WordNumber]) -> Bool {
  ending.size > sample_words
    and closest(ending[..sample_words], later, repeat_points: 0).ending == sample_words
}

// Numbers the later turn's different words from 1, and gives 0 to any that only the earlier turn
// has. A turn of 20,000 characters can't use up the numbers.
fn word_numbers(earlier: [Word], later: [Word]) -> (List<WordNumber>, List<WordNumber>) {
  claim result.0.size == earlier.size and result.1.size == later.size

  var numbers = Map<Text, WordNumber>()
  theirs = later.map(word => numbers.get_or_insert(as_compared(word), WordNumber(numbers.size + 1)))
  (earlier.map(word => numbers.get(as_compared(word)) else 0), theirs)
}

// A word that's all punctuation stays as it is.
fn as_compared(word: Word) -> Text {
  letters = letters_of(word)
  if letters.is_empty() { word } else { letters }
}

// A word without its capitals and punctuation.
pub fn letters_of(word: Word) -> Text {
  unicode.lower(unicode.split_where(word, c => not unicode.is_word_char(c)).join(""))
}
