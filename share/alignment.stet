// Scores the ways to line up the end of one turn with the start of the next, by Needleman and
// Wunsch's method. That compares every word of one with every word of the other, so it's arranged
// for the processor to do many at once. alignment.tests has the plain way.

// Words that are spelled alike have the same number.
pub type WordNumber = u16

// What a pair of words earns if they match.
pub type Points = u8 where it <= 100

// What a word costs if it's misheard, missed or added.
pub const slip_penalty = 1

// The last `ending` words of one list against the first `opening` words of the other.
pub data Alignment { ending: Size = 0, opening: Size = 0, score: Int = 0 }

// `points` has an item for each word of `later`. A tie goes to the longer, so that a misheard first
// or last word is shown beside the word that it's for.
pub fn best(earlier: [WordNumber], later: [WordNumber], points: [Points]) -> Alignment {
  require points.size == later.size

  claim result.ending <= earlier.size and result.opening <= later.size

  // Skipping the start of `earlier` is free, which finds where the alignment ends.
  forwards = fill_grid(earlier, later, points, skip_refund: slip_penalty)
  (opening, score) = peak(forwards.across, first_score: 0)

  // Going back from there finds where it begins.
  backwards = fill_grid(
    earlier.reversed(),
    later[..opening].reversed(),
    points[..opening].reversed(),
    skip_refund: 0,
  )
  (ending, _) = peak(backwards.down, first_score: -opening * slip_penalty)
  Alignment { ending, opening, score }
}

// The grid has a row for each word of one list and a column for each of the other, and each cell
// has the best score for the words up to there. Only the steps between neighboring cells are kept,
// with `slip_penalty` added so that none is negative. `across` has those along the last row, and
// `down` those in the last column.
data Steps { across: List<u8>, down: List<u8> }

fn fill_grid(
  rows: [WordNumber],
  columns: [WordNumber],
  points: [Points],
  skip_refund: u8,
) -> Steps {
  require points.size == columns.size

  claim result.across.size == columns.size and result.down.size == rows.size

  // A diagonal's cells don't depend on each other. With the rows reversed, they're side by side.
  upwards = rows.reversed()
  var across = List.filled(columns.size, u8(0)), down = List.filled(rows.size, skip_refund)
  for shift in 1 - rows.size..columns.size {
    (row, column) = (max(0, -shift), max(0, shift))
    size = min(rows.size - row, columns.size - column)
    fill_diagonal(
      upwards[row..row + size],
      columns[column..column + size],
      points[column..column + size],
      edit across[column..column + size],
      edit down[row..row + size],
    )
  }

  Steps { across, down: down.reversed() }
}

// Each cell is given the steps that lead from its top left neighbor, and leaves those that lead to
// it.
simd fn fill_diagonal(
  rows: [WordNumber],
  columns: [WordNumber],
  points: [Points],
  edit across: [u8],
  edit down: [u8],
) {
  require columns.size == rows.size, points.size == rows.size
  require across.size == rows.size, down.size == rows.size

  for k in 0..rows.size {
    paired: u8 = if rows[k] == columns[k] { points[k] + 2 * slip_penalty } else { slip_penalty }
    gain = max(paired, max(across[k], down[k]))
    (across[k], down[k]) = (gain - down[k], gain - across[k])
  }
}

// How many of these steps lead to the highest score, and that score.
fn peak(steps: [u8], first_score: Int) -> (Size, Int) {
  claim result.0 <= steps.size

  var score = first_score, taken: Size = 0, highest = first_score
  for i, step in steps {
    score += Int(step) - slip_penalty
    if score >= highest { (taken, highest) = (i + 1, score) }
  }

  (taken, highest)
}

// ## Ruling out long alignments quickly

// No alignment that scores `score` or more covers more words of either list than this, if a match
// earns at most `points`. That's because each word that it doesn't match is a slip.
pub fn longest_to_score(
  earlier: [WordNumber],
  later: [WordNumber],
  points: Points,
  score: Int,
) -> Size {
  var window = max(earlier.size, later.size)
  loop {
    matches = words_in_common(earlier.last_items(window), later.first_items(window))
    narrower = (matches + (matches * points - score) / slip_penalty).clamp(0, window)

    // A narrower window has fewer matches, so it's worth going on while it shrinks by a tenth.
    if narrower * 10 >= window * 9 { return narrower }
    window = narrower
  }
}

// This leaves a u64 one bit for the carry.
const block_size = 63
const whole_block: u64 = (1 << block_size) - 1

// The most words that both lists have in the same order. This is Allison and Dix's method, with a
// bit for each word in a block of `later`.
fn words_in_common(earlier: [WordNumber], later: [WordNumber]) -> Int {
  highest = max(earlier.max() else 0, later.max() else 0)
  var places = List.filled(Int(highest) + 1, u64(0)), carries = List.filled(earlier.size, u64(0))
  var count = 0
  for block in later.chunks(block_size) {
    for at, word in block { places[word] |= 1 << at }
    var unmatched = whole_block
    for i, word in earlier {
      matches = unmatched & places[word]
      sum = unmatched + matches + carries[i]
      carries[i] = sum >> block_size
      unmatched = (sum & whole_block) | (unmatched ^ matches)
    }

    count += block_size - unmatched.count_ones()
    for word in block { places[word] = 0 }
  }

  count
}
