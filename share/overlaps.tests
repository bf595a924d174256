import random

fn sizes(earlier: Str, later: Str) -> (Int, Int) {
  found = likeliest(words.of_turn(earlier), words.of_turn(later))
  (found.ending, found.opening)
}

test "the same words line up, whatever their capitals and punctuation" {
  expect sizes("I beg to move that the Bill", "move that the Bill be read") == (4, 4)
  expect sizes("I beg to move, That the Bill", "Move that the bill be read") == (4, 4)
}

test "a misheard, missed or added word stays inside the overlap" {
  expect sizes(
    "so it cost us fifteen million last year",
    "it cost us fifty million last year alone",
  ) == (7, 7)
  expect sizes("so it cost us very nearly a million pounds", "it cost us a million pounds or so")
    == (8, 6)
  expect sizes("so it cost us a million pounds", "it cost us very nearly a million pounds or so")
    == (6, 8)
}

test "a misheard first or last word is paired with its counterpart" {
  expect sizes("we know fares went up last spring", "fairs went up last spring again") == (5, 5)
  expect sizes("we know fares went up last spring", "fares went up last string again") == (5, 5)
}

test "a chant lines up, though it has a slip and hardly any different words" {
  expect sizes(
    "Members: Hear, hear! Hear, here! Hear, hear!",
    "Hear, hear! Hear, hear! Hear, hear! So",
  ) == (6, 6)
}

test "two stretches of a roll call that don't meet have no overlap" {
  (first, second) = ("Mr A: Aye.\nMr B: Aye.\nMr C: Aye.", "Mr E: Aye.\nMr F: Aye.\nMr G: Aye.")
  expect sizes(first, second) == (0, 0)
}

test "turns with little or nothing in common have no overlap" {
  expect sizes("it is a matter of the", "of the harbour dues") == (0, 0)
  expect sizes(each("", "Order."), each("", "The Ayes have it.")) == (0, 0)
}

test "an overlap is found between long turns" {
  speech = List.filled_by(2_000, n => "w{n}")
  size = each(3, 40, 300)
  expect likeliest(speech[..1_000 + size], speech[1_000..])
    == Overlap { ending: size, opening: size }
}

type Length = Int where 0 <= it <= 500
type Vocabulary = Int where 2 <= it <= 200
type Percent = Int where 0 <= it <= 100

// Both turns have a passage between two uses of one formula, with some of it misheard. Small
// vocabularies, and about two slips in three words, make it a close thing whether that lines up.
test "the quick search for a longer overlap answers as a search of both whole turns would" (
  sizes: (Length, Length, Length),
  vocabulary: Vocabulary,
  misheard: Percent,
  seed: u32,
) {
  set_time_limit(120s)
  var rng = random.new(seed)
  [before, passage, after] = [sizes.0, sizes.1, sizes.2].map(size => {
    List.filled_by(size, _ => "w{rng.below(vocabulary)}")
  }) else never

  heard: List<Word> = passage.flat_map(word => {
    if rng.below(100) < misheard { List.filled(rng.below(3), Text("slip")) } else { [word] }
  })

  formula = words.split("Question put and agreed to.")
  (earlier, later) = (before + formula + passage + formula, formula + heard + formula + after)
  (ours, theirs) = word_numbers(earlier, later)
  whole = closest(ours, theirs, repeat_points: match_points)
  expect may_be_longer(earlier, later, 5) == (max(whole.ending, whole.opening) > 5)
}

// ## Lists, whose lines differ by only a name or a number

type Few = Int where 0 <= it <= 8
type Many = Int where 0 <= it <= 80

// Each line has its own name, between words that every line has.
data Roll { before_name: Few, after_name: Few, has_breaks: Bool }

fn Roll.lines(self, first: Int, count: Int) -> List<Word> {
  List.filled_by(count, i => first + i).flat_map(line => {
    List.filled_by(@before_name, n => "before{n}")
      + ["name{line}"]
      + List.filled_by(@after_name, n => "after{n}")
      + List.filled(if @has_breaks { 1 } else { 0 }, words.paragraph_break)
  })
}

test "the overlap of a list is the lines that both turns have, even with a word misheard" (
  roll: Roll,
  lines_before: Many,
  more_shared: Many,
  lines_after: Many,
  slip: u8?,
) {
  lines_shared = 4 + more_shared
  shared = roll.lines(lines_before, lines_shared)
  earlier = roll.lines(0, lines_before + lines_shared)
  var later = roll.lines(lines_before, lines_shared + lines_after)
  if slip is some(at) and shared.size > 4 { later[Int(at) % shared.size] = "misheard" }
  expect likeliest(earlier, later) == Overlap { ending: shared.size, opening: shared.size }
}
