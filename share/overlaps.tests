fn sizes(earlier: Str, later: Str) -> (Int, Int) {
  found = likeliest(words.of_turn(earlier), words.of_turn(later))
  (found.ending, found.opening)
}

test "the same words line up, whatever their capitals and punctuation" {
  expect sizes("I beg to move that the Bill", "move that the Bill be read") == (4, 4)
  expect sizes("I beg to move, That the Bill", "Move that the bill be read") == (4, 4)
}

test "a misheard, missed or added word stays inside the overlap" {
  expect sizes(
    "so it cost us fifteen million last year",
    "it cost us fifty million last year alone",
  ) == (7, 7)
  expect sizes("so it cost us very nearly a million pounds", "it cost us a million pounds or so")
    == (8, 6)
  expect sizes("so it cost us a million pounds", "it cost us very nearly a million pounds or so")
    == (6, 8)
}

test "a misheard first or last word is paired with its counterpart" {
  expect sizes("we know fares went up last spring", "fairs went up last spring again") == (5, 5)
  expect sizes("we know fares went up last spring", "fares went up last string again") == (5, 5)
}

test "turns with little or nothing in common have no overlap" {
  expect sizes("it is a matter of the", "of the harbour dues") == (0, 0)
  expect sizes(each("", "Order."), each("", "The Ayes have it.")) == (0, 0)
}

test "an overlap is found between long turns" {
  speech = List.filled_by(2_000, n => "w{n}")
  size = each(3, 40, 300)
  expect likeliest(speech[..1_000 + size], speech[1_000..])
    == Overlap { ending: size, opening: size }
}
