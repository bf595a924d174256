import ./words

test "each difference is decided by itself" {
  stretches = compare(
    words.split("the pier cost very nearly a million"),
    words.split("the peer cost a million"),
    rewordable: 300,
  )
  expect stretches.map(it => it.difference else 0) == [0, 1, 0, 2, 0]

  var choices = Map<Int, Side>()
  choices[1] = :earlier
  expect wording(stretches, choices) is none
  choices[2] = :later
  expect wording(stretches, choices) == words.split("the pier cost a million")
}

test "taking every reading from one side gives that side's words" (
  a: List<u8>,
  b: List<u8>,
  side: Side,
) {
  (earlier, later) = (a.map(n => "w{n % 4}"), b.map(n => "w{n % 4}"))
  stretches = compare(earlier, later, rewordable: earlier.size)
  choices = Map.of(stretches.filter_map(it => it.difference), number => (number, side))
  expect wording(stretches, choices) == if side is :earlier { earlier } else { later }
}

test "no choice changes a word that can't be reworded" (
  a: List<u8>,
  b: List<u8>,
  sides: List<Side>,
  reach: u8,
) {
  (earlier, later) = (a.map(n => "w{n % 4}"), b.map(n => "w{n % 4}"))
  rewordable = Int(reach) % (earlier.size + 1)
  stretches = compare(earlier, later, rewordable)
  choices =
    Map.of(stretches.filter_map(it => it.difference), n => (n, sides.get(n) else Side.later))
  expect wording(stretches, choices) is some(chosen)
    and chosen.starts_with(earlier[..earlier.size - rewordable])
}
