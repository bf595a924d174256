fn end_for(earlier: Str, later: Str, opening: Size) -> Size? {
  stray_end(words.of_turn(earlier), words.of_turn(later), opening)?.size
}

test end_for {
  "x a b c", "a b c y a b c", 3      => none
  "x a b c", "a b c y a b c", 0      => 3
  "x a b c", "a b c y a b c", 4      => 3
  "x a b c", "a b c y a b c", 5      => 7
  "x a b c", "y b c a b", 3          => none
  "b c", "b c y", 3                  => none
  "", "", 0                          => none
  "x A,\nb — c.", "y “a B\nc!” z", 1 => 5
  "x a b c", "a b c —\nz a b c", 5   => none
  "x a b c —", "y a b c —\nz", 1     => 5
  "x a b c", "y a b c —\nz", 1       => 4
}

fn start_for(earlier: Str, later: Str, ending: Size) -> Size? {
  stray_start(words.of_turn(earlier), words.of_turn(later), ending)?.size
}

test start_for {
  "a b c y a b c", "a b c x", 3   => none
  "a b c y a b c", "a b c x", 4   => 3
  "a b c y a b c", "a b c x", 5   => 7
  "c b a y", "a b c x", 0         => none
  "z\n# a b\nc y", "# A b c x", 1 => 6
}

// So few words make repeats and ties common.
table Token | word: Str | heard: Str {
  aye       | "aye"     | "aye"
  loud_aye  | "Aye!"    | "aye"
  no        | "no,"     | "no"
  gap       | "\n"      | ""
}

fn heard(tokens: [Token]) -> List<Text> { tokens.filter(it => it != :gap).map(it => it.heard) }

// Tries each size, going outwards from the one that's marked, and the larger first. `inwards` runs
// from the turn's own edge.
fn plainly_moved(marked: Size, inwards: [Token], fits: fn(Size) -> Bool) -> Size? {
  if fits(marked) { return none }
  for distance in 1..=inwards.size {
    for size in [marked + distance, marked - distance] {
      if 1 <= size <= inwards.size and inwards[size - 1] != :gap and fits(size) { return size }
    }
  }

  none
}

test "both edges agree with a plain reading of the rule" (middle: [Token; 3], other: List<Token>) {
  own = [Token.no, middle[0], middle[1], middle[2], Token.aye]
  (ours, theirs) = (own.map(it => Text(it.word)), other.map(it => Text(it.word)))
  (first, last) = (heard(own).first_items(3), heard(own).last_items(3))
  for size in 0..=other.size {
    expect stray_end(ours, theirs, size)?.size
      == plainly_moved(size, other, n => last.size == 3 and heard(other[..n]).ends_with(last))
    expect stray_start(theirs, ours, size)?.size == plainly_moved(size, other.reversed(), n => {
      first.size == 3 and heard(other.last_items(n)).starts_with(first)
    })
  }
}
