fn march(day: Int) -> Date { Date.of(2027, 3, day) else panic("it's in March") }

// Day 0 stands for no date.
fn speaker(first: Int, last: Int) -> Label {
  Label { text: "The Speaker", first: Date.of(2027, 3, first), last: Date.of(2027, 3, last) }
}

expect [1, 2, 3, 4].filter(it => speaker(2, 3).covers(march(it))) == [2, 3]

test "two labels clash just if they share a date" {
  spans = [(0, 0), (0, 2), (0, 3), (2, 0), (3, 0), (2, 2), (2, 3), (3, 4)]
  for (first, last) in spans {
    for (other_first, other_last) in spans {
      (one, other) = (speaker(first, last), speaker(other_first, other_last))
      shares_day = [1, 2, 3, 4, 5].any(it => one.covers(march(it)) and other.covers(march(it)))
      expect one.clashes_with(other) == shares_day
      expect not one.clashes_with(Label { ..other, text: "The speaker" })
    }
  }
}

test "a name, a seat and a label have up to 100 characters, and a label has no colon" {
  (longest, too_long) = ("é".repeat(100), "é".repeat(101))
  expect MemberName.of(longest) is not none and MemberName.of(too_long) is none
  expect Seat.of(longest) is not none and Seat.of(too_long) is none
  expect LabelText.of(longest) is not none and LabelText.of(too_long) is none
  expect LabelText.of(each("", " \u{a0}", "Mr Lind:")) is none
}

expect Member { name: " Per  Lind", seat: " ", labels: [Label { text: "Mr\u{a0}Lind\n" }] }.tidied()
  == Member { name: "Per Lind", labels: [Label { text: "Mr Lind" }] }

test "tidying a member twice changes nothing more" (member: Member) {
  expect member.tidied().tidied() == member.tidied()
}

expect from_line(" Eva  van der Berg;Polder ; Ms van der Berg\r") == Member {
  name: "Eva van der Berg",
  seat: "Polder",
  labels: [Label { text: "Ms van der Berg" }],
}

expect from_line("Joy Reyes; ; Ms Reyes")
  == Member { name: "Joy Reyes", labels: [Label { text: "Ms Reyes" }] }

test "a line needs just three parts, each of which fits" {
  long = "x".repeat(101)
  lines: List<Text> = [
    "a; b",
    "a; b; c; d",
    "; b; c",
    "a; b; ",
    "a; b; c:",
    "{long}; b; c",
    "a; {long}; c",
    "a; b; {long}",
  ]
  for line in lines { expect from_line(line) is none }
}
