// This forgives no slips, so that only capitals make a speaker of anything but these two labels.
data StrictRoll {}

StrictRoll is Roll {
  fn has_members(self) -> Bool { true }
  fn is_held(self, label: Str, _day: Date) -> Bool { label == "Ms Okafor" }
  fn marks_speaker(self, typed: Str) -> Bool { typed == "Ms Okafor" or typed == "Ms van der Berg" }
}

fn unknown(text: Str) -> List<Text> {
  unknown_in(text, StrictRoll {}, Date.of(2027, 3, 1) else never)
}

test unknown {
  "Ms Okafor: No.\nMs Okafo: Never.\nNot once." => ["Ms Okafo"]
  "Mr Lund: a\nMs okafor: b\nMS OKAFOR: c\nMr Lund: d" => ["Mr Lund", "MS OKAFOR"]
  "  Ms \t Okafor:\u{a0}No.\r\n Mr  Lund:\tYes.\r\n" => ["Mr Lund"]
  "Ms van der Berg: No.\nMr van der Post: No." => ["Ms van der Berg"]
  " # Ferries: Second Reading\n[Members: Hear, hear.] \nI say this: no." => []
  "" => []
}

fn begun(before: Str, wording: Str, after: Str) -> Text {
  begun_in(words.split(before), words.split(wording), words.split(after)).trim()
}

test begun {
  "a", "b\nc\nd", "e\nf"  => "c\nd e"
  "a\n", "b", "c"         => "b c"
  "", "b", "\nc"          => "b"
  "Mr", "Lund: b", "c\nd" => ""
  "a", "b\n", "c"         => ""
  "a\n", "", "c"          => ""
}

test "a page knows a label only on its dates, and doubts nobody while the roll is empty" {
  (first, second) = (Date.of(2027, 3, 1) else never, Date.of(2027, 3, 2) else never)
  eva = Member { name: "Eva", labels: [membership.Label { text: "the clerk", last: first }] }
  roll = ListedRoll { members: [eva] }
  text = "the clerk: Ayes 3.\nMr Lund: No."
  expect unknown_in(text, roll, first) == ["Mr Lund"]
  expect unknown_in(text, roll, second) == ["the clerk", "Mr Lund"]
  expect unknown_in(text, ListedRoll { members: [], past_labels: ["the clerk"] }, first) == []
}
