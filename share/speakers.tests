fn unknown(text: Str) -> List<Text> {
  unknown_in(text, is_held: it => it == "Ms Okafor", marks_speaker: it => it == "Ms van der Berg")
}

test unknown {
  "Ms Okafor: No.\nMs Okafo: Never.\nNot once." => ["Ms Okafo"]
  "Mr Lund: a\nMs okafor: b\nMS OKAFOR: c\nMr Lund: d" => ["Mr Lund", "MS OKAFOR"]
  "  Ms \t Okafor:\u{a0}No.\r\n Mr  Lund:\tYes.\r\n" => ["Mr Lund"]
  "Ms van der Berg: No.\nMr van der Post: No." => ["Ms van der Berg"]
  " # Ferries: Second Reading\n[Members: Hear, hear.] \nI say this: no." => []
  "" => []
}

fn begun(before: Str, wording: Str, after: Str) -> Text {
  begun_in(words.split(before), words.split(wording), words.split(after)).trim()
}

test begun {
  "a", "b\nc\nd", "e\nf"  => "c\nd e"
  "a\n", "b", "c"         => "b c"
  "", "b", "\nc"          => "b"
  "Mr", "Lund: b", "c\nd" => ""
  "a", "b\n", "c"         => ""
  "a\n", "", "c"          => ""
}

test "a page knows a label only on its dates, and doubts nobody while the roll is empty" {
  (first, second) = (Date.of(2027, 3, 1) else never, Date.of(2027, 3, 2) else never)
  roll = [Member { name: "Eva", labels: [membership.Label { text: "the clerk", last: first }] }]
  text = "the clerk: Ayes 3.\nMr Lund: No."
  expect unknown_to(roll, [], text, first) == ["Mr Lund"]
  expect unknown_to(roll, [], text, second) == ["the clerk", "Mr Lund"]
  expect unknown_to([], ["the clerk"], text, first) == []
}
