expect split("") == []
expect split(" Order,\u{a0}order.\t") == ["Order,", "order."]
expect split("Aye.\r\n \r\nNo.") == ["Aye.", "\n", "No."]
expect split("\nAye.\n") == ["\n", "Aye.", "\n"]
expect of_turn("\n\nAye.\nNo.\n") == ["Aye.", "\n", "No."]
expect count("The Ayes\n\nhave it. ") == 4

test "a passage reads back from its text" (choices: List<u8>) {
  passage = split(choices.map(choice => ["aye", "nö.", " ", "\n", "\r\n"][choice % 5]).join(""))
  expect split(to_text(passage)) == passage
}

// These are the characters that trimming, splitting and counting might disagree about.
const odd_characters: [Str] = [
  "a",
  " ",
  "\n",
  "\r",
  "\t",
  "\u{b}",
  "\u{85}",
  "\u{a0}",
  "\u{200b}",
  "\u{2028}",
  "\u{3000}",
  "\u{feff}",
]

test "a turn keeps all that's printed, and its words read back from a paragraph" (
  start: Text,
  choices: List<u8>,
) {
  text = start + choices.map(choice => odd_characters[choice % odd_characters.size]).join("")
  turn = of_turn(text)
  spoken = turn.filter(is_spoken)
  var printed = ""
  for c in text.chars {
    if not c.is_space() and c != '\u{feff}' { printed.push_char(c) }
  }

  expect spoken.join("") == printed and spoken.size == count(text)
  expect split(spoken.join(" ")) == spoken
  expect turn.first() != "\n" and turn.last() != "\n"
}
