expect split("") == []
expect split(" Order,\u{a0}order.\t") == ["Order,", "order."]
expect split("Aye.\r\n \r\nNo.") == ["Aye.", "\n", "No."]
expect split("\nAye.\n") == ["\n", "Aye.", "\n"]
expect of_turn("\n\nAye.\nNo.\n") == ["Aye.", "\n", "No."]
expect count("The Ayes\n\nhave it. ") == 4

test "a passage reads back from its text" (choices: List<u8>) {
  passage = split(choices.map(choice => ["aye", "nö.", " ", "\n", "\r\n"][choice % 5]).join(""))
  expect split(to_text(passage)) == passage
}
