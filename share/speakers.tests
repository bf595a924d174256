table standing_of(label: Str) -> Standing {
  "Ms Okafor"       => :held
  "Ms van der Berg" => :vacant
  else              => :absent
}

fn unknown(text: Str) -> List<Text> { unknown_in(text, standing_of) }

test unknown {
  "Ms Okafor: No.\nMs Okafo: Never.\nNot once." => ["Ms Okafo"]
  "Mr Lund: a\nMs okafor: b\nMS OKAFOR: c\nMr Lund: d" => ["Mr Lund", "MS OKAFOR"]
  "  Ms \t Okafor:\u{a0}No.\r\n Mr  Lund:\tYes.\r\n" => ["Mr Lund"]
  "Ms van der Berg: No.\nMr van der Post: No." => ["Ms van der Berg"]
  " # Ferries: Second Reading\n[Members: Hear, hear.] \nI say this: no." => []
  "" => []
}
