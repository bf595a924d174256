// How far a turn has got, as the desk shows it. `tone` is its badge's class.
pub table Stage | label: Str  | tone: Literal {
  awaited       | "Awaited"   | ""
  sent_back     | "Sent back" | "warning"
  filed         | "Filed"     | "hue-1"
  approved      | "Approved"  | "success"
}
