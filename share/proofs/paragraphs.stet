// Text that is cut at a break has the paragraphs of its two parts.
part of loose_ends

proof fn one_paragraph(line: [Word]) {
  require not line.has("\n")
  claim paragraphs_in(line) == if line.is_empty() { [] } else { [line] }
}

proof fn lines_add_up(first: [Word], second: [Word]) {
  claim (first + ["\n"] + second).split_where(word => word == "\n")
    == first.split_where(word => word == "\n") + second.split_where(word => word == "\n")

  whole = first + ["\n"] + second
  if first.find_where(word => word == "\n") is some(at) {
    find_at(whole, word => word == "\n", at)
    prove whole[at + 1..] == first[at + 1..] + ["\n"] + second
    lines_add_up(first[at + 1..], second)
  } else {
    find_at(whole, word => word == "\n", first.size)
    prove whole[first.size + 1..] == second
  }
}

proof fn breaks_at(first: [Word], second: [Word]) {
  claim paragraphs_in(first + ["\n"] + second) == paragraphs_in(first) + paragraphs_in(second)

  lines_add_up(first, second)
}

proof fn parts_at(first: [Word], second: [Word]) {
  require first.is_empty() or second.first() == "\n"
  claim paragraphs_in(first + second) == paragraphs_in(first) + paragraphs_in(second)

  one_paragraph([])
  if not first.is_empty() {
    prove first + second == first + ["\n"] + second[1..]
    prove second == second[..0] + ["\n"] + second[1..]
    breaks_at(first, second[1..])
    breaks_at(second[..0], second[1..])
  }
}
