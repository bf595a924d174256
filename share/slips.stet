// Tells whether what was typed is a label, apart from capitals and at most one slip. A slip is a
// character that's added, dropped or changed.
import unicode

pub fn is_like(typed: Str, label: Str) -> Bool {
  var a = typed, b = label
  while not a.is_empty() or not b.is_empty() {
    (with_a, with_b) = (a, b)
    if a.next_char().map(unicode.fold_char) == b.next_char().map(unicode.fold_char) { continue }

    // This character was changed, dropped or added, so all that follows has to be the same.
    return unicode.equals_no_case(a, b)
      or unicode.equals_no_case(with_a, b)
      or unicode.equals_no_case(a, with_b)
  }

  true
}

// A label's length, and its first or second half. A slip can spoil only one half, so an index of
// these finds the few labels that are worth comparing.
pub type Half = (Int, Text)

pub fn halves_of(label: Str) -> List<Half> {
  characters = folded(label)
  halves_at(characters, characters.size)
}

// Any label that `typed` is like has one of these.
pub fn halves_to_seek(typed: Str) -> List<Half> {
  characters = folded(typed)
  [0, 1, -1].flat_map(change => halves_at(characters, max(0, characters.size + change)))
}

fn halves_at(characters: [Char], size: Size) -> List<Half> {
  ends = [characters.first_items(size / 2), characters.last_items(size - size / 2)]
  ends.map(half => (size, Text.from_chars(half)))
}

fn folded(text: Str) -> List<Char> { text.chars.map(unicode.fold_char) }
