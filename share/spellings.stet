// Finds a misspelled name in a turn's text, and replaces it.
import unicode

pub type Spelling = Text
  where is_short_line(unicode.trim(it)), "Enter a spelling of up to 100 characters, on one line."

// These are as they were typed, with any spaces at their ends.
pub data Spellings { wrong: Spelling, right: Spelling }
  where unicode.trim(wrong) != unicode.trim(right), "The two spellings are the same."

fn is_short_line(text: Str) -> Bool {
  1 <= text.char_count() <= 100
    and not text.chars.any(c => c is '\n'..='\r' | '\u{85}' | '\u{2028}' | '\u{2029}')
}

// `text` may be too long for a turn.
pub data Replaced { text: Text, matches: Size }

pub fn Spellings.replace_in(self, text: Str) -> Replaced {
  spec wrong = unicode.trim(@wrong)
  spec right = unicode.trim(@right)

  // The two texts are the same pieces, with one spelling or the other in each gap that's counted.
  spec pieces = around_matches(text, wrong, right)
  claim text == pieces.join(wrong)
  claim result.text == pieces.join(right) and result.matches == pieces.size - 1
  claim if result.matches == 0 { result.text == text }

  replace_matches(text, unicode.trim(@wrong), unicode.trim(@right))
}

fn replace_matches(text: Str, wrong: Str, right: Str) -> Replaced {
  kept = around_matches(text, wrong, right)
  Replaced { text: kept.join(right), matches: kept.size - 1 }
}

// The text before the first match, between each two, and after the last.
fn around_matches(text: Str, wrong: Str, right: Str) -> List<Str> {
  spec starts = match_starts(text, wrong, right)
  claim result.size == starts.size + 1 and result.join(wrong) == text
  claim every i, start in starts {
    result[i].size == start - if i == 0 { 0 } else { starts[i - 1] + wrong.size }
  }

  var kept = List<Str>(), from = 0
  for start in match_starts(text, wrong, right) {
    kept.push(text[from..start])
    from = start + wrong.size
  }

  kept.push(text[from..])
  kept
}

fn match_starts(text: Str, wrong: Str, right: Str) -> List<Size> {
  claim every start in result { stands_at(text, wrong, start) }
  claim every i in 1..result.size { result[i - 1] + wrong.size <= result[i] }

  // No match lies wholly inside a name that's already right.
  claim every start in result { not is_inside(text, right, start, start + wrong.size) }

  // A match is passed over only if it overlaps one to its left.
  claim every at in 0..text.size {
    if is_match_at(text, wrong, right, at) {
      any start in result { start == at or start < at < start + wrong.size }
    }
  }

  var starts = List<Size>(), free = 0, last_right: Size? = none
  for at in 0..text.size {
    invariant free == if starts.last() is some(last) { last + wrong.size } else { 0 }
    invariant if last_right is some(from) { from < at and stands_at(text, right, from) }
    invariant every seen in 0..at {
      if stands_at(text, right, seen) { last_right is some(from) and seen <= from }
    }

    invariant every start in starts { start < at and is_match_at(text, wrong, right, start) }
    invariant every i in 1..starts.size { starts[i - 1] + wrong.size <= starts[i] }
    invariant every seen in 0..at {
      if is_match_at(text, wrong, right, seen) {
        any start in starts { start == seen or start < seen < start + wrong.size }
      }
    }

    if stands_at(text, right, at) { last_right = at }
    is_right = last_right is some(from) and at + wrong.size <= from + right.size
    if at >= free and not is_right and stands_at(text, wrong, at) {
      starts.push(at)
      free = at + wrong.size
    }
  }

  starts
}

spec fn is_match_at(text: Str, wrong: Str, right: Str, at: Size) -> Bool {
  stands_at(text, wrong, at) and not is_inside(text, right, at, at + wrong.size)
}

// Whether `name` stands as whole words around these bytes.
spec fn is_inside(text: Str, name: Str, start: Size, end: Int) -> Bool {
  any at in 0..=start { stands_at(text, name, at) and end <= at + name.size }
}

// Whether `name` is there as whole words.
fn stands_at(text: Str, name: Str, at: Size) -> Bool {
  end = at + name.size
  text.slice(at, end) == name and not carries_word_on(text[end..]) and not ends_in_word(text[..at])
}

// An accent may be typed as a character of its own, which is part of the one before it.
fn is_accent(c: Char) -> Bool { unicode.mark_category(c) is not none }

fn is_letter_or_digit(c: Char) -> Bool { unicode.is_letter(c) or unicode.is_digit(c) }

fn carries_word_on(after: Str) -> Bool {
  var rest = after
  rest.next_char() is some(c) and (is_letter_or_digit(c) or is_accent(c))
}

fn ends_in_word(before: Str) -> Bool {
  var rest = before
  while rest.next_back() is some(c) {
    if not is_accent(c) { return is_letter_or_digit(c) }
  }

  false
}
