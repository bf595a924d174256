// Finds a misspelled name in a turn's text.
import unicode

pub type Spelling = Text
  where is_short_line(unicode.trim(it)), "Enter a spelling of up to 100 characters, on one line."

// These are as they were typed, with any spaces at their ends.
pub data Spellings { wrong: Spelling, right: Spelling }
  where unicode.trim(wrong) != unicode.trim(right), "The two spellings are the same."

fn is_short_line(text: Str) -> Bool {
  1 <= text.char_count() <= 100
    and not text.chars.any(c => c is '\n'..='\r' | '\u{85}' | '\u{2028}' | '\u{2029}')
}

// `text` may be too long for a turn.
pub data Mended { text: Text, matches: Size }

pub fn Spellings.mend(self, text: Str) -> Mended {
  kept = around_matches(text, unicode.trim(@wrong))
  Mended { text: kept.join(unicode.trim(@right)), matches: kept.size - 1 }
}

// The text before the first match, between each two, and after the last.
fn around_matches(text: Str, wrong: Str) -> List<Str> {
  var kept = List<Str>(), from = 0
  for start in match_starts(text, wrong) {
    kept.push(text[from..start])
    from = start + wrong.size
  }

  kept.push(text[from..])
  kept
}

fn match_starts(text: Str, wrong: Str) -> List<Size> {
  var starts = List<Size>(), free = 0
  for at in 0..text.size {
    if at >= free and is_match_at(text, wrong, at) {
      starts.push(at)
      free = at + wrong.size
    }
  }

  starts
}

fn is_match_at(text: Str, wrong: Str, at: Size) -> Bool {
  end = at + wrong.size
  text.slice(at, end) == wrong and not carries_word_on(text[end..]) and not ends_in_word(text[..at])
}

// An accent may be typed as a character of its own, which is part of the one before it.
fn is_accent(c: Char) -> Bool { unicode.mark_category(c) is not none }

fn is_letter_or_digit(c: Char) -> Bool { unicode.is_letter(c) or unicode.is_digit(c) }

fn carries_word_on(after: Str) -> Bool {
  var rest = after
  rest.next_char() is some(c) and (is_letter_or_digit(c) or is_accent(c))
}

fn ends_in_word(before: Str) -> Bool {
  var rest = before
  while rest.next_back() is some(c) {
    if not is_accent(c) { return is_letter_or_digit(c) }
  }

  false
}
