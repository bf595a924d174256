// How a paragraph is set, going by how its reporter typed it.
import unicode
import ./membership

pub type Styled =
  | heading(Text)
  | event(Text)
  | speech(speaker: Text, said: Text)
  | continuation(Text)

const longest_title = 16

const words_in_titles: [Str] = [
  "and", "de", "for", "hon.", "in", "of", "the", "to", "van", "von", "&",
]

// `has_label` says that what `label_of` gives is a speaker, as the roll may have made it.
pub fn style(paragraph: Str, has_label: Bool = false) -> Styled {
  if paragraph.strip_prefix("# ") is some(title) { return :heading(title) }
  if is_event(paragraph) { return :event(paragraph) }
  if has_label and paragraph.cut(':') is (label, some(rest)) {
    return :speech(label, rest.strip_prefix(" ") else rest)
  }

  if paragraph.cut_text(": ") is (speaker, some(said)) and is_speaker(speaker) {
    return :speech(speaker, said)
  }

  :continuation(paragraph)
}

pub fn is_heading(paragraph: Str) -> Bool { paragraph.starts_with("# ") }

fn is_event(paragraph: Str) -> Bool {
  paragraph.starts_with("[") and paragraph.find(']') == paragraph.size - 1
}

pub fn is_spoken(paragraph: Str) -> Bool { not is_heading(paragraph) and not is_event(paragraph) }

// What's typed before a paragraph's first colon, if that could be a label on the roll, or one
// with a character added.
pub fn label_of(paragraph: Str) -> Str? {
  if not is_spoken(paragraph) { return none }
  (label, some(_)) = paragraph.cut(':') else return none
  if label.char_count() <= membership.longest_label + 1 { label } else { none }
}

// Whether what's before the first colon is a speaker. `marks_speaker` searches the roll, so it's
// asked only if the capitals leave a doubt.
pub fn begins_with_speaker(paragraph: Str, marks_speaker: fn(Str) -> Bool) -> Bool {
  label = label_of(paragraph) else return false
  (paragraph[label.size..].starts_with(": ") and is_speaker(label)) or marks_speaker(label)
}

// A name or an office is in capitals, which tells it from the start of a sentence with a colon in
// it.
fn is_speaker(text: Str) -> Bool {
  parts = unicode.words(text)
  parts.size <= longest_title
    and parts.first() is some(first)
    and is_capitalized(first)
    and parts.all(part => is_capitalized(part) or words_in_titles.has(part))
}

fn is_capitalized(word: Str) -> Bool { word.chars.any(unicode.is_upper) }
