// How a paragraph is set, going by how its reporter typed it.
import unicode

pub type Styled =
  | heading(Text)
  | event(Text)
  | speech(speaker: Text, said: Text)
  | continuation(Text)

const longest_title = 16

const words_in_titles: [Str] = [
  "and", "de", "for", "hon.", "in", "of", "the", "to", "van", "von", "&",
]

pub fn style(paragraph: Str) -> Styled {
  if paragraph.strip_prefix("# ") is some(title) { return :heading(title) }
  if paragraph.starts_with("[") and paragraph.find(']') == paragraph.size - 1 {
    return :event(paragraph)
  }

  if paragraph.cut_text(": ") is (speaker, some(said)) and is_speaker(speaker) {
    return :speech(speaker, said)
  }

  :continuation(paragraph)
}

// A name or an office is in capitals, which tells it from the start of a sentence with a colon in
// it.
fn is_speaker(text: Str) -> Bool {
  parts = unicode.words(text)
  parts.size <= longest_title
    and parts.first() is some(first)
    and is_capitalized(first)
    and parts.all(part => is_capitalized(part) or words_in_titles.has(part))
}

fn is_capitalized(word: Str) -> Bool { word.chars.any(unicode.is_upper) }
