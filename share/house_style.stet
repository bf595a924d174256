// How a paragraph is set, going by how its reporter typed it.
import unicode
import ./membership

pub type Styled =
  | heading(Text)
  | event(Text)
  | speech(speaker: Text, said: Text)
  | continuation(Text)

const longest_title = 16

const words_in_titles: [Str] = [
  "and", "de", "for", "hon.", "in", "of", "the", "to", "van", "von", "&",
]

// `marks_speaker` is the roll's say in who speaks, as `speaker_of` describes.
pub fn style(paragraph: Str, marks_speaker: fn(Str) -> Bool) -> Styled {
  if title_of(paragraph) is some(title) { return :heading(title) }
  if is_event(paragraph) { return :event(paragraph) }
  speaker = speaker_of(paragraph, marks_speaker) else return :continuation(paragraph)
  after_colon = paragraph[speaker.size + 1..]
  :speech(speaker, after_colon.strip_prefix(" ") else after_colon)
}

pub fn title_of(paragraph: Str) -> Str? { paragraph.strip_prefix("# ") }

pub fn is_heading(paragraph: Str) -> Bool { paragraph.starts_with("# ") }

fn is_event(paragraph: Str) -> Bool {
  paragraph.starts_with("[") and paragraph.find(']') == paragraph.size - 1
}

pub fn is_spoken(paragraph: Str) -> Bool { not is_heading(paragraph) and not is_event(paragraph) }

// ## Who speaks

// A speaker is known in one of two ways, and the first wins where they differ.
// - By the roll: `marks_speaker` says that what's before the first colon is like a label that
//   someone has or had. It needs no capitals, and no space after the colon.
// - By its capitals: what's before the first colon and space looks like a name. Unlike a label,
//   that can be of any length, and can have a colon in it, as "Dr Roy:Ms Reyes" does.
pub fn speaker_of(paragraph: Str, marks_speaker: fn(Str) -> Bool) -> Str? {
  if not is_spoken(paragraph) { return none }
  (_, some(after_colon)) = paragraph.cut(':') else return none

  // With a space there, the two can't give different speakers, so the quicker one goes first.
  if after_colon.starts_with(" ") {
    name_in_capitals(paragraph) else label_on_roll(paragraph, marks_speaker)
  } else {
    label_on_roll(paragraph, marks_speaker) else name_in_capitals(paragraph)
  }
}

fn label_on_roll(paragraph: Str, marks_speaker: fn(Str) -> Bool) -> Str? {
  label = try label_of(paragraph)
  if marks_speaker(label) { label } else { none }
}

// What's typed before a paragraph's first colon, if that could be a label on the roll, or one
// with a character added.
pub fn label_of(paragraph: Str) -> Str? {
  if not is_spoken(paragraph) { return none }
  (label, some(_)) = paragraph.cut(':') else return none
  if label.char_count() <= membership.longest_label + 1 { label } else { none }
}

// Capitals tell a name or an office from the start of a sentence with a colon in it.
fn name_in_capitals(paragraph: Str) -> Str? {
  (start, some(_)) = paragraph.cut_text(": ") else return none
  parts = unicode.words(start)
  is_name = parts.size <= longest_title
    and parts.first() is some(first)
    and is_capitalized(first)
    and parts.all(part => is_capitalized(part) or words_in_titles.has(part))
  if is_name { start } else { none }
}

fn is_capitalized(word: Str) -> Bool { word.chars.any(unicode.is_upper) }
