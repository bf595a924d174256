// Finds the speakers whose words would be nobody's, while there's still time to put a slip right.
import time { Date }
import ./house_style
import ./membership { Member }
import ./slips
import ./words { Word }

// The server answers these from its indexes, and a page from a `ListedRoll`.
pub trait Roll {
  has_members(self) -> Bool

  // Whether a member has exactly this label on this day.
  is_held(self, label: Str, day: Date) -> Bool

  // Whether this is a label that anyone has or had, or is like one.
  marks_speaker(self, typed: Str) -> Bool
}

// Gives each of them once, in order. Each line of `text` is a paragraph.
pub fn unknown_in<R: Roll>(text: Str, roll: R, day: Date) -> List<Text> {
  // Nobody is unknown while the roll is empty, even if it has past labels.
  if not roll.has_members() { return [] }

  var unknown = Set<Text>()
  for line in text.split('\n') {
    if is_plainly_fine(line, roll, day) { continue }
    paragraph = words.to_text(words.split(line))
    speaker = house_style.speaker_of(paragraph, typed => roll.marks_speaker(typed)) else continue
    if not roll.is_held(speaker, day) { unknown.add(speaker) }
  }

  unknown.into_list()
}

// This changes no answer. Most lines have no colon, or begin with a member's label, and tidying
// the spaces of all of those would slow a full board.
fn is_plainly_fine<R: Roll>(line: Str, roll: R, day: Date) -> Bool {
  (typed, some(_)) = line.cut(':') else return true
  roll.is_held(typed, day)
}

pub data ListedRoll { members: List<Member>, past_labels: List<Text> = [] }

pub ListedRoll is Roll {
  fn has_members(self) -> Bool { not @members.is_empty() }
  fn is_held(self, label: Str, day: Date) -> Bool { @members.any(member => member.has(label, day)) }

  fn marks_speaker(self, typed: Str) -> Bool {
    @members.any(member => member.has_label_like(typed))
      or @past_labels.any(label => slips.is_like(typed, label))
  }
}

// The paragraphs whose first word is in a join's wording. The last may run on into what's `after`.
pub fn begun_in(before: [Word], wording: [Word], after: [Word]) -> Text {
  is_mid_paragraph = before.last() is some(word) and words.is_spoken(word)
  start = if is_mid_paragraph { wording.find(words.paragraph_break) else wording.size } else { 0 }
  begun = wording[start..]
  runs_on = begun.last() is some(last) and words.is_spoken(last)
  rest = if runs_on { after.find(words.paragraph_break) else after.size } else { 0 }
  words.to_text(begun + after[..rest])
}
