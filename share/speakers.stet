// Finds the speakers whose words would be nobody's, while there's still time to mend a slip.
import time { Date }
import ./house_style
import ./membership { Member }
import ./slips
import ./words { Word }

// Gives each of them once, in order. Each line of `text` is a paragraph. A label `is_held` if a
// member has it on the sitting's day, and `marks_speaker` if it's like one that anyone has or had.
pub fn unknown_in(
  text: Str,
  is_held: fn(Str) -> Bool,
  marks_speaker: fn(Str) -> Bool,
) -> List<Text> {
  var unknown = Set<Text>()
  for line in text.split('\n') {
    // Most lines are passed over here, since splitting them all would slow a full board.
    (typed, some(_)) = line.cut(':') else continue
    if is_held(typed) { continue }

    paragraph = words.to_text(words.split(line))
    if house_style.label_of(paragraph) is some(label) and is_held(label) { continue }
    has_label = house_style.begins_with_speaker(paragraph, marks_speaker)
    if house_style.style(paragraph, has_label: has_label) is :speech(speaker, _) {
      unknown.add(speaker)
    }
  }

  unknown.into_list()
}

// The same for a page, which has the roll as a list. Nobody is unknown while that's empty.
pub fn unknown_to(roll: [Member], past_labels: [Text], text: Str, day: Date) -> List<Text> {
  if roll.is_empty() { return [] }
  unknown_in(
    text,
    is_held: label => roll.any(member => member.has(label, day)),
    marks_speaker: typed => {
      roll.any(member => member.has_label_like(typed))
        or past_labels.any(label => slips.is_like(typed, label))
    },
  )
}

// The paragraphs whose first word is in a join's wording. The last may run on into what's `after`.
pub fn begun_in(before: [Word], wording: [Word], after: [Word]) -> Text {
  is_mid_paragraph = before.last() is some(word) and words.is_spoken(word)
  start = if is_mid_paragraph { wording.find(words.paragraph_break) else wording.size } else { 0 }
  begun = wording[start..]
  runs_on = begun.last() is some(last) and words.is_spoken(last)
  rest = if runs_on { after.find(words.paragraph_break) else after.size } else { 0 }
  words.to_text(begun + after[..rest])
}
