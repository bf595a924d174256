// Finds the speakers whose words would be nobody's, while there's still time to mend a slip.
import ./house_style
import ./words

// What the roll says of a label on some day. One that's `vacant` is a member's only on other days.
pub type Standing = absent | vacant | held

// Gives each of them once, in order. Each line of `text` is a paragraph.
pub fn unknown_in(text: Str, standing: fn(Str) -> Standing) -> List<Text> {
  var unknown = Set<Text>()
  for line in text.split('\n') {
    if not line.has(':') { continue }
    paragraph = words.to_text(words.split(line))
    known = if house_style.label_of(paragraph) is some(label) { standing(label) } else { :absent }
    if known is :held { continue }
    if house_style.style(paragraph, has_label: known is :vacant) is :speech(speaker, _) {
      unknown.add(speaker)
    }
  }

  unknown.into_list()
}
