// A transcript as a list of words. A paragraph break is a word too, so that matching, comparing and
// cutting need no special case for it.
import unicode

pub type Word = Text

pub const paragraph_break = "\n"

pub fn is_spoken(word: Word) -> Bool { word != paragraph_break }

// Splits text at white space. A run of line endings becomes one break, even at either end.
pub fn split(text: Str) -> List<Word> {
  var found = List<Word>()
  for number, line in text.split('\n').list() {
    if number > 0 and found.last() != paragraph_break { found.push(paragraph_break) }
    for word in unicode.words(line) { found.push(word) }
  }

  found
}

// A turn starts and stops wherever the clock says, so a break at either end of it means nothing.
pub fn of_turn(text: Str) -> List<Word> { split(unicode.trim(text)) }

pub fn count(text: Str) -> Int { unicode.words(text).size }

pub fn to_text(passage: [Word]) -> Text {
  passage.split_where(word => not is_spoken(word)).map(line => line.join(" ")).join("\n")
}
