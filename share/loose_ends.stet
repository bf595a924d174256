// The end of a day's text, which has been stitched but not released, since the next join may still
// reword it or carry its paragraph on.
import ./joins
import ./joins { Cut }
import ./words { is_spoken, Word }

// How far back into the earlier turn a join may reword.
pub const reach = 100

// The next join may replace only the last `rewordable` words, which are all the latest turn's own.
pub data LooseEnd { held: List<Word> = [], rewordable: Size = 0 } where rewordable <= held.size

// Adds the next turn, and returns the paragraphs that nothing can change any more.
pub fn LooseEnd.stitch(edit self, cut: Cut, turn: [Word]) -> List<List<Word>> {
  require cut.replaced <= @rewordable and cut.skipped <= turn.size

  // Each word of the joined text is released or held, once and in order.
  claim words_in(result) + @held.filter(is_spoken)
    == joins.joined(old @held, cut, turn).filter(is_spoken)

  // What the next join may replace is the end of this turn, as its reporter typed it.
  claim turn.ends_with(@held[@held.size - @rewordable..])

  // Nothing is held but the last 100 words, and the paragraph that they begin in.
  claim @rewordable <= 100 and every at in 1..@held.size - @rewordable { is_spoken(@held[at]) }

  text = @held[..@held.size - cut.replaced] + cut.wording + turn[cut.skipped..]
  rewordable = min(reach, turn.size - cut.skipped)
  boundary = text[..text.size - rewordable].find_last_where(word => not is_spoken(word)) else 0
  self = LooseEnd { held: text[boundary..], rewordable }
  paragraphs(text[..boundary])
}

// Returns all that's held, for when no turn is to follow.
pub fn LooseEnd.tie_off(edit self) -> List<List<Word>> {
  claim words_in(result) == (old @held).filter(is_spoken) and @held.is_empty()

  rest = paragraphs(@held)
  self = LooseEnd {}
  rest
}

pub fn LooseEnd.paragraph_count(self) -> Int { paragraphs(@held).size }

// How many of the held paragraphs will begin before the next turn's own words do.
pub fn LooseEnd.paragraphs_left_by(self, cut: Cut) -> Size {
  paragraphs(@held[..@held.size - cut.replaced] + cut.wording).size
}

fn paragraphs(text: [Word]) -> List<List<Word>> {
  claim words_in(result) == text.filter(is_spoken)
  claim every paragraph in result { not paragraph.is_empty() }

  var finished = List<List<Word>>(), current = List<Word>()
  for at, word in text {
    invariant words_in(finished) + current == text[..at].filter(is_spoken)

    if is_spoken(word) {
      current.push(word)
    } else if not current.is_empty() {
      finished.push(replace(edit current, []))
    }
  }

  if not current.is_empty() { finished.push(current) }
  finished
}

spec fn words_in(passages: [List<Word>]) -> [Word] { passages.flat_map(passage => passage) }
