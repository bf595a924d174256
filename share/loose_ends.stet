// The end of a day's text, which has been stitched but not released, since the next join may still
// reword it or carry its paragraph on.
part proofs/paragraphs

import ./joins
import ./joins { Cut }
import ./words { is_spoken, Word }

// How far back into the earlier turn a join may reword, which is about two minutes of speech.
pub const reach = 300

// The next join may replace only the last `rewordable` words, which are all the latest turn's own.
pub data LooseEnd { held: List<Word> = [], rewordable: Size = 0 } where rewordable <= held.size

// Adds the next turn, and returns the paragraphs that nothing can change any more.
pub fn LooseEnd.stitch(edit self, cut: Cut, turn: [Word]) -> List<List<Word>> {
  require cut.replaced <= @rewordable and cut.skipped <= turn.size

  // Each word of the joined text is released or held, once and in order.
  claim words_in(result) + @held.filter(is_spoken)
    == joins.joined(old @held, cut, turn).filter(is_spoken)

  // What's held is the end of the joined text, breaks and all. The rest goes out as its paragraphs.
  spec whole = joins.joined(old @held, cut, turn)
  claim whole.ends_with(@held) and result == paragraphs_in(whole[..whole.size - @held.size])

  // However the text goes on, breaking it up all at once would give the same paragraphs, and so the
  // same numbers.
  claim every replaced in 0..=@rewordable {
    every more: List<Word> {
      result + paragraphs_in(@held[..@held.size - replaced] + more)
        == paragraphs_in(whole[..whole.size - replaced] + more)
    }
  }

  // What the next join may replace is the end of this turn, as its reporter typed it. That's its
  // last 300 words, or all that this join has left of it.
  claim turn.ends_with(@held[@held.size - @rewordable..])
  claim @rewordable == min(300, turn.size - cut.skipped)

  // Nothing is held but the last 300 words, and the paragraph that they begin in.
  claim @rewordable <= 300 and every at in 1..@held.size - @rewordable { is_spoken(@held[at]) }

  text = @held[..@held.size - cut.replaced] + cut.wording + turn[cut.skipped..]
  rewordable = min(reach, turn.size - cut.skipped)
  boundary = text[..text.size - rewordable].find_last_where(word => not is_spoken(word)) else 0
  prove every replaced in 0..=rewordable {
    every more: List<Word> {
      paragraphs_in(text[..boundary]) + paragraphs_in(text[boundary..text.size - replaced] + more)
        == paragraphs_in(text[..text.size - replaced] + more)
    }
  } by {
    parts_at(text[..boundary], text[boundary..text.size - replaced] + more)
  }

  self = LooseEnd { held: text[boundary..], rewordable }
  paragraphs(text[..boundary])
}

// Returns all that's held, for when no turn is to follow.
pub fn LooseEnd.tie_off(edit self) -> List<List<Word>> {
  claim words_in(result) == (old @held).filter(is_spoken) and @held.is_empty()
  claim result == paragraphs_in(old @held)

  rest = paragraphs(@held)
  self = LooseEnd {}
  rest
}

pub fn LooseEnd.paragraph_count(self) -> Int { paragraphs(@held).size }

// How many of the held paragraphs will begin before the next turn's own words do.
pub fn LooseEnd.paragraphs_left_by(self, cut: Cut) -> Size {
  paragraphs(@held[..@held.size - cut.replaced] + cut.wording).size
}

fn paragraphs(text: [Word]) -> List<List<Word>> {
  claim words_in(result) == text.filter(is_spoken)
  claim every paragraph in result { not paragraph.is_empty() }
  claim result == paragraphs_in(text)

  var finished = List<List<Word>>(), current = List<Word>()
  for at, word in text {
    invariant words_in(finished) + current == text[..at].filter(is_spoken)
    invariant finished + paragraphs_in(current + text[at..]) == paragraphs_in(text)
    invariant not current.has("\n")

    proof one_paragraph(current)
    if not is_spoken(word) {
      proof breaks_at(current, text[at + 1..])
    }

    prove current + text[at..] == current + [word] + text[at + 1..]
    if is_spoken(word) {
      current.push(word)
    } else if not current.is_empty() {
      finished.push(replace(edit current, []))
    }
  }

  proof one_paragraph(current)
  if not current.is_empty() { finished.push(current) }
  finished
}

spec fn words_in(passages: [List<Word>]) -> [Word] { passages.flat_map(passage => passage) }

// Each run of words between breaks is a paragraph.
pub spec fn paragraphs_in(text: [Word]) -> [List<Word>] {
  text.split_where(word => word == "\n").filter(line => not line.is_empty())
}
