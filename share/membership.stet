// A member of Parliament, and the labels by which the record calls them.
import json { Json }
import time { Date }
import unicode
import ./slips

pub const longest_label = 100

pub type MemberName = Text
  where has_words(it) and it.char_count() <= 100, "Enter a name of up to 100 characters."

pub type Seat = Text where it.char_count() <= 100, "A seat can have up to 100 characters."

pub type LabelText = Text
  where has_words(it) and it.char_count() <= longest_label and not it.has(':'),
    "Enter a label of up to 100 characters, with no colon."

// `text` is what's typed before the colon. Both dates are inclusive.
pub data Label { text: LabelText, first: Date? = none, last: Date? = none }
  where is_in_order(first, last), "A label's last date can't be before its first."

pub type Labels = List<Label> where not it.is_empty(), "A member needs a label."

pub data Member { name: MemberName, seat: Seat? = none, labels: Labels }

// This is saved and sent whole, so it should have only what the desk may read and an editor set.
pub Member is Json

fn has_words(text: Str) -> Bool { not unicode.trim(text).is_empty() }

// A date that's left out sets no limit.
fn is_in_order(first: Date?, last: Date?) -> Bool {
  (some(from), some(to)) = (first, last) else return true
  from <= to
}

pub fn Label.covers(self, day: Date) -> Bool {
  claim result
    == not ((@first is some(first) and day < first) or (@last is some(last) and day > last))

  is_in_order(@first, day) and is_in_order(day, @last)
}

pub fn Label.clashes_with(self, other: Label) -> Bool {
  claim every day: Date {
    if @text == other.text and @covers(day) and other.covers(day) { result }
  }

  @text == other.text and is_in_order(@first, other.last) and is_in_order(other.first, @last)
}

pub fn Member.has(self, label: Str, day: Date) -> Bool {
  @labels.any(it => it.text == label and it.covers(day))
}

pub fn Member.has_label_like(self, typed: Str) -> Bool {
  @labels.any(it => slips.is_like(typed, it.text))
}

// The record has single spaces between its words, so a label with any others could never match.
pub fn Member.tidied(self) -> Member {
  seat = tidy(@seat else "")
  Member {
    name: tidy(@name),
    seat: if seat.is_empty() { none } else { seat },
    labels: @labels.map(label => Label { ..label, text: tidy(label.text) }),
  }
}

// Reads "name; seat; label", where the seat may be empty. Returns none for anything else.
pub fn from_line(line: Str) -> Member? {
  [name, seat, label] = line.split(';').list().map(tidy) else return none
  Member {
    name: try MemberName.of(name),
    seat: if seat.is_empty() { none } else { try Seat.of(seat) },
    labels: [Label { text: try LabelText.of(label) }],
  }
}

fn tidy(text: Str) -> Text { unicode.words(text).join(" ") }
