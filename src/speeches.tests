// Compares what the public is sent with a plain reading of each day from top to bottom. That goes
// by how each line was made, so it shares no code with the server.
import calls
import random
import time { Date, TimeOfDay }
import unicode
import ../share/membership { Label }
import ./members
import ./record
import ./state { Correction, Credit, Paragraph }
import ../share/speakers

// Only the last of these wouldn't be a speaker without the roll.
const labels: List<Text> = ["Mr Lind", "The Speaker", "Ms van der Berg"]
const ids: List<Text> = ["a", "b", "c"]

// A slipped label is a speaker only because of the roll.
type Kind = heading | event | plain | labeled(Text) | slipped(Text)

// `named` has the member, if any, in each of its corrections.
data Line { kind: Kind, text: Text, named: List<Text?> = [] }

// Days 0 and 4 stand for no date.
data Tenure { id: Text, label: Text, first: Int, last: Int }

data Spoken { id: Text?, day: Int, heading: Text?, numbers: List<Int> }

fn march(day: Int) -> Date { Date.of(2027, 3, day) else panic("it's in March") }

fn plain_reading(roll: [Tenure], day: Int, lines: [Line]) -> List<Spoken> {
  var found = List<Spoken>(), heading: Text? = none, is_speaking = false
  for i, line in lines {
    var speech: Spoken? = none
    if line.kind is :labeled(label) and (label != labels[2] or roll.any(it => it.label == label)) {
      tenure = roll.first_where(it => it.label == label and it.first <= day <= it.last)
      speech = Spoken { id: tenure?.id, day, heading, numbers: [i + 1] }
    }

    if line.kind is :slipped(label) and roll.any(it => it.label == label) {
      speech = Spoken { id: none, day, heading, numbers: [i + 1] }
    }

    for id in line.named {
      if id is not none { speech = Spoken { id, day, heading, numbers: [i + 1] } }
    }

    if line.kind is :heading {
      (heading, is_speaking) = (Text(line.text[2..]), false)
    } else if speech is some(begun) {
      found.push(begun)
      is_speaking = true
    } else if is_speaking and line.kind != :event {
      found[found.size - 1].numbers.push(i + 1)
    }
  }

  found
}

// Gives members labels at random, and expects just those that clash to be refused.
fn draw_roll(edit db: State, edit rng: random.Rng) -> List<Tenure> {
  var roll = List<Tenure>()
  for _ in 0..rng.below(8) {
    (id, label, first) = (ids[rng.below(3)], labels[rng.below(3)], rng.below(4))
    last = max(1, first + rng.below(5 - first))
    added = Label {
      text: label,
      first: if first == 0 { none } else { march(first) },
      last: if last == 4 { none } else { march(last) },
    }

    var member = db.roll.get(id) else Member { name: id, labels: [added] }
    member.labels.push(added)
    is_taken = roll.any(it => {
      it.id != id and it.label == label and max(first, it.first) <= min(last, it.last)
    })

    expect (db.clash(id, member) is not none) == is_taken
    if is_taken { continue }
    db.roll.put(id, member)
    roll.push(Tenure { id, label, first, last })
  }

  roll
}

// Puts a label all in capitals or all without, and adds, drops or changes `count` characters.
fn draw_slips(edit rng: random.Rng, label: Str, count: Int) -> Text {
  var typed = label.lower_ascii().chars.map(c => "{c}")
  kind = rng.below(3)
  for stray in ["é", "7"][..count] {
    at = rng.below(typed.size + if kind == 0 { 1 } else { 0 })
    match kind {
      0 => typed.insert(at, stray)
      1 => _ = typed.remove(at)
      else => typed[if typed[at] == "é" { (at + 1) % typed.size } else { at }] = stray
    }
  }

  if rng.below(2) == 0 { "{typed.join("")}: " } else { "{unicode.upper(typed.join(""))}:" }
}

fn draw_day(edit db: State, edit rng: random.Rng, day: Int) -> List<Line> {
  var lines = List<Line>()
  db.sittings.put(march(day), state.Sitting { title: "Senate" })
  for number in 1..=1 + rng.below(12) {
    (word, label) = (["fares", "piers", "tolls"][rng.below(3)], labels[rng.below(3)])
    var line = match rng.below(11) {
      0 => Line { kind: :heading, text: "# {label}: {word} {number}" }
      1 => Line { kind: :event, text: "[{label}: {word}]" }
      2 | 3 | 4 => Line { kind: :plain, text: "I ask {label}: {word}" }
      5 => Line { kind: :plain, text: "{draw_slips(edit rng, label, 2)}{word}" }
      6 | 7 => {
        count = rng.below(2)
        Line { kind: :slipped(label), text: "{draw_slips(edit rng, label, count)}{word}" }
      }
      else => Line { kind: :labeled(label), text: "{label}: {word}" }
    }

    spoken_at = TimeOfDay.from_ms_since_midnight(0)
    db.paragraphs.insert((march(day), number), Paragraph { text: line.text, spoken_at })
    while rng.below(4) == 0 {
      id = ids[rng.below(3)]
      may_name = db.roll.has(id) and line.kind is not :heading | :event and rng.below(3) > 0
      credit = if may_name { some(Credit { member_id: id, name: id }) } else { none }
      correction = Correction {
        paragraph: number,
        note: "fares",
        published: Moment.epoch(),
        credit,
      }

      db.corrections.insert((march(day), db.corrections.size().zero_pad(4)), correction)
      line.named.push(credit?.member_id)
    }

    lines.push(line)
  }

  lines
}

fn served(db: State, id: Str, search: Str) -> List<Spoken> {
  pages = List.filled_by(members.get(db, id, search, 1).page_count, i => i + 1)
  pages.flat_map(page => members.get(db, id, search, page).speeches).map(it => Spoken {
    id: Text(id),
    day: it.day.day,
    heading: it.heading,
    numbers: it.paragraphs.map(paragraph => paragraph.number),
  })
}

test "the list, each member's page and the record's links agree with a plain reading" (seed: u32) {
  var db = state.empty_state(), rng = random.new(seed)
  roll = draw_roll(edit db, edit rng)
  days = List.filled_by(3, i => draw_day(edit db, edit rng, i + 1))
  spoken = [3, 2, 1].flat_map(day => plain_reading(roll, day, days[day - 1]))

  counts = ids.map(id => (id, spoken.count(it => it.id == id))).filter(it => it.1 > 0)
  expect members.list(db).map(it => (it.id, it.speech_count)) == counts
  for id in ids {
    own = spoken.filter(it => it.id == id)
    if own.is_empty() {
      expect members.get(db, id, "", 1) fails calls.CallError(e) and e.kind is :not_found
      continue
    }

    expect served(db, id, "") == own
    expect served(db, id, "FARES")
      == own.filter(it => it.numbers.any(n => days[it.day - 1][n - 1].text.contains("fares")))
  }

  for day in 1..=3 {
    for paragraph in record.get(db, march(day)).paragraphs {
      begun = spoken.first_where(it => it.day == day and it.numbers[0] == paragraph.number)
      expect paragraph.member_id == begun?.id
    }
  }
}

test "the desk and a join's screen list just the speakers whose words would be nobody's" (
  seed: u32,
) {
  var db = state.empty_state(), rng = random.new(seed)
  roll = draw_roll(edit db, edit rng)
  lines = draw_day(edit db, edit rng, 2).map(line => Line { ..line, named: [] })
  nobodys = plain_reading(roll, 2, lines).filter(it => it.id is none and not roll.is_empty())
  expected = Set.of(nobodys.map(it => Text(lines[it.numbers[0] - 1].text.cut(':').0))).into_list()

  text = lines.map(line => line.text).join("\n")
  expect speakers.unknown_in(text, db, march(2)) == expected
  listed = speakers.ListedRoll { members: db.roll.all().values() }
  expect speakers.unknown_in(text, listed, march(2)) == expected
}
