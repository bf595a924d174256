// Whose words the released paragraphs are. None of this is saved, so it follows the roll as that
// changes. The indexes find a member's speeches without reading anyone else's.
import time { Date }
import ../share/house_style { Styled }
import ../share/membership { Member }
import ./state { Place, State }

// What a paragraph is to the speeches around it. One that's opened by no member is nobody's.
pub type Part = heading | event | opening(member_id: Text?) | continuation

pub fn style(db: State, paragraph: Str) -> Styled {
  house_style.style(paragraph, typed => db.marks_speaker(typed))
}

fn part_at(db: State, place: Place) -> Part? {
  text = (try db.paragraphs.get(place)).text
  part_of(db, place, style(db, text))
}

pub fn part_of(db: State, place: Place, styled: Styled) -> Part {
  match styled {
    :heading(_) => :heading
    :event(_) => :event
    _ if credited(db, place) is some(id) => :opening(id)
    :speech(speaker, _) => :opening(db.holder(speaker, place.0))
    :continuation(_) => :continuation
  }
}

// The member in the latest of a paragraph's corrections that names one.
fn credited(db: State, place: Place) -> Text? {
  claim if result is not none {
    any key: (Date, Text) {
      db.corrections.row(key) is some(saved)
        and saved.credit is not none
        and (key.0, saved.paragraph) == place
    }
  }

  corrections = db.corrections.all_with_key(it => it.paragraph, place).values()
  corrections.last_where(it => it.credit is not none)?.credit?.member_id
}

// The paragraphs on which a correction names a member.
pub fn credited_places(db: State) -> Set<Place> {
  claim every place: Place {
    if credited(db, place) is not none { result.has(place) }
  }

  var places = Set<Place>()
  corrections = db.corrections.all().to_list()
  for i, (key, correction) in corrections {
    invariant every (k, earlier) in corrections[..i] {
      earlier.credit is none or places.has((k.0, earlier.paragraph))
    }

    if correction.credit is not none { places.add((key.0, correction.paragraph)) }
  }

  places
}

// Where each of a member's speeches begins, in no particular order.
pub fn openings(db: State, id: Str, member: Member, corrected: Set<Place>) -> List<Place> {
  // Nobody is given a speech unless a correction names them, or it has their label of that day.
  claim every place in result {
    is_credited_to(db, place, id) or (not corrected.has(place) and has_own_label(db, place, member))
  }

  var found = List<Place>()
  for label in Set.of(member.labels.map(it => it.text)) {
    for place in db.paragraphs.all_with_key(it => it.label, label).keys() {
      if member.has(label, place.0) and not corrected.has(place) { found.push(place) }
    }
  }

  naming = db.corrections.all_with_key(it => it.member, id)
  for place in Set.of(naming.map(row => (row.key().0, row.value().paragraph))) {
    if credited(db, place) == id { found.push(place) }
  }

  found
}

spec fn is_credited_to(db: State, place: Place, id: Str) -> Bool { credited(db, place) == id }

spec fn has_own_label(db: State, place: Place, member: Member) -> Bool {
  db.paragraphs.row(place) is some(paragraph)
    and house_style.label_of(paragraph.text) is some(label)
    and member.has(label, place.0)
}

pub proof fn members_never_share_a_speech(
  db: State,
  id: Text,
  member: Member,
  other_id: Text,
  other: Member,
) {
  require db.has_no_clashes() and id != other_id
  require db.roll.row(id) == member and db.roll.row(other_id) == other

  claim every place in openings(db, id, member, credited_places(db)) {
    not openings(db, other_id, other, credited_places(db)).has(place)
  }
}

// The numbers of the paragraphs in the speech that begins at `opening`.
pub fn numbers_from(db: State, opening: Place) -> List<Int> {
  claim every number: Int { result.has(number) == is_in_speech(db, opening, number) }

  (day, first) = opening
  var numbers: List<Int> = [first], number = first
  loop {
    invariant number >= first
    invariant every n in first + 1..=number {
      part_at(db, (day, n)) is some(:continuation | :event)
    }

    invariant every n: Int {
      numbers.has(n) == (n <= number and is_in_speech(db, opening, n))
    }

    number += 1
    match part_at(db, (day, number)) {
      some(:continuation) => numbers.push(number)
      some(:event) => {}
      else => return numbers
    }
  }
}

// A speech has its opening, and each continuation that only continuations and events lead up to.
spec fn is_in_speech(db: State, opening: Place, number: Int) -> Bool {
  (day, first) = opening
  number == first
    or (first < number <= Int.max_value()
      and part_at(db, (day, number)) is some(:continuation)
      and every n in first + 1..number { part_at(db, (day, n)) is some(:continuation | :event) })
}

pub proof fn speeches_never_share_a_paragraph(db: State, day: Date, one: Int, other: Int) {
  require Int.min_value() <= one < other <= Int.max_value()
  require part_at(db, (day, other)) is some(:opening(_))

  claim every number in numbers_from(db, (day, one)) {
    not numbers_from(db, (day, other)).has(number)
  }
}

// The last heading before this paragraph on its day.
pub fn heading_over(db: State, place: Place) -> Text? {
  headings = db.paragraphs.all_with_key(it => it.headings, place.0).before(place)
  latest = headings.reversed().limit(1).values()
  title = house_style.title_of((try latest.first()).text) else panic("it's a heading")
  title
}
