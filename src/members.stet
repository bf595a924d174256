// The public's list of members, and each one's speeches. Like record.stet, this takes no `User`.
import calls
import fields
import text_search
import time { Date }
import extra/text_order
import ./record { Paragraph }
import ./speeches
import ./state { Place, State }

pub data ListedMember { key id: Text, name: Text, seat: Text?, speech_count: Int }

pub ListedMember is fields.Fields

// Gives them by name. A member isn't public until they have a speech.
export query list(db: State) -> List<ListedMember> by anyone {
  corrected = speeches.credited_places(db)
  var listed = db.roll.all().map(row => {
    (id, member) = (row.key(), row.value())
    speech_count = speeches.openings(db, id, member, corrected).size
    ListedMember { id, name: member.name, seat: member.seat, speech_count }
  })

  listed.retain(member => member.speech_count > 0)
  text_order.sort_by(edit listed, member => member.name)
  listed
}

const speeches_per_page = 20

pub data Speech { day: Date, heading: Text?, paragraphs: List<Paragraph> }

pub data MemberPage {
  member: ListedMember,
  sought: Text,
  found_count: Int,  // How many of their speeches have what's sought.
  page: Size,
  page_count: Size,
  speeches: List<Speech>,
}

// Gives the latest day first. A `page` that's out of range gets the nearest that there is.
export query get(db: State, id: Text, search: Text, page: Int) -> MemberPage by anyone {
  member = db.roll.get(id) else fail calls.not_found(no_such_member)
  var openings = speeches.openings(db, id, member, speeches.credited_places(db))
  speech_count = openings.size
  if speech_count == 0 { fail calls.not_found(no_such_member) }

  sought = search.trim()
  if not sought.is_empty() { openings.retain(opening => mentions(db, opening, sought)) }
  openings.sort_with((a, b) => a.0 > b.0 or (a.0 == b.0 and a.1 < b.1))
  page_count = max(1, openings.size.ceil_div(speeches_per_page))
  nearest = page.clamp(1, page_count)
  shown = openings[(nearest - 1) * speeches_per_page..].first_items(speeches_per_page)
  MemberPage {
    member: ListedMember { id, name: member.name, seat: member.seat, speech_count },
    sought,
    found_count: openings.size,
    page: nearest,
    page_count,
    speeches: shown.map(opening => speech_at(db, opening)),
  }
}

const no_such_member = "The record has no speeches by that member."

fn mentions(db: State, opening: Place, sought: Str) -> Bool {
  speeches.numbers_from(db, opening).any(number => {
    db.paragraphs.get((opening.0, number)) is some(saved)
      and text_search.contains(saved.text, sought)
  })
}

fn speech_at(db: State, opening: Place) -> Speech {
  day = opening.0
  Speech {
    day,
    heading: speeches.heading_over(db, opening),
    paragraphs: speeches.numbers_from(db, opening).map(it => record.paragraph_at(db, (day, it))),
  }
}
