// What the public reads. Nothing here takes a `User`, so nothing here can get at unreleased text.
import calls
import json { Json }
import time { Date, TimeOfDay }
import ../share/house_style
import ./speeches
import ./state { Place, State }

pub data ListedRecord { key day: Date, title: Text, is_closed: Bool, paragraph_count: Int }

// Gives the latest first. A sitting isn't public until it has a paragraph.
export query list(db: State) -> List<ListedRecord> by anyone {
  sittings = db.sittings.all().reversed().map(row => {
    (day, sitting) = (row.key(), row.value())
    ListedRecord {
      day,
      title: sitting.title,
      is_closed: sitting.is_closed,
      paragraph_count: db.paragraphs.count_under(day),
    }
  })

  sittings.filter(sitting => sitting.paragraph_count > 0)
}

// `spoken_by` is the name of the member who really spoke, as it was when this was published.
pub data Correction { note: Text, published: Moment, spoken_by: Text? }

pub data Paragraph {
  key number: Int,
  text: Text,
  spoken_at: TimeOfDay,
  speaker_could_be_label: Bool,  // It has a speaker, which is what `house_style.label_of` gives.
  member_id: Text?,              // Whose speech it begins, if any member's.
  corrections: List<Correction> = [],
}

// A tab that was opened before a deploy would be refused if this were sent by another name.
pub Paragraph is Json { speaker_could_be_label as "has_label" }

pub data Record { title: Text, is_closed: Bool, paragraphs: List<Paragraph> }

export query get(db: State, day: Date) -> Record by anyone {
  paragraphs = db.paragraphs.all().under(day).map(row => paragraph_at(db, row.key()))
  if paragraphs.is_empty() {
    fail calls.not_found("Nothing has been released for that day yet.")
  }

  sitting = db.sitting(day)
  Record { title: sitting.title, is_closed: sitting.is_closed, paragraphs }
}

pub fn paragraph_at(db: State, place: Place) -> Paragraph {
  saved = db.paragraphs.get(place) else panic("it has been released")
  styled = speeches.style(db, saved.text)
  corrections = db.corrections.all_with_key(it => it.paragraph, place).values()
  Paragraph {
    number: place.1,
    text: saved.text,
    spoken_at: saved.spoken_at,
    speaker_could_be_label: styled is :speech(speaker, _)
      and house_style.label_of(saved.text) == speaker,
    member_id: if speeches.part_of(db, place, styled) is :opening(id) { id } else { none },
    corrections: corrections.map(it => Correction {
      note: it.note,
      published: it.published,
      spoken_by: it.credit?.name,
    }),
  }
}
