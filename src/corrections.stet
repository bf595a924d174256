// A released paragraph never changes, so an editor puts a mistake right by a dated note under it.
import calls
import time { Date }
import server/backend { Staff, Tx, User }
import ../share/entries { Note }
import ../share/house_style
import ./state { Correction, Credit, State }

export query may_publish(user: User?) -> Bool by anyone {
  user is some(signed_in) and state.is_editor(signed_in)
}

// `member_id` says who really spoke, and makes the paragraph begin a speech of theirs.
export mutation publish(
  _: Staff,
  edit db: State,
  edit tx: Tx,
  day: Date,
  number: Int,
  note: Note,
  member_id: Text? = none,
) {
  paragraph = db.paragraphs.get((day, number))
    else fail calls.not_found("That paragraph hasn't been released.")
  credit = member_id.map(id => credit_for(db, paragraph.text, id))
  db.corrections.insert((day, tx.new_id()), Correction {
    paragraph: number,
    note,
    published: tx.now,
    credit,
  })
}

fn credit_for(db: State, paragraph: Str, member_id: Str) -> Credit {
  if not house_style.is_spoken(paragraph) {
    fail calls.invalid("A correction on a heading or an event can't name a member.")
  }

  member = db.roll.get(member_id) else fail calls.invalid("That member isn't on the roll.")
  Credit { member_id, name: member.name }
}
