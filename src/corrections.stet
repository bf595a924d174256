// A released paragraph never changes, so an editor puts a mistake right by a dated note under it.
import calls
import time { Date }
import server/backend { Staff, Tx, User }
import ../share/entries { Note }
import ./state { Correction, State }

export query may_publish(user: User?) -> Bool by anyone {
  user is some(signed_in) and state.is_editor(signed_in)
}

export mutation publish(_: Staff, edit db: State, edit tx: Tx, day: Date, number: Int, note: Note) {
  if not db.paragraphs.has((day, number)) {
    fail calls.not_found("That paragraph hasn't been released.")
  }

  db.corrections.insert((day, tx.new_id()), Correction {
    paragraph: number,
    note,
    published: tx.now,
  })
}
