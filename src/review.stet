// An editor's decisions about a filed turn. Each takes the text that they read, and is refused if
// the reporter has changed it since.
import calls { Seen }
import time { Date }
import server/backend { Staff, User }
import ../share/entries { Note, Transcript }
import ./state { State, Turn }

export mutation approve(
  staff: Staff,
  edit db: State,
  day: Date,
  number: Int,
  seen: Seen<Transcript>,
) {
  claim if succeeds { (old db).text_of((day, number)) == seen.value }
  claim if succeeds { db.text_of((day, number)) == seen.value }

  turn = db.turn(User.of_staff(staff), (day, number), :review)
  seen.check_unchanged(turn.text)
  db.put_turn((day, number), Turn { ..turn, status: :approved, note: none })
  db.release(day)
}

export mutation send_back(
  staff: Staff,
  edit db: State,
  day: Date,
  number: Int,
  seen: Seen<Transcript>,
  note: Note,
) {
  claim if succeeds { (old db).text_of((day, number)) == seen.value }

  turn = db.turn(User.of_staff(staff), (day, number), :review)
  seen.check_unchanged(turn.text)
  db.put_turn((day, number), Turn { ..turn, status: :draft, note })
}
