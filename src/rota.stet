// How an editor shares a sitting's turns out among the reporters.
import calls
import time { Date, TimeOfDay }
import server/backend { Staff, Tx, User }
import ../share/entries { Minutes, TurnCount }
import ../share/words
import ./account
import ./state { database, State, Turn }

pub data Reporter { key id: Text, name: Text }

// Everyone who can be given a turn, which includes the editors.
export query reporters(_: Staff) -> List<Reporter> {
  active = database.members().list().items.filter(member => not member.disabled)
  active.map(member => Reporter {
    id: member.id,
    name: account.name_of(database.state(), member.id),
  })
}

pub data Timing { starts: TimeOfDay, minutes: Minutes, count: TurnCount }

// Adds turns, which the reporters take in rotation. `first` is the number that the editor expects
// them to start from, so that two editors can't both plan the same stretch.
export mutation extend(
  _: Staff,
  edit db: State,
  edit tx: Tx,
  day: Date,
  first: Int,
  reporter_ids: List<Text>,
  timing: Timing,
) {
  if db.sitting(day).is_closed { fail calls.invalid("This sitting has been closed.") }
  if first != db.turn_count(day) + 1 { fail calls.invalid(rota_has_changed) }
  if reporter_ids.is_empty() { fail calls.invalid("Choose at least one reporter.") }
  for id in reporter_ids { check_can_report(tx, id) }

  for i in 0..timing.count {
    invariant db.keeps_approved_turns(old db)

    starts = timing.starts.plus(1m * (i * timing.minutes))
    db.add_turn(day, Turn { reporter_id: reporter_ids[i % reporter_ids.size], starts })
  }
}

// Whatever has been typed goes with the turn.
export mutation reassign(
  staff: Staff,
  edit db: State,
  edit tx: Tx,
  day: Date,
  number: Int,
  reporter_id: calls.Edit<Text>,
) -> Text {
  var turn = db.turn(User.of_staff(staff), (day, number), :write)
  turn.reporter_id = reporter_id.over(turn.reporter_id)
  check_can_report(tx, turn.reporter_id)
  db.put_turn((day, number), turn)
  turn.reporter_id
}

// Takes unused turns off the end, as when the House rises early. `last` has to be the last turn, so
// this never leaves a gap in the numbers.
export mutation shorten(staff: Staff, edit db: State, day: Date, first: Int, last: Int) {
  if last != db.turn_count(day) { fail calls.invalid(rota_has_changed) }
  for number in first..=last {
    invariant db.keeps_approved_turns(old db) and db.settles_nothing(old db)

    turn = db.turn(User.of_staff(staff), (day, number), :write)
    if words.count(turn.text) > 0 {
      fail calls.invalid("Turn {number} has text in it, so it can't be removed.")
    }

    db.remove_turn((day, number))
  }
}

const rota_has_changed = "Someone else has just changed the rota. Look at it, and try again."

fn check_can_report(tx: Tx, id: Str) {
  if tx.members.get(id)?.disabled != false {
    fail calls.invalid("That reporter is no longer on the desk.")
  }
}
