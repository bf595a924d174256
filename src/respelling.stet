// Replacing a misspelled name throughout a sitting.
import calls { Seen }
import fields
import time { Date }
import server/backend { Staff, User }
import ../share/entries { Transcript }
import ../share/spellings { Spellings }
import ../share/words
import ./state { State, Turn }

// An approved turn never changes, so its matches are shown but not replaced.
pub data Found { key number: Int, matches: Int, is_approved: Bool }

pub Found is fields.Fields

// These have only the turns with a match, and the joins whose settled wording has one. A wording
// isn't part of a turn, so it isn't replaced.
pub data Preview { turns: List<Found>, wordings: List<Int> }

pub data Tally { matches: Int, turns: Int }

export query preview(staff: Staff, db: State, day: Date, spellings: Spellings) -> Preview {
  user = User.of_staff(staff)
  turns = plan(db, user, day, spellings).map(step => step.found)
  wordings = List.filled_by(db.turn_count(day), i => i + 1).filter(number => {
    db.settlement(user, (day, number)) is some(settlement)
      and spellings.mend(words.to_text(settlement.wording)).matches > 0
      and db.join(user, (day, number)) is some(:settled(_))
  })

  Preview { turns, wordings }
}

// The editor saw only numbers, so a reporter's other typing since then doesn't stop this.
export mutation replace(
  staff: Staff,
  edit db: State,
  day: Date,
  spellings: Spellings,
  seen: Seen<List<Found>>,
) -> Tally {
  steps = plan(db, User.of_staff(staff), day, spellings)
  seen.check_unchanged(steps.map(step => step.found))
  changes = steps.filter(step => not step.found.is_approved)
  for change in changes {
    invariant db.keeps_approved_turns(old db)

    db.put_turn((day, change.found.number), change.turn)
  }

  Tally { matches: changes.sum(change => change.found.matches), turns: changes.size }
}

// A turn with a match, as the replacement will leave it.
data Step { found: Found, turn: Turn }

fn plan(db: State, user: User, day: Date, spellings: Spellings) -> List<Step> {
  _ = db.sitting(day)
  var steps = List<Step>()
  for (number, turn) in db.rota(user, day) {
    mended = spellings.mend(turn.text)
    if mended.matches == 0 { continue }

    is_approved = turn.status is :approved
    text = if is_approved {
      turn.text
    } else {
      Transcript.of(mended.text) else fail too_long(number)
    }

    steps.push(Step {
      found: Found { number, matches: mended.matches, is_approved },
      turn: Turn { ..turn, text },
    })
  }

  steps
}

fn too_long(number: Int) -> calls.CallError {
  calls.invalid("Turn {number} would have over 20,000 characters, so nothing can be replaced.")
}
