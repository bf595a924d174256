// Replacing a misspelled name throughout a sitting. This file's name is in its calls' addresses,
// which open tabs and scripts rely on. Everywhere else the word is "replace".
import calls { Seen }
import fields
import time { Date }
import server/backend { Staff, User }
import ../share/entries { Transcript }
import ../share/spellings { Spellings }
import ../share/words
import ./state { Place, State, Turn }

// An approved turn never changes, so its matches are shown but not replaced.
pub data Found { key number: Int, matches: Int, is_approved: Bool }

pub Found is fields.Fields

// These have only the turns with a match, and the joins whose settled wording has one. A wording
// isn't part of a turn, so it isn't replaced.
pub data Preview { turns: List<Found>, wordings: List<Int> }

pub data Tally { matches: Int, turns: Int }

export query preview(staff: Staff, db: State, day: Date, spellings: Spellings) -> Preview {
  user = User.of_staff(staff)
  turns = found_in(plan(db, user, day, spellings))
  wordings = List.filled_by(db.turn_count(day), i => i + 1).filter(number => {
    db.settlement(user, (day, number)) is some(settlement)
      and spellings.replace_in(words.to_text(settlement.wording)).matches > 0
      and db.join(user, (day, number)) is some(:settled(_))
  })

  Preview { turns, wordings }
}

// The editor saw only numbers, so a reporter's other typing since then doesn't stop this.
export mutation replace(
  staff: Staff,
  edit db: State,
  day: Date,
  spellings: Spellings,
  seen: Seen<List<Found>>,
) -> Tally {
  claim if fails { identical(db, old db) } else { db.differs_only_in_turns(old db) }

  // The day's turns have the spelling replaced, unless they're approved, and nothing else changes.
  spec last = (old db).turn_count(day)
  claim if succeeds {
    every place: Place {
      if (old db).turn_at(place) is some(was)
          and is_in_rota(place, day, last)
          and was.status != :approved {
        db.turn_at(place) is some(now)
          and now.text == spellings.replace_in(was.text).text
          and now == Turn { ..was, text: now.text }
      } else {
        db.turn_at(place) == (old db).turn_at(place)
      }
    }
  }

  // They're told the real total, since `plan` claims each turn's matches.
  claim if succeeds {
    as_planned = plan(old db, User.of_staff(staff), day, spellings)
    seen.value == found_in(as_planned)
      and result.matches
        == as_planned.sum(it => if it.found.is_approved { 0 } else { it.found.matches })
      and result.turns == as_planned.count(it => it.found.matches > 0 and not it.found.is_approved)
  }

  turns = plan(db, User.of_staff(staff), day, spellings)
  seen.check_unchanged(found_in(turns))
  for i, planned in turns {
    invariant db.keeps_approved_turns(old db) and db.differs_only_in_turns(old db)
    invariant every place: Place {
      db.turn_at(place)
        == if is_in_rota(place, day, i) {
          some(turns[place.1 - 1].turn)
        } else {
          (old db).turn_at(place)
        }
    }

    if planned.found.is_approved or planned.found.matches == 0 { continue }
    db.put_turn((day, i + 1), planned.turn)
  }

  counts = turns.map(planned => if planned.found.is_approved { 0 } else { planned.found.matches })
  Tally { matches: counts.sum(), turns: counts.count(matches => matches > 0) }
}

spec fn is_in_rota(place: Place, day: Date, last: Int) -> Bool {
  place.0 == day and 1 <= place.1 <= last
}

// A turn as the replacement will leave it.
data PlannedTurn { found: Found, turn: Turn }

fn plan(db: State, user: User, day: Date, spellings: Spellings) -> List<PlannedTurn> {
  claim if succeeds { result.size == db.turn_count(day) }
  claim if succeeds {
    every i, planned in result {
      db.turn_at((day, i + 1)) is some(was)
        and planned.found.number == i + 1
        and planned.found.matches == spellings.replace_in(was.text).matches
        and planned.found.is_approved == (was.status is :approved)
        and planned.turn == Turn { ..was, text: planned.turn.text }
        and (if planned.found.matches == 0 { planned.turn == was })
        and planned.turn.text
          == if was.status is :approved { was.text } else { spellings.replace_in(was.text).text }
    }
  }

  // `Staff` has seen to this already, but the proofs can't tell. Anyone else's rota lacks some
  // text.
  if not state.is_editor(user) {
    fail calls.forbidden("Only an editor can replace a spelling.")
  }

  // This refuses a day with no sitting, whose empty rota would otherwise just have no matches.
  _ = db.sitting(day)
  db.rota(user, day).map(((number, turn)) => {
    replaced = spellings.replace_in(turn.text)
    found = Found { number, matches: replaced.matches, is_approved: turn.status is :approved }
    if found.is_approved { return PlannedTurn { found, turn } }
    text = Transcript.of(replaced.text) else fail too_long(number)
    PlannedTurn { found, turn: Turn { ..turn, text } }
  })
}

fn found_in(turns: [PlannedTurn]) -> List<Found> {
  turns.map(planned => planned.found).filter(found => found.matches > 0)
}

fn too_long(number: Int) -> calls.CallError {
  calls.invalid("Turn {number} would have over 20,000 characters, so nothing can be replaced.")
}
