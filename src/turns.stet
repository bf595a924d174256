// Typing a turn and filing it.
import calls { Edit }
import time { Date, TimeOfDay }
import server/backend { User }
import ../share/entries { Transcript }
import ../share/speakers
import ../share/stages { JoinStage, Stage }
import ../share/words
import ./account
import ./desk
import ./state { State }

pub data ShownTurn {
  day: Date,
  number: Int,
  starts: TimeOfDay,
  reporter_id: Text,
  reporter: Text,
  stage: Stage,
  join_before: JoinStage,
  join_after: JoinStage,
  is_last: Bool,
  text: Transcript,
  note: Text?,
  unknown_speakers: List<Text>,
  may_write: Bool,
  may_file: Bool,
  may_review: Bool,
}

export query get(user: User, db: State, day: Date, number: Int) -> ShownTurn {
  turn = db.turn(user, (day, number), :read)
  may_write = state.turn_refusal(user, turn, :write) is none
  ShownTurn {
    day,
    number,
    starts: turn.starts,
    reporter_id: turn.reporter_id,
    reporter: account.name_of(db, turn.reporter_id),
    stage: desk.stage_of(db, (day, number), turn),
    join_before: stages.of_join(db.join(user, (day, number))),
    join_after: stages.of_join(db.join(user, (day, number + 1))),
    is_last: number == db.turn_count(day),
    text: turn.text,
    note: turn.note,
    unknown_speakers: speakers.unknown_in(turn.text, db, day),
    may_write,
    may_file: may_write and turn.status is :draft,
    may_review: state.turn_refusal(user, turn, :review) is none,
  }
}

// Saving leaves a draft as a draft, and a filed turn as filed.
pub type Step = save | file

export mutation write(
  user: User,
  edit db: State,
  day: Date,
  number: Int,
  text: Edit<Transcript>,
  step: Step = :save,
) -> Transcript {
  // `over` fails if the saved text isn't what the writer started from.
  claim if succeeds {
    (old db).text_of((day, number)) is some(saved) and text.over(saved) == result
  }

  claim if succeeds { db.text_of((day, number)) == result }

  var turn = db.turn(user, (day, number), :write)
  turn.text = text.over(turn.text)
  if step is :file { turn.status = :filed }
  if turn.status is :filed and words.count(turn.text) == 0 {
    fail calls.invalid("A filed turn can't be empty. If nothing was said, note that in [brackets].")
  }

  db.put_turn((day, number), turn)
  turn.text
}
