// The lists that reporters and editors work from.
import fields
import time { Date, TimeOfDay }
import server/backend { User }
import ../share/entries { Title }
import ../share/speakers
import ../share/stages { JoinStage, Stage }
import ../share/words
import ./account
import ./state { Place, State, Turn }

pub data ListedSitting { key day: Date, title: Text, is_closed: Bool }

// Gives the latest first.
export query sittings(_: User, db: State) -> List<ListedSitting> {
  db.sittings.all().reversed().map(row => {
    sitting = row.value()
    ListedSitting { day: row.key(), title: sitting.title, is_closed: sitting.is_closed }
  })
}

pub data OwnTurn { day: Date, number: Int, starts: TimeOfDay, stage: Stage }

export query my_turns(user: User, db: State) -> List<OwnTurn> {
  db.turns_in_hand(user).map((((day, number), turn)) => OwnTurn {
    day,
    number,
    starts: turn.starts,
    stage: stage_of(db, (day, number), turn),
  })
}

pub data ListedTurn {
  key number: Int,
  starts: TimeOfDay,
  reporter: Text,
  stage: Stage,
  join: JoinStage,  // This is its join with the turn before.
  word_count: Int,
  has_unknown_speaker: Bool,
  may_read: Bool,
}

pub ListedTurn is fields.Fields

pub data Board { title: Title, is_closed: Bool, paragraph_count: Int, turns: List<ListedTurn> }

export query board(user: User, db: State, day: Date) -> Board {
  sitting = db.sitting(day)
  turns = db.rota(user, day).map(((number, turn)) => ListedTurn {
    number,
    starts: turn.starts,
    reporter: account.name_of(db, turn.reporter_id),
    stage: stage_of(db, (day, number), turn),
    join: stages.of_join(db.join(user, (day, number))),
    word_count: words.count(turn.text),
    has_unknown_speaker: not speakers.unknown_in(turn.text, db, day).is_empty(),
    may_read: state.turn_refusal(user, turn, :read) is none,
  })

  Board {
    title: sitting.title,
    is_closed: sitting.is_closed,
    paragraph_count: db.paragraphs.count_under(day),
    turns,
  }
}

pub fn stage_of(db: State, place: Place, turn: Turn) -> Stage {
  match turn.status {
    :draft => if db.was_sent_back(place) { :sent_back } else { :awaited }
    :filed => :filed
    :approved => if db.is_stitched(place) { :stitched } else { :approved }
  }
}
