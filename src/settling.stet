// The join between two turns, and an editor's settlement of it.
import calls { Seen }
import time { Date }
import server/backend { Staff, User }
import ../share/entries { Transcript }
import ../share/joins { Dispute, Settlement }
import ../share/overlaps { Overlap }
import ../share/stages { JoinStage }
import ../share/words { Word }
import ./account
import ./state { State }

// A line ending in `wording` starts a new paragraph.
pub data Ruling { overlap: Overlap, wording: Text }

// All that an editor's decision rests on. `earlier` has any wording that was settled at the join
// before, and `ruling` is the one that stands at this join, if any.
pub data Versions { earlier: List<Word>, later: List<Word>, ruling: Ruling? }

pub data ShownJoin {
  versions: Versions,
  earlier_reporter: Text,
  later_reporter: Text,
  is_reworded: Bool,    // The join before has changed the earlier turn's side of this overlap.
  follows_close: Bool,  // The earlier turn's last paragraph is public, so it can't be carried on.
  stage: JoinStage,
  dispute: Dispute?,
  overlap: Overlap,
  rewordable: Int,  // How many words at the end of the earlier turn a settlement may change.
  may_settle: Bool,
}

// `number` is that of the later turn.
export query get(user: User, db: State, day: Date, number: Int) -> ShownJoin {
  verdict = db.join(user, (day, number)) else fail calls.not_found(not_filed)
  (earlier, later) = (db.turn(user, (day, number - 1), :read), db.turn(user, (day, number), :read))
  standing = if verdict is :settled(_) { db.settlement(user, (day, number)) } else { none }
  ruling = standing.map(it => Ruling { overlap: it.overlap(), wording: words.to_text(it.wording) })
  typed = words.of_turn(earlier.text)
  versions = Versions {
    earlier: joins.as_settled(typed, db.settlement(user, (day, number - 1))),
    later: words.of_turn(later.text),
    ruling,
  }

  (overlap, dispute): (Overlap, Dispute?) = match verdict {
    :agreed(cut) | :settled(cut) =>
      (ruling?.overlap else Overlap { ending: cut.skipped, opening: cut.skipped }, none)
    :disputed(lapse) => {
      (proposed, fault) = joins.doubt_about(versions.earlier, versions.later)
      (proposed, lapse else fault)
    }
  }

  ShownJoin {
    versions,
    earlier_reporter: account.name_of(db, earlier.reporter_id),
    later_reporter: account.name_of(db, later.reporter_id),
    is_reworded: not typed.ends_with(versions.earlier.last_items(overlap.ending)),
    follows_close: db.follows_close((day, number)),
    stage: stages.of_join(verdict),
    dispute,
    overlap,
    rewordable: db.rewordable_before((day, number)),
    may_settle: state.is_editor(user) and not db.is_stitched((day, number)),
  }
}

const not_filed = "A join can't be made until both of its turns have been filed."

export mutation settle(
  staff: Staff,
  edit db: State,
  day: Date,
  number: Int,
  seen: Seen<Versions>,
  ruling: Ruling,
) {
  claim if succeeds {
    get(User.of_staff(staff), old db, day, number).versions == seen.value
  }

  user = User.of_staff(staff)
  if db.is_stitched((day, number)) { fail calls.forbidden("That join is already in the record.") }
  versions = get(user, db, day, number).versions
  seen.check_unchanged(versions)

  excerpt = joins.excerpt_of(versions.earlier, versions.later, ruling.overlap)
    else fail calls.invalid("An overlap can't be longer than its turn.")
  rewordable = db.rewordable_before((day, number))
  settlement = Settlement { excerpt, wording: excerpt.read_wording(ruling.wording, rewordable) }
  cut = settlement.cut()

  // Only what's added counts, since a mix of two turns' readings can be longer than either.
  if Transcript.of(words.to_text(cut.wording)) is none {
    fail calls.invalid("That wording is too long.")
  }

  if cut.replaced > rewordable {
    fail calls.invalid(
      "This join can reword only the last {rewordable.with_noun("word", "words")} of turn {number - 1}. Keep its reading up to there."
    )
  }

  db.put_settlement((day, number), settlement)
  db.release(day)
}
