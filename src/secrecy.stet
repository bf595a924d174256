// Proves that replies don't depend on text that their caller may not read. Nothing calls this code.
// Each function asks the same thing of two states, and compares the replies or the refusals.
import time { Date }
import server/backend { Staff, User }
import ../share/entries { Note, Transcript }
import ../share/spellings { Spellings }
import ./desk
import ./members
import ./record
import ./respelling
import ./roles { Role }
import ./settling
import ./state { Place, State, Turn }
import ./turns

type Outcome<T, E> = replied(T) | refused(E)

fn outcome<T, E>(ask: fn() -> T fails E) -> Outcome<T, E> {
  :replied(ask() catch refusal { return :refused(refusal) })
}

// `other` may have anything at all in its other tables, including any that are added later.
pub fn public_sees_only_the_record(db: State, take other: State, day: Date) -> ProofOnly<Bool>
    fails nothing {
  claim result

  // allow(lost-edit): `other` is only asked the same questions.
  other.sittings = copy db.sittings
  other.paragraphs = copy db.paragraphs
  other.corrections = copy db.corrections
  other.roll = copy db.roll
  other.past_labels = copy db.past_labels
  lists = (outcome(() => record.list(db)), outcome(() => record.list(other)))
  records = (outcome(() => record.get(db, day)), outcome(() => record.get(other, day)))
  proof_only(identical(lists.0, lists.1) and identical(records.0, records.1))
}

pub fn members_show_only_the_record(
  db: State,
  take other: State,
  id: Text,
  search: Text,
  page: Int,
) -> ProofOnly<Bool> fails nothing {
  claim result

  // allow(lost-edit): `other` is only asked the same questions.
  other.paragraphs = copy db.paragraphs
  other.corrections = copy db.corrections
  other.roll = copy db.roll
  other.past_labels = copy db.past_labels
  lists = (outcome(() => members.list(db)), outcome(() => members.list(other)))
  first = outcome(() => members.get(db, id, search, page))
  second = outcome(() => members.get(other, id, search, page))
  proof_only(identical(lists.0, lists.1) and identical(first, second))
}

// Two states that differ only in one turn's send-back note, and in its text if it's a draft.
pub data Secrets { place: Place, turn: Turn, other_text: Transcript, other_note: Note }

fn Secrets.is_hidden_from(self, user: User) -> Bool {
  @turn.reporter_id != user.id and user.role < Role.editor.rank()
}

fn Secrets.states(self, db: State) -> (State, State) {
  var one = copy db, other = copy db, changed = copy @turn
  if changed.status is :draft { changed.text = @other_text }
  if changed.note is not none { changed.note = @other_note }
  one.put_turn(@place, @turn)
  other.put_turn(@place, changed)
  (one, other)
}

pub fn turn_keeps_secrets(
  db: State,
  secrets: Secrets,
  user: User,
  day: Date,
  number: Int,
) -> ProofOnly<Bool> fails nothing {
  claim result

  if not secrets.is_hidden_from(user) { return proof_only(true) }
  (one, other) = secrets.states(db)
  first = outcome(() => turns.get(user, one, day, number))
  second = outcome(() => turns.get(user, other, day, number))
  proof_only(identical(first, second))
}

pub fn join_keeps_secrets(
  db: State,
  secrets: Secrets,
  user: User,
  day: Date,
  number: Int,
) -> ProofOnly<Bool> fails nothing {
  claim result

  if not secrets.is_hidden_from(user) { return proof_only(true) }
  (one, other) = secrets.states(db)
  first = outcome(() => settling.get(user, one, day, number))
  second = outcome(() => settling.get(user, other, day, number))
  proof_only(identical(first, second))
}

pub fn board_keeps_secrets(db: State, secrets: Secrets, user: User, day: Date) -> ProofOnly<Bool>
    fails nothing {
  claim result

  if not secrets.is_hidden_from(user) { return proof_only(true) }
  (one, other) = secrets.states(db)
  first = outcome(() => desk.board(user, one, day))
  second = outcome(() => desk.board(user, other, day))
  proof_only(identical(first, second))
}

// A preview counts matches in drafts, so guessing at spellings would spell one out. Editors may
// read drafts anyway, and today all staff are editors. This is for the day that `staff_role` in
// rules.stet is lowered to let in someone who isn't.
pub fn preview_keeps_secrets(
  db: State,
  secrets: Secrets,
  staff: Staff,
  day: Date,
  spellings: Spellings,
) -> ProofOnly<Bool> fails nothing {
  claim result

  if not secrets.is_hidden_from(User.of_staff(staff)) { return proof_only(true) }
  (one, other) = secrets.states(db)
  first = outcome(() => respelling.preview(staff, one, day, spellings))
  second = outcome(() => respelling.preview(staff, other, day, spellings))
  proof_only(identical(first, second))
}
