// What the server saves. rules.stet says how it may change, and access.stet who may see it.
part access
part clashes
part labels
part past_labels
part proofs/stitches
part release
part replay
part rules
part whole_day

import calls
import time { Date, TimeOfDay }
import server/backend { User }
import server/members
import server/saved_state
import server/store
import ../share/entries { Note, Title, Transcript }
import ../share/house_style
import ../share/joins { Cut, Join, Settlement }
import ../share/loose_ends { LooseEnd }
import ../share/membership { Label, Member }
import ../share/slips { Half }
import ../share/speakers
import ../share/words { Word }
import ./roles { Role }

// A form shows the message that follows each `where`.
pub type UserName = Text
  where not it.is_blank() and it.char_count() <= 100, "Enter a name of up to 100 characters."

pub data Sitting { title: Title, is_closed: Bool = false }

pub type Status = draft | filed | approved

pub data Turn {
  reporter_id: Text,
  starts: TimeOfDay,
  text: Transcript = "",
  status: Status = :draft,
  note: Note? = none,  // Why an editor last sent it back.
}

// `spoken_at` is the start of the turn in which it began.
pub data Paragraph { text: Text, spoken_at: TimeOfDay }

// The member who really spoke, with the name that they had when the correction was published.
pub data Credit { member_id: Text, name: Text }

pub data Correction { paragraph: Int, note: Note, published: Moment, credit: Credit? = none }

// A day's loose end, with the `spoken_at` of each paragraph in it.
pub data Unreleased { end: LooseEnd = LooseEnd {}, times: List<TimeOfDay> = [] }

pub data Reopening {}

// A sitting's date, and a number that counts from 1 within it.
pub type Place = (Date, Int)

// `in_hand` has each turn that isn't approved yet, by its reporter's id.
pub data TurnIndexes { in_hand: store.Index<Text> }

pub TurnIndexes is store.Indexes<Place, Turn> {
  fn add_keys(edit self, _place: Place, turn: Turn) {
    if turn.status != :approved { @in_hand.add(turn.reporter_id) }
  }
}

// Neither of these depends on the roll. `label` has whatever could be one.
pub data ParagraphIndexes { label: store.Index<Text>, headings: store.Index<Date> }

pub ParagraphIndexes is store.Indexes<Place, Paragraph> {
  fn add_keys(edit self, place: Place, paragraph: Paragraph) {
    if house_style.label_of(paragraph.text) is some(label) { @label.add(label) }
    if house_style.is_heading(paragraph.text) { @headings.add(place.0) }
  }
}

pub data CorrectionIndexes { paragraph: store.Index<Place>, member: store.Index<Text> }

pub CorrectionIndexes is store.Indexes<(Date, Text), Correction> {
  fn add_keys(edit self, key: (Date, Text), correction: Correction) {
    @paragraph.add((key.0, correction.paragraph))
    if correction.credit is some(credit) { @member.add(credit.member_id) }
  }
}

// The tables with unreleased text are private, so a query has to ask access.stet for their rows.
pub type State {
  // By user id. Show these to others, and not email addresses.
  pub names: store.Table<Text, UserName> = store.Table(),
  pub sittings: store.Table<Date, Sitting> = store.Table(),
  pub paragraphs: store.Table<Place, Paragraph, store.InMemory, ParagraphIndexes> = store.Table(),
  pub corrections: store.Table<(Date, Text), Correction, store.InMemory, CorrectionIndexes> =
    store.Table(),
  turns: store.Table<Place, Turn, store.InMemory, TurnIndexes> = store.Table(),

  // A join goes by the number of its later turn.
  settlements: store.Table<Place, Settlement> = store.Table(),

  // How each turn that's in the record was joined to the text before it.
  stitches: store.Table<Place, Cut> = store.Table(),
  unreleased: store.Table<Date, Unreleased> = store.Table(),

  // The stitched joins at which the sitting was closed, which made a break that no turn has.
  reopenings: store.Table<Place, Reopening> = store.Table(),

  // The members of Parliament, by id. They have nothing to do with accounts.
  pub roll: store.Table<Text, Member, store.InMemory, RollIndexes> = store.Table(),

  // Each label that a member had when they were changed or removed, which still marks a speaker.
  pub past_labels: store.Table<Text, PastLabel, store.InMemory, PastLabelIndexes> = store.Table(),
}

pub State is store.Tables

pub const database = saved_state.Database<State>.new()

// Users sign in with an email address that they've shown is theirs. Their session is in a cookie.
pub const store_options: saved_state.Options = saved_state.Options {
  members: members.Options {
    token_transport: :cookie,
    names: :confirmed_emails,
    // This lets an admin who leaves be removed by another.
    top_role: Role.admin.rank(),
  },
}

// For claims in other modules, which can't read the table.
pub spec fn State.text_of(self, place: Place) -> Transcript? { @turns.row(place)?.text }
pub spec fn State.turn_at(self, place: Place) -> Turn? { @turns.row(place) }

pub spec fn State.differs_only_in_turns(self, was: State) -> Bool {
  identical(self, State { ..was, turns: @turns })
}

pub fn State.is_named_in_a_correction(self, member_id: Str) -> Bool {
  @corrections.count_by(it => it.member, member_id) > 0
}

pub fn State.turn_count(self, day: Date) -> Int { @turns.count_under(day) }
pub fn State.put_turn(edit self, place: Place, take turn: Turn) { @turns.put(place, turn) }

pub fn State.remove_turn(edit self, place: Place) {
  require not @is_stitched(place)

  @turns.remove(place)
  @settlements.remove(place)
}

pub fn State.add_turn(edit self, day: Date, take turn: Turn) {
  @turns.insert((day, @turn_count(day) + 1), turn)
}

pub fn State.put_settlement(edit self, place: Place, take settlement: Settlement) {
  @settlements.put(place, settlement)
}
