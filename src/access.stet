// Who may see and do what. Each function that gives out unreleased text takes a `User`, which a
// visitor doesn't have. What's only for editors takes `Staff` where it's exported.
part of state

pub fn is_editor(user: User) -> Bool { user.role >= Role.editor.rank() }

pub fn State.sitting(self, day: Date) -> Sitting {
  @sittings.get(day) else fail calls.not_found("There's no sitting on that day.")
}

pub type TurnAction = read | write | review

type Relation = editor | its_reporter | colleague

// Returns why `user` may not do this, or none if they may. The queries ask too, so the page offers
// only what the server would allow.
pub fn turn_refusal(user: User, turn: Turn, action: TurnAction) -> Str? {
  spec is_theirs = is_editor(user) or turn.reporter_id == user.id
  claim if action is :read { (result is none) == (is_theirs or turn.status != :draft) }
  claim if action is :write { (result is none) == (is_theirs and turn.status != :approved) }

  turn_rules(action, relation(user, turn), turn.status)
}

fn relation(user: User, turn: Turn) -> Relation {
  if is_editor(user) { return :editor }
  if turn.reporter_id == user.id { :its_reporter } else { :colleague }
}

// The first row that matches wins.
table turn_rules(action: TurnAction, who: Relation, status: Status) -> Str? {
  :read   | :colleague | :draft    => "Its reporter hasn't filed that turn yet."
  :read   | _          | _         => none
  :write  | :colleague | _         => "That turn is another reporter's."
  :write  | _          | :approved => "That turn has been approved, so it can't be changed."
  :write  | _          | _         => none
  :review | :editor    | :draft    => "That turn hasn't been filed."
  :review | :editor    | :filed    => none
  :review | :editor    | :approved => "That turn has already been approved."
  :review | _          | _         => "Only an editor can review a turn."
}

// A turn without what's kept from `user`. A colleague gets no note, and no text until it's filed.
fn Turn.as_shown_to(take self, user: User) -> Turn {
  if relation(user, self) is :colleague { @note = none }
  if turn_refusal(user, self, :read) is not none { @text = "" }
  self
}

// Returns the turn if `user` may do `action` to it. Otherwise the page shows why they may not.
pub fn State.turn(self, user: User, place: Place, action: TurnAction) -> Turn {
  // The note goes to the turn's present reporter, editors and admins, and to nobody else.
  claim if succeeds {
    @turns.row(place) is some(saved)
      and if user.role >= Role.editor.rank() or saved.reporter_id == user.id {
        result.note == saved.note
      } else {
        result.note is none
      }
  }

  turn = @turns.get(place) else fail calls.not_found("That turn isn't on the rota.")
  if turn_refusal(user, turn, action) is some(reason) { fail calls.forbidden(reason) }
  turn.as_shown_to(user)
}

// A day's turns with their numbers.
pub fn State.rota(self, user: User, day: Date) -> List<(Int, Turn)> {
  List.filled_by(@turn_count(day), i => i + 1).map(number => {
    turn = @turns.get((day, number)) else panic("the rota has no gaps")
    (number, turn.as_shown_to(user))
  })
}

// The whole desk may know that a turn was sent back, though not why.
pub fn State.was_sent_back(self, place: Place) -> Bool { @turns.get(place)?.note is not none }

// The user's own turns that haven't been approved, on any day.
pub fn State.turns_in_hand(self, user: User) -> List<(Place, Turn)> {
  @turns.all_with_key(it => it.in_hand, user.id).to_list()
}

// Returns none until both of its turns have been filed, and then the whole desk may see it.
pub fn State.join(self, _user: User, place: Place) -> Join? {
  if place.1 == 1 { return none }
  cut = @stitches.get(place) else return @join_before(place.0, place.1)
  if @settlements.has(place) { :settled(cut) } else { :agreed(cut) }
}

pub fn State.settlement(self, _user: User, place: Place) -> Settlement? { @settlements.get(place) }
