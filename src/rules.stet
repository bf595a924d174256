// The rules that every change has to follow, whichever mutation made it. Each `proved require`
// shows that no mutation can break the rule above it.
part of state

pub State is saved_state.Stored {
  keeps_members = true
  keeps_jobs = true
  staff_role = Role.editor.rank()  // The lowest rank for an export that takes `Staff`.

  fn rules(before: State, after: State, edit tx: saved_state.Tx) {
    check_who_changes_what(before, after, edit tx)
    check_roll(before, after, edit tx)
    check_stitching(before, after, edit tx)
    check_sittings(before, after, edit tx)
    check_released_text(before, after, edit tx)

    // These restate the rules on clashes and on stitching, for the proofs in speeches.stet and
    // whole_day.stet. The groups' own `proved require` lines reach the mutations only as long as
    // this function has one too.
    if not tx.skips_proof {
      proved require if before.has_no_clashes() { after.has_no_clashes() }
      proved require after.stitches_on_from(before)
    }
  }
}

// ## Who may change what

fn check_who_changes_what(before: State, after: State, edit tx: saved_state.Tx) {
  by_editor = tx.role >= Role.editor.rank()

  own_name = after.names.all_changes(before.names, (id, _, _) => id == tx.user_id)
  tx.guard_rule("only an editor can set someone else's name", by_editor or own_name)

  may_edit = by_editor or is_editors_work_unchanged(before, after)
  kept_editing = tx.keeps_rule("only an editor runs a sitting or adds to its record", may_edit)
  proved require kept_editing

  may_enrol = by_editor or is_roll_unchanged(before, after)
  kept_roll = tx.keeps_rule("only an editor changes the roll", may_enrol)
  proved require kept_roll

  may_type = by_editor or is_own_typing(before, after, tx.user_id)
  kept_typing = tx.keeps_rule("a reporter changes only their own turns", may_type)
  proved require kept_typing
}

fn is_editors_work_unchanged(before: State, after: State) -> Bool {
  has_same_rows(before.sittings, after.sittings)
    and has_same_rows(before.settlements, after.settlements)
    and has_same_rows(before.corrections, after.corrections)
    and has_same_rows(before.stitches, after.stitches)
    and has_same_rows(before.paragraphs, after.paragraphs)
    and has_same_rows(before.unreleased, after.unreleased)
    and has_same_rows(before.reopenings, after.reopenings)
}

fn is_roll_unchanged(before: State, after: State) -> Bool {
  has_same_rows(before.roll, after.roll) and has_same_rows(before.past_labels, after.past_labels)
}

fn has_same_rows<K: store.SavedKey, V: Equal + Copy + Owned, By: store.Indexes<K, V>>(
  was: store.Table<K, V, store.InMemory, By>,
  now: store.Table<K, V, store.InMemory, By>,
) -> Bool {
  now.all_changes(was, (_, _, _) => false)
}

fn is_own_typing(before: State, after: State, reporter_id: Str) -> Bool {
  after.turns.all_changes(before.turns, (_, old_turn, new_turn) => {
    (some(was), some(now)) = (old_turn, new_turn) else return false
    was.reporter_id == reporter_id
      and now.reporter_id == reporter_id
      and now.starts == was.starts
      and now.note == was.note
      and now.status != :approved
      and (now.status is :filed or was.status is :draft)
  })
}

// ## The roll, and the corrections that name its members

fn check_roll(before: State, after: State, edit tx: saved_state.Tx) {
  tx.guard_rule("no label is two members' on one date", gives_only_free_labels(before, after))

  kept_labels =
    tx.keeps_rule("a label never stops marking a speaker", forgets_no_label(before, after))
  proved require kept_labels

  kept_named = tx.keeps_rule("a member whom a correction names stays", keeps_named(before, after))
  proved require kept_named

  kept_credit =
    tx.keeps_rule("a correction credits speech to a member", credits_speech(before, after))
  proved require kept_credit
}

fn gives_only_free_labels(before: State, after: State) -> Bool {
  after.roll.all_changes(before.roll, (id, _, changed) => {
    member = changed else return true
    after.clash(id, member) is none
  })
}

// Otherwise the paragraphs that it begins would go into the speech before.
fn forgets_no_label(before: State, after: State) -> Bool {
  after.roll.all_changes(before.roll, (_, was, _) => {
    member = was else return true
    member.labels.all(label => after.is_label(label.text))
  }) and after.past_labels.all_changes(before.past_labels, (_, _, row) => row is not none)
}

fn keeps_named(before: State, after: State) -> Bool {
  after.roll.all_changes(before.roll, (id, _, member) => {
    member is not none or not after.is_named_in_a_correction(id)
  })
}

// It has the member's present name, and isn't on a heading or an event.
fn credits_speech(before: State, after: State) -> Bool {
  after.corrections.all_changes(before.corrections, ((day, _), _, correction) => {
    some(Correction { paragraph, credit: some(credit), .. }) = correction else return true
    after.roll.get(credit.member_id)?.name == credit.name
      and after.paragraphs.get((day, paragraph)) is some(corrected)
      and house_style.is_spoken(corrected.text)
  })
}

// ## Approving, settling and stitching

fn check_stitching(before: State, after: State, edit tx: saved_state.Tx) {
  none_approved = after.turns.all_old_rows(before.turns, turn => turn.status != :approved)
  kept_approved = tx.keeps_rule("an approved turn never changes", none_approved)
  proved require kept_approved

  in_order = stitches_in_order(before, after)
  kept_order = tx.keeps_rule("the record never runs past a missing or disputed turn", in_order)
  proved require kept_order

  kept_record = tx.keeps_rule("what's in the record never changes", only_grows(before, after))
  proved require kept_record

  fits = settles_filed_words(before, after)
  kept_fit = tx.keeps_rule("a join is settled on the words that its turns have", fits)
  proved require kept_fit
}

// A loop that edits turns needs this as its invariant.
pub spec fn State.keeps_approved_turns(self, was: State) -> Bool {
  every place: Place {
    if was.turns.row(place)?.status == :approved {
      identical(@turns.row(place), was.turns.row(place))
    }
  }
}

fn stitches_in_order(before: State, after: State) -> Bool {
  after.stitches.all_changes(before.stitches, (place, _, cut) => {
    cut is some(made) and after.may_stitch(place, made)
  })
}

fn State.may_stitch(self, place: Place, cut: Cut) -> Bool {
  (day, number) = place
  if @turns.get(place)?.status != :approved { return false }
  if number == 1 { return cut == Cut {} }
  @stitches.has((day, number - 1))
    and @judge(day, number)?.cut() == cut
    and cut.replaced <= @own_words((day, number - 1))
}

fn only_grows(before: State, after: State) -> Bool {
  after.paragraphs.all_old_rows(before.paragraphs, _ => false)
    and after.corrections.all_old_rows(before.corrections, _ => false)
    and after.stitches.all_old_rows(before.stitches, _ => false)
    and after.settlements.all_changes(before.settlements, (at, _, _) => not before.stitches.has(at))
}

fn settles_filed_words(before: State, after: State) -> Bool {
  after.settlements.all_changes(before.settlements, ((day, number), _, settlement) => {
    settlement is none or (number != 1 and after.judge(day, number) is some(:settled(_)))
  })
}

// A loop that removes turns needs this as its invariant.
pub spec fn State.settles_nothing(self, was: State) -> Bool {
  every place: Place {
    @settlements.row(place) is none
      or identical(@settlements.row(place), was.settlements.row(place))
  }
}

// ## A sitting's close, and its numbers

fn check_sittings(before: State, after: State, edit tx: saved_state.Tx) {
  tx.guard_rule("a closed sitting's record is complete", closes_when_done(before, after))
  tx.guard_rule("a join keeps the break that a close made", marks_reopenings(before, after))
  tx.guard_rule("paragraphs are numbered from 1 with no gaps", skips_no_number(before, after))
  tx.guard_rule("turns are numbered from 1 with no gaps", keeps_rota_whole(before, after))
}

fn closes_when_done(before: State, after: State) -> Bool {
  after.sittings.all_changes(before.sittings, (day, _, _) => after.is_open_or_done(day))
    and after.turns.all_changes(before.turns, (place, _, _) => after.is_open_or_done(place.0))
}

fn State.is_open_or_done(self, day: Date) -> Bool {
  @sittings.get(day)?.is_closed != true
    or (@stitched_count(day) == @turn_count(day) and not @unreleased.has(day))
}

// A join is marked as it's stitched, just if it follows a close, and the mark never changes.
fn marks_reopenings(before: State, after: State) -> Bool {
  after.stitches.all_changes(before.stitches, (place, _, _) => {
    after.reopenings.has(place) == before.follows_close(place)
  })
    and after.reopenings.all_changes(before.reopenings, (place, _, _) => {
      after.is_stitched(place) and not before.is_stitched(place)
    })
}

fn skips_no_number(before: State, after: State) -> Bool {
  after.paragraphs.all_changes(before.paragraphs, ((day, number), _, _) => {
    number == 1 or after.paragraphs.has((day, number - 1))
  })
}

fn keeps_rota_whole(before: State, after: State) -> Bool {
  after.turns.all_changes(before.turns, ((day, number), _, turn) => {
    if turn is none { return not after.turns.has((day, number + 1)) }
    number == 1 or after.turns.has((day, number - 1))
  })
}

// ## The text that was released or held, against replay.stet

fn check_released_text(before: State, after: State, edit tx: saved_state.Tx) {
  replays = days_extended(before, after).map(day => replay(before, after, day))
  all_words = replays.all(it => it.has_every_word())
  tx.guard_rule("the record has the stitched turns' words, and no others", all_words)
  all_breaks = replays.all(it => it.has_every_break())
  tx.guard_rule("paragraphs break just where the stitched turns do", all_breaks)
  all_overlaps = replays.all(it => it.are_overlaps_there)
  tx.guard_rule("a turn is joined on words that the record ends with", all_overlaps)
  all_held = replays.all(it => it.holds_back())
  tx.guard_rule("a turn's end is held until the next join or the close", all_held)
}

fn days_extended(before: State, after: State) -> List<Date> {
  var days = List<Date>()
  _ = after.paragraphs.all_changes(before.paragraphs, (place, _, _) => include(edit days, place.0))
  _ = after.stitches.all_changes(before.stitches, (place, _, _) => include(edit days, place.0))
  _ = after.unreleased.all_changes(before.unreleased, (day, _, _) => include(edit days, day))
  days
}

// This returns true so that `all_changes` goes on to the next row.
fn include(edit days: List<Date>, day: Date) -> Bool {
  if not days.has(day) { days.push(day) }
  true
}
