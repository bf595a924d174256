// Proves of a whole day's text what joins.stet proves of two turns. Nothing calls this code.
part of state

// The day's text once its turns up to `number` have been stitched, whether it's released or held.
spec fn State.text_through(self, day: Date, number: Int) -> [Word] {
  if not (1 <= number <= Int.max_value()) { return [] }
  cut = @stitches.row((day, number)) else return []
  turn = @filed_words((day, number)) else return []
  so_far = @text_through(day, number - 1)
  if cut.replaced > so_far.size or cut.skipped > turn.size { return [] }
  so_far[..so_far.size - cut.replaced] + cut.wording + turn[cut.skipped..]
}

// Every stitch still fits its turns and its settlement, however long ago it was made.
spec fn State.is_well_stitched(self) -> Bool {
  every place: Place {
    (if @stitches.row(place) is some(cut) { @may_stitch(place, cut) })
      and (if place.1 == 1 { @settlements.row(place) is none })
  }
}

pub proof fn new_state_is_well_stitched() { claim State {}.is_well_stitched() }

// rules.stet proves this of every mutation.
pub spec fn State.stitches_on_from(self, was: State) -> Bool {
  @keeps_approved_turns(was) and keeps_rows(@stitches, was.stitches) and every place: Place {
    is_new = was.stitches.row(place) is none
    (if not is_new or (place.1 == 1 and was.settlements.row(place) is none) {
      identical(@settlements.row(place), was.settlements.row(place))
    })
      and (if is_new and @stitches.row(place) is some(cut) {
        if @may_stitch(place, cut) returns fits { fits }
      })
  }
}

// The rules make these calls, and a change isn't saved unless they return.
spec fn rules_return(before: State, after: State) -> Bool {
  every place: Place {
    if before.stitches.row(place) is none and after.stitches.row(place) is some(cut) {
      after.may_stitch(place, cut) returns _
    }
  }
}

pub proof fn mutations_keep_it_well_stitched(before: State, after: State) {
  require before.is_well_stitched() and after.stitches_on_from(before)
  require rules_return(before, after)

  claim after.is_well_stitched()

  prove every place: Place {
    if place.1 == 1 { after.settlements.row(place) is none }
  }

  prove every place: Place {
    if after.stitches.row(place) is some(cut) { after.may_stitch(place, cut) }
  } by {
    still_fits(before, after, place)
  }
}

// An agreed overlap ends the text so far and begins the next turn, whose other words are all added
// after it. No later join touches it, or anything before it.
pub proof fn agreed_words_appear_once(db: State, day: Date, number: Int, last: Int) {
  require db.is_well_stitched() and 1 < number <= last <= Int.max_value()
  require db.is_stitched((day, last)) and db.settlements.row((day, number)) is none

  spec so_far = db.text_through(day, number - 1)
  claim db.filed_words((day, number)) is some(turn)
    and db.stitches.row((day, number)) is some(Cut { skipped, .. })
    and turn[..skipped].count(word => word != "\n") >= 5
    and ends(so_far, turn[..skipped])
    and db.text_through(day, number) == so_far + turn[skipped..]
  claim begins(db.text_through(day, last), so_far)

  stays_stitched(db, day, number, last)
  fits_its_turns(db, day, number)
  ends_as_settled(db, day, number - 1)
  is_final(db, day, number, last)
}

// An editor's wording takes the place of the two passages that they were shown, one of which ends
// the text so far. No later join touches it, or anything before it.
pub proof fn settled_words_appear_once(
  db: State,
  day: Date,
  number: Int,
  last: Int,
  settlement: Settlement,
) {
  require db.is_well_stitched() and 1 < number <= last <= Int.max_value()
  require db.is_stitched((day, last)) and db.settlements.row((day, number)) == settlement

  spec so_far = db.text_through(day, number - 1)
  spec excerpt = settlement.excerpt
  spec settled = so_far[..max(0, so_far.size - excerpt.ending.size)] + settlement.wording
  claim db.filed_words((day, number)) is some(turn)
    and ends(so_far, excerpt.ending)
    and begins(turn, excerpt.opening)
    and db.text_through(day, number) == settled + turn[excerpt.opening.size..]
  claim begins(db.text_through(day, last), settled)

  stays_stitched(db, day, number, last)
  fits_its_turns(db, day, number)
  ends_as_settled(db, day, number - 1)
  is_final(db, day, number, last)
}

// These are `starts_with` and `ends_with`, for a text of any length.
spec fn begins(text: [Word], part: [Word]) -> Bool {
  part.size <= text.size and text[..part.size] == part
}

spec fn ends(text: [Word], part: [Word]) -> Bool {
  part.size <= text.size and text[text.size - part.size..] == part
}
