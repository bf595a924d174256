// The steps of the proofs in whole_day.stet.
part of state

proof fn still_fits(before: State, after: State, place: Place) {
  require before.is_well_stitched() and after.stitches_on_from(before)
  require rules_return(before, after)
  claim if after.stitches.row(place) is some(cut) { after.may_stitch(place, cut) }

  if before.stitches.row(place) is some(cut) {
    prove before.may_stitch(place, cut)
    is_unchanged(before, after, place)
    if place.1 != 1 { is_unchanged(before, after, (place.0, place.1 - 1)) }
  }
}

proof fn is_unchanged(before: State, after: State, place: Place) {
  require before.is_well_stitched() and after.stitches_on_from(before)
  require before.is_stitched(place)
  claim identical(after.turns.row(place), before.turns.row(place))
  claim identical(after.stitches.row(place), before.stitches.row(place))
  claim identical(after.settlements.row(place), before.settlements.row(place))
}

proof fn stays_stitched(db: State, day: Date, number: Int, last: Int) {
  require db.is_well_stitched() and 1 <= number <= last <= Int.max_value()
  require db.is_stitched((day, last))
  claim db.is_stitched((day, number))

  if number < last { stays_stitched(db, day, number, last - 1) }
}

proof fn fits_its_turns(db: State, day: Date, number: Int) {
  require db.is_well_stitched() and 1 < number <= Int.max_value() and db.is_stitched((day, number))
  claim db.is_stitched((day, number - 1))
  claim db.settled_words((day, number - 1)) is some(earlier)
    and db.filed_words((day, number)) is some(later)
    and db.stitches.row((day, number)) is some(cut)
    and cut.replaced <= min(earlier.size, db.own_words((day, number - 1)))
    and cut.skipped <= later.size
    and match db.settlements.row((day, number)) {
      none => cut == Cut { skipped: cut.skipped }
        and later[..cut.skipped].count(word => word != "\n") >= 5
        and ends(earlier, later[..cut.skipped])
      some(Settlement { excerpt, wording }) => ends(earlier, excerpt.ending)
        and begins(later, excerpt.opening)
        and cut.skipped == excerpt.opening.size
        and cut.replaced <= excerpt.ending.size
        and excerpt.ending[..excerpt.ending.size - cut.replaced] + cut.wording == wording
    }
}

// So the words that the next join is judged on are the ones that the day's text has.
proof fn ends_as_settled(db: State, day: Date, number: Int) {
  require db.is_well_stitched() and 1 <= number <= Int.max_value() and db.is_stitched((day, number))
  claim if db.settled_words((day, number)) is some(turn) {
    ends(db.text_through(day, number), turn)
  }

  if number > 1 {
    fits_its_turns(db, day, number)
    ends_as_settled(db, day, number - 1)
  }
}

// A later join can replace only what a turn has to itself after its first overlap.
proof fn is_final(db: State, day: Date, number: Int, last: Int) {
  require db.is_well_stitched() and 1 < number <= last <= Int.max_value()
  require db.is_stitched((day, last))
  claim begins(db.fixed_part(day, last), db.fixed_part(day, number))

  if number < last {
    fits_its_turns(db, day, last)
    is_final(db, day, number, last - 1)
  }
}

spec fn State.fixed_part(self, day: Date, number: Int) -> [Word] {
  text = @text_through(day, number)
  text[..(text.size - @own_words((day, number))).clamp(0, text.size)]
}
