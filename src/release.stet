// Stitches approved turns into the record, in order, for as far as their joins are settled.
part of state

// Call this after any change that may let the record go further.
pub fn State.release(edit self, day: Date) {
  claim @next_cut(day, @stitched_count(day) + 1) is none
  claim @only_extends(old self)

  loop {
    invariant @only_extends(old self)

    number = @stitched_count(day) + 1
    cut = @next_cut(day, number) else return
    @stitch(day, number, cut)
  }
}

pub fn State.stitched_count(self, day: Date) -> Int { @stitches.count_under(day) }
pub fn State.is_stitched(self, place: Place) -> Bool { @stitches.has(place) }

// Returns none if the record has to stop before this turn.
fn State.next_cut(self, day: Date, number: Int) -> Cut? {
  if @turns.get((day, number))?.status != :approved { return none }
  if number == 1 { return Cut {} }
  if not @is_stitched((day, number - 1)) { return none }
  (try @join_before(day, number)).cut()
}

// Returns none until this turn and the one before it have both been filed.
fn State.join_before(self, day: Date, number: Int) -> Join? {
  join = try @judge(day, number)
  is_too_deep = join.cut() is some(cut) and cut.replaced > @rewordable_before((day, number))
  if is_too_deep { :disputed(:out_of_reach) } else { join }
}

// How many of the earlier turn's words a join may replace, or could until it was stitched. That can
// fall once a very short turn has been stitched, since the join before it has then used some of
// them.
pub fn State.rewordable_before(self, place: Place) -> Int {
  (day, number) = place
  next = @stitched_count(day) + 1
  if number > next { return loose_ends.reach }
  own = @own_words((day, number - 1))
  if number == next { return min(@loose_end(day).rewordable, own) }
  if @follows_close(place) { 0 } else { min(loose_ends.reach, own) }
}

// Whether the sitting was closed just before this turn, which released all that comes before it.
pub fn State.follows_close(self, place: Place) -> Bool {
  (day, number) = place
  is_next = number > 1 and number == @stitched_count(day) + 1
  @reopenings.has(place) or (is_next and not @unreleased.has(day))
}

// How many of a stitched turn's words follow its overlap with the turn before.
fn State.own_words(self, place: Place) -> Int {
  (@filed_words(place)?.size else 0) - (@stitches.get(place)?.skipped else 0)
}

fn State.judge(self, day: Date, number: Int) -> Join? {
  later = try @filed_words((day, number))
  earlier = try @settled_words((day, number - 1))
  joins.judge(earlier, later, @settlements.get((day, number)))
}

fn State.settled_words(self, place: Place) -> List<Word>? {
  joins.as_settled(try @filed_words(place), @settlements.get(place))
}

fn State.filed_words(self, place: Place) -> List<Word>? {
  // The rules and the proofs read turns through this too, so they wouldn't notice a slip in it.
  claim match @turns.row(place) {
    some(Turn { status: :filed | :approved, text, .. }) => result == words.of_turn(text)
    else => result is none
  }

  turn = try @turns.get(place)
  if turn.status is :draft { none } else { words.of_turn(turn.text) }
}

fn State.loose_end(self, day: Date) -> LooseEnd { @unreleased.get(day)?.end else LooseEnd {} }

fn State.stitch(edit self, day: Date, number: Int, cut: Cut) {
  claim @stitches.row((day, number)) == cut

  // The day's next numbers go to the paragraphs of the joined text, up to the part that's held.
  claim @turns.row((day, number)) is some(stitched) and {
    whole = joins.joined((old self).loose_end(day).held, cut, words.of_turn(stitched.text))
    held = @loose_end(day).held
    whole.ends_with(held)
      and @adds_paragraphs(old self, day, loose_ends.paragraphs_in(whole[..whole.size - held.size]))
  }

  turn = @turns.get((day, number)) else panic("only a turn on the rota has a cut")
  if @follows_close((day, number)) { @reopenings.put((day, number), Reopening {}) }
  var rest = @unreleased.get(day) else Unreleased {}
  rest.times.truncate(rest.end.paragraphs_left_by(cut))
  released = rest.end.stitch(cut, words.of_turn(turn.text))
  times = List.filled_by(
    released.size + rest.end.paragraph_count(),
    i => rest.times.get(i) else turn.starts,
  )
  @add_paragraphs(day, released, times)
  @unreleased.put(day, Unreleased { end: rest.end, times: times[released.size..] })
  @stitches.insert((day, number), cut)
}

// Releases what was being held for a next turn.
pub fn State.release_rest(edit self, day: Date) {
  claim @adds_paragraphs(old self, day, loose_ends.paragraphs_in((old self).loose_end(day).held))
  claim @unreleased.row(day) is none

  var rest = @unreleased.get(day) else return
  @add_paragraphs(day, rest.end.tie_off(), rest.times)
  @unreleased.remove(day)
}

fn State.add_paragraphs(edit self, day: Date, passages: [List<Word>], times: [TimeOfDay]) {
  claim identical(self, State { ..old self, paragraphs: @paragraphs })
  claim keeps_rows(@paragraphs, old @paragraphs)
  claim @adds_paragraphs(old self, day, passages)

  for i, passage in passages {
    invariant keeps_rows(@paragraphs, old @paragraphs)
    invariant @adds_paragraphs(old self, day, passages[..i])

    paragraph = Paragraph { text: passage.join(" "), spoken_at: times[i] }
    @paragraphs.insert((day, @paragraphs.count_under(day) + 1), paragraph)
  }
}

// The day has gained these paragraphs and no others, numbered on from its last.
spec fn State.adds_paragraphs(self, was: State, day: Date, passages: [List<Word>]) -> Bool {
  last = was.paragraphs.count_in(:under(day))
  @paragraphs.count_in(:under(day)) == last + passages.size and every number: Int {
    if last < number <= last + passages.size {
      @paragraphs.row((day, number))?.text == passages[number - last - 1].join(" ")
    }
  }
}

// This is all that the proofs in rules.stet need to know about a release.
spec fn State.only_extends(self, was: State) -> Bool {
  identical(self, State {
    ..was,
    paragraphs: @paragraphs,
    stitches: @stitches,
    unreleased: @unreleased,
    reopenings: @reopenings,
  })
    and keeps_rows(@paragraphs, was.paragraphs)
    and keeps_rows(@stitches, was.stitches)
    and every place: Place {
      if @stitches.row(place) is some(cut) and was.stitches.row(place) is none {
        @may_stitch(place, cut)
      }
    }
}

spec fn keeps_rows<V: Copy + Owned, By: store.Indexes<Place, V>>(
  now: store.Table<Place, V, store.InMemory, By>,
  was: store.Table<Place, V, store.InMemory, By>,
) -> Bool {
  every place: Place {
    if was.row(place) is not none { identical(now.row(place), was.row(place)) }
  }
}
