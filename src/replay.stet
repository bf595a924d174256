// Makes a change's new cuts again, for rules.stet to compare with what the change saved. This
// doesn't use LooseEnd's methods, so that a mistake in one isn't made here too.
part of state

type Replay {
  text: List<Word>,  // What was held before the change, with the new turns stitched on.
  are_overlaps_there: Bool,
  least_held: Int,
  is_closed: Bool,
  released: List<Text>,
  held: List<Word>,
}

fn replay(before: State, after: State, day: Date) -> Replay {
  var text = before.loose_end(day).held, are_overlaps_there = true, least_held = text.size
  for row in after.stitches.all().under(day).after((day, before.stitched_count(day))) {
    cut = row.value()
    turn = after.filed_words(row.key()) else []
    overlap = after.settlements.get(row.key())?.excerpt.ending else copy turn[..cut.skipped]
    if not before.day_ends_with(day, text, overlap) { are_overlaps_there = false }
    text.truncate(text.size - cut.replaced)
    text.extend(cut.wording + turn[cut.skipped..])
    least_held = min(300, turn.size - cut.skipped)
  }

  added = after.paragraphs.all().under(day).after((day, before.paragraphs.count_under(day)))
  Replay {
    text,
    are_overlaps_there,
    least_held,
    is_closed: after.sittings.get(day)?.is_closed == true,
    released: added.values().map(paragraph => paragraph.text),
    held: after.loose_end(day).held,
  }
}

// Whether the day's paragraphs, followed by `unreleased`, end with the words of `passage`. Breaks
// don't count, since closing a sitting makes one that no turn has.
fn State.day_ends_with(self, day: Date, unreleased: [Word], passage: [Word]) -> Bool {
  var wanted = passage.filter(words.is_spoken)
  if not tick_off(edit wanted, unreleased) { return false }
  for row in @paragraphs.all().under(day).reversed() {
    if wanted.is_empty() { break }
    if not tick_off(edit wanted, words.split(row.value().text)) { return false }
  }

  wanted.is_empty()
}

// Matches the two from their ends, until either runs out, and removes what matched from `wanted`.
fn tick_off(edit wanted: List<Word>, text: [Word]) -> Bool {
  for _, word in reverse text {
    if words.is_spoken(word) and (wanted.pop() else return true) != word { return false }
  }

  true
}

fn Replay.has_every_word(self) -> Bool {
  saved = @released.flat_map(paragraph => words.split(paragraph)) + @held
  saved.filter(words.is_spoken) == @text.filter(words.is_spoken)
}

fn Replay.has_every_break(self) -> Bool {
  finished = @text.strip_suffix(@held) else return false
  lines = finished.split_where(word => word == "\n").filter(line => not line.is_empty())
  is_cut_at_break = finished.is_empty() or @held.is_empty() or @held[0] == "\n"
  is_cut_at_break and @released == lines.map(line => line.join(" "))
}

// With nothing held, the next turn would start a new paragraph, which only a close may bring about.
fn Replay.holds_back(self) -> Bool {
  @is_closed or @text.is_empty() or @held.size >= max(1, @least_held)
}
