// These tests break each rule on purpose. The mutations never do, so nothing else would notice if
// one were weakened.
import ../share/overlaps
import ./helpers { cheering, day }

fn turn(reporter_id: Str, status: Status, text: Transcript = "Order.") -> Turn {
  Turn { reporter_id, starts: TimeOfDay.from_ms_since_midnight(0), text, status }
}

pub fn empty_state() -> State { State {} }

// Ann has a turn that's approved, one that's filed and one that's a draft.
fn sample_state() -> State {
  var sample = State {}
  sample.sittings.put(day, Sitting { title: "Senate" })
  for status in [Status.approved, :filed, :draft] { sample.add_turn(day, turn("ann", status)) }
  sample
}

// This settles the join between any two of the sample's turns.
const end_to_end = Settlement {
  excerpt: joins.Excerpt { before: ["Order."], ending: [], opening: [], after: ["Order."] },
  wording: ["\n"],
}

// Ed is the only editor.
fn broken_rule(before: State, user_id: Str, make_edit: fn(edit State)) -> Text? {
  role = if user_id == "ed" { Role.editor } else { Role.reporter }
  var after = copy before, tx = saved_state.fake_tx(user_id, Moment.epoch(), role.rank())
  make_edit(edit after)
  saved_state.run_rules(before, after, edit tx)
  tx.broken_rule.map(rule => "{rule}")
}

fn is_allowed(user_id: Str, make_edit: fn(edit State)) -> Bool {
  broken_rule(sample_state(), user_id, make_edit) is none
}

test "only an editor can set someone else's name" {
  expect is_allowed(each("ann", "ed"), db => db.names.put("ann", "Ann"))
  expect not is_allowed("bo", db => db.names.put("ann", "Ann"))
}

test "only an editor runs a sitting or adds to its record" {
  expect is_allowed("ed", db => db.release(day)) and not is_allowed("ann", db => db.release(day))
  expect is_allowed("ed", db => db.settlements.put((day, 2), end_to_end))
  expect not is_allowed("ann", db => db.settlements.put((day, 2), end_to_end))
  expect is_allowed("ed", db => db.sittings.put(day, Sitting { title: "Assembly" }))
  expect not is_allowed("ann", db => db.sittings.put(day, Sitting { title: "Assembly" }))
}

test "a reporter can change only the text of their own turn, and file it" {
  expect is_allowed("ann", db => db.put_turn((day, each(2, 3)), turn("ann", :filed, "Aye.")))
  expect not is_allowed("bo", db => db.put_turn((day, 2), turn(each("ann", "bo"), :filed, "Aye.")))
  expect not is_allowed("ann", db => db.put_turn((day, 2), turn("bo", :filed)))
  expect not is_allowed("ann", db => db.put_turn((day, 2), turn("ann", :approved)))
  expect not is_allowed("ann", db => db.add_turn(day, turn("ann", :draft)))
  expect not is_allowed("ann", db => db.remove_turn((day, 3)))
}

test "only an editor sends a turn back, or writes the note that goes with it" {
  changed = each(turn("ann", :draft), Turn { ..turn("ann", :filed), note: "Again." })
  expect is_allowed("ed", db => db.put_turn((day, 2), changed))
  expect not is_allowed("ann", db => db.put_turn((day, 2), changed))
}

test "an approved turn never changes" {
  expect is_allowed("ed", db => db.put_turn((day, 2), turn("ann", :approved)))
  person = each("ann", "ed")
  expect not is_allowed(person, db => db.put_turn((day, 1), turn("ann", :approved, "Aye.")))
  expect not is_allowed(person, db => db.put_turn((day, 1), turn("ann", :filed)))
  expect not is_allowed(person, db => db.remove_turn((day, 1)))
}

test "turns are numbered from 1 with no gaps" {
  expect is_allowed("ed", db => db.remove_turn((day, 3)))
  expect is_allowed("ed", db => db.put_turn((day, 4), turn("ann", :draft)))
  expect not is_allowed("ed", db => db.remove_turn((day, 2)))
  expect not is_allowed("ed", db => db.put_turn((day, each(0, 5)), turn("ann", :draft)))
}

// Each turn is one paragraph, and every join is settled. Nothing has been stitched yet.
fn settled_state(statuses: [Status]) -> State {
  var sample = State {}
  for i, status in statuses {
    sample.add_turn(day, turn("ann", status))
    if i > 0 { sample.settlements.put((day, i + 1), end_to_end) }
  }

  sample
}

test "the record never runs past a missing or disputed turn" {
  rule = "the record never runs past a missing or disputed turn"
  var before = settled_state([:approved, :filed, :approved])
  before.release(day)
  cut = end_to_end.cut()
  expect broken_rule(before, "ed", db => db.stitch(day, each(2, 3), cut)) == rule

  before.put_turn((day, 2), turn("ann", :approved))
  expect broken_rule(before, "ed", db => db.stitch(day, 2, cut)) is none
  expect broken_rule(before, "ed", db => db.stitch(day, 2, Cut { skipped: 1 })) == rule

  before.settlements.remove((day, 2))
  expect broken_rule(before, "ed", db => db.stitch(day, 2, cut)) == rule
}

test "a join is settled on the words that its turns have" {
  rule = "a join is settled on the words that its turns have"
  expect broken_rule(
    sample_state(),
    "ed",
    db => db.settlements.put((day, each(1, 3, 4)), end_to_end),
  ) == rule

  var before = sample_state()
  before.put_turn((day, 2), turn("ann", :filed, "Aye."))
  expect broken_rule(before, "ed", db => db.settlements.put((day, 2), end_to_end)) == rule
}

test "a join doesn't reword what the join before it has used" {
  var before = state_with_turn("So a b c d e")
  before.add_turn(day, turn("ann", :approved, "a b c d e f"))
  before.release(day)
  before.add_turn(day, turn("ann", :approved, "x"))
  before.unreleased.put(day, Unreleased {
    end: LooseEnd { ..before.loose_end(day), rewordable: 7 },
  })

  (replaced, broken) =
    each((1, none), (2, some("the record never runs past a missing or disputed turn")))
  overlap = overlaps.Overlap { ending: replaced, opening: 1 }
  excerpt = joins.excerpt_of(words.split("a b c d e f"), ["x"], overlap) else never
  settlement = Settlement { excerpt, wording: ["x"] }
  before.settlements.put((day, 3), settlement)
  expect broken_rule(before, "ed", db => db.stitch(day, 3, settlement.cut())) == broken
}

test "what's in the record never changes, and it gains only the next words" {
  var before = settled_state([:approved, :approved])
  before.release(day)
  forged = Paragraph { text: "No.", spoken_at: TimeOfDay.from_ms_since_midnight(0) }

  fixed = "what's in the record never changes"
  expect broken_rule(before, "ed", db => db.paragraphs.put((day, 1), forged)) == fixed
  expect broken_rule(before, "ed", db => db.paragraphs.remove((day, 1))) == fixed
  expect broken_rule(before, "ed", db => db.settlements.remove((day, 2))) == fixed
  expect broken_rule(before, "ed", db => db.paragraphs.put((day, 3), forged))
    == "paragraphs are numbered from 1 with no gaps"

  complete = "the record has the stitched turns' words, and no others"
  expect broken_rule(before, "ed", db => db.paragraphs.put((day, 2), forged)) == complete
  expect broken_rule(before, "ed", db => db.unreleased.remove(day)) == complete
}

// One turn has been approved, and nothing has been stitched yet.
fn state_with_turn(text: Transcript) -> State {
  var sample = State {}
  sample.add_turn(day, turn("ann", :approved, text))
  sample
}

// Stitches that turn by hand, so that it can be done wrongly.
fn stitch_as(edit db: State, released: [Str], held: Str) {
  db.stitches.insert((day, 1), Cut {})
  for i, text in released {
    db.paragraphs.insert((day, i + 1), Paragraph {
      text,
      spoken_at: TimeOfDay.from_ms_since_midnight(0),
    })
  }

  db.unreleased.put(day, Unreleased { end: LooseEnd { held: words.split(held) } })
}

test "paragraphs break just where the stitched turns do" {
  before = state_with_turn("a b\nc\nd\ne {cheering}")
  expect broken_rule(before, "ed", db => stitch_as(edit db, ["a b", "c"], "\nd\ne {cheering}"))
    is none

  (released, held) = each(
    ("a|b|c", "\nd\ne"),
    ("a b c", "\nd\ne"),
    ("a|b c", "\nd\ne"),
    ("a b||c", "\nd\ne"),
    ("a b\nc", "\nd\ne"),
    ("a", "b\nc\nd\ne"),
    ("a b|c", "\nd e"),
    ("a b|c", "\nd\ne\n"),
  )
  expect broken_rule(
    before,
    "ed",
    db => stitch_as(edit db, released.split('|').list(), "{held} {cheering}"),
  ) == "paragraphs break just where the stitched turns do"
}

test "a turn's end is held until the next join or the close" {
  rule = "a turn's end is held until the next join or the close"
  rest = "Hear! ".repeat(298)
  var before = state_with_turn("a\nb\n{rest}")
  expect broken_rule(before, "ed", db => stitch_as(edit db, ["a"], "\nb\n{rest}")) is none
  expect broken_rule(before, "ed", db => stitch_as(edit db, ["a", "b"], "\n{rest}")) == rule

  before.release(day)
  expect broken_rule(before, "ed", db => db.release_rest(day)) == rule
}

// Turn 2 agrees with turn 1, but the record is made to differ from that, in what's held or in what
// has been released.
test "a turn is joined on words that the record ends with" {
  (released, held, is_there) = each(
    ("So a", "\nb c d e", true),
    ("So a b c d e", "", true),
    ("So a", "\nb c x e", false),
    ("So x", "\nb c d e", false),
    ("So a b c d e f", "", false),
    ("b", "\nc d e", false),
  )
  var before = state_with_turn("So a b c d e")
  stitch_as(edit before, [released], held)
  before.add_turn(day, turn("ann", :approved, "a b c d e f"))
  expect broken_rule(before, "ed", db => db.release(day))
    == if is_there { none } else { "a turn is joined on words that the record ends with" }
}

test "a closed sitting's record is complete" {
  rule = "a closed sitting's record is complete"
  closed = Sitting { title: "Senate", is_closed: true }
  var before = settled_state([:approved])
  before.release(day)
  expect broken_rule(before, "ed", db => db.sittings.put(day, closed)) == rule

  before.release_rest(day)
  before.sittings.put(day, closed)
  expect broken_rule(before, "ed", db => db.add_turn(day, turn("ann", :draft))) == rule
}

test "a join keeps the break that a close made" {
  rule = "a join keeps the break that a close made"
  var before = settled_state([:approved, :filed, :approved])
  before.release(day)
  before.release_rest(day)
  before.put_turn((day, 2), turn("ann", :approved))
  expect broken_rule(before, "ed", db => db.release(day)) is none
  expect broken_rule(before, "ed", db => db.reopenings.put((day, each(1, 2)), Reopening {})) == rule
  expect broken_rule(before, "ed", db => {
    db.release(day)
    if each(true, false) {
      db.reopenings.remove((day, 2))
    } else {
      db.reopenings.put((day, 3), Reopening {})
    }
  }) == rule

  before.release(day)
  expect broken_rule(before, "ed", db => db.reopenings.remove((day, 2))) == rule
}

test "only an editor publishes a correction, and nobody withdraws one" {
  correction = Correction { paragraph: 1, note: "Aye.", published: Moment.epoch() }
  expect is_allowed("ed", db => db.corrections.put((day, "1"), correction))
  expect not is_allowed("ann", db => db.corrections.put((day, "1"), correction))

  var before = State {}
  before.corrections.put((day, "1"), correction)
  expect broken_rule(before, "ed", db => db.corrections.remove((day, "1")))
    == "what's in the record never changes"
}

fn member_called(label: Text, first: Date? = none, last: Date? = none) -> Member {
  Member { name: "Per Lind", labels: [membership.Label { text: label, first, last }] }
}

test "only an editor changes the roll" {
  expect is_allowed("ed", db => db.roll.put("1", member_called("Mr Lind")))
  expect not is_allowed("ann", db => db.roll.put("1", member_called("Mr Lind")))
  expect is_allowed("ed", db => db.past_labels.put("Mr Lind", PastLabel {}))
  expect not is_allowed("ann", db => db.past_labels.put("Mr Lind", PastLabel {}))
}

test "a label never stops marking a speaker" {
  rule = "a label never stops marking a speaker"
  var before = State {}
  before.roll.put("1", member_called("Mr Lind"))
  expect broken_rule(before, "ed", db => db.roll.remove("1")) == rule
  expect broken_rule(before, "ed", db => db.roll.put("1", member_called("Dr Lind"))) == rule

  before.remember_labels_of("1")
  expect broken_rule(before, "ed", db => db.roll.remove("1")) is none
  before.roll.remove("1")
  expect broken_rule(before, "ed", db => db.past_labels.remove("Mr Lind")) == rule
}

test "no label is two members' on one date" {
  var before = State {}
  before.roll.put("1", member_called("The Speaker", last: day))
  (earlier, later) =
    (member_called("The Speaker", day), member_called("The Speaker", day.plus_days(1)))
  expect broken_rule(before, "ed", db => db.roll.put("1", earlier)) is none
  expect broken_rule(before, "ed", db => db.roll.put("2", later)) is none
  expect broken_rule(before, "ed", db => db.roll.put("2", earlier))
    == "no label is two members' on one date"
}

fn crediting(paragraph: Int, member_id: Text, name: Text) -> Correction {
  Correction {
    paragraph,
    note: "No.",
    published: Moment.epoch(),
    credit: Credit { member_id, name },
  }
}

test "a correction credits speech to a member, who then stays on the roll" {
  var before = state_with_turn("")
  stitch_as(edit before, ["Aye.", "# Ferries", "[Laughter.]"], "")
  before.roll.put("1", member_called("Mr Lind"))
  before.remember_labels_of("1")
  right = crediting(1, "1", "Per Lind")
  expect broken_rule(before, "ed", db => db.corrections.put((day, "1"), right)) is none
  expect broken_rule(before, "ed", db => db.roll.remove("1")) is none
  wrong = each(
    crediting(each(2, 3, 4), "1", "Per Lind"),
    crediting(1, "2", "Per Lind"),
    crediting(1, "1", "Per"),
  )
  expect broken_rule(before, "ed", db => db.corrections.put((day, "1"), wrong))
    == "a correction credits speech to a member"

  before.corrections.put((day, "1"), right)
  expect broken_rule(before, "ed", db => db.roll.remove("1"))
    == "a member whom a correction names stays"
}
