// These tests break each rule on purpose. The mutations never do, so nothing else would notice if
// one were weakened.

const day = Date.of(2027, 3, 1) else never

fn turn(reporter_id: Str, status: Status, text: Transcript = "Order.") -> Turn {
  Turn { reporter_id, starts: TimeOfDay.from_ms_since_midnight(0), text, status }
}

// Ann has a turn that's approved, one that's filed and one that's a draft.
fn sample_state() -> State {
  var sample = State {}
  sample.sittings.put(day, Sitting { title: "Senate" })
  for status in [Status.approved, :filed, :draft] { sample.add_turn(day, turn("ann", status)) }
  sample
}

// Ed is the only editor.
fn is_allowed(user_id: Str, make_edit: fn(edit State)) -> Bool {
  role = if user_id == "ed" { Role.editor } else { Role.reporter }
  before = sample_state()
  var after = copy before, tx = saved_state.fake_tx(user_id, Moment.epoch(), role.rank())
  make_edit(edit after)
  saved_state.run_rules(before, after, edit tx)
  tx.broken_rule is none
}

test "only an editor can set someone else's name" {
  expect is_allowed(each("ann", "ed"), db => db.names.put("ann", "Ann"))
  expect not is_allowed("bo", db => db.names.put("ann", "Ann"))
}

test "only an editor runs a sitting" {
  expect is_allowed("ed", db => db.sittings.put(day, Sitting { title: "Assembly" }))
  expect not is_allowed("ann", db => db.sittings.put(day, Sitting { title: "Assembly" }))
}

test "a reporter can change only the text of their own turn, and file it" {
  expect is_allowed("ann", db => db.put_turn((day, each(2, 3)), turn("ann", :filed, "Aye.")))
  expect not is_allowed("bo", db => db.put_turn((day, 2), turn(each("ann", "bo"), :filed, "Aye.")))
  expect not is_allowed("ann", db => db.put_turn((day, 2), turn("bo", :filed)))
  expect not is_allowed("ann", db => db.put_turn((day, 2), turn("ann", :approved)))
  expect not is_allowed("ann", db => db.add_turn(day, turn("ann", :draft)))
  expect not is_allowed("ann", db => db.remove_turn((day, 3)))
}

test "an approved turn never changes" {
  expect is_allowed("ed", db => db.put_turn((day, 2), turn("ann", :approved)))
  person = each("ann", "ed")
  expect not is_allowed(person, db => db.put_turn((day, 1), turn("ann", :approved, "Aye.")))
  expect not is_allowed(person, db => db.put_turn((day, 1), turn("ann", :filed)))
  expect not is_allowed(person, db => db.remove_turn((day, 1)))
}
