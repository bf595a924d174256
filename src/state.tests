// These tests break each rule on purpose. The mutations never do, so nothing else would notice if
// one were weakened.

const day = Date.of(2027, 3, 1) else never

// Ed is the only editor.
fn is_allowed(user_id: Str, make_edit: fn(edit State)) -> Bool {
  role = if user_id == "ed" { Role.editor } else { Role.reporter }
  before = State {}
  var after = copy before, tx = saved_state.fake_tx(user_id, Moment.epoch(), role.rank())
  make_edit(edit after)
  saved_state.run_rules(before, after, edit tx)
  tx.broken_rule is none
}

test "only an editor can set someone else's name" {
  expect is_allowed(each("ann", "ed"), db => db.names.put("ann", "Ann"))
  expect not is_allowed("bo", db => db.names.put("ann", "Ann"))
}

test "only an editor runs a sitting" {
  expect is_allowed("ed", db => db.sittings.put(day, Sitting { title: "Assembly" }))
  expect not is_allowed("ann", db => db.sittings.put(day, Sitting { title: "Assembly" }))
}
