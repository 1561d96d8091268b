// These tests break each rule in `State.rules` on purpose. The mutations never do, so nothing else
// would notice if a rule were weakened or removed.

const ormoc = Office { name: "Ormoc", address: "Real Street" }

fn sample_state() -> State {
  var sample = State {}
  sample.offices.insert("ormoc", ormoc)
  sample
}

// Returns whether the rules let this person make the edit. Edna is an editor, and the rest are
// clerks.
fn is_allowed(user_id: Str, make_edit: fn(edit State)) -> Bool {
  before = sample_state()
  role = if user_id == "edna" { Role.editor } else { Role.clerk }
  var after = copy before, tx = saved_state.fake_tx(user_id, Moment.epoch(), role.rank())
  make_edit(edit after)
  saved_state.run_rules(before, after, edit tx)
  tx.broken_rule is none
}

test "only an editor can set someone else's name" {
  expect is_allowed(each("carlo", "edna"), db => db.names.put("carlo", "Carlo"))
  expect not is_allowed("bea", db => db.names.put("carlo", "Carlo"))
}

test "only an editor changes an office, and none is deleted" {
  closed = Office { ..ormoc, is_open: false }
  expect is_allowed("edna", db => db.offices.put(each("ormoc", "new"), closed))
  expect not is_allowed("carlo", db => db.offices.put(each("ormoc", "new"), closed))
  expect not is_allowed("edna", db => db.offices.remove("ormoc"))
}
