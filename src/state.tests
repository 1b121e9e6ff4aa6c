// These tests break each rule in `State.rules` on purpose. The mutations never do, so nothing else
// would notice if a rule were weakened or removed.

// Returns whether the rules let `user_id` make this edit.
fn is_allowed(user_id: Str, role: Role, make_edit: fn(edit State)) -> Bool {
  before = State {}
  var after = copy before, tx = saved_state.fake_tx(user_id, Moment.epoch(), role.rank())
  make_edit(edit after)
  saved_state.run_rules(before, after, edit tx)
  tx.broken_rule is none
}

test "only the secretary sets someone else's name" {
  expect is_allowed("ann", :tenant, db => db.names.put("ann", "Ann"))
  expect not is_allowed("bo", :officer, db => db.names.put("ann", "Ann"))
  expect is_allowed("bo", :secretary, db => db.names.put("ann", "Ann"))
}

test "only the secretary runs the site" {
  expect is_allowed("bo", :secretary, db => db.plots.put("2", Plot {}))
  expect not is_allowed("bo", :officer, db => db.plots.put("2", Plot {}))
}
