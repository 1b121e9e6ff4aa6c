// These tests break each rule in `State.rules` on purpose. The mutations never do, so nothing else
// would notice if a rule were weakened or removed.

// It's day 100, in the middle of a winter break.
fn sample_state() -> State {
  var db = State {}
  db.winters.put("w", Period { first: 90, last: 110 })
  db
}

// Returns whether the rules let `user_id` make this edit.
fn is_allowed(user_id: Str, role: Role, make_edit: fn(edit State)) -> Bool {
  before = sample_state()
  var after = copy before
  var tx = saved_state.fake_tx(user_id, Moment.epoch() + 24h * 100, role.rank())
  make_edit(edit after)
  saved_state.run_rules(before, after, edit tx)
  tx.broken_rule is none
}

test "only the secretary sets someone else's name" {
  expect is_allowed("ann", :tenant, db => db.names.put("ann", "Ann"))
  expect not is_allowed("bo", :officer, db => db.names.put("ann", "Ann"))
  expect is_allowed("bo", :secretary, db => db.names.put("ann", "Ann"))
}

test "only the secretary runs the site" {
  expect is_allowed("bo", :secretary, db => db.plots.put("2", Plot {}))
  expect not is_allowed("bo", :officer, db => db.plots.put("2", Plot {}))
  expect not is_allowed("bo", :officer, db => { db.policy.pass_mark = 10 })
  expect not is_allowed("bo", :officer, db => db.winters.put("x", Period { first: 1, last: 2 }))
  tenancy = Tenancy { plot: "2", tenant_id: "bo", started_on: 1 }
  expect not is_allowed("bo", :officer, db => db.tenancies.put("new", tenancy))
}

test "a winter day that has begun is never taken back" {
  expect is_allowed("sec", :secretary, db => db.winters.put("w", Period { first: 80, last: 100 }))
  shorter = each(Period { first: 91, last: 110 }, Period { first: 90, last: 99 })
  expect not is_allowed("sec", :secretary, db => db.winters.put("w", shorter))
  expect not is_allowed("sec", :secretary, db => db.winters.remove("w"))
}
