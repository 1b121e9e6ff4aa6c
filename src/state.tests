// These tests break each rule in `State.rules` on purpose. The mutations never do, so nothing else
// would notice if a rule were weakened or removed.

import ../share/steps { Step }
import ./history { Withdrawal }
import ./sample_entries { correction_on, inspection_on, plan_on }

// It's day 100, in the middle of a winter break. Ann's friendly word ran out on day 89, and Bo's
// would have on day 90. Both of their plots have just failed again.
fn sample_state() -> State {
  var db = State {}
  db.winters.put("w", Period { first: 90, last: 110 })
  for answer in Answer.all { put_excuse(edit db, answer.name, "ann", answer) }
  for (tenant_id, warned_on) in [("ann", 75), ("bo", 76)] {
    db.tenancies.put(tenant_id, Tenancy { plot: tenant_id, tenant_id, started_on: 1 })
    add(edit db, tenant_id, :inspection(inspection_on(warned_on, 10)))
    add(edit db, tenant_id, :notice(notice_of(:friendly_word, warned_on)))
    add(edit db, tenant_id, :inspection(inspection_on(99, 10)))
  }

  db
}

// Each tenancy here has its tenant's id.
fn add(edit db: State, tenant_id: Str, entry: Entry) {
  db.add_entry(tenant_id, db.tenancies.get(tenant_id) else panic("they have no plot"), entry)
}

fn put_excuse(edit db: State, id: Str, tenant_id: Str, answer: Answer) {
  db.excuses.put(id, Private(tenant_id, Excuse {
    period: Period { first: 1, last: 2 },
    reason: "Ill",
    answer,
  }))
}

fn notice_of(step: Step, issued_on: Day = 100) -> Notice {
  Notice { step, issued_on, grace: Policy {}.grace_for(step), officer_id: "olive", pass_mark: 75 }
}

// Returns whether the rules let `user_id` make this edit.
fn is_allowed(user_id: Str, role: Role, make_edit: fn(edit State)) -> Bool {
  is_allowed_in(sample_state(), user_id, role, make_edit)
}

fn is_allowed_in(before: State, user_id: Str, role: Role, make_edit: fn(edit State)) -> Bool {
  var after = copy before
  var tx = saved_state.fake_tx(user_id, Moment.epoch() + 24h * 100, role.rank())
  make_edit(edit after)
  saved_state.run_rules(before, after, edit tx)
  tx.broken_rule is none
}

test "only the secretary sets someone else's name" {
  expect is_allowed("ann", :tenant, db => db.names.put("ann", "Ann"))
  expect not is_allowed("bo", :officer, db => db.names.put("ann", "Ann"))
  expect is_allowed("bo", :secretary, db => db.names.put("ann", "Ann"))
}

test "only the secretary runs the site" {
  expect is_allowed("bo", :secretary, db => db.plots.put("2", Plot {}))
  expect not is_allowed("bo", :officer, db => db.plots.put("2", Plot {}))
  expect not is_allowed("bo", :officer, db => { db.policy.pass_mark = 10 })
  expect not is_allowed("bo", :officer, db => { db.lowest_raised_mark = 10 })
  expect not is_allowed("bo", :officer, db => db.winters.put("x", Period { first: 1, last: 2 }))
  tenancy = Tenancy { plot: "2", tenant_id: "bo", started_on: 1 }
  expect not is_allowed("bo", :officer, db => db.tenancies.put("new", tenancy))
}

test "a tenancy is only ever ended" {
  ended = Tenancy { plot: "ann", tenant_id: "ann", started_on: 1, ended_on: 100 }
  expect is_allowed("sec", :secretary, db => db.tenancies.put("ann", ended))
  expect not is_allowed("sec", :secretary, db => db.tenancies.remove("ann"))
  wrong = each(
    Tenancy { ..ended, tenant_id: "bo" },
    Tenancy { ..ended, plot: "9" },
    Tenancy { ..ended, ended_on: 99 },
  )
  expect not is_allowed("sec", :secretary, db => db.tenancies.put("ann", wrong))

  var before = sample_state()
  before.tenancies.put("ann", Tenancy { ..ended, ended_on: 99 })
  expect not is_allowed_in(before, "sec", :secretary, db => db.tenancies.put("ann", ended))
  expect not is_allowed_in(
    before,
    "val",
    :volunteer,
    db => add(edit db, "ann", :inspection(inspection_on(100, 10))),
  )
}

test "nobody ends their own failing tenancy" {
  ended = Tenancy { plot: "ann", tenant_id: "ann", started_on: 1, ended_on: 100 }
  expect not is_allowed("ann", :secretary, db => db.tenancies.put("ann", ended))

  var before = sample_state()
  add(edit before, "ann", :inspection(inspection_on(100, 90)))
  expect is_allowed_in(before, "ann", :secretary, db => db.tenancies.put("ann", ended))
}

test "no tenancy ends while a request could undo its case" {
  var before = sample_state()
  if each(true, false) {
    before.winters.remove("w")
    before.tenancies.put("cy", Tenancy { plot: "cy", tenant_id: "cy", started_on: 1 })
    for (step, day) in [(Step.friendly_word, 10), (:first_notice, 40), (:final_notice, 70)] {
      add(edit before, "cy", :inspection(inspection_on(day, 10)))
      add(edit before, "cy", :notice(notice_of(step, day)))
    }

    add(edit before, "cy", :inspection(inspection_on(99, 10)))
  }

  id = if before.tenancies.has("cy") { "cy" } else { "ann" }
  (asker, first, answer, may_end) = each(
    (id, 80, Answer.waiting, false),
    (id, 120, Answer.waiting, true),
    (id, 80, Answer.declined, true),
    ("bo", 80, Answer.waiting, true),
  )

  period = Period { first, last: first + 1 }
  before.excuses.put("new", Private(asker, Excuse { period, reason: "Ill", answer }))
  ended = Tenancy { plot: id, tenant_id: id, started_on: 1, ended_on: 100 }
  expect is_allowed_in(before, "sec", :secretary, db => db.tenancies.put(id, ended)) == may_end
}

test "a winter day that has begun is never taken back" {
  expect is_allowed("sec", :secretary, db => db.winters.put("w", Period { first: 80, last: 100 }))
  shorter = each(Period { first: 91, last: 110 }, Period { first: 90, last: 99 })
  expect not is_allowed("sec", :secretary, db => db.winters.put("w", shorter))
  expect not is_allowed("sec", :secretary, db => db.winters.remove("w"))
}

// Whoever is warned has one growing day before their excused time, and two after the break.
test "a change to the winter break brings nobody's deadline forward, whichever plot is theirs" {
  var before = State {}
  before.winters.put("w", Period { first: 113, last: 130 })
  for tenant_id in ["ann", "bo", "cy"] {
    before.tenancies.put(tenant_id, Tenancy { plot: tenant_id, tenant_id, started_on: 1 })
  }

  warned = each("ann", "bo", "cy")
  add(edit before, warned, :inspection(inspection_on(99, 10)))
  add(edit before, warned, :notice(Notice { ..notice_of(:friendly_word, 99), grace: 3 }))
  away = Excuse { period: Period { first: 101, last: 112 }, reason: "Ill", answer: :approved }
  before.excuses.put("away", Private(warned, away))

  for (first, last, is_fair) in [
    (113, 129, false), (114, 130, false), (115, 140, false), (113, 131, true), (114, 131, true),
  ] {
    expect is_allowed_in(before, "sec", :secretary, db => db.winters.put("w", Period {
      first,
      last,
    })) == is_fair
  }

  expect not is_allowed_in(before, "sec", :secretary, db => db.winters.remove("w"))
  _ = before.tenancies.update(warned, tenancy => { tenancy.ended_on = 100 })
  expect is_allowed_in(before, "sec", :secretary, db => db.winters.remove("w"))
}

// The targets fall on days 110, 130 and 140.
test "a change to the winter break brings none of a plan's dates forward" {
  var before = State {}
  before.winters.put("w", Period { first: 111, last: 120 })
  before.tenancies.put("cy", Tenancy { plot: "cy", tenant_id: "cy", started_on: 1 })
  add(edit before, "cy", :plan(plan_on(100)))
  (first, last, is_fair) =
    each((111, 119, false), (121, 130, false), (120, 129, true), (101, 110, true))
  expect is_allowed_in(before, "sec", :secretary, db => db.winters.put("w", Period { first, last }))
    == is_fair
}

test "no secretary undoes a step against themselves by changing the winter break" {
  // Ann's first notice would no longer be due, and Bo's wasn't.
  for (user_id, is_fair) in [("ann", false), ("bo", true), ("sec", true)] {
    period = Period { first: 80, last: 110 }
    expect is_allowed(user_id, :secretary, db => db.winters.put("w", period)) == is_fair
  }
}

fn may_issue(tenant_id: Str, notice: Notice, role: Role = :officer) -> Bool {
  is_allowed(notice.officer_id, role, db => add(edit db, tenant_id, :notice(notice)))
}

test "only the step that's due is issued, today, with its full grace, by an officer who isn't the tenant" {
  due = notice_of(:first_notice)
  expect may_issue("ann", due)
  expect not may_issue("bo", due)
  expect not may_issue("ann", notice_of(each(:friendly_word, :final_notice)))
  expect not may_issue("ann", Notice { ..due, issued_on: 99 })
  expect not may_issue("ann", Notice { ..due, grace: 27 })
  expect not may_issue("ann", Notice { ..due, pass_mark: each(none, some(90)) })
  expect not may_issue("ann", Notice { ..due, officer_id: "ann" })
  expect not may_issue("ann", due, :volunteer)
  expect not is_allowed("olive", :officer, db => {
    for _ in 0..2 { add(edit db, "ann", :notice(due)) }
  })
}

test "a step that's issued afresh gets no fewer days than it had" {
  var before = sample_state()
  add(edit before, "bo", :notice(Notice { ..notice_of(:first_notice, 99), grace: 40 }))
  before.winters.put("w", Period { first: 90, last: 98 })
  add(edit before, "bo", :inspection(inspection_on(100, 10)))
  grace = each(28, 40)
  entry: Entry = :notice(Notice { ..notice_of(:first_notice), grace })
  expect is_allowed_in(before, "olive", :officer, db => add(edit db, "bo", entry)) == (grace == 40)
}

test "a step isn't issued for a failure that has lapsed" {
  var before = sample_state()
  before.tenancies.put("cy", Tenancy { plot: "cy", tenant_id: "cy", started_on: 1 })
  failed_on = each(71, 72)
  add(edit before, "cy", :inspection(inspection_on(failed_on, 10)))
  entry: Entry = :notice(notice_of(:friendly_word))
  expect is_allowed_in(before, "olive", :officer, db => add(edit db, "cy", entry))
    == (failed_on == 72)
}

fn may_agree(before: State, plan: Plan, role: Role = :officer) -> Bool {
  is_allowed_in(before, plan.officer_id, role, db => add(edit db, "ann", :plan(plan)))
}

test "a plan is agreed today, with proper targets, by an officer who isn't the tenant" {
  (before, proper) = (sample_state(), plan_on(100))
  expect may_agree(before, proper) and not may_agree(before, proper, :volunteer)
  expect not is_allowed("sec", :secretary, db => add(edit db, "ann", :plan(proper)))
  expect not may_agree(before, each(plan_on(99), plan_on(101), Plan {
    ..proper,
    officer_id: "ann",
  }))

  wrong: List<List<(Percent, calendar.GraceDays)>> = [
    [],
    [(70, 1)],
    [(0, 1), (75, 2)],
    [(33, 1), (75, 2)],
    [(75, 1), (75, 2)],
    [(25, 1), (75, 1)],
    [(5, 1), (10, 2), (15, 3), (20, 4), (75, 5)],
  ]
  for pairs in wrong {
    targets = pairs.map(((percent, days)) => Target { percent, days })
    expect not may_agree(before, Plan { ..proper, targets })
  }
}

test "a tenancy gets one plan between passes, which is never changed, and none while it's in good order" {
  var before = sample_state()
  add(edit before, "ann", :plan(plan_on(99)))
  expect not may_agree(before, plan_on(100))
  later = Private("ann", Entry.plan(plan_on(100)))
  expect not is_allowed_in(before, "olive", :officer, db => db.entries.put(("ann", 3), later))
  expect not is_allowed_in(before, "olive", :officer, db => db.entries.remove(("ann", 3)))

  add(edit before, "ann", :inspection(inspection_on(100, 75)))
  expect not may_agree(before, plan_on(100))
  add(edit before, "ann", :inspection(inspection_on(100, 10)))
  expect may_agree(before, plan_on(100))
}

// Ann's targets are 10, 20 and 30 growing days from that day, and no winter moves them.
fn with_plan_from(agreed_on: Day) -> State {
  var db = State {}
  db.tenancies.put("ann", Tenancy { plot: "ann", tenant_id: "ann", started_on: 1 })
  add(edit db, "ann", :plan(plan_on(agreed_on)))
  db
}

fn may_save(before: State, correction: Correction, role: Role = :officer) -> Bool {
  is_allowed_in(
    before,
    correction.officer_id,
    role,
    db => add(edit db, "ann", :correction(correction)),
  )
}

test "a plan that's in force is corrected today, by its first date, by an officer who isn't the tenant" {
  var before = with_plan_from(90)
  proper = correction_on(100, [15, 20, 30])
  expect may_save(before, proper) and not may_save(before, proper, :volunteer)
  expect not is_allowed_in(
    before,
    "sec",
    :secretary,
    db => add(edit db, "ann", :correction(proper)),
  )
  expect not may_save(before, Correction { ..proper, officer_id: "ann" }, :secretary)
  expect not may_save(before, Correction { ..proper, corrected_on: 99 })
  expect not may_save(with_plan_from(89), proper) and not may_save(sample_state(), proper)

  add(edit before, "ann", :inspection(inspection_on(100, 75)))
  expect not may_save(before, proper)
}

test "a correction only adds days, which still rise, and it's never changed" {
  var before = with_plan_from(90)
  add(edit before, "ann", :correction(correction_on(99, [15, 20, 30])))
  wrong: List<List<calendar.GraceDays>> = [
    [],
    [16, 20],
    [16, 20, 30, 40],
    [15, 20, 30],
    [14, 20, 40],
    [16, 21, 29],
    [20, 20, 30],
  ]
  for days in wrong { expect not may_save(before, correction_on(100, days)) }

  var later = correction_on(100, [15, 20, 31])
  expect may_save(before, later)
  replaced = Private("ann", Entry.correction(later))
  expect not is_allowed_in(before, "olive", :officer, db => db.entries.put(("ann", 1), replaced))
  later.targets[each(0, 2)].percent -= 5
  expect not may_save(before, later)
}

test "an inspection is a volunteer's own, of someone else's plot, and isn't dated ahead" {
  proper = inspection_on(100, 10)
  expect is_allowed("val", :volunteer, db => add(edit db, "ann", :inspection(proper)))
  expect not is_allowed("val", :tenant, db => add(edit db, "ann", :inspection(proper)))
  expect not is_allowed(
    "val",
    :volunteer,
    db => db.entries.put(("ann", 3), Private("bo", Entry.inspection(proper))),
  )

  wrong = each(
    inspection_on(101, 10),
    Inspection { ..proper, made_on: 101 },
    Inspection { ..proper, recorded_on: 101 },
    Inspection { ..proper, withdrawal: Withdrawal { by_id: "olive", reason: "Wrong plot" } },
    Inspection { ..proper, pass_mark: 99 },
    Inspection { ..proper, inspector_id: "ann" },
  )
  expect not is_allowed(
    each("val", "ann"),
    :volunteer,
    db => add(edit db, "ann", :inspection(wrong)),
  )
}

test "a plot with a warning isn't inspected under a higher mark than its letter's" {
  var before = sample_state()
  before.policy.pass_mark = 90
  pass_mark = each(74, 75, 90)
  entry: Entry = :inspection(Inspection { ..inspection_on(100, 80), pass_mark })
  expect is_allowed_in(before, "val", :volunteer, db => add(edit db, "ann", entry))
    == (pass_mark == 75)
}

test "an inspection is typed up within 14 days, within its tenancy, and after the last one" {
  var before = sample_state()
  for (tenant_id, started_on) in [("cy", 1), ("di", 95)] {
    before.tenancies.put(tenant_id, Tenancy { plot: tenant_id, tenant_id, started_on })
  }

  (tenant_id, earliest) = each(("cy", 86), ("di", 95), ("ann", 100))
  for made_on in [earliest - 1, earliest] {
    entry: Entry = :inspection(Inspection { ..inspection_on(100, 10), made_on })
    expect is_allowed_in(before, "val", :volunteer, db => add(edit db, tenant_id, entry))
      == (made_on == earliest)
  }
}

test "one person records a tenancy at most 20 times in a day" {
  var before = sample_state()
  (fresh, withdrawal) = (inspection_on(100, 10), Withdrawal { by_id: "val", reason: "Wrong plot" })
  times = each(19, 20)
  for _ in 0..times {
    add(edit before, "ann", :inspection(Inspection { ..fresh, withdrawal }))
  }

  expect is_allowed_in(before, "val", :volunteer, db => add(edit db, "ann", :inspection(fresh)))
    == (times == 19)
}

fn may_replace(
  user_id: Str,
  role: Role,
  position: Int,
  inspection: Inspection,
  added: [Inspection] = [],
) -> Bool {
  var before = sample_state()
  for later in added { add(edit before, "ann", :inspection(later)) }
  withdrawal = Withdrawal { by_id: user_id, reason: "Wrong plot" }
  entry: Entry = :inspection(Inspection { ..inspection, withdrawal })
  is_allowed_in(
    before,
    user_id,
    role,
    db => db.entries.put(("ann", position), Private("ann", entry)),
  )
}

test "an inspection can be marked as withdrawn, and nothing else in a history can change" {
  saved = inspection_on(99, 10)
  expect may_replace("olive", :officer, 2, saved)
  expect not may_replace("vic", :volunteer, 2, saved) and not may_replace("ann", :officer, 2, saved)
  expect not may_replace("olive", :officer, 2, inspection_on(99, 20))
  expect not may_replace("olive", :officer, 1, saved)
  expect not is_allowed("sec", :secretary, db => db.entries.remove(("ann", 2)))
}

test "a volunteer only withdraws their own inspection, on the day that they recorded it" {
  fresh = inspection_on(100, 10)
  expect may_replace("val", :volunteer, 3, fresh, added: [fresh])
  expect not may_replace("vic", :volunteer, 3, fresh, added: [fresh])
  expect not may_replace("val", :volunteer, 2, inspection_on(99, 10))
}

test "a pass is only withdrawn on the day that it was recorded, while nothing has followed it" {
  (fresh, yesterdays) = (inspection_on(100, 90), inspection_on(99, 90))
  expect may_replace("olive", :officer, 3, fresh, added: [fresh])
  expect not may_replace("olive", :officer, 3, yesterdays, added: [yesterdays])
  expect not may_replace("olive", :officer, 3, fresh, added: [fresh, inspection_on(100, 10)])
}

test "a withdrawal brings back no step that was set aside, and otherwise shields no failure" {
  var before = State {}
  before.tenancies.put("cy", Tenancy { plot: "cy", tenant_id: "cy", started_on: 1 })
  on_track = inspection_on(99, 30)
  for entry in [
    Entry.plan(plan_on(80)),
    :inspection(inspection_on(98, 10)),
    :inspection(on_track),
  ] {
    add(edit before, "cy", entry)
  }

  (has_step, keeps_step_aside) = (each(true, false), each(true, false))
  if has_step { add(edit before, "cy", :notice(notice_of(:friendly_word))) }
  withdrawal = Withdrawal { by_id: "olive", reason: "Wrong plot", keeps_step_aside }
  marked = Private("cy", Entry.inspection(Inspection { ..on_track, withdrawal }))
  expect is_allowed_in(before, "olive", :officer, db => db.entries.put(("cy", 2), marked))
    == (keeps_step_aside == has_step)
}

test "excused time is never taken back" {
  expect not is_allowed("sec", :secretary, db => put_excuse(edit db, "approved", "ann", :declined))
  expect not is_allowed(each("ann", "sec"), :secretary, db => db.excuses.remove("approved"))
}

test "a tenant asks, and a secretary who isn't that tenant decides" {
  expect is_allowed("ann", :tenant, db => put_excuse(edit db, "new", "ann", :waiting))
  expect is_allowed("ann", :tenant, db => db.excuses.remove("waiting"))
  expect is_allowed("sec", :secretary, db => put_excuse(edit db, "waiting", "ann", :approved))
  expect not is_allowed("bo", :tenant, db => put_excuse(edit db, "new", "ann", :waiting))
  expect not is_allowed("sec", :secretary, db => db.excuses.remove("waiting"))
  expect not is_allowed("olive", :officer, db => put_excuse(edit db, "waiting", "ann", :approved))
  expect not is_allowed("ann", :secretary, db => put_excuse(edit db, "waiting", "ann", :approved))
}

test "a request keeps its tenant, its days and its reason" {
  expect not is_allowed("bo", :tenant, db => put_excuse(edit db, "waiting", "bo", :waiting))
  expect not is_allowed("sec", :secretary, db => put_excuse(edit db, "waiting", "bo", :approved))
  altered = each(
    Excuse { period: Period { first: 1, last: 1 }, reason: "Ill", answer: :approved },
    Excuse { period: Period { first: 1, last: 2 }, reason: "Away", answer: :approved },
  )
  expect not is_allowed("sec", :secretary, db => db.excuses.put("waiting", Private("ann", altered)))
}
