// The rules for adding an inspection, a notice, a plan or a correction to a history.
part of state

fn new_entry_rules(before: State, after: State, edit tx: Tx) {
  are_entries_proper = after.entries.all_changes(before.entries, (key, was, now) => {
    (none, some(row)) = (was, now) else return true
    reader = private_rows.read_as(row.owner)
    is_next_entry(before, tx, key, row.owner) and match row.read(reader) {
      some(:inspection(inspection)) => is_proper_inspection(before, tx, key.0, reader, inspection)
      some(:notice(notice)) => is_proper_notice(before, tx, key.0, reader, notice)
      some(:plan(plan)) => is_proper_plan(before, tx, key.0, reader, plan)
      some(:correction(correction)) => is_proper_correction(before, tx, key.0, reader, correction)
      none => false
    }
  })

  kept_entries = tx.keeps_rule(
    "only a real inspection, the step that's due, or a proper plan or correction is recorded",
    are_entries_proper,
  )
  proved require kept_entries
}

// A change adds at most one entry to a history, at its end. The tenancy has to be running, and to
// be someone else's.
fn is_next_entry(before: State, tx: Tx, key: (Text, Int), owner: Str) -> Bool {
  (tenancy_id, position) = key
  position == before.entries.count_under(tenancy_id)
    and before.tenancies.get(tenancy_id) is some(tenancy)
    and tenancy.ended_on is none
    and tenancy.tenant_id == owner
    and owner != tx.user_id
}

// ## Inspections

fn is_proper_inspection(
  before: State,
  tx: Tx,
  tenancy_id: Str,
  tenant: Reader,
  inspection: Inspection,
) -> Bool {
  (entries, days) = (before.history(tenancy_id, tenant), before.calendar(tenant))
  tx.role >= Role.volunteer.rank()
    and inspection.inspector_id == tx.user_id
    and inspection.recorded_on == today(tx.now)
    and 0 <= inspection.recorded_on - inspection.made_on <= 14
    and inspection.withdrawal is none
    and is_in_date_order(before, tenancy_id, entries, inspection.made_on)
    and history.count_recorded(entries, tx.user_id, today(tx.now)) < 20
    and inspection.pass_mark == ladder.pass_mark(entries, days, before.policy.pass_mark)
}

fn is_in_date_order(before: State, tenancy_id: Str, entries: [Entry], made_on: Day) -> Bool {
  latest = history.latest_inspection(entries)
  if latest is some(earlier) and made_on <= earlier.made_on { return false }
  before.tenancies.get(tenancy_id) is some(tenancy) and made_on >= tenancy.started_on
}

// ## Notices

// A notice can't be backdated or given fewer days, since either would shorten the tenant's time.
fn is_proper_notice(
  before: State,
  tx: Tx,
  tenancy_id: Str,
  tenant: Reader,
  notice: Notice,
) -> Bool {
  site_grace = before.policy.grace_for(notice.step)
  tx.role >= Role.officer.rank()
    and notice.officer_id == tx.user_id
    and notice.issued_on == today(tx.now)
    and notice.grace
      == ladder.grace_for(before.history(tenancy_id, tenant), notice.step, site_grace)
    and is_due(before, tenancy_id, tenant, notice)
}

// A notice keeps the mark of the failure that its letter cites.
fn is_due(before: State, tenancy_id: Str, tenant: Reader, notice: Notice) -> Bool {
  standing = ladder.standing(before.history(tenancy_id, tenant), before.calendar(tenant))
  standing.due(notice.issued_on) == notice.step and notice.pass_mark == standing.grounds?.pass_mark
}

// ## Plans

fn is_proper_plan(before: State, tx: Tx, tenancy_id: Str, tenant: Reader, plan: Plan) -> Bool {
  (entries, days) = (before.history(tenancy_id, tenant), before.calendar(tenant))
  tx.role >= Role.officer.rank()
    and plan.officer_id == tx.user_id
    and plan.agreed_on == today(tx.now)
    and may_have_plan(before, tenancy_id, tenant)
    and are_proper_targets(plan.targets, ladder.pass_mark(entries, days, before.policy.pass_mark))
}

// A plan can't replace another, or be put on a plot that's in good order.
pub fn may_have_plan(before: State, tenancy_id: Str, tenant: Reader) -> Bool {
  entries = before.history(tenancy_id, tenant)
  standing = ladder.standing(entries, before.calendar(tenant))
  standing.plan is none
    and (standing != ladder.Standing {} or history.latest_inspection(entries) is none)
}

pub fn are_proper_targets(targets: [Target], pass_mark: Percent) -> Bool {
  targets.size <= 4 and targets.last()?.percent == pass_mark and every i in 1..targets.size {
    (sooner, later) = (targets[i - 1], targets[i])
    0 < sooner.percent < later.percent and sooner.percent % 5 == 0 and sooner.days < later.days
  }
}

// ## Corrections

fn is_proper_correction(
  before: State,
  tx: Tx,
  tenancy_id: Str,
  tenant: Reader,
  correction: Correction,
) -> Bool {
  tx.role >= Role.officer.rank()
    and correction.officer_id == tx.user_id
    and correction.corrected_on == today(tx.now)
    and may_correct(before.history(tenancy_id, tenant), before.calendar(tenant), correction)
}

pub fn may_correct(entries: [Entry], days: Calendar, correction: Correction) -> Bool {
  ladder.standing(entries, days).plan is some(plan)
    and plan.targets.first() is some(first)
    and correction.corrected_on <= days.deadline(plan.agreed_on, first.days)
    and only_adds_days(plan.targets, correction.targets)
}

// Whatever correction the rules let through, the tenant is no worse off for it.
pub proof fn correction_never_hurts(entries: [Entry], days: Calendar, correction: Correction) {
  require may_correct(entries, days, correction)

  claim if ladder.standing(entries, days) returns had
      and had.after(:correction(correction), days) returns has {
    has.warning == had.warning
      and has.grounds is none
      and had.plan is some(was)
      and has.plan is some(now)
      and now.targets.size == was.targets.size
      and every i in 0..was.targets.size {
        if was.targets[i].dated(was.agreed_on, days) returns promised
            and now.targets[i].dated(now.agreed_on, days) returns given {
          given.percent == promised.percent and given.date >= promised.date
        }
      }
  }
}

// Fewer days would bring a date forward.
pub fn only_adds_days(was: [Target], now: [Target]) -> Bool {
  now.size == was.size
    and (every i in 0..now.size {
      now[i].percent == was[i].percent and now[i].days >= was[i].days
    })
    and (every i in 1..now.size { now[i - 1].days < now[i].days })
    and any i in 0..now.size { now[i].days > was[i].days }
}
