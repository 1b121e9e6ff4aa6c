// The rules that every change has to follow, whichever mutation, job or sign-up made it. If one is
// broken, nothing is saved. Each `proved require` shows that no mutation can break its rule.
part of state

pub State is saved_state.Stored {
  keeps_members = true
  keeps_jobs = true
  staff_role = Role.secretary.rank()  // The lowest rank for an export that takes `Staff`.

  fn rules(before: State, after: State, edit tx: Tx) {
    State {
      names,
      plots,
      tenancies,
      policy,
      lowest_raised_mark,
      winters,
      entries,
      excuses,
      mailroom: _,
    } = after

    is_secretary = tx.role >= Role.secretary.rank()

    only_own_name = names.all_changes(before.names, (member_id, _, _) => member_id == tx.user_id)
    tx.guard_rule("only the secretary sets someone else's name", only_own_name or is_secretary)

    is_site_unchanged = plots.all_changes(before.plots, (_, _, _) => false)
      and tenancies.all_changes(before.tenancies, (_, _, _) => false)
      and winters.all_changes(before.winters, (_, _, _) => false)
      and policy == before.policy
      and lowest_raised_mark == before.lowest_raised_mark
    kept_site = tx.keeps_rule("only the secretary runs the site", is_secretary or is_site_unchanged)
    proved require kept_site

    // Otherwise a history could be lost, or handed to someone else.
    are_tenancies_kept = tenancies.all_changes(before.tenancies, (_, was, now) => {
      saved = was else return true
      saved.ended_on is none and now == Tenancy { ..saved, ended_on: today(tx.now) }
    })

    kept_tenancies = tx.keeps_rule("a tenancy is only ever ended", are_tenancies_kept)
    proved require kept_tenancies

    // A new tenancy starts afresh, so ending one would do what only a pass should.
    is_own_slate_clean = tenancies.all_changes(before.tenancies, (id, was, _) => {
      saved = was else return true
      reader = private_rows.read_as(saved.tenant_id)
      saved.tenant_id != tx.user_id
        or ladder.standing(before.history(id, reader), before.calendar(reader))
          == ladder.Standing {}
    })

    kept_own_case = tx.keeps_rule("nobody ends their own failing tenancy", is_own_slate_clean)
    proved require kept_own_case

    are_requests_heard = tenancies.all_changes(before.tenancies, (id, was, _) => {
      saved = was else return true
      not hangs_on_a_request(before, id, private_rows.read_as(saved.tenant_id), today(tx.now))
    })

    kept_hearing =
      tx.keeps_rule("no tenancy ends while a request could undo its case", are_requests_heard)
    proved require kept_hearing

    is_winter_kept = winters.all_changes(before.winters, (_, was, now) => {
      if was is some(saved) { keeps_past_days(saved, now, today(tx.now)) } else { true }
    })

    kept_winter = tx.keeps_rule("a winter day that has begun is never taken back", is_winter_kept)
    proved require kept_winter

    // The mutations leave this rule to refuse the change, so it has a message. What's proved is
    // that it leaves out no tenancy.
    is_winter_only_added = winters.all_old_rows(before.winters, _ => false)
    are_deadlines_kept = is_winter_only_added or before.current_tenancy_ids().all(id => {
      tenancy = before.tenancies.get(id) else return true
      keeps_deadline(before, after, id, private_rows.read_as(tenancy.tenant_id), today(tx.now))
    })

    proved require if are_deadlines_kept and not is_winter_only_added {
      every id: Text {
        if before.tenancies.row(id) is some(tenancy) and tenancy.ended_on is none {
          keeps_deadline(before, after, id, private_rows.read_as(tenancy.tenant_id), today(tx.now))
        }
      }
    }

    tx.guard_rule(
      "a change to the winter break never brings a deadline or a target forward",
      are_deadlines_kept,
      message: "That would bring forward a deadline that a tenant has already been given.",
    )

    // This one refuses the change too, and it's proved to leave out none of the secretary's plots.
    is_winter_unchanged = winters.all_changes(before.winters, (_, _, _) => false)
    are_own_steps_kept = is_winter_unchanged or before.tenancies_held_by(tx.user_id).all(id => {
      keeps_steps(before, after, id, private_rows.read_as(tx.user_id), today(tx.now))
    })

    proved require if are_own_steps_kept and not is_winter_unchanged {
      every id: Text {
        if before.tenancies.row(id) is some(it)
            and it.tenant_id == tx.user_id
            and it.ended_on is none {
          keeps_steps(before, after, id, private_rows.read_as(tx.user_id), today(tx.now))
        }
      }
    }

    tx.guard_rule(
      "no secretary undoes a step against themselves by changing the winter break",
      are_own_steps_kept,
      message: "That would undo a step against your own plot, so another secretary has to make this change. Or you can start the break today.",
    )

    is_history_kept = entries.all_changes(before.entries, (_, was, now) => {
      old_row = was else return true
      reader = private_rows.read_as(old_row.owner)
      now is some(new_row)
        and old_row.owner != tx.user_id
        and old_row.read(reader) is some(:inspection(original))
        and new_row.read(reader) is some(:inspection(marked))
        and is_proper_withdrawal(tx, original, marked)
    })

    kept_history = tx.keeps_rule("a plot's history is never rewritten", is_history_kept)
    proved require kept_history

    are_passes_kept = entries.all_changes(before.entries, (key, was, _) => {
      row = was else return true
      some(:inspection(inspection)) = row.read(private_rows.read_as(row.owner)) else return true
      not is_settled_pass(before, tx, key, inspection)
    })

    kept_passes = tx.keeps_rule("a settled pass is never withdrawn", are_passes_kept)
    proved require kept_passes

    // Otherwise it could take the place of one that was issued afresh, and has a later deadline.
    are_steps_kept_aside = entries.all_changes(before.entries, (key, was, now) => {
      (some(_), some(row)) = (was, now) else return true
      reader = private_rows.read_as(row.owner)
      row.read(reader) is some(:inspection(marked))
        and marked.withdrawal?.keeps_step_aside
          == ladder.keeps_step_aside(before.history(key.0, reader), key.1, before.calendar(reader))
    })

    kept_aside =
      tx.keeps_rule("a withdrawal brings back no step that was set aside", are_steps_kept_aside)
    proved require kept_aside

    are_entries_fair = entries.all_changes(before.entries, (key, was, now) => {
      (none, some(row)) = (was, now) else return true
      reader = private_rows.read_as(row.owner)
      is_next_entry(before, tx, key, row.owner) and match row.read(reader) {
        some(:inspection(inspection)) => is_proper_inspection(tx, inspection)
          and is_in_date_order(before, key.0, reader, inspection.made_on)
          and history.count_recorded(before.history(key.0, reader), tx.user_id, today(tx.now)) < 20
          and inspection.pass_mark == ladder.pass_mark(
            before.history(key.0, reader),
            before.calendar(reader),
            before.policy.pass_mark,
          )
        some(:notice(notice)) => is_proper_notice(before, tx, key.0, reader, notice)
          and is_due(before, key.0, reader, notice)
        some(:plan(_)) | some(:correction(_)) => true  // The next two rules have the rest.
        none => false
      }
    })

    kept_fair = tx.keeps_rule(
      "only a real inspection, the step that's due, a plan or its correction is recorded",
      are_entries_fair,
    )
    proved require kept_fair

    are_plans_proper = entries.all_changes(before.entries, (key, was, now) => {
      (none, some(row)) = (was, now) else return true
      reader = private_rows.read_as(row.owner)
      match row.read(reader) {
        some(:plan(plan)) => is_proper_plan(before, tx, key.0, reader, plan)
        else => true
      }
    })

    kept_plans = tx.keeps_rule(
      "an officer agrees a plan with proper targets, once between passes",
      are_plans_proper,
    )
    proved require kept_plans

    are_corrections_proper = entries.all_changes(before.entries, (key, was, now) => {
      (none, some(row)) = (was, now) else return true
      reader = private_rows.read_as(row.owner)
      match row.read(reader) {
        some(:correction(correction)) => is_proper_correction(before, tx, key.0, reader, correction)
        else => true
      }
    })

    kept_corrections = tx.keeps_rule(
      "an officer corrects a plan by its first target's date, and only by giving more days",
      are_corrections_proper,
    )
    proved require kept_corrections

    are_answers_final = excuses.all_old_rows(before.excuses, row => {
      row.read(private_rows.read_as(row.owner))?.answer == :waiting
    })

    kept_answers = tx.keeps_rule("excused time is never taken back", are_answers_final)
    proved require kept_answers

    are_answers_proper = excuses.all_changes(before.excuses, (_, was, now) => {
      row = now else return was?.owner == tx.user_id
      is_waiting = row.read(private_rows.read_as(row.owner))?.answer == :waiting
      if row.owner == tx.user_id { is_waiting } else { is_secretary and not is_waiting }
    })

    kept_deciders = tx.keeps_rule(
      "a tenant asks, and a secretary who isn't that tenant decides",
      are_answers_proper,
    )
    proved require kept_deciders

    are_requests_kept = excuses.all_changes(before.excuses, (_, was, now) => {
      (some(old_row), some(new_row)) = (was, now) else return true
      reader = private_rows.read_as(old_row.owner)
      old_row.read(reader) is some(asked)
        and new_row.read(reader) is some(answered)
        and answered.period == asked.period
        and answered.reason == asked.reason
    })

    kept_requests =
      tx.keeps_rule("a request keeps its tenant, its days and its reason", are_requests_kept)
    proved require kept_requests
  }
}

// Approving the tenant's waiting requests would undo the committee's case, or the step that's due.
fn hangs_on_a_request(before: State, tenancy_id: Str, tenant: Reader, day: Day) -> Bool {
  (entries, days) = (before.history(tenancy_id, tenant), before.calendar(tenant))
  now = ladder.standing(entries, days)
  kinder = ladder.standing(entries, days.excusing(before.periods_asked_by(tenant, :waiting)))
  (now.is_for_committee() and not kinder.is_for_committee())
    or (now.due(day) is not none and kinder.due(day) != now.due(day))
}

// A change adds at most one entry to a history, at its end. The tenancy has to be running, and to
// be someone else's.
fn is_next_entry(before: State, tx: Tx, key: (Text, Int), owner: Str) -> Bool {
  (tenancy_id, position) = key
  position == before.entries.count_under(tenancy_id)
    and before.tenancies.get(tenancy_id) is some(tenancy)
    and tenancy.ended_on is none
    and tenancy.tenant_id == owner
    and owner != tx.user_id
}

fn is_proper_inspection(tx: Tx, inspection: Inspection) -> Bool {
  tx.role >= Role.volunteer.rank()
    and inspection.inspector_id == tx.user_id
    and inspection.recorded_on == today(tx.now)
    and 0 <= inspection.recorded_on - inspection.made_on <= 14
    and inspection.withdrawal is none
}

fn is_in_date_order(before: State, tenancy_id: Str, tenant: Reader, made_on: Day) -> Bool {
  latest = history.latest_inspection(before.history(tenancy_id, tenant))
  if latest is some(earlier) and made_on <= earlier.made_on { return false }
  before.tenancies.get(tenancy_id) is some(tenancy) and made_on >= tenancy.started_on
}

// A notice can't be backdated or given fewer days, since either would shorten the tenant's time.
fn is_proper_notice(
  before: State,
  tx: Tx,
  tenancy_id: Str,
  tenant: Reader,
  notice: Notice,
) -> Bool {
  site_grace = before.policy.grace_for(notice.step)
  tx.role >= Role.officer.rank()
    and notice.officer_id == tx.user_id
    and notice.issued_on == today(tx.now)
    and notice.grace
      == ladder.grace_for(before.history(tenancy_id, tenant), notice.step, site_grace)
}

// A notice keeps the mark of the failure that its letter cites.
fn is_due(before: State, tenancy_id: Str, tenant: Reader, notice: Notice) -> Bool {
  standing = ladder.standing(before.history(tenancy_id, tenant), before.calendar(tenant))
  standing.due(notice.issued_on) == notice.step and notice.pass_mark == standing.grounds?.pass_mark
}

fn is_proper_plan(before: State, tx: Tx, tenancy_id: Str, tenant: Reader, plan: Plan) -> Bool {
  (entries, days) = (before.history(tenancy_id, tenant), before.calendar(tenant))
  tx.role >= Role.officer.rank()
    and plan.officer_id == tx.user_id
    and plan.agreed_on == today(tx.now)
    and may_have_plan(before, tenancy_id, tenant)
    and are_proper_targets(plan.targets, ladder.pass_mark(entries, days, before.policy.pass_mark))
}

// A plan can't replace another, or be put on a plot that's in good order.
pub fn may_have_plan(before: State, tenancy_id: Str, tenant: Reader) -> Bool {
  entries = before.history(tenancy_id, tenant)
  standing = ladder.standing(entries, before.calendar(tenant))
  standing.plan is none
    and (standing != ladder.Standing {} or history.latest_inspection(entries) is none)
}

pub fn are_proper_targets(targets: [Target], pass_mark: Percent) -> Bool {
  targets.size <= 4 and targets.last()?.percent == pass_mark and every i in 1..targets.size {
    (sooner, later) = (targets[i - 1], targets[i])
    0 < sooner.percent < later.percent and sooner.percent % 5 == 0 and sooner.days < later.days
  }
}

fn is_proper_correction(
  before: State,
  tx: Tx,
  tenancy_id: Str,
  tenant: Reader,
  correction: Correction,
) -> Bool {
  tx.role >= Role.officer.rank()
    and correction.officer_id == tx.user_id
    and correction.corrected_on == today(tx.now)
    and may_correct(before.history(tenancy_id, tenant), before.calendar(tenant), correction)
}

pub fn may_correct(entries: [Entry], days: Calendar, correction: Correction) -> Bool {
  ladder.standing(entries, days).plan is some(plan)
    and plan.targets.first() is some(first)
    and correction.corrected_on <= days.deadline(plan.agreed_on, first.days)
    and only_adds_days(plan.targets, correction.targets)
}

// Whatever correction the rules let through, the tenant is no worse off for it.
pub proof fn correction_never_hurts(entries: [Entry], days: Calendar, correction: Correction) {
  require may_correct(entries, days, correction)

  claim if ladder.standing(entries, days) returns had
      and had.after(:correction(correction), days) returns has {
    has.warning == had.warning
      and has.grounds is none
      and had.plan is some(was)
      and has.plan is some(now)
      and now.targets.size == was.targets.size
      and every i in 0..was.targets.size {
        if was.targets[i].dated(was.agreed_on, days) returns promised
            and now.targets[i].dated(now.agreed_on, days) returns given {
          given.percent == promised.percent and given.date >= promised.date
        }
      }
  }
}

// Fewer days would bring a date forward.
pub fn only_adds_days(was: [Target], now: [Target]) -> Bool {
  now.size == was.size
    and (every i in 0..now.size {
      now[i].percent == was[i].percent and now[i].days >= was[i].days
    })
    and (every i in 1..now.size { now[i - 1].days < now[i].days })
    and any i in 0..now.size { now[i].days > was[i].days }
}

fn is_proper_withdrawal(tx: Tx, original: Inspection, marked: Inspection) -> Bool {
  is_own_slip = original.inspector_id == tx.user_id and original.recorded_on == today(tx.now)
  (tx.role >= Role.officer.rank() or is_own_slip)
    and marked.withdrawal?.by_id == tx.user_id
    and original == Inspection { ..marked, withdrawal: none }
}

// A tenant can rely on a pass from the next day, or once anything has followed it.
fn is_settled_pass(before: State, tx: Tx, key: (Text, Int), inspection: Inspection) -> Bool {
  (tenancy_id, position) = key
  inspection.outcome() is :passed
    and (inspection.recorded_on != today(tx.now)
      or position < before.entries.count_under(tenancy_id) - 1)
}

fn keeps_deadline(before: State, after: State, tenancy_id: Str, tenant: Reader, day: Day) -> Bool {
  is_no_sooner(
    before.history(tenancy_id, tenant),
    before.calendar(tenant),
    after.calendar(tenant),
    day,
  )
}

fn is_no_sooner(entries: [Entry], was: Calendar, now: Calendar, day: Day) -> Bool {
  claim if result and ladder.standing(entries, was) returns had and had.warning is some(given) {
    now.deadline(given.issued_on, given.grace) >= was.deadline(given.issued_on, given.grace)
  }

  claim if result and ladder.standing(entries, was) returns had and had.plan is some(plan) {
    every target in plan.targets {
      now.deadline(plan.agreed_on, target.days) >= was.deadline(plan.agreed_on, target.days)
    }
  }

  standing = ladder.standing(without_fresh_pass(entries, day), was)
  if standing.warning is some(it)
      and now.deadline(it.issued_on, it.grace) < was.deadline(it.issued_on, it.grace) {
    return false
  }

  plan = standing.plan else return true
  plan.targets.all(
    it => now.deadline(plan.agreed_on, it.days) >= was.deadline(plan.agreed_on, it.days)
  )
}

// A pass that was recorded today may yet be withdrawn, which would bring back what it cleared.
fn without_fresh_pass(entries: [Entry], day: Day) -> [Entry] {
  is_fresh_pass =
    entries.last() is some(:inspection(it)) and it.recorded_on == day and it.outcome() is :passed
  if is_fresh_pass { entries[..entries.size - 1] } else { entries }
}

fn keeps_steps(before: State, after: State, tenancy_id: Str, tenant: Reader, day: Day) -> Bool {
  spec whole = before.history(tenancy_id, tenant)
  claim if result
      and ladder.standing(whole, before.calendar(tenant)) returns had
      and ladder.standing(whole, after.calendar(tenant)) returns has {
    has.warning == had.warning
      and has.due(day) == had.due(day)
      and has.is_for_committee() == had.is_for_committee()
  }

  (entries, was, now) =
    (before.history(tenancy_id, tenant), before.calendar(tenant), after.calendar(tenant))
  settled = without_fresh_pass(entries, day)
  undoes_nothing(ladder.standing(settled, was), ladder.standing(settled, now), day)
}

// A failure that has lapsed may stop counting, since no step can follow from it.
fn undoes_nothing(was: ladder.Standing, now: ladder.Standing, day: Day) -> Bool {
  now.warning == was.warning
    and now.due(day) == was.due(day)
    and now.is_for_committee() == was.is_for_committee()
}

// Whether every day of `saved`, up to and including `day`, is still in its replacement.
pub fn keeps_past_days(saved: Period, replacement: Period?, day: Day) -> Bool {
  claim if result {
    every past in saved.first..=min(saved.last, day) {
      replacement is some(kept) and kept.covers(past)
    }
  }

  if saved.first > day { return true }
  replacement is some(period)
    and period.first <= saved.first
    and period.last >= min(saved.last, day)
}
