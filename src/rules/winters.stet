// The rules for changing the winter breaks.
part of state

fn winter_rules(before: State, after: State, edit tx: Tx) {
  is_winter_kept = after.winters.all_changes(before.winters, (_, was, now) => {
    if was is some(saved) { keeps_past_days(saved, now, today(tx.now)) } else { true }
  })

  kept_winter = tx.keeps_rule("a winter day that has begun is never taken back", is_winter_kept)
  proved require kept_winter

  // The mutations leave this rule to refuse the change, so it has a message. What's proved is
  // that it leaves out no tenancy.
  is_winter_only_added = after.winters.all_old_rows(before.winters, _ => false)
  are_deadlines_kept = is_winter_only_added or before.current_tenancy_ids().all(id => {
    tenancy = before.tenancies.get(id) else return true
    keeps_deadline(before, after, id, private_rows.read_as(tenancy.tenant_id), today(tx.now))
  })

  proved require if are_deadlines_kept and not is_winter_only_added {
    every id: Text {
      if before.tenancies.row(id) is some(tenancy) and tenancy.ended_on is none {
        keeps_deadline(before, after, id, private_rows.read_as(tenancy.tenant_id), today(tx.now))
      }
    }
  }

  tx.guard_rule(
    "a change to the winter break never brings a deadline or a target forward",
    are_deadlines_kept,
    message: "That would bring forward a deadline that a tenant has already been given.",
  )

  // This one refuses the change too, and it's proved to leave out none of the secretary's plots.
  is_winter_unchanged = after.winters.all_changes(before.winters, (_, _, _) => false)
  are_own_steps_kept = is_winter_unchanged or before.tenancies_held_by(tx.user_id).all(id => {
    keeps_steps(before, after, id, private_rows.read_as(tx.user_id), today(tx.now))
  })

  proved require if are_own_steps_kept and not is_winter_unchanged {
    every id: Text {
      if before.tenancies.row(id) is some(it)
          and it.tenant_id == tx.user_id
          and it.ended_on is none {
        keeps_steps(before, after, id, private_rows.read_as(tx.user_id), today(tx.now))
      }
    }
  }

  tx.guard_rule(
    "no secretary undoes a step against themselves by changing the winter break",
    are_own_steps_kept,
    message: "That would undo a step against your own plot, so another secretary has to make this change. Or you can start the break today.",
  )
}

// Whether every day of `saved`, up to and including `day`, is still in its replacement.
pub fn keeps_past_days(saved: Period, replacement: Period?, day: Day) -> Bool {
  claim if result {
    every past in saved.first..=min(saved.last, day) {
      replacement is some(kept) and kept.covers(past)
    }
  }

  if saved.first > day { return true }
  replacement is some(period)
    and period.first <= saved.first
    and period.last >= min(saved.last, day)
}

fn keeps_deadline(before: State, after: State, tenancy_id: Str, tenant: Reader, day: Day) -> Bool {
  is_no_sooner(
    before.history(tenancy_id, tenant),
    before.calendar(tenant),
    after.calendar(tenant),
    day,
  )
}

fn is_no_sooner(entries: [Entry], was: Calendar, now: Calendar, day: Day) -> Bool {
  claim if result and ladder.standing(entries, was) returns had and had.warning is some(given) {
    now.deadline(given.issued_on, given.grace) >= was.deadline(given.issued_on, given.grace)
  }

  claim if result and ladder.standing(entries, was) returns had and had.plan is some(plan) {
    every target in plan.targets {
      now.deadline(plan.agreed_on, target.days) >= was.deadline(plan.agreed_on, target.days)
    }
  }

  standing = ladder.standing(without_fresh_pass(entries, day), was)
  if standing.warning is some(it)
      and now.deadline(it.issued_on, it.grace) < was.deadline(it.issued_on, it.grace) {
    return false
  }

  plan = standing.plan else return true
  plan.targets.all(
    it => now.deadline(plan.agreed_on, it.days) >= was.deadline(plan.agreed_on, it.days)
  )
}

fn keeps_steps(before: State, after: State, tenancy_id: Str, tenant: Reader, day: Day) -> Bool {
  spec whole = before.history(tenancy_id, tenant)
  claim if result
      and ladder.standing(whole, before.calendar(tenant)) returns had
      and ladder.standing(whole, after.calendar(tenant)) returns has {
    has.warning == had.warning
      and has.due(day) == had.due(day)
      and has.is_for_committee() == had.is_for_committee()
  }

  (entries, was, now) =
    (before.history(tenancy_id, tenant), before.calendar(tenant), after.calendar(tenant))
  settled = without_fresh_pass(entries, day)
  undoes_nothing(ladder.standing(settled, was), ladder.standing(settled, now), day)
}

// A failure that has lapsed may stop counting, since no step can follow from it.
fn undoes_nothing(was: ladder.Standing, now: ladder.Standing, day: Day) -> Bool {
  now.warning == was.warning
    and now.due(day) == was.due(day)
    and now.is_for_committee() == was.is_for_committee()
}

// A pass that was recorded today may yet be withdrawn, which would bring back what it cleared.
fn without_fresh_pass(entries: [Entry], day: Day) -> [Entry] {
  is_fresh_pass =
    entries.last() is some(:inspection(it)) and it.recorded_on == day and it.outcome() is :passed
  if is_fresh_pass { entries[..entries.size - 1] } else { entries }
}
