// The rules that every change has to follow, whichever mutation, job or sign-up made it. If one is
// broken, nothing is saved. Each `proved require` shows that no mutation can break its rule.
//
// This file says what only the secretary may change, and each other subject has a file in rules/.
part of state

pub State is saved_state.Stored {
  keeps_members = true
  keeps_jobs = true
  staff_role = Role.secretary.rank()  // The lowest rank for an export that takes `Staff`.

  fn rules(before: State, after: State, edit tx: Tx) {
    // A new field won't compile until it's listed here, so that its rules aren't forgotten.
    State {
      names,
      plots,
      tenancies,
      policy,
      lowest_raised_mark,
      winters,
      entries: _,
      excuses: _,
      mailroom: _,
    } = after

    is_secretary = tx.role >= Role.secretary.rank()

    only_own_name = names.all_changes(before.names, (member_id, _, _) => member_id == tx.user_id)
    tx.guard_rule("only the secretary sets someone else's name", only_own_name or is_secretary)

    is_site_unchanged = plots.all_changes(before.plots, (_, _, _) => false)
      and tenancies.all_changes(before.tenancies, (_, _, _) => false)
      and winters.all_changes(before.winters, (_, _, _) => false)
      and policy == before.policy
      and lowest_raised_mark == before.lowest_raised_mark
    kept_site = tx.keeps_rule("only the secretary runs the site", is_secretary or is_site_unchanged)
    proved require kept_site

    // Stet only passes their `proved require` lines on to the mutations while this function has one
    // of its own.
    tenancy_rules(before, after, edit tx)
    winter_rules(before, after, edit tx)
    withdrawal_rules(before, after, edit tx)
    new_entry_rules(before, after, edit tx)
    request_rules(before, after, edit tx)
  }
}
