// The rules for ending a tenancy.
part of state

fn tenancy_rules(before: State, after: State, edit tx: Tx) {
  // Otherwise a history could be lost, or handed to someone else.
  are_tenancies_kept = after.tenancies.all_changes(before.tenancies, (_, was, now) => {
    saved = was else return true
    saved.ended_on is none and now == Tenancy { ..saved, ended_on: today(tx.now) }
  })

  kept_tenancies = tx.keeps_rule("a tenancy is only ever ended", are_tenancies_kept)
  proved require kept_tenancies

  // A new tenancy starts afresh, so ending one would do what only a pass should.
  is_own_slate_clean = after.tenancies.all_changes(before.tenancies, (id, was, _) => {
    saved = was else return true
    reader = private_rows.read_as(saved.tenant_id)
    saved.tenant_id != tx.user_id
      or ladder.standing(before.history(id, reader), before.calendar(reader)) == ladder.Standing {}
  })

  kept_own_case = tx.keeps_rule("nobody ends their own failing tenancy", is_own_slate_clean)
  proved require kept_own_case

  are_requests_heard = after.tenancies.all_changes(before.tenancies, (id, was, _) => {
    saved = was else return true
    not hangs_on_a_request(before, id, private_rows.read_as(saved.tenant_id), today(tx.now))
  })

  kept_hearing =
    tx.keeps_rule("no tenancy ends while a request could undo its case", are_requests_heard)
  proved require kept_hearing
}

// Approving the tenant's waiting requests would undo the committee's case, or the step that's due.
// This is what checks `warnings.has_asked_for_time`, so the two mustn't be merged.
fn hangs_on_a_request(before: State, tenancy_id: Str, tenant: Reader, day: Day) -> Bool {
  (entries, days) = (before.history(tenancy_id, tenant), before.calendar(tenant))
  now = ladder.standing(entries, days)
  kinder = ladder.standing(entries, days.excusing(before.periods_asked_by(tenant, :waiting)))
  (now.is_for_committee() and not kinder.is_for_committee())
    or (now.due(day) is not none and kinder.due(day) != now.due(day))
}
