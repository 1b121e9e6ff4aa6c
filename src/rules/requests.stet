// The rules for requests for time, and their answers.
part of state

fn request_rules(before: State, after: State, edit tx: Tx) {
  are_answers_final = after.excuses.all_old_rows(before.excuses, row => {
    row.read(private_rows.read_as(row.owner))?.answer == :waiting
  })

  kept_answers = tx.keeps_rule("excused time is never taken back", are_answers_final)
  proved require kept_answers

  is_secretary = tx.role >= Role.secretary.rank()
  are_answers_proper = after.excuses.all_changes(before.excuses, (_, was, now) => {
    row = now else return was?.owner == tx.user_id
    is_waiting = row.read(private_rows.read_as(row.owner))?.answer == :waiting
    if row.owner == tx.user_id { is_waiting } else { is_secretary and not is_waiting }
  })

  kept_deciders = tx.keeps_rule(
    "a tenant asks, and a secretary who isn't that tenant decides",
    are_answers_proper,
  )
  proved require kept_deciders

  are_requests_kept = after.excuses.all_changes(before.excuses, (_, was, now) => {
    (some(old_row), some(new_row)) = (was, now) else return true
    reader = private_rows.read_as(old_row.owner)
    old_row.read(reader) is some(asked)
      and new_row.read(reader) is some(answered)
      and answered.period == asked.period
      and answered.reason == asked.reason
  })

  kept_requests =
    tx.keeps_rule("a request keeps its tenant, its days and its reason", are_requests_kept)
  proved require kept_requests
}
