// The rules for an entry that's already in a history. The only change is to withdraw an inspection.
part of state

fn withdrawal_rules(before: State, after: State, edit tx: Tx) {
  is_history_kept = after.entries.all_changes(before.entries, (_, was, now) => {
    old_row = was else return true
    reader = private_rows.read_as(old_row.owner)
    now is some(new_row)
      and old_row.owner != tx.user_id
      and old_row.read(reader) is some(:inspection(original))
      and new_row.read(reader) is some(:inspection(marked))
      and is_proper_withdrawal(tx, original, marked)
  })

  kept_history = tx.keeps_rule("a plot's history is never rewritten", is_history_kept)
  proved require kept_history

  are_passes_kept = after.entries.all_changes(before.entries, (key, was, _) => {
    row = was else return true
    some(:inspection(inspection)) = row.read(private_rows.read_as(row.owner)) else return true
    not is_settled_pass(before, tx, key, inspection)
  })

  kept_passes = tx.keeps_rule("a settled pass is never withdrawn", are_passes_kept)
  proved require kept_passes

  // Otherwise it could take the place of one that was issued afresh, and has a later deadline.
  are_steps_kept_aside = after.entries.all_changes(before.entries, (key, was, now) => {
    (some(_), some(row)) = (was, now) else return true
    reader = private_rows.read_as(row.owner)
    row.read(reader) is some(:inspection(marked))
      and marked.withdrawal?.keeps_step_aside == withdrawals.would_revive_a_step(
        before.history(key.0, reader),
        key.1,
        before.calendar(reader),
      )
  })

  kept_aside =
    tx.keeps_rule("a withdrawal brings back no step that was set aside", are_steps_kept_aside)
  proved require kept_aside
}

fn is_proper_withdrawal(tx: Tx, original: Inspection, marked: Inspection) -> Bool {
  is_own_slip = original.inspector_id == tx.user_id and original.recorded_on == today(tx.now)
  (tx.role >= Role.officer.rank() or is_own_slip)
    and marked.withdrawal?.by_id == tx.user_id
    and original == Inspection { ..marked, withdrawal: none }
}

// A tenant can rely on a pass from the next day, or once anything has followed it.
fn is_settled_pass(before: State, tx: Tx, key: (Text, Int), inspection: Inspection) -> Bool {
  (tenancy_id, position) = key
  inspection.outcome() is :passed
    and (inspection.recorded_on != today(tx.now)
      or position < before.entries.count_under(tenancy_id) - 1)
}
