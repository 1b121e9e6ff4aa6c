// Withdrawing an inspection marks it, and leaves it in the history. That mustn't bring back a step
// that was set aside, and a refusal mustn't tell a volunteer of a warning or a plan. This file
// takes care of both, and access.stet says who may withdraw what.
import server/private_rows { Private }
import ../share/calendar { Calendar }
import ../share/findings { Percent }
import ./history { Entry, Inspection, Reason, Withdrawal }
import ./ladder { Standing }
import ./state { State, Tenancy }

// An inspection that someone may withdraw, and its position in its tenancy's history.
pub data Withdrawable { position: Int, inspection: Inspection, would_revive_a_step: Bool }

pub fn mark_withdrawn(
  edit db: State,
  tenancy_id: Str,
  tenancy: Tenancy,
  found: Withdrawable,
  by_id: Str,
  reason: Reason,
) {
  key = (Text(tenancy_id), found.position)
  saved = Private(tenancy.tenant_id, Entry.inspection(found.inspection))
  if db.entries.get(key) != saved { panic("a history's positions have no gaps") }
  withdrawal = Withdrawal { by_id, reason, keeps_step_aside: found.would_revive_a_step }
  marked = Inspection { ..found.inspection, withdrawal }
  db.entries.put(key, Private(tenancy.tenant_id, Entry.inspection(marked)))
}

// ## Keeping a step aside
// Late time off can turn a failure into an inspection that's on track, which sets its step aside.
// If that inspection is then withdrawn, an earlier failure could make the step count again, with an
// earlier deadline than the one in force. So each withdrawal saves whether it would.

// Whether the entry at `position` is on track, and a step that's set aside would count without it.
pub fn would_revive_a_step(history: [Entry], position: Int, calendar: Calendar) -> Bool {
  var with_it = Standing {}, without_it = Standing {}
  for at, entry in history {
    effect = with_it.effect_of(entry, calendar)
    if at == position and effect is not :on_track { return false }
    if effect is :set_aside and without_it.effect_of(entry, calendar) is :warns { return true }
    with_it = with_it.after(entry, calendar)
    if at != position { without_it = without_it.after(entry, calendar) }
  }

  false
}

// ## Hiding a warning or a plan from a volunteer
// A pass can't be withdrawn once another inspection has followed it. But below the site's mark,
// only a plot with a warning or a plan can pass, so that refusal would give one away. A volunteer
// therefore gets it for any figure that either could have let pass, whether or not one did.

pub fn may_be_settled_pass(
  db: State,
  entries: [Entry],
  position: Size,
  inspection: Inspection,
) -> Bool {
  cultivated = inspection.findings.cultivated
  reaches_a_mark = cultivated >= db.lowest_raised_mark
    or entries[..position + 1].any(entry => entry is :inspection(it) and cultivated >= it.pass_mark)
  reaches_a_mark and entries[position + 1..].any(entry => entry is :inspection(_))
}

// A plan keeps the mark that it was agreed under, which may be in none of the plot's inspections.
// So when the site's mark goes up, the old one is remembered, in case a plan still has it.
pub fn remember_mark_for_hiding_plans(edit db: State, was: Percent, now: Percent) {
  if now > was { db.lowest_raised_mark = min(db.lowest_raised_mark, was) }
}
