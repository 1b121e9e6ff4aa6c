// The pass mark, the grace periods and the winter breaks. Everyone may read them.
import calls { Edit, Seen }
import server/backend { Tx, User }
import ../share/calendar { Day, Period }
import ../share/dates { Dates, period_text }
import ../share/policy { Policy }
import ./access { InForce }
import ./periods
import ./set_aside
import ./state { State }
import ./today { today }
import ./withdrawals

pub data Winter { key id: Text, period: Period }

export query standard(_user: User, db: State) -> Policy { db.policy }

// The latest comes first.
export query winters(_user: User, db: State) -> List<Winter> {
  db.winters.all()
    .map(row => Winter { id: row.key(), period: row.value() })
    .sorted_by(winter => -Int(winter.period.first))
}

// allow(mass-assignment): the secretary sets every part of the policy.
export mutation set_standard(user: User, edit db: State, change: Edit<Policy>) -> Policy {
  access.permit(user, :run_site)
  old_mark = db.policy.pass_mark
  db.policy = change.over(db.policy)
  new_mark = db.policy.pass_mark
  withdrawals.remember_mark_for_hiding_plans(edit db, old_mark, new_mark)
  db.policy
}

export mutation add_winter(user: User, edit db: State, edit tx: Tx, dates: Dates) {
  access.permit(user, :run_site)
  (id, period) = (tx.new_id(), dates.period())
  check_winter(db, id, period, today(tx.now))
  warnings = warnings_in_force(db, user)
  db.winters.insert(id, period)
  for was in warnings { set_aside.tell_tenant(edit db, user, edit tx, was) }
}

export mutation change_winter(
  user: User,
  edit db: State,
  edit tx: Tx,
  id: Text,
  change: Edit<Dates>,
) -> Dates {
  access.permit(user, :run_site)
  saved = db.winters.get(id) else fail calls.not_found("That winter break has been removed.")
  period = change.over(Dates.of(saved)).period()
  check_winter(db, id, period, today(tx.now))
  check_past_is_kept(saved, period, today(tx.now))
  warnings = warnings_in_force(db, user)
  db.winters.put(id, period)
  for was in warnings { set_aside.tell_tenant(edit db, user, edit tx, was) }
  Dates.of(period)
}

// Only a break that hasn't begun can be removed, so this sets no warning aside.
// allow(mass-assignment): what was seen is only compared.
export mutation remove_winter(user: User, edit db: State, edit tx: Tx, seen: Seen<Winter>) {
  access.permit(user, :run_site)
  id = seen.value.id
  saved = db.winters.get(id) else return
  seen.check_unchanged(Winter { id, period: saved })
  check_past_is_kept(saved, none, today(tx.now))
  db.winters.remove(id)
}

fn warnings_in_force(db: State, user: User) -> List<InForce> {
  db.current_tenancy_ids().filter_map(id => access.warning_on(db, user, id))
}

fn check_winter(db: State, id: Str, period: Period, day: Day) {
  periods.check(period, day)
  for other in db.winters.all() {
    if other.key() != id and other.value().overlaps(period) {
      fail calls.invalid("That overlaps the break from {period_text(other.value())}.")
    }
  }
}

fn check_past_is_kept(saved: Period, replacement: Period?, day: Day) {
  if not state.keeps_past_days(saved, replacement, day) {
    fail calls.invalid(
      "Tenants have relied on this break, so its days up to today have to stay in it."
    )
  }
}
