// The volunteers' round of the site.
import calls { Seen }
import time { Date }
import server/backend { Now, Tx, User }
import ../share/calendar { Day }
import ../share/dates { long_date }
import ../share/findings { Findings, Percent }
import ./access { Visit }
import ./history { Inspection, Reason }
import ./plot_numbers
import ./set_aside
import ./state { State }
import ./today { today }
import ./withdrawals

const days_to_type_up = 14

// Each withdrawn inspection is kept, so endless replacements would swamp the tenant's page.
const most_in_a_day = 20

// An inspection as it's seen by someone who may withdraw it. One that's recorded in its place has
// the same day, so it takes all of the findings to tell the two apart.
pub data Recorded { tenancy_id: Text, made_on: Day, findings: Findings }

pub fn Recorded.new(tenancy_id: Str, inspection: Inspection) -> Recorded {
  Recorded { tenancy_id, made_on: inspection.made_on, findings: inspection.findings }
}

// `recorded` is the latest that this volunteer put down today and that stands, whatever followed.
pub data Stop {
  key tenancy_id: Text,
  plot: Text,
  is_own: Bool,
  last_inspected: Day?,
  recorded: Recorded?,
}

pub data Round { stops: List<Stop>, today: Day, pass_mark: Percent, is_winter: Bool }

export query round(user: User, db: State, now: Now) -> Round {
  access.permit(user, :inspect)
  day = today(now)
  stops = db.current_tenancy_ids().map(tenancy_id => {
    visit = access.visit(db, user, tenancy_id, day)
    Stop {
      tenancy_id,
      plot: visit.tenancy.plot,
      is_own: access.is_own(user, visit.tenancy),
      last_inspected: visit.last_inspected,
      recorded: visit.own_record.map(own => Recorded(tenancy_id, own)),
    }
  })

  Round {
    stops: stops.sorted_by(stop => plot_numbers.sort_key(stop.plot)),
    today: day,
    pass_mark: db.policy.pass_mark,
    is_winter: db.winters.all().values().any(winter => winter.covers(day)),
  }
}

// The day is asked for because notes are often typed up later, perhaps after a deadline that the
// visit itself came before.
// allow(mass-assignment): the findings are all the volunteer's to give.
export mutation record(
  user: User,
  edit db: State,
  edit tx: Tx,
  tenancy_id: Text,
  made_on: Date,
  findings: Findings,
) {
  (day, recorded_on) = (made_on.day_number(), today(tx.now))
  visit = access.visit(db, user, tenancy_id, recorded_on)
  access.check_may_change(user, visit.tenancy)
  if visit.own_count_today >= most_in_a_day {
    fail calls.invalid(
      "You've recorded {most_in_a_day} inspections of plot {visit.tenancy.plot} today, counting withdrawn ones, which is the limit. Try tomorrow, or ask someone else to record it."
    )
  }

  check_day(visit, day, recorded_on)

  inspection = Inspection {
    made_on: day,
    recorded_on,
    inspector_id: user.id,
    findings,
    pass_mark: access.pass_mark(db, user, tenancy_id),
  }

  db.add_entry(tenancy_id, visit.tenancy, :inspection(inspection))
}

export mutation withdraw(
  user: User,
  edit db: State,
  edit tx: Tx,
  seen: Seen<Recorded>,
  reason: Reason,
) {
  (id, day) = (seen.value.tenancy_id, today(tx.now))
  tenancy = access.visit(db, user, id, day).tenancy
  access.check_may_change(user, tenancy)
  found = access.inspection_to_withdraw(db, user, id, seen.value.made_on, day)
  seen.check_unchanged(Recorded(id, found.inspection))

  warning = access.warning_on(db, user, id)
  prove if found.inspection.outcome() is :passed {
    found.inspection.recorded_on == today(tx.now)
      and found.position == db.entries.count_under(id) - 1
  }

  withdrawals.mark_withdrawn(edit db, id, tenancy, found, user.id, reason)
  if warning is some(was) { set_aside.tell_tenant(edit db, user, edit tx, was) }
}

fn check_day(visit: Visit, day: Day, recorded_on: Day) {
  if day > recorded_on { fail wrong_day("That day hasn't come yet.") }
  if recorded_on - day > days_to_type_up {
    fail wrong_day("An inspection has to be recorded within {days_to_type_up} days.")
  }

  if day < visit.tenancy.started_on { fail wrong_day("That's before this tenancy began.") }
  if visit.last_inspected is some(last) and day <= last {
    fail wrong_day("Plot {visit.tenancy.plot} was already inspected on {long_date(last)}.")
  }
}

fn wrong_day(message: Str) -> calls.CallError { calls.invalid(message, field: "made_on") }
