// Correcting a slip in a plan's days.
import calls { Seen }
import server/backend { Tx, User }
import ../share/calendar { Calendar, Day, GraceDays }
import ../share/dates { long_date }
import ../share/targets { Target }
import ./access { CaseFile }
import ./account { name_of }
import ./history { Correction }
import ./letters
import ./roles { Role }
import ./state { State }
import ./today { today }

// A plan as it now stands, with all that an officer's correction and its dates depend on.
pub data Correctable {
  key tenancy_id: Text,
  plot: Text,
  tenant: Text,
  agreed_on: Day,
  targets: List<Target>,
  last_corrected_by: Text?,
  calendar: Calendar,
}

// Returns none if this user can't correct that tenancy's plan today.
pub fn correctable_for(db: State, user: User, file: CaseFile, day: Day) -> Correctable? {
  spec may_correct = user.role >= Role.officer.rank()
    and user.id != file.tenancy.tenant_id
    and file.tenancy.ended_on is none
  claim if may_correct
      and file.standing().plan is some(it)
      and day <= file.calendar.deadline(it.agreed_on, it.targets[0].days) {
    result is some(offered)
      and offered.targets == it.targets
      and offered.agreed_on == it.agreed_on
      and offered.calendar == file.calendar
  } else {
    result is none
  }

  if not access.oversees(user, file.tenancy) or file.tenancy.ended_on is not none { return none }
  plan = try file.standing().plan
  if day > plan.first_date(file.calendar) { return none }
  Correctable {
    tenancy_id: file.id,
    plot: file.tenancy.plot,
    tenant: name_of(db, file.tenancy.tenant_id),
    agreed_on: plan.agreed_on,
    targets: plan.targets,
    last_corrected_by: history.latest_correction(file.history)
      .map(it => name_of(db, it.officer_id)),
    calendar: file.calendar,
  }
}

// `days` has a figure for each target, in order.
// allow(mass-assignment): what was seen is only compared.
export mutation correct(
  user: User,
  edit db: State,
  edit tx: Tx,
  seen: Seen<Correctable>,
  days: List<GraceDays>,
) {
  access.permit(user, :warn)
  (file, day) = (access.case_file(db, user, seen.value.tenancy_id), today(tx.now))
  access.check_may_change(user, file.tenancy)
  plan = correctable_for(db, user, file, day) else fail calls.invalid(why_not(file))
  seen.check_unchanged(plan)

  targets = with_days(plan.targets, days)
  correction = Correction { corrected_on: day, officer_id: user.id, targets }
  letters.add_and_mail(edit db, user, edit tx, file, :correction(correction))
}

fn why_not(file: CaseFile) -> Text {
  plan = file.standing().plan else return "Plot {file.tenancy.plot} has no plan to correct."
  "It's too late to correct this plan, since its first target's date was {long_date(plan.first_date(file.calendar))}."
}

fn with_days(current: [Target], days: [GraceDays]) -> List<Target> {
  claim if succeeds {
    state.only_adds_days(current, result) and result.map(it => it.days) == days
  }

  if days.size != current.size {
    fail calls.invalid("Give the growing days for each of the plan's targets, and no others.")
  }

  if any i in 1..days.size { days[i] <= days[i - 1] } {
    fail calls.invalid("Each target needs more growing days than the one before.")
  }

  for i, target in current {
    if days[i] < target.days {
      fail calls.invalid(
        "The {target.percent}% target needs at least the {target.days} growing days that it has now, since a plan's dates never move earlier."
      )
    }
  }

  if every i in 0..days.size { days[i] == current[i].days } {
    fail calls.invalid(
      "Those are the days that the plan already has, so there's nothing to correct."
    )
  }

  List.filled_by(days.size, i => Target { percent: current[i].percent, days: days[i] })
}
