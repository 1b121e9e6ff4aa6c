// Agreeing a plan with targets, for a plot that takes time.
import calls { Seen }
import server/backend { Tx, User }
import server/private_rows
import ../share/calendar { Calendar, Day }
import ../share/findings { Percent }
import ../share/targets { Target }
import ./access { CaseFile }
import ./account { name_of }
import ./history { Plan }
import ./ladder
import ./letters
import ./state { State }
import ./status { Status, status_of }
import ./today { today }

// A tenancy that could have a plan, with all that an officer's decision and its dates depend on.
pub data Offer {
  key tenancy_id: Text,
  plot: Text,
  tenant: Text,
  status: Status,
  pass_mark: Percent,
  today: Day,
  calendar: Calendar,
}

// Returns none if this user can't agree a plan for that tenancy today.
pub fn offer_for(db: State, user: User, file: CaseFile, day: Day) -> Offer? {
  claim if result is not none {
    file.standing().plan is none
      and (file.standing() != ladder.Standing {} or history.latest_inspection(file.history) is none)
  }

  claim if result is some(offered) {
    offered.today == day
      and offered.calendar == file.calendar
      and offered.pass_mark == ladder.pass_mark(file.history, file.calendar, db.policy.pass_mark)
  }

  if not access.oversees(user, file.tenancy) { return none }
  current = status_of(file, day)
  if current.plan is not none or current.stage is :in_good_order | :ended { return none }
  Offer {
    tenancy_id: file.id,
    plot: file.tenancy.plot,
    tenant: name_of(db, file.tenancy.tenant_id),
    status: current,
    pass_mark: ladder.pass_mark(file.history, file.calendar, db.policy.pass_mark),
    today: day,
    calendar: file.calendar,
  }
}

// allow(mass-assignment): what was seen is only compared, and the targets are the officer's to give.
export mutation agree(
  user: User,
  edit db: State,
  edit tx: Tx,
  seen: Seen<Offer>,
  targets: List<Target>,
) {
  access.permit(user, :warn)
  (file, day) = (access.case_file(db, user, seen.value.tenancy_id), today(tx.now))
  access.check_may_change(user, file.tenancy)
  offer = offer_for(db, user, file, day) else fail calls.invalid(why_not(db, file))
  seen.check_unchanged(offer)
  check_targets(targets, offer.pass_mark)

  plan = Plan { agreed_on: day, officer_id: user.id, targets }

  // The rules read the history afresh, so these put what's known in their terms.
  spec tenant = private_rows.read_as(file.tenancy.tenant_id)
  prove state.may_have_plan(db, file.id, tenant)
  prove state.are_proper_targets(
    plan.targets,
    ladder.pass_mark(db.history(file.id, tenant), db.calendar(tenant), db.policy.pass_mark),
  )
  letters.add_and_mail(edit db, user, edit tx, file, :plan(plan))
}

fn why_not(db: State, file: CaseFile) -> Text {
  if file.standing().plan is some(plan) {
    return "{name_of(db, plan.officer_id)} has already agreed a plan for plot {file.tenancy.plot}, which lasts until it passes."
  }

  "Plot {file.tenancy.plot} is in good order, so it needs no plan."
}

fn check_targets(given: [Target], pass_mark: Percent) {
  claim succeeds == state.are_proper_targets(given, pass_mark)

  if not (1 <= given.size <= targets.most) { fail calls.invalid("A plan has one to four targets.") }
  if any i in 1..given.size { given[i].percent <= given[i - 1].percent } {
    fail calls.invalid("Each target needs a higher percentage than the one before.")
  }

  if any i in 1..given.size { given[i].days <= given[i - 1].days } {
    fail calls.invalid("Each target needs more growing days than the one before.")
  }

  if given[given.size - 1].percent != pass_mark {
    fail calls.invalid("The last target has to be the plot's pass mark, which is {pass_mark}%.")
  }

  if given[..given.size - 1].any(target => target.percent == 0 or target.percent % 5 != 0) {
    fail calls.invalid("Each target before the last has to be a multiple of 5%, and above 0%.")
  }
}
