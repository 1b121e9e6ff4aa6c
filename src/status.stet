// Where a tenancy stands today, in the terms that the screens use.
import ../share/calendar { Calendar, Day, GraceDays }
import ../share/steps { Step }
import ../share/targets { DatedTarget }
import ./access { CaseFile }
import ./history { Inspection, Notice, Plan }
import ./ladder

// The stages that need an officer come first.
pub type Stage =
  | step_due
  | for_the_committee
  | ready_to_inspect
  | in_grace
  | on_a_plan
  | not_inspected
  | in_good_order
  | ended

pub data Warning { step: Step, issued_on: Day, grace: GraceDays, deadline: Day, days_left: Int }

pub data Progress {
  targets: List<DatedTarget>,
  next: DatedTarget?,  // the first whose date hasn't passed
  days_left: Int,      // until that date
  is_behind: Bool,     // The latest inspection under the plan is a failure.
}

// `lapsed` is the day of a failure that's now too old for a step.
pub data Status {
  stage: Stage,
  warning: Warning? = none,
  due: Step? = none,
  lapsed: Day? = none,
  plan: Progress? = none,
}

pub fn status_of(file: CaseFile, today: Day) -> Status {
  claim is_status_of(result, file, today)

  if file.tenancy.ended_on is not none { return Status { stage: :ended } }

  standing = file.standing()
  warning = standing.warning.map(notice => warning_of(notice, file.calendar, today))
  (due, latest) = (standing.due(today), history.latest_inspection(file.history))
  plan = standing.plan.map(agreed => progress_of(agreed, latest, file.calendar, today))
  stage: Stage = if due is not none {
    :step_due
  } else if standing.grounds is not none {
    if standing.is_for_committee() { :for_the_committee } else { :ready_to_inspect }
  } else if plan is some(progress) and not progress.is_behind {
    is_unchecked = progress.targets.any(
      target => target.date < today and not (latest is some(it) and it.made_on > target.date)
    )
    if is_unchecked { :ready_to_inspect } else { :on_a_plan }
  } else if warning is some(running) {
    if today > running.deadline { :ready_to_inspect } else { :in_grace }
  } else if plan is not none {
    :ready_to_inspect  // The step for its latest failure has been kept aside.
  } else if latest is none {
    :not_inspected
  } else {
    :in_good_order
  }

  lapsed = if stage is :ready_to_inspect { standing.grounds?.made_on } else { none }
  Status { stage, warning, due, lapsed, plan }
}

fn progress_of(plan: Plan, latest: Inspection?, calendar: Calendar, today: Day) -> Progress {
  targets = plan.dated(calendar)
  next = targets.first_where(target => target.date >= today)
  first_day = max(today, plan.agreed_on + 1)
  Progress {
    targets,
    next,
    days_left: if next is some(it) { calendar.count(:growing, first_day, it.date) } else { 0 },
    is_behind: latest is some(inspection) and not plan.is_kept_by(inspection, calendar),
  }
}

pub fn warning_of(notice: Notice, calendar: Calendar, today: Day) -> Warning {
  claim calendar.is_deadline(result.deadline, notice.issued_on, notice.grace)

  Notice { step, issued_on, grace, .. } = notice
  deadline = calendar.deadline(issued_on, grace)
  days_left = calendar.count(:growing, max(today, issued_on + 1), deadline)
  Warning { step, issued_on, grace, deadline, days_left }
}

// A running tenancy's status has the step that's due, and the warning in force with its deadline.
// Nobody is asked to inspect it again until that deadline has passed, or a failure has lapsed.
// While it's keeping to a plan, a target's date takes the deadline's place.
pub spec fn is_status_of(shown: Status, file: CaseFile, today: Day) -> Bool {
  if file.tenancy.ended_on is not none { return shown == Status { stage: :ended } }

  standing = file.standing()
  has_lapsed = standing.grounds is some(it)
    and today > it.made_on + 28
    and standing.warning?.step != :final_notice
  latest = history.latest_inspection(file.history)
  is_keeping_plan = standing.grounds is none and shown.plan?.is_behind == false
  is_overdue = if is_keeping_plan {
    shown.plan is some(plan) and any target in plan.targets {
      target.date < today and if latest is some(it) { it.made_on <= target.date }
    }
  } else {
    standing.grounds is none
      and if shown.warning is some(it) { today > it.deadline } else { standing.plan is not none }
  }

  shown.due == standing.due(today)
    and shown.lapsed == (if has_lapsed { standing.grounds?.made_on } else { none })
    and is_warning_of(shown.warning?.step, shown.warning?.deadline, file)
    and (shown.stage is :step_due) == (standing.due(today) is not none)
    and (shown.stage is :for_the_committee)
      == (standing.warning?.step == :final_notice and standing.grounds is not none)
    and (shown.stage is :ready_to_inspect) == (has_lapsed or is_overdue)
    and (shown.stage is :in_good_order) == (standing == ladder.Standing {} and latest is not none)
    and (shown.stage is :on_a_plan) == (is_keeping_plan and not is_overdue)
    and if standing.plan is some(plan) {
      shown.plan is some(progress) and are_targets_of(progress.targets, plan, file.calendar)
    } else {
      shown.plan is none
    }
}

pub spec fn are_targets_of(shown: [DatedTarget], plan: Plan, calendar: Calendar) -> Bool {
  shown.size == plan.targets.size and every i in 0..shown.size {
    shown[i].percent == plan.targets[i].percent
      and calendar.is_deadline(shown[i].date, plan.agreed_on, plan.targets[i].days)
  }
}

pub spec fn is_warning_of(step: Step?, deadline: Day?, file: CaseFile) -> Bool {
  if file.tenancy.ended_on is none and file.standing().warning is some(notice) {
    step == notice.step
      and deadline is some(day)
      and file.calendar.is_deadline(day, notice.issued_on, notice.grace)
  } else {
    step is none and deadline is none
  }
}
