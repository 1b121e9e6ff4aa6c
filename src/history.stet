// A tenancy's history is its inspections, notices, plans and their corrections, in the order that
// they were recorded.
import ../share/calendar { Calendar, Day, GraceDays }
import ../share/findings { Findings, Note, Percent }
import ../share/steps { Step }
import ../share/targets { DatedTarget, Target }

pub type Reason = Text
  where not it.is_blank() and it.char_count() <= 1_000, "Give a reason, in up to 1,000 characters."

// `keeps_step_aside` is what `withdrawals.would_revive_a_step` said at the time. If it's true, the
// failure before this inspection stays removed.
pub data Withdrawal { by_id: Text, reason: Reason, keeps_step_aside: Bool = false }

pub data Inspection {
  made_on: Day,
  recorded_on: Day,
  inspector_id: Text,
  findings: Findings,
  pass_mark: Percent,
  withdrawal: Withdrawal? = none,
}

// One that's below the mark is a failure, unless it's on track under a plan.
pub type Outcome = passed | below_mark | withdrawn

pub fn Inspection.outcome(self) -> Outcome {
  claim (result == :below_mark) == (@withdrawal is none and @findings.cultivated < @pass_mark)
  claim (result == :passed) == (@withdrawal is none and @findings.cultivated >= @pass_mark)

  if @withdrawal is not none { return :withdrawn }
  if @findings.cultivated >= @pass_mark { :passed } else { :below_mark }
}

// Any step that has been issued, including a friendly word. `pass_mark` is the one that its letter
// gave, which earlier builds didn't save.
pub data Notice {
  step: Step,
  issued_on: Day,
  grace: GraceDays,
  officer_id: Text,
  message: Note = "",
  pass_mark: Percent? = none,
}

pub data Plan { agreed_on: Day, officer_id: Text, targets: List<Target> }

pub fn Plan.dated(self, calendar: Calendar) -> List<DatedTarget> {
  @targets.map(target => target.dated(@agreed_on, calendar))
}

// This is also the last day on which its days can be corrected.
pub fn Plan.first_date(self, calendar: Calendar) -> Day {
  first = @targets.first() else panic("a plan has a target")
  calendar.deadline(@agreed_on, first.days)
}

// Returns the target that an inspection on that day is held to.
pub fn Plan.target_on(self, day: Day, calendar: Calendar) -> DatedTarget? {
  target = try @targets.last_where(it => calendar.has_run_out(@agreed_on, it.days, day))
  target.dated(@agreed_on, calendar)
}

pub fn Plan.is_kept_by(self, inspection: Inspection, calendar: Calendar) -> Bool {
  claim result == not @is_missed_by(inspection, calendar)

  target = @target_on(inspection.made_on, calendar) else return true
  inspection.findings.cultivated >= target.percent
}

// The plot fell short of the latest target whose growing days had all gone by.
pub spec fn Plan.is_missed_by(self, inspection: Inspection, calendar: Calendar) -> Bool {
  opaque

  days_had = calendar.growing_between(@agreed_on, inspection.made_on)
  any i in 0..@targets.size {
    @targets[i].days <= days_had
      and (every j in i + 1..@targets.size { @targets[j].days > days_had })
      and inspection.findings.cultivated < @targets[i].percent
  }
}

// `targets` take the place of the plan's. Their days still count from when it was agreed.
pub data Correction { corrected_on: Day, officer_id: Text, targets: List<Target> }

pub fn Plan.after(self, correction: Correction) -> Plan {
  Plan { ..self, targets: correction.targets }
}

pub type Entry = inspection(Inspection) | notice(Notice) | plan(Plan) | correction(Correction)

// Returns the last inspection that hasn't been withdrawn.
pub fn latest_inspection(entries: [Entry]) -> Inspection? {
  spec last =
    entries.last_where(entry => entry is :inspection(it) and it.outcome() is not :withdrawn)
  claim if result is some(found) { last == Entry.inspection(found) } else { last is none }

  for entry in reverse entries {
    if entry is :inspection(inspection) and inspection.withdrawal is none { return inspection }
  }

  none
}

// Returns the last correction of the latest plan.
pub fn latest_correction(entries: [Entry]) -> Correction? {
  :correction(found) =
    try entries.last_where(it => it is :plan(_) | :correction(_)) else return none
  found
}

// Returns the last one that this person recorded on that day, and that hasn't been withdrawn.
pub fn latest_recorded(entries: [Entry], inspector_id: Str, day: Day) -> Inspection? {
  for entry in reverse entries {
    :inspection(it) = entry else continue
    if it.inspector_id == inspector_id and it.recorded_on == day and it.withdrawal is none {
      return it
    }
  }

  none
}

// This includes the inspections that have been withdrawn.
pub fn count_recorded(entries: [Entry], inspector_id: Str, day: Day) -> Int {
  entries.count(
    entry => entry is :inspection(it) and it.inspector_id == inspector_id and it.recorded_on == day
  )
}
