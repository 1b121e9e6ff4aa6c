// One tenancy in full, as its tenant or an officer reads it.
import json { Json }
import server/backend { Now, User }
import ../share/calendar { Calendar, Day, GraceDays }
import ../share/findings { Findings, Percent }
import ../share/steps { Step }
import ../share/targets { DatedTarget }
import ./access { CaseFile }
import ./account { name_of }
import ./corrections { Correctable }
import ./history { Inspection, Notice, Plan }
import ./inspections { Recorded }
import ./ladder { Effect, Standing }
import ./plans { Offer }
import ./roles { Role }
import ./state { State }
import ./status { Status, status_of }
import ./today { today }
import ./unsent { LetterKind }
import ./warnings { Proposal }

// A tenant isn't told who the inspector was, since it's usually one of their neighbours.
pub data InspectionDetails {
  findings: Findings,
  pass_mark: Percent,
  is_under_plan: Bool,
  held_to: DatedTarget?,
  inspector: Text?,
  withdrawn_because: Text?,
}

pub data NoticeDetails { step: Step, grace: GraceDays, officer: Text, message: Text }

// A plan as it was agreed, or as a correction left it.
pub data PlanDetails { targets: List<DatedTarget>, officer: Text }

pub type Details = inspection(InspectionDetails) | notice(NoticeDetails) | plan(PlanDetails)

pub data Event {
  key position: Int,
  day: Day,
  effect: Effect,
  details: Details,
  withdrawable: Recorded? = none,
}

// The latest event comes first.
pub data Report {
  key tenancy_id: Text,
  plot: Text,
  tenant: Text,
  started_on: Day,
  ended_on: Day?,
  today: Day,
  pass_mark: Percent,    // for the next inspection
  cultivated: Percent?,  // at the latest inspection
  status: Status,
  has_asked_for_time: Bool,  // beside "For the committee", since a due step has `proposal`
  unsent: List<LetterKind>,
  calendar: Calendar,
  events: List<Event>,
  proposal: Proposal?,
  offer: Offer?,
  correctable: Correctable?,
  may_excuse: Bool,
}

// It's sent under its old name, or an upgrade would break the tabs that are open.
pub Report is Json { has_asked_for_time as "is_committee_in_doubt" }

export query mine(user: User, db: State, now: Now) -> List<Report> {
  claim if succeeds { are_for_tenant(db, user, result) }
  claim if succeeds {
    every shown in result { has_true_status(db, user, shown, today(now)) }
  }

  var found = List<Report>()
  for id in db.tenancies.all_with_key(it => it.tenant, user.id).keys() {
    invariant are_for_tenant(db, user, found)
    invariant every shown in found { has_true_status(db, user, shown, today(now)) }

    found.push(report(db, user, access.case_file(db, user, id), today(now)))
  }

  found
}

export query one(user: User, db: State, now: Now, id: Text) -> Report {
  claim if succeeds { has_true_status(db, user, result, today(now)) }
  claim if succeeds {
    result.tenancy_id == id
      and if is_tenant_of(db, user, id) {
        names_no_inspector(result.events)
      } else {
        user.role >= Role.officer.rank()
      }
  }

  report(db, user, access.case_file(db, user, id), today(now))
}

fn report(db: State, user: User, file: CaseFile, day: Day) -> Report {
  current = status_of(file, day)
  Report {
    tenancy_id: file.id,
    plot: file.tenancy.plot,
    tenant: name_of(db, file.tenancy.tenant_id),
    started_on: file.tenancy.started_on,
    ended_on: file.tenancy.ended_on,
    today: day,
    pass_mark: ladder.pass_mark(file.history, file.calendar, db.policy.pass_mark),
    cultivated: history.latest_inspection(file.history)?.findings.cultivated,
    status: current,
    has_asked_for_time: current.stage is :for_the_committee
      and warnings.has_asked_for_time(user, file, day),
    unsent: unsent.letters_for(db, user, file),
    calendar: file.calendar,
    events: events_in(db, user, file, day),
    proposal: warnings.proposal_for(db, user, file, day),
    offer: plans.offer_for(db, user, file, day),
    correctable: corrections.correctable_for(db, user, file, day),
    may_excuse: access.may_excuse(user, file.tenancy.tenant_id),
  }
}

fn events_in(db: State, user: User, file: CaseFile, day: Day) -> List<Event> {
  claim if file.tenancy.tenant_id == user.id { names_no_inspector(result) }

  var standing = Standing {}, events = List<Event>()
  for position, entry in file.history {
    invariant if file.tenancy.tenant_id == user.id { names_no_inspector(events) }

    effect = standing.effect_of(entry, file.calendar)
    may_withdraw =
      access.withdrawal_refusal(db, user, file.tenancy, file.history, position, day) is none
    events.push(match entry {
      :notice(notice) => Event {
        position,
        day: notice.issued_on,
        effect,
        details: notice_details(db, notice),
      }
      :inspection(inspection) => Event {
        position,
        day: inspection.made_on,
        effect,
        details: inspection_details(db, user, file, inspection, standing.plan),
        withdrawable: if may_withdraw { Recorded(file.id, inspection) } else { none },
      }
      :plan(plan) => Event {
        position,
        day: plan.agreed_on,
        effect,
        details: plan_details(db, plan, plan.officer_id, file.calendar),
      }
      :correction(correction) => {
        plan = standing.plan else panic("only a plan that's in force is corrected")
        Event {
          position,
          day: correction.corrected_on,
          effect,
          details: plan_details(db, plan.after(correction), correction.officer_id, file.calendar),
        }
      }
    })

    standing = standing.after(entry, file.calendar)
  }

  events.reversed()
}

fn inspection_details(
  db: State,
  user: User,
  file: CaseFile,
  inspection: Inspection,
  plan: Plan?,
) -> Details {
  is_officer = access.oversees(user, file.tenancy)
  :inspection(InspectionDetails {
    findings: inspection.findings,
    pass_mark: inspection.pass_mark,
    is_under_plan: plan is not none,
    held_to: plan?.target_on(inspection.made_on, file.calendar),
    inspector: if is_officer { name_of(db, inspection.inspector_id) } else { none },
    withdrawn_because: inspection.withdrawal?.reason,
  })
}

fn notice_details(db: State, notice: Notice) -> Details {
  Notice { step, grace, officer_id, message, .. } = notice
  :notice(NoticeDetails { step, grace, officer: name_of(db, officer_id), message })
}

// `officer_id` is whoever agreed it, or whoever corrected it to these targets.
fn plan_details(db: State, plan: Plan, officer_id: Str, calendar: Calendar) -> Details {
  :plan(PlanDetails { targets: plan.dated(calendar), officer: name_of(db, officer_id) })
}

// ## What the claims mean

spec fn has_true_status(db: State, user: User, shown: Report, day: Day) -> Bool {
  access.case_file(db, user, shown.tenancy_id) returns file
    and status.is_status_of(shown.status, file, day)
    and shown.calendar == file.calendar
    and shown.unsent == unsent.letters_for(db, user, file)
    and shown.pass_mark == ladder.pass_mark(file.history, file.calendar, db.policy.pass_mark)
}

// The rest don't call access.stet, or a mistake there would change the rule along with the code.

spec fn is_tenant_of(db: State, user: User, tenancy_id: Text) -> Bool {
  db.tenancies.row(tenancy_id)?.tenant_id == user.id
}

spec fn names_no_inspector(events: [Event]) -> Bool {
  every event in events {
    if event.details is :inspection(details) { details.inspector is none }
  }
}

spec fn are_for_tenant(db: State, user: User, reports: [Report]) -> Bool {
  every shown in reports {
    is_tenant_of(db, user, shown.tenancy_id) and names_no_inspector(shown.events)
  }
}
