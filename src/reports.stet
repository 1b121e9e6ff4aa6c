// One tenancy in full, as its tenant or an officer reads it.
import server/backend { Now, User }
import ../share/calendar { Calendar, Day, GraceDays }
import ../share/findings { Findings, Percent }
import ../share/steps { Step }
import ./access { CaseFile }
import ./account { name_of }
import ./history { Inspection, Notice }
import ./ladder { Effect, Standing }
import ./state { State }
import ./status { Status, status_of }
import ./today { today }
import ./warnings { Proposal }

// A tenant isn't told who the inspector was, since it's usually one of their neighbours.
pub data InspectionDetails {
  findings: Findings,
  pass_mark: Percent,
  inspector: Text?,
  withdrawn_because: Text?,
}

pub data NoticeDetails { step: Step, grace: GraceDays, officer: Text, message: Text }

pub type Details = inspection(InspectionDetails) | notice(NoticeDetails)

pub data Event { key position: Int, day: Day, effect: Effect, details: Details }

// The latest event comes first.
pub data Report {
  key tenancy_id: Text,
  plot: Text,
  tenant: Text,
  started_on: Day,
  ended_on: Day?,
  today: Day,
  pass_mark: Percent,
  status: Status,
  calendar: Calendar,
  events: List<Event>,
  proposal: Proposal?,
  may_excuse: Bool,
}

export query mine(user: User, db: State, now: Now) -> List<Report> {
  ids = db.tenancies.all_with_key(it => it.tenant, user.id).keys()
  ids.map(id => report(db, user, access.case_file(db, user, id), today(now)))
}

export query one(user: User, db: State, now: Now, id: Text) -> Report {
  report(db, user, access.case_file(db, user, id), today(now))
}

fn report(db: State, user: User, file: CaseFile, day: Day) -> Report {
  Report {
    tenancy_id: file.id,
    plot: file.tenancy.plot,
    tenant: name_of(db, file.tenancy.tenant_id),
    started_on: file.tenancy.started_on,
    ended_on: file.tenancy.ended_on,
    today: day,
    pass_mark: db.policy.pass_mark,
    status: status_of(file, day),
    calendar: file.calendar,
    events: events_in(db, user, file),
    proposal: warnings.proposal_for(db, user, file, day),
    may_excuse: access.may_excuse(user, file.tenancy.tenant_id),
  }
}

fn events_in(db: State, user: User, file: CaseFile) -> List<Event> {
  is_officer = access.oversees(user, file.tenancy)
  var standing = Standing {}, events = List<Event>()
  for position, entry in file.history {
    (day, details) = match entry {
      :inspection(inspection) =>
        (inspection.made_on, inspection_details(db, inspection, is_officer))
      :notice(notice) => (notice.issued_on, notice_details(db, notice))
    }

    events.push(Event { position, day, effect: standing.effect_of(entry, file.calendar), details })
    standing = standing.after(entry, file.calendar)
  }

  events.reversed()
}

fn inspection_details(db: State, inspection: Inspection, is_officer: Bool) -> Details {
  :inspection(InspectionDetails {
    findings: inspection.findings,
    pass_mark: inspection.pass_mark,
    inspector: if is_officer { name_of(db, inspection.inspector_id) } else { none },
    withdrawn_because: inspection.withdrawal?.reason,
  })
}

fn notice_details(db: State, notice: Notice) -> Details {
  Notice { step, grace, officer_id, message, .. } = notice
  :notice(NoticeDetails { step, grace, officer: name_of(db, officer_id), message })
}
