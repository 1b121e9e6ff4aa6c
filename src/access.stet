// Who may see and do what. Queries and mutations get their rows from these functions, and don't
// test the user themselves.
import calls
import server/backend { User }
import server/private_rows
import ../share/calendar { Calendar, Day, Period }
import ../share/findings { Percent }
import ./history { Entry, Inspection, Notice }
import ./ladder { Standing }
import ./roles { Role }
import ./state { Excuse, State, Tenancy }
import ./withdrawals { Withdrawable, may_be_settled_pass, would_revive_a_step }

pub type Duty = inspect | warn | run_site

table least_role(duty: Duty) -> Role {
  :inspect  => :volunteer
  :warn     => :officer
  :run_site => :secretary
}

table refusal(duty: Duty) -> Str {
  :inspect  => "That's only for the volunteers who inspect plots."
  :warn     => "That's only for the committee's officers."
  :run_site => "That's only for the secretary."
}

pub fn may(user: User, duty: Duty) -> Bool { user.role >= least_role(duty).rank() }

pub fn permit(user: User, duty: Duty) {
  if not may(user, duty) { fail calls.forbidden(refusal(duty)) }
}

// ## Histories

pub fn is_own(user: User, tenancy: Tenancy) -> Bool { tenancy.tenant_id == user.id }

// On their own plot, an officer is just a tenant.
pub fn oversees(user: User, tenancy: Tenancy) -> Bool {
  may(user, :warn) and not is_own(user, tenancy)
}

// All that decides where a tenancy stands. `requested` is the time that's waiting for an answer.
// Nothing here says why a day is excused.
pub data CaseFile {
  id: Text,
  tenancy: Tenancy,
  history: List<Entry>,
  calendar: Calendar,
  requested: List<Period>,
}

pub fn CaseFile.standing(self) -> Standing { ladder.standing(@history, @calendar) }

pub fn CaseFile.standing_if_approved(self) -> Standing {
  ladder.standing(@history, @calendar.excusing(@requested))
}

pub fn case_file(db: State, user: User, id: Str) -> CaseFile {
  claim succeeds
    == (db.tenancies.row(id) is some(it)
      and (it.tenant_id == user.id or user.role >= Role.officer.rank()))

  // It has that tenancy's own history and calendar, whoever asks for it.
  claim if succeeds {
    spec tenant = private_rows.read_as(result.tenancy.tenant_id)
    result.id == id
      and db.tenancies.row(id) == result.tenancy
      and result.history == db.history(id, tenant)
      and result.calendar == db.calendar(tenant)
      and result.requested == db.periods_asked_by(tenant, :waiting)
  }

  tenancy = db.tenancies.get(id) else fail calls.not_found()
  if not is_own(user, tenancy) and not may(user, :warn) { fail calls.not_found() }
  reader = private_rows.read_as(tenancy.tenant_id)
  CaseFile {
    id,
    tenancy,
    history: db.history(id, reader),
    calendar: db.calendar(reader),
    requested: db.periods_asked_by(reader, :waiting),
  }
}

pub fn check_may_change(user: User, tenancy: Tenancy) {
  if is_own(user, tenancy) {
    fail calls.forbidden("That's your own plot, so leave it to someone else.")
  }

  if tenancy.ended_on is not none { fail calls.invalid("That tenancy has ended.") }
}

pub fn check_may_end(user: User, file: CaseFile) {
  if is_own(user, file.tenancy) and file.standing().plan is not none {
    fail calls.forbidden("Your plot has a plan, so another secretary has to end this tenancy.")
  }

  if is_own(user, file.tenancy) and file.standing() != Standing {} {
    fail calls.forbidden(
      "Your plot fell short at its last inspection, so another secretary has to end this tenancy."
    )
  }
}

// What a volunteer's visit to a plot needs. It has nothing about warnings, so that they judge the
// plot and not its record.
pub data Visit {
  tenancy: Tenancy,
  last_inspected: Day?,
  own_record: Inspection?,
  own_count_today: Int,
}

pub fn visit(db: State, user: User, tenancy_id: Str, today: Day) -> Visit {
  claim if succeeds { user.role >= Role.volunteer.rank() }
  claim if succeeds and result.own_record is some(own) { own.inspector_id == user.id }

  // It has the latest one that they could ask to withdraw today, whatever has followed it.
  claim if succeeds {
    spec entries = db.history(tenancy_id, private_rows.read_as(result.tenancy.tenant_id))
    spec last = entries.last_where(
      entry => entry is :inspection(it)
        and it.inspector_id == user.id
        and it.recorded_on == today
        and it.withdrawal is none
    )
    if result.own_record is some(own) { last == Entry.inspection(own) } else { last is none }
  }

  permit(user, :inspect)
  tenancy = db.tenancies.get(tenancy_id) else fail calls.not_found()
  entries = db.history(tenancy_id, private_rows.read_as(tenancy.tenant_id))
  Visit {
    tenancy,
    last_inspected: history.latest_inspection(entries)?.made_on,
    own_record: history.latest_recorded(entries, user.id, today),
    own_count_today: history.count_recorded(entries, user.id, today),
  }
}

// Returns the mark that this user's inspection is recorded under. It could give a warning away, so
// it must never be sent to them.
pub fn pass_mark(db: State, user: User, tenancy_id: Str) -> Percent {
  claim if succeeds { user.role >= Role.volunteer.rank() }

  permit(user, :inspect)
  tenancy = db.tenancies.get(tenancy_id) else fail calls.not_found()
  reader = private_rows.read_as(tenancy.tenant_id)
  ladder.pass_mark(db.history(tenancy_id, reader), db.calendar(reader), db.policy.pass_mark)
}

pub data InForce {
  tenancy_id: Text,
  tenancy: Tenancy,
  notice: Notice,
  deadline: Day,
  has_plan: Bool,
}

// This is for the tenant's email, and must never be sent to a volunteer.
pub fn warning_on(db: State, user: User, tenancy_id: Str) -> InForce? {
  claim if succeeds { user.role >= Role.volunteer.rank() }
  claim if succeeds {
    db.tenancies.row(tenancy_id) is some(tenancy) and {
      spec tenant = private_rows.read_as(tenancy.tenant_id)
      result?.notice == ladder.standing(db.history(tenancy_id, tenant), db.calendar(tenant)).warning
        and if result is some(found) {
          found.tenancy == tenancy
            and db.calendar(tenant)
              .is_deadline(found.deadline, found.notice.issued_on, found.notice.grace)
        }
    }
  }

  permit(user, :inspect)
  tenancy = db.tenancies.get(tenancy_id) else fail calls.not_found()
  reader = private_rows.read_as(tenancy.tenant_id)
  days = db.calendar(reader)
  standing = ladder.standing(db.history(tenancy_id, reader), days)
  notice = try standing.warning
  deadline = days.deadline(notice.issued_on, notice.grace)
  InForce { tenancy_id, tenancy, notice, deadline, has_plan: standing.plan is not none }
}

// ## Withdrawals

const ask_an_officer = "Ask an officer to withdraw it."

// Returns why this user may not withdraw the entry at `position`, or none if they may.
pub fn withdrawal_refusal(
  db: State,
  user: User,
  tenancy: Tenancy,
  entries: [Entry],
  position: Size,
  today: Day,
) -> Str? {
  :inspection(inspection) = entries[position] else return "Only an inspection can be withdrawn."
  is_fresh = inspection.recorded_on == today
  if tenancy.ended_on is not none { return "That tenancy has ended." }
  if not oversees(user, tenancy) and not (inspection.inspector_id == user.id and is_fresh) {
    return ask_an_officer
  }

  match inspection.outcome() {
    :withdrawn => "That inspection has been withdrawn already."
    _ if not oversees(user, tenancy) and may_be_settled_pass(db, entries, position, inspection) =>
      "It's too late for you to withdraw that one, since another inspection has followed it."
    :passed if not is_fresh or position < entries.size - 1 => "It's too late to withdraw that pass."
    else => none
  }
}

// An inspection is named by its day, since its position would tell a volunteer how many notices
// came before it.
pub fn inspection_to_withdraw(
  db: State,
  user: User,
  tenancy_id: Str,
  made_on: Day,
  today: Day,
) -> Withdrawable {
  claim if succeeds and user.role < Role.officer.rank() {
    result.inspection.inspector_id == user.id and result.inspection.recorded_on == today
  }

  claim if succeeds { result.inspection.withdrawal is none }
  claim if succeeds and result.inspection.outcome() is :passed {
    result.inspection.recorded_on == today
      and result.position == db.entries.count_under(tenancy_id) - 1
  }

  claim if succeeds {
    db.tenancies.row(tenancy_id) is some(tenancy) and {
      spec tenant = private_rows.read_as(tenancy.tenant_id)
      result.would_revive_a_step
        == would_revive_a_step(db.history(tenancy_id, tenant), result.position, db.calendar(tenant))
    }
  }

  tenancy = db.tenancies.get(tenancy_id) else fail calls.not_found()
  reader = private_rows.read_as(tenancy.tenant_id)
  entries = db.history(tenancy_id, reader)

  // A volunteer only searches their own, or the refusal would tell them on which days others came.
  only_by: Str? = if oversees(user, tenancy) { none } else { user.id }
  if only_by is not none and not entries.any(entry => is_visit(entry, made_on, only_by)) {
    fail calls.forbidden(ask_an_officer)
  }

  position = entries.find_where(
    entry => is_visit(entry, made_on, only_by)
      and entry is :inspection(it)
      and it.withdrawal is none
  ) else fail calls.not_found("That inspection has been withdrawn already.")
  if withdrawal_refusal(db, user, tenancy, entries, position, today) is some(reason) {
    fail calls.forbidden(reason)
  }

  :inspection(inspection) = entries[position] else never
  Withdrawable {
    position,
    inspection,
    would_revive_a_step: would_revive_a_step(entries, position, db.calendar(reader)),
  }
}

fn is_visit(entry: Entry, made_on: Day, only_by: Str?) -> Bool {
  entry is :inspection(it)
    and it.made_on == made_on
    and (only_by is none or only_by == it.inspector_id)
}

// ## Requests for time

// Returns a request, after its tenant's id.
pub fn excuse(db: State, user: User, id: Str) -> (Text, Excuse) {
  claim if succeeds {
    db.excuses.row(id)?.owner == user.id or user.role >= Role.secretary.rank()
  }

  claim if succeeds {
    db.excuses.row(id) is some(row)
      and row.owner == result.0
      and row.read(private_rows.read_as(row.owner)) == result.1
  }

  if db.excuses.get(id) is some(row)
      and (row.owner == user.id or may(user, :run_site))
      and row.read(private_rows.read_as(row.owner)) is some(found) {
    return (row.owner, found)
  }

  fail calls.not_found("That request has been cancelled.")
}

pub fn own_excuse(db: State, user: User, id: Str) -> Excuse {
  (tenant_id, found) = excuse(db, user, id)
  if tenant_id != user.id { fail calls.forbidden("That isn't your request.") }
  found
}

pub fn may_excuse(user: User, tenant_id: Str) -> Bool {
  may(user, :run_site) and tenant_id != user.id
}

// The requests that are this user's to answer, whether or not they have.
pub fn ids_to_decide(db: State, user: User) -> List<Text> {
  db.excuses.all().to_list().filter(((_, row)) => may_excuse(user, row.owner)).map(((id, _)) => id)
}

pub fn check_may_excuse(user: User, tenant_id: Str) {
  if not may_excuse(user, tenant_id) {
    fail calls.forbidden("Another secretary has to decide on your own time.")
  }
}
