// Tenants ask for days to be excused, and the secretary decides.
import calls { Seen }
import fields
import server/backend { After, Now, Tx, User }
import server/private_rows { Private }
import server/rate
import ../share/calendar { Calendar, Day, Period }
import ../share/dates { Dates, period_text }
import ../share/findings { Note }
import ../share/steps { Step }
import ../share/targets { DatedTarget }
import ./access { CaseFile }
import ./account { name_of }
import ./history { Reason }
import ./ladder { Standing }
import ./periods
import ./roles { Role }
import ./state { database, Answer, Excuse, State }
import ./today { today }

const most_waiting = 3

// Cancelling a request makes room for another, so `most_waiting` doesn't limit a tenant's mail.
const mailed_requests = rate.Rate { name: "mailed_requests", n: 20, per: 24h }

pub data Request {
  key id: Text,
  tenant: Text,
  period: Period,
  reason: Text,
  answer: Answer,
  reply: Text,
}

pub Request is fields.Fields

// All that time off can change about a plot. `warning` has the step in force and its deadline.
pub data Prospect {
  warning: (Step, Day)?,
  due: Step? = none,
  is_for_committee: Bool = false,
  targets: List<DatedTarget> = [],
}

// What approving a request would do to one plot.
pub data Outlook { plot: Text, now: Prospect, if_approved: Prospect }

pub data Decision { request: Request, outlooks: List<Outlook> }

// `waiting` has the oldest first, and `decided` the newest.
pub data Inbox { waiting: List<Decision> = [], decided: List<Request> = [] }

export query mine(user: User, db: State) -> List<Request> {
  ids = db.excuses.all_with_key(it => it.tenant, user.id).reversed().keys()
  ids.map(id => request_for(db, user, id))
}

// This leaves out the secretary's own requests.
export query inbox(user: User, db: State, now: Now) -> Inbox {
  access.permit(user, :run_site)
  var found = Inbox {}
  for id in access.ids_to_decide(db, user) {
    request = request_for(db, user, id)
    if request.answer is :waiting {
      found.waiting.push(decision_on(db, user, id, today(now)))
    } else {
      found.decided.push(request)
    }
  }

  found.decided.reverse()
  found
}

// Whether there's anyone who can sign in and decide this secretary's own requests.
export query has_other_secretary(user: User) -> Bool {
  access.permit(user, :run_site)
  database.members().list().items.any(member => {
    member.role >= Role.secretary.rank()
      and member.id != user.id
      and not member.disabled
      and not member.invited
  })
}

// Counting the mail needs a port, which a transaction can't use, so Asking's `save` is the
// transaction.
export mutation ask(user: User, dates: Dates, reason: Reason) -> After<Asking, ()> {
  After(Asking {
    period: dates.period(),
    reason,
    is_mailed: rate.spend(mailed_requests, user.id, 1),
  })
}

data Asking { period: Period, reason: Reason, is_mailed: Bool }

Asking is backend.Change {
  fn save(self, user: User, edit db: State, edit tx: Tx) {
    held = db.tenancies_held_by(user.id)
    if held.is_empty() {
      fail calls.invalid("You have no plot, so there's no time to excuse.")
    }

    file = access.case_file(db, user, held[0])
    if file.requested.size >= most_waiting {
      fail calls.invalid("You have {most_waiting} requests waiting already.")
    }

    check_new_period(file, @period, today(tx.now))
    db.excuses.insert(tx.new_id(), Private(user.id, Excuse { period: @period, reason: @reason }))
    if @is_mailed {
      text = "{name_of(db, user.id)} has asked for {period_text(@period)} to be excused."
      db.mailroom.mail_other_secretaries(edit tx, "A request for time off", text)
    }
  }
}

export mutation cancel(user: User, edit db: State, id: Text) {
  check_is_waiting(access.own_excuse(db, user, id))
  db.excuses.remove(id)
}

// allow(mass-assignment): what was seen is only compared.
export mutation decide(
  user: User,
  edit db: State,
  edit tx: Tx,
  seen: Seen<Decision>,
  is_approved: Bool,
  reply: Note,
) {
  access.permit(user, :run_site)
  id = seen.value.request.id
  (tenant_id, excuse) = access.excuse(db, user, id)
  access.check_may_excuse(user, tenant_id)
  check_is_waiting(excuse)
  seen.check_unchanged(decision_on(db, user, id, today(tx.now)))

  answer: Answer = if is_approved { :approved } else { :declined }
  db.excuses.put(id, Private(tenant_id, Excuse { ..excuse, answer, reply }))
  mail_answer(edit db, edit tx, tenant_id, excuse.period, answer)
}

// For a tenant who has asked in person or by phone.
export mutation grant(
  user: User,
  edit db: State,
  edit tx: Tx,
  tenancy_id: Text,
  dates: Dates,
  reason: Reason,
) {
  access.permit(user, :run_site)
  file = access.case_file(db, user, tenancy_id)
  tenant_id = file.tenancy.tenant_id
  access.check_may_excuse(user, tenant_id)
  check_new_period(file, dates.period(), today(tx.now))
  db.excuses.insert(
    tx.new_id(),
    Private(tenant_id, Excuse { period: dates.period(), reason, answer: :approved }),
  )
  mail_answer(edit db, edit tx, tenant_id, dates.period(), :approved)
}

fn mail_answer(edit db: State, edit tx: Tx, tenant_id: Str, period: Period, answer: Answer) {
  text = "The secretary has {answer.name} time off for {period_text(period)}. Sign in to see where your plot stands."
  db.mailroom.mail_to(edit tx, tenant_id, "Your time off is {answer.name}", text)
}

fn check_new_period(file: CaseFile, period: Period, day: Day) {
  periods.check(period, day)
  if file.calendar.excused.first_where(it => it.overlaps(period)) is some(other) {
    fail calls.invalid("That overlaps {period_text(other)}, which is already excused.")
  }

  if file.requested.first_where(it => it.overlaps(period)) is some(other) {
    fail calls.invalid("That overlaps {period_text(other)}, which is waiting for an answer.")
  }
}

fn check_is_waiting(excuse: Excuse) {
  if excuse.answer is not :waiting {
    fail calls.invalid("That request has already been {excuse.answer.name}.")
  }
}

fn request_for(db: State, user: User, id: Str) -> Request {
  (tenant_id, Excuse { period, reason, answer, reply }) = access.excuse(db, user, id)
  Request { id, tenant: name_of(db, tenant_id), period, reason, answer, reply }
}

fn decision_on(db: State, user: User, id: Str, day: Day) -> Decision {
  // Excused time covers all of a tenant's plots, so each one that has a warning or a plan is shown.
  claim if succeeds {
    every held: Text {
      if db.tenancies.row(held) is some(tenancy)
          and tenancy.ended_on is none
          and tenancy.tenant_id == db.excuses.row(id)?.owner {
        shows_outlook(result.outlooks, db, user, held, result.request.period, day)
      }
    }
  }

  (tenant_id, excuse) = access.excuse(db, user, id)
  ids = db.tenancies_held_by(tenant_id)
  var outlooks = List<Outlook>()
  for done, held in ids {
    invariant every i in 0..done {
      shows_outlook(outlooks, db, user, ids[i], excuse.period, day)
    }

    if outlook(access.case_file(db, user, held), excuse.period, day) is some(found) {
      outlooks.push(found)
    }
  }

  Decision { request: request_for(db, user, id), outlooks }
}

spec fn shows_outlook(
  shown: [Outlook],
  db: State,
  user: User,
  tenancy_id: Text,
  period: Period,
  day: Day,
) -> Bool {
  if access.case_file(db, user, tenancy_id) returns file
      and outlook(file, period, day) returns some(it) {
    shown.has(it)
  }
}

fn outlook(file: CaseFile, period: Period, day: Day) -> Outlook? {
  claim (result is none) == (file.standing().warning is none and file.standing().plan is none)

  standing = file.standing()
  if standing.warning is none and standing.plan is none { return none }
  kinder = file.calendar.excusing([period])
  Outlook {
    plot: file.tenancy.plot,
    now: prospect(standing, file.calendar, day),
    if_approved: prospect(ladder.standing(file.history, kinder), kinder, day),
  }
}

fn prospect(standing: Standing, calendar: Calendar, day: Day) -> Prospect {
  Prospect {
    warning: standing.warning.map(it => (it.step, calendar.deadline(it.issued_on, it.grace))),
    due: standing.due(day),
    is_for_committee: standing.is_for_committee(),
    targets: standing.plan?.dated(calendar) else [],
  }
}
