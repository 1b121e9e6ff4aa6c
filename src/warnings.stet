// The officers' view of the whole site, and issuing the step that a plot is due.
import calls { Seen }
import fields
import json { Json }
import server/backend { Now, Tx, User }
import server/private_rows
import ../share/calendar { Day, GraceDays }
import ../share/findings { Note, Percent }
import ../share/steps { Step }
import ../share/targets { DatedTarget }
import ./access { CaseFile }
import ./account { name_of }
import ./history { Notice }
import ./ladder
import ./letters
import ./plans { Offer }
import ./plot_numbers
import ./roles { Role }
import ./state { State }
import ./status { Stage, status_of }
import ./today { today }
import ./unsent

// A step that's due, with all that an officer's decision depends on.
pub data Proposal {
  key tenancy_id: Text,
  plot: Text,
  tenant: Text,
  step: Step,
  failed_on: Day,
  cultivated: Percent,
  grace: GraceDays,
  deadline: Day,
  has_asked_for_time: Bool,
}

// It's sent under its old name, here and in BoardRow, or an upgrade would break the tabs that are
// open.
pub Proposal is Json { has_asked_for_time as "is_in_doubt" }

pub data BoardRow {
  key tenancy_id: Text,
  plot: Text,
  tenant: Text,
  stage: Stage,
  has_asked_for_time: Bool,  // beside "For the committee", since a due step has its Proposal
  has_unsent_letter: Bool,
  warning: Step?,
  deadline: Day?,
  next_target: DatedTarget?,
  inspected_on: Day?,
  cultivated: Percent?,
}

pub BoardRow is fields.Fields
pub BoardRow is Json { has_asked_for_time as "is_committee_in_doubt" }

// `rows` includes the tenancies that have ended. `offers` are the plans that could be agreed in
// place of `proposals`.
pub data Board {
  rows: List<BoardRow>,
  proposals: List<Proposal>,
  offers: List<Offer>,
  is_next_winter_set: Bool,
}

export query board(user: User, db: State, now: Now) -> Board {
  access.permit(user, :warn)
  day = today(now)
  var files = db.tenancies.all().keys().map(id => access.case_file(db, user, id))
  files.sort_by(file => plot_numbers.sort_key(file.tenancy.plot))
  proposals = files.filter_map(file => proposal_for(db, user, file, day))
  due_ids = Set.of(proposals.map(proposal => proposal.tenancy_id))
  Board {
    rows: files.map(file => board_row(db, user, file, day)),
    proposals,
    offers: files.filter_map(file => if due_ids.has(file.id) {
      plans.offer_for(db, user, file, day)
    } else {
      none
    }),
    is_next_winter_set: db.winters.all().values().any(winter => winter.last >= day),
  }
}

fn board_row(db: State, user: User, file: CaseFile, day: Day) -> BoardRow {
  claim result.tenancy_id == file.id and status.is_warning_of(result.warning, result.deadline, file)

  claim result.has_unsent_letter == not unsent.letters_for(db, user, file).is_empty()

  // Its next target is the first of the report's whose date hasn't passed.
  claim result.next_target == status_of(file, day).plan?.targets.first_where(it => it.date >= day)

  (current, latest) = (status_of(file, day), history.latest_inspection(file.history))
  BoardRow {
    tenancy_id: file.id,
    plot: file.tenancy.plot,
    tenant: name_of(db, file.tenancy.tenant_id),
    stage: current.stage,
    has_asked_for_time: current.stage is :for_the_committee and has_asked_for_time(user, file, day),
    has_unsent_letter: not unsent.letters_for(db, user, file).is_empty(),
    warning: current.warning?.step,
    deadline: current.warning?.deadline,
    next_target: current.plan?.next,
    inspected_on: latest?.made_on,
    cultivated: latest?.findings.cultivated,
  }
}

// Whether to tell this user "Has asked for time". That means that approving the tenant's waiting
// requests would change the step that's due, or undo "For the committee".
pub fn has_asked_for_time(user: User, file: CaseFile, day: Day) -> Bool {
  if not access.oversees(user, file.tenancy) or file.tenancy.ended_on is not none { return false }
  if file.requested.is_empty() { return false }
  standing = file.standing()
  if standing.is_for_committee() { return not file.standing_if_approved().is_for_committee() }
  standing.due(day) is some(step) and file.standing_if_approved().due(day) != step
}

// Returns the step that this user could issue today.
pub fn proposal_for(db: State, user: User, file: CaseFile, day: Day) -> Proposal? {
  spec may_issue = user.role >= Role.officer.rank()
    and user.id != file.tenancy.tenant_id
    and file.tenancy.ended_on is none
  claim result?.step == if may_issue { file.standing().due(day) } else { none }
  claim if result is some(offered) {
    file.calendar.is_deadline(offered.deadline, day, offered.grace)
      and offered.grace
        == ladder.grace_for(file.history, offered.step, db.policy.grace_for(offered.step))
  }

  if not access.oversees(user, file.tenancy) or file.tenancy.ended_on is not none { return none }
  standing = file.standing()
  (step, failure) = (try standing.due(day), try standing.grounds)
  grace = ladder.grace_for(file.history, step, db.policy.grace_for(step))
  Proposal {
    tenancy_id: file.id,
    plot: file.tenancy.plot,
    tenant: name_of(db, file.tenancy.tenant_id),
    step,
    failed_on: failure.made_on,
    cultivated: failure.findings.cultivated,
    grace,
    deadline: file.calendar.deadline(day, grace),
    has_asked_for_time: has_asked_for_time(user, file, day),
  }
}

export mutation issue(
  user: User,
  edit db: State,
  edit tx: Tx,
  seen: Seen<Proposal>,
  message: Note,
) {
  access.permit(user, :warn)
  (file, day) = (access.case_file(db, user, seen.value.tenancy_id), today(tx.now))
  access.check_may_change(user, file.tenancy)
  proposal =
    proposal_for(db, user, file, day) else fail calls.invalid(why_not(db, file, seen.value.step))
  seen.check_unchanged(proposal)

  failure = file.standing().grounds else panic("a step is only due on some grounds")
  notice = Notice {
    step: proposal.step,
    issued_on: day,
    grace: proposal.grace,
    officer_id: user.id,
    message,
    pass_mark: failure.pass_mark,
  }

  // The rules read the history afresh, so these put what's known in their terms.
  spec tenant = private_rows.read_as(file.tenancy.tenant_id)
  prove ladder.standing(db.history(file.id, tenant), db.calendar(tenant)).due(day) == notice.step
  prove ladder.standing(db.history(file.id, tenant), db.calendar(tenant)).grounds?.pass_mark
    == notice.pass_mark
  prove notice.grace
    == ladder.grace_for(db.history(file.id, tenant), notice.step, db.policy.grace_for(notice.step))
  letters.add_and_mail(edit db, user, edit tx, file, :notice(notice))
}

fn why_not(db: State, file: CaseFile, step: Step) -> Text {
  if file.standing().warning is some(notice) and notice.step == step {
    return "{name_of(db, notice.officer_id)} has already issued this {step.phrase}."
  }

  "Plot {file.tenancy.plot} isn't due a {step.phrase} now."
}
