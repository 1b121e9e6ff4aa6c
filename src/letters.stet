// The words of the warning and the plan that are in force, for their emails and for printing.
import calls
import server/backend { Tx, User }
import ../share/calendar { Calendar, Day }
import ../share/dates { long_date }
import ../share/prose
import ../share/steps { Step }
import ./access { CaseFile }
import ./account { name_of }
import ./history { Entry, Inspection, Plan }
import ./ladder
import ./outbox { EntryKey }
import ./state { State }

pub data Letter { subject: Text, date: Text, paragraphs: List<Text> }

table if_it_fails_again(step: Step) -> Str {
  :friendly_word => "the next step is a first notice"
  :first_notice  => "the next step is a final notice"
  :final_notice  => "the committee will consider ending your tenancy"
}

const ask_for_time = "If illness or anything else is keeping you from your plot, please ask the secretary to excuse that time."

export query current(user: User, db: State, id: Text) -> Letter {
  letter_for(db, access.case_file(db, user, id))
    else fail calls.not_found("This plot has no warning now.")
}

export query current_plan(user: User, db: State, id: Text) -> Letter {
  plan_letter_for(db, access.case_file(db, user, id))
    else fail calls.not_found("This plot has no plan now.")
}

// Adds a notice, a plan or a correction to a tenancy's history, and emails its letter to the
// tenant.
pub fn add_and_mail(edit db: State, user: User, edit tx: Tx, file: CaseFile, entry: Entry) {
  require entry is not :inspection(_)

  key = EntryKey { tenancy_id: file.id, position: db.entries.count_under(file.id) }
  db.add_entry(file.id, file.tenancy, entry)

  // A letter says where the tenancy stands with this entry, which `file` doesn't have.
  updated = access.case_file(db, user, file.id)
  found = if entry is :notice(_) { letter_for(db, updated) } else { plan_letter_for(db, updated) }
  letter = found else return
  text = letter.paragraphs.join("\n\n")
  db.mailroom.mail_to(edit tx, file.tenancy.tenant_id, letter.subject, text, letter_of: key)
}

fn letter_for(db: State, file: CaseFile) -> Letter? {
  // The date that a letter gives is the deadline of the warning that's in force.
  claim if result is some(letter) {
    file.standing().warning is some(warning) and any day: Day {
      file.calendar.is_deadline(day, warning.issued_on, warning.grace)
        and letter.paragraphs.any(
          it => it.starts_with("Please put this right by {long_date(day)}.")
        )
    }
  }

  // Every warning has one, or `add_and_mail` would mail nothing.
  claim (result is none) == (file.tenancy.ended_on is not none or file.standing().warning is none)

  if file.tenancy.ended_on is not none { return none }
  standing = file.standing()
  notice = try standing.warning
  failure = try ladder.cause_of_warning(file.history, file.calendar)
  deadline = file.calendar.deadline(notice.issued_on, notice.grace)
  grace = notice.grace.with_noun("growing day", "growing days")
  short_of = if standing.plan is none { "" } else { " of its plan" }

  paragraphs: List<Text> = [
    "Dear {name_of(db, file.tenancy.tenant_id)},",
    "When we looked at plot {file.tenancy.plot} on {long_date(failure.made_on)}, "
      + "{failure.findings.cultivated}% of it was cultivated. The pass mark was {failure.pass_mark}%.",
    "Please put this right by {long_date(deadline)}. That gives you {grace}, "
      + "since winter and excused days don't count. If the plot falls short{short_of} after that date, "
      + "{if_it_fails_again(notice.step)}. One pass clears this warning.",
    standing.plan.map(plan => about_plan(plan, failure, file.calendar)) else "",
    notice.message,
    ask_for_time,
    "{name_of(db, notice.officer_id)}, for the committee",
  ]

  prove paragraphs[2].starts_with("Please put this right by {long_date(deadline)}.")
  prove not paragraphs[2].is_blank()
  Letter {
    subject: "{notice.step.title} about plot {file.tenancy.plot}",
    date: long_date(notice.issued_on),
    paragraphs: paragraphs.filter(paragraph => not paragraph.is_blank()),
  }
}

fn about_plan(plan: Plan, failure: Inspection, calendar: Calendar) -> Text {
  to_come = plan.dated(calendar).filter(target => target.date >= failure.made_on)
  list = prose.listed(to_come.map(target => target.phrase()))

  // Only a failure from before the plan is held to no target.
  missed = plan.target_on(failure.made_on, calendar)
    else return "We've since agreed a plan, for {list}. Keeping to it avoids the next step."
  if to_come.is_empty() {
    return "The plot missed its plan's last target, of {missed.phrase()}. Reaching it avoids the next step."
  }

  "The plot missed its plan's target of {missed.phrase()}. The plan goes on, with {list}. "
    + "Catching up and keeping to these targets avoids the next step."
}

fn plan_letter_for(db: State, file: CaseFile) -> Letter? {
  // Every plan has one, or `add_and_mail` would mail nothing.
  claim (result is none) == (file.tenancy.ended_on is not none or file.standing().plan is none)

  // It lists the targets that inspections are held to.
  claim if result is some(letter) {
    file.standing().plan is some(held_to)
      and letter.paragraphs.has(held_to.dated(file.calendar).map(it => it.phrase()).join("\n"))
  }

  if file.tenancy.ended_on is not none { return none }
  standing = file.standing()
  plan = try standing.plan
  (plot, correction) = (file.tenancy.plot, history.latest_correction(file.history))
  opening = if correction is none {
    "We've agreed a plan for plot {plot}. These are"
  } else {
    "We've corrected the days in the plan for plot {plot} that was agreed on {long_date(plan.agreed_on)}. These are now"
  }

  var paragraphs: List<Text> = [
    "Dear {name_of(db, file.tenancy.tenant_id)},",
    "{opening} its targets for how much of the plot is cultivated.",
    plan.dated(file.calendar).map(target => target.phrase()).join("\n"),
    "An inspection is held to the latest target whose date has passed, and doesn't count against you if it meets that target. "
      + "One that falls short can lead to a warning, or take one further. The plan lasts until the plot passes.",
  ]
  if standing.warning is some(notice) {
    paragraphs.push(
      "The {notice.step.phrase} of {long_date(notice.issued_on)} stays in force until then."
    )
  }

  paragraphs.push("Winter and excused days move these dates later. {ask_for_time}")
  paragraphs.push("{name_of(db, correction?.officer_id else plan.officer_id)}, for the committee")
  Letter {
    subject: if correction is none {
      "Plan for plot {plot}"
    } else {
      "Corrected plan for plot {plot}"
    },
    date: long_date(correction?.corrected_on else plan.agreed_on),
    paragraphs,
  }
}
