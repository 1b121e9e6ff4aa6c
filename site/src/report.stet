// Where a plot stands and how it got there. A tenant and an officer read the same words, but only
// an officer is told that a request could undo the committee's case.
import ../../share/dates { long_date }
import ../../share/steps { Step, days_to_issue }
import ../../src/reports { Report }
import ../../src/status { Progress, Status }
import ./badges { AskedBadge, StageBadge }
import ./beds { Beds }
import ./grace_calendar { GraceCalendar }
import ./timeline { Timeline }

pub view PlotReport(report: Report) {
  live step = report.status.warning?.step

  <div class="card standing {@step?.name else report.status.stage.name}">
    <div>
      <h2>{headline(report.status)}</h2>
      if report.status.stage is :on_a_plan and report.status.plan is some(plan) {
        <p class="days-left">
          <StageBadge stage={:on_a_plan}/>
          <b>"{plan.days_left.with_noun("growing day", "growing days")} left"</b>
        </p>
      }
      if report.has_asked_for_time { <p><AskedBadge/></p> }
      if report.status.lapsed is some(day) {
        <p class="lapsed">
          "The plot fell short on {long_date(day)}, but that's more than {days_to_issue} days ago, so it's too late to issue a step for it."
        </p>
      }
      <p class="advice">{advice(report)}</p>
      if report.status.warning is some(warning) {
        if is_keeping_plan(report.status) {
          <p class="in-force">
            "Until the plot passes, the {warning.step.phrase} stays in force, with the deadline {long_date(warning.deadline)}."
          </p>
        }
        // At the other stages, the advice gives it.
        if report.status.stage is :step_due | :for_the_committee {
          <p class="pass-mark">"The pass mark for this plot is {report.pass_mark}%."</p>
        }
        <p><a href="/notices/{report.tenancy_id}/letter">"Read or print the letter"</a></p>
      }
    </div>
    if @step is some(reached) {
      <Ladder reached={reached}/>
    } else if report.cultivated is some(percent) {
      <figure>
        <Beds cultivated={percent}/><figcaption>"{percent}% at the last inspection"</figcaption>
      </figure>
    }
  </div>
  <div class="columns details">
    if report.status.plan is some(plan) {
      <PlanSection plan={plan} tenancy_id={report.tenancy_id}/>
    }
    if report.status.warning is some(warning) {
      <section>
        <h2>"How the days are counted"</h2>
        <GraceCalendar warning={warning} days={report.calendar} today={report.today}/>
      </section>
    }
    <section><h2>"History"</h2><Timeline report={report}/></section>
  </div>
}

fn is_keeping_plan(status: Status) -> Bool { status.plan?.is_behind == false }

fn headline(status: Status) -> Text {
  deadline = status.warning.map(warning => long_date(warning.deadline)) else ""
  match status.stage {
    :not_inspected => "Not inspected yet"
    :in_good_order => "In good order"
    :step_due => "A {status.due?.phrase else "step"} is due"
    :in_grace => "The deadline is {deadline}"
    :on_a_plan =>
      "The next target is {status.plan?.next?.phrase() else panic("one is still to come")}"
    :ready_to_inspect if status.warning is none or is_keeping_plan(status) => "Ready to inspect"
    :ready_to_inspect => "The deadline was {deadline}"
    :for_the_committee => "This is now for the committee"
    :ended => "This tenancy has ended"
  }
}

fn advice(report: Report) -> Text {
  match report.status.stage {
    :not_inspected => "A plot passes when at least {report.pass_mark}% of it is cultivated."
    :in_good_order => "The plot passed its last inspection, and has no warnings. Happy growing!"
    :step_due => "The plot fell short at its last inspection. The time to put it right only starts when an officer issues this step."
    :in_grace if report.status.plan is not none => "The plot needs to catch up with its plan by the end of that day. No inspection can take this warning further until then, and one pass, at {report.pass_mark}% or more, clears it."
    :in_grace => "The plot needs to be at least {report.pass_mark}% cultivated by the end of that day. No inspection can take this warning further until then, and one pass clears it."
    :on_a_plan => "No step is due while the plot keeps to its targets. The plan ends when it passes, at {report.pass_mark}% or more."
    :ready_to_inspect if report.status.plan is not none => "Nothing changes until the next inspection, which is held to the latest target whose date has passed. The plan ends when the plot passes, at {report.pass_mark}% or more."
    :ready_to_inspect if report.status.warning is none => "It has no warning, and passes its next inspection if it's at least {report.pass_mark}% cultivated."
    :ready_to_inspect => "Nothing changes until the next inspection. If the plot is at least {report.pass_mark}% cultivated then, the warning is cleared."
    :for_the_committee if report.status.plan is not none => "The plot missed a target after the final notice's deadline, so the committee will decide what happens next. Catching up with its plan would still undo that, and a pass would clear the warning."
    :for_the_committee => "The plot fell short again after the final notice's deadline, so the committee will decide what happens next. A pass would still clear the warning."
    :ended => "Its history is kept, and doesn't count against the plot's next tenant."
  }
}

view PlanSection(plan: Progress, tenancy_id: Str) {
  <section class="plan">
    <h2>"The plan"</h2>
    <ol class="list targets">
      for target in plan.targets key target.date {
        <li>
          <div>{target.phrase()}</div>
          if plan.next == target { <span class="badge primary">"Next"</span> }
        </li>
      }
    </ol>
    <p class="muted">
      "An inspection that meets the latest target whose date has passed is on track, and doesn't count against the plot. Winter and excused days move these dates later."
    </p>
    <p><a href="/notices/{tenancy_id}/plan">"Read or print the plan"</a></p>
  </section>
}

view Ladder(reached: Step) {
  <ol class="ladder" aria-label="Steps">
    for step in Step.all {
      <li
        class={step.name}
        class.reached={Int(step) <= Int(reached)}
        aria-current={if step == reached { "step" }}
      >
        {step.title}
      </li>
    }
  </ol>
}
