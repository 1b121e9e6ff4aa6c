// The requests that the secretary has to decide, and those that they have.
import calls
import extra/data_table { DataTable }
import ../../share/calendar { Day }
import ../../share/dates { long_date, period_text }
import ../../share/prose
import ../../share/steps { Step }
import ../../src/time_off { Decision, Outlook, Request }
import ./badges { AnswerBadge }
import ./layout { Field }

pub view Inbox() {
  live inbox = Server.time_off.inbox()

  found = @inbox else return

  <section>
    <h2>"Waiting for you"</h2>
    if found.waiting.is_empty() { <p class="muted">"There's nothing to decide."</p> }
    <div class="decisions">
      for waiting in found.waiting key waiting.request.id { <DecisionCard shown={waiting}/> }
    </div>
  </section>
  if not found.decided.is_empty() {
    <section><h2>"Decided"</h2><DecidedTable requests={found.decided}/></section>
  }
}

view DecisionCard(shown: Decision) {
  live decision = calls.deciding_on(shown)
  live request = shown.request
  var reply = ""

  // This isn't a form, where Enter in the reply would press Approve, which can't be undone.
  <div class="card stack">
    <hgroup>
      <h3>{@request.tenant}</h3>
      <p>"{period_text(@request.period)} ({@request.period.size().with_noun("day", "days")})"</p>
    </hgroup>
    <q>{@request.reason}</q>
    if shown.outlooks.is_empty() {
      <p class="alert outlook">"They have no warning at the moment."</p>
    }
    for outlook in shown.outlooks key outlook.plot {
      <p class="alert outlook" class.warning={undoes_a_step(outlook)}>{describe(outlook)}</p>
    }
    <Field label="Reply (optional)" value={edit @reply} maxlength="1000"/>
    <div class="row">
      <button class="primary" on.click={await Server.time_off.decide(@decision.seen, true, @reply)}>
        "Approve"
      </button>
      <button on.click={await Server.time_off.decide(@decision.seen, false, @reply)}>
        "Decline"
      </button>
    </div>
  </div>
}

// Returns a sentence for each thing that approving would change, or would leave as it is.
fn describe(outlook: Outlook) -> Text {
  Outlook { plot, now, if_approved } = outlook
  var sentences = List<Text>()
  if now.warning is some((step, deadline)) {
    sentences.push(describe_warning(plot, step, deadline, if_approved.warning))
  }

  if now.is_for_committee and not if_approved.is_for_committee {
    sentences.push("Plot {plot} would no longer be for the committee.")
  }

  if now.due != if_approved.due {
    if now.due is some(step) {
      sentences.push("Plot {plot} would no longer be due a {step.phrase}.")
    }

    if if_approved.due is some(step) { sentences.push("It would be due a {step.phrase}.") }
  }

  if not now.targets.is_empty() { sentences.push(describe_targets(outlook)) }
  sentences.join(" ")
}

fn describe_warning(plot: Str, step: Step, deadline: Day, left: (Step, Day)?) -> Text {
  match left {
    some((new_step, new_deadline)) if new_step != step => "Approving sets aside plot {plot}'s {steps_lost(step, new_step)}. Its {new_step.phrase} would run until {long_date(new_deadline)}."
    some((_, new_deadline)) if new_deadline != deadline => "Approving moves plot {plot}'s deadline from {long_date(deadline)} to {long_date(new_deadline)}."
    some(_) => "Plot {plot}'s deadline would stay at {long_date(deadline)}."
    none => "Approving sets aside plot {plot}'s {steps_lost(step, none)}. It would have no warning."
  }
}

fn steps_lost(reached: Step, kept: Step?) -> Text {
  first = if kept is some(step) { Int(step) + 1 } else { 0 }
  prose.listed(Step.all[first..Int(reached) + 1].map(step => Text(step.phrase)))
}

fn describe_targets(outlook: Outlook) -> Text {
  var moves = List<Text>()
  for i, target in outlook.now.targets {
    date = outlook.if_approved.targets[i].date
    if date != target.date {
      moves.push("{target.percent}% from {long_date(target.date)} to {long_date(date)}")
    }
  }

  if moves.is_empty() {
    return "Plot {outlook.plot}'s targets would keep their dates."
  }

  "Approving moves plot {outlook.plot}'s target of {prose.listed(moves)}."
}

fn undoes_a_step(outlook: Outlook) -> Bool {
  Outlook { now, if_approved, .. } = outlook
  now.warning?.0 != if_approved.warning?.0
    or now.due != if_approved.due
    or now.is_for_committee != if_approved.is_for_committee
}

view DecidedTable(requests: List<Request>) {
  live columns = [
    data_table.column("tenant", "Tenant"),
    data_table.column("reason", "Reason", cell_class: "wrap"),
    data_table.column("answer", "Answer", cell_class: "card-top"),
    data_table.column("period.first", "Days", searchable: false),
  ]
  live table = data_table.table(requests, request => request.id, @columns)

  <DataTable table={@table} label="Decided requests">
    view cell(request, field) {
      match field {
        "period.first" => "{period_text(request.period)}"
        "answer" => <AnswerBadge answer={request.answer}/>
        else => "{@table.cell_text(request, field)}"
      }
    }
  </DataTable>
}
