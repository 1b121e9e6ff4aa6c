// The requests that the secretary has to decide, and those that they have.
import calls
import extra/data_table { DataTable }
import ../../share/dates { long_date, period_text }
import ../../src/time_off { Decision, Outlook, Request }
import ./badges { AnswerBadge }
import ./layout { Field }

pub view Inbox() {
  live inbox = Server.time_off.inbox()

  found = @inbox else return

  <section>
    <h2>"Waiting for you"</h2>
    if found.waiting.is_empty() { <p class="muted">"There's nothing to decide."</p> }
    <div class="decisions">
      for waiting in found.waiting key waiting.request.id { <DecisionCard shown={waiting}/> }
    </div>
  </section>
  if not found.decided.is_empty() {
    <section><h2>"Decided"</h2><DecidedTable requests={found.decided}/></section>
  }
}

view DecisionCard(shown: Decision) {
  live decision = calls.deciding_on(shown)
  live request = shown.request
  var reply = ""

  // This isn't a form, where Enter in the reply would press Approve, which can't be undone.
  <div class="card stack">
    <hgroup>
      <h3>{@request.tenant}</h3>
      <p>"{period_text(@request.period)} ({@request.period.size().with_noun("day", "days")})"</p>
    </hgroup>
    <q>{@request.reason}</q>
    if shown.outlooks.is_empty() {
      <p class="alert outlook">"They have no warning at the moment."</p>
    }
    for outlook in shown.outlooks key outlook.plot {
      <p class="alert outlook" class.warning={outlook.step != outlook.new_step}>
        {describe(outlook)}
      </p>
    }
    <Field label="Reply (optional)" value={edit @reply} maxlength="1000"/>
    <div class="row">
      <button class="primary" on.click={await Server.time_off.decide(@decision.seen, true, @reply)}>
        "Approve"
      </button>
      <button on.click={await Server.time_off.decide(@decision.seen, false, @reply)}>
        "Decline"
      </button>
    </div>
  </div>
}

fn describe(outlook: Outlook) -> Text {
  Outlook { plot, step, deadline, new_step, new_deadline } = outlook
  if step != new_step {
    "Approving sets aside plot {plot}'s {step.phrase}. Its {new_step.phrase} would run until {long_date(new_deadline)}."
  } else if deadline != new_deadline {
    "Approving moves plot {plot}'s deadline from {long_date(deadline)} to {long_date(new_deadline)}."
  } else {
    "Plot {plot}'s deadline would stay at {long_date(deadline)}."
  }
}

view DecidedTable(requests: List<Request>) {
  live columns = [
    data_table.column("tenant", "Tenant"),
    data_table.column("reason", "Reason", cell_class: "wrap"),
    data_table.column("answer", "Answer", cell_class: "card-top"),
    data_table.column("period.first", "Days", searchable: false),
  ]
  live table = data_table.table(requests, request => request.id, @columns)

  <DataTable table={@table} label="Decided requests">
    view cell(request, field) {
      match field {
        "period.first" => "{period_text(request.period)}"
        "answer" => <AnswerBadge answer={request.answer}/>
        else => "{@table.cell_text(request, field)}"
      }
    }
  </DataTable>
}
