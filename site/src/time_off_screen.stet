// A tenant's requests for time. The secretary also gets everyone else's here.
import ../../share/dates { period_text }
import ../../src/account
import ../../src/time_off { Request }
import ./badges { AnswerBadge }
import ./inbox { Inbox }
import ./layout { Shell }
import ./time_off_buttons { AskButton }

view TimeOffScreen() at "/time-off" in Shell {
  live me = await Server.account.me()
  live mine = await Server.time_off.mine()
  live is_secretary = @me.duties.has(:run_site)

  <title>"Time off"</title>
  <header>
    <hgroup>
      <h1>"Time off"</h1>
      <p>"Days that the secretary excuses never count towards a deadline."</p>
    </hgroup>
    if @me.has_plot { <AskButton/> }
  </header>
  if @is_secretary {
    if @me.has_plot or @mine.any(request => request.answer is :waiting) { <SoleSecretaryAlert/> }
    <Inbox/>
  }
  if not @mine.is_empty() {
    <section>
      <h2>"Your requests"</h2>
      <ul class="list mine">
        for request in @mine { <OwnRequest request={request}/> }
      </ul>
    </section>
  } else if not @is_secretary {
    <p class="empty">
      "If illness, a new baby or anything else keeps you from your plot, ask here."
    </p>
  }
}

view SoleSecretaryAlert() {
  live has_other = Server.time_off.has_other_secretary()

  if @has_other == false {
    <p class="alert warning sole">
      <span>
        "Only another secretary can decide your own requests, and there is none. They'll wait until you "
        <a href="/people">"add one"</a> "."
      </span>
    </p>
  }
}

view OwnRequest(request: Request) {
  <li>
    <div>
      <b>{period_text(request.period)}</b>
      <p class="muted written">{request.reason}</p>
      if not request.reply.is_blank() { <p>"The secretary says " <q>{request.reply}</q></p> }
    </div>
    if request.answer is :waiting {
      <button
        class="small ghost"
        aria-label="Cancel {period_text(request.period)}"
        on.click={await Server.time_off.cancel(request.id)}
      >
        "Cancel"
      </button>
    }
    <AnswerBadge answer={request.answer}/>
  </li>
}
