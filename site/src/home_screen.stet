// A tenant's own plots.
import ../../share/dates { long_date }
import ../../src/account
import ../../src/reports
import ./layout { Shell }
import ./report { PlotReport }
import ./time_off_buttons { AskButton }

view HomeScreen() at "/" in Shell {
  live me = await Server.account.me()
  live mine = await Server.reports.mine()

  <title>"My plot"</title>
  if @mine.all(it => it.ended_on is not none) { <NoPlot me={@me}/> }
  for own in @mine if own.ended_on is none {
    <header>
      <hgroup><h1>"Plot {own.plot}"</h1><p>"Yours since {long_date(own.started_on)}"</p></hgroup>
      <AskButton/>
    </header>
    <PlotReport report={own}/>
  }
  for own in @mine {
    if own.ended_on is some(day) {
      <p><a href="/notices/{own.tenancy_id}">"Plot {own.plot}, yours until {long_date(day)}"</a></p>
    }
  }
}

view NoPlot(me: account.Me) {
  <h1>"Hello, {me.name}"</h1>
  <div class="empty">
    <p>"No plot is let to you."</p>
    if me.duties.has(:run_site) {
      <p>
        "To set up the site, "
        <a href="/people">"invite people"</a> ", "
        <a href="/plots">"let the plots"</a>
        " and " <a href="/rules">"set the winter break"</a> "."
      </p>
    } else {
      <p>"If you rent one, ask the secretary to add it."</p>
    }
    if me.duties.has(:warn) {
      <a class="button primary" href="/notices">"See what's due"</a>
    } else if me.duties.has(:inspect) {
      <a class="button primary" href="/inspect">"Start a round"</a>
    }
  </div>
}
