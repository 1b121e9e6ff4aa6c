// The volunteers' round: a tile for each plot, in the order that they're walked.
import icons { Icon }
import ../../share/calendar { Day }
import ../../share/dates { long_date, short_date }
import ../../src/inspections { Recorded, Stop }
import ./inspection_form { InspectionDialog }
import ./layout { Shell }
import ./withdraw_dialog { WithdrawDialog }

view RoundScreen() at "/inspect" in Shell {
  live round = await Server.inspections.round()
  live done = @round.stops.filter(it => it.last_inspected == @round.today).map(it => it.tenancy_id)
  var open_id: Text? = none
  var withdrawing: Recorded? = none

  fn choose(stop: Stop) {
    if stop.recorded is none { @open_id = stop.tenancy_id } else { @withdrawing = stop.recorded }
  }

  <title>"Inspection round"</title>
  <header>
    <hgroup><h1>"Inspection round"</h1><p>{long_date(@round.today)}</p></hgroup>
    <label class="round-progress">
      "{@done.size} of {@round.stops.size} inspected today"
      <progress value={@done.size} max={@round.stops.size}></progress>
    </label>
  </header>
  if @round.is_winter {
    <p class="alert">
      "It's the winter break, so bear the season in mind. Inspections still count."
    </p>
  }
  if @round.stops.is_empty() { <p class="empty">"No plots have been let yet."</p> }
  <div class="tiles">
    for stop in @round.stops {
      <Tile stop={stop} today={@round.today} on.click={choose(stop)}/>
    }
  </div>
  for stop in @round.stops if @open_id == stop.tenancy_id {
    <InspectionDialog stop={stop} pass_mark={@round.pass_mark} on.close={@open_id = none}/>
  }
  if @withdrawing is some(recorded) {
    <WithdrawDialog recorded={recorded} on.close={@withdrawing = none}>
      if not @done.has(recorded.tenancy_id) {
        <button
          type="button"
          class="link"
          on.click={(@open_id, @withdrawing) = (recorded.tenancy_id, none)}
        >
          "Keep it, and record a later one"
        </button>
      }
    </WithdrawDialog>
  }
}

view Tile(stop: Stop, today: Day, ...button) {
  live is_done = stop.last_inspected == today or stop.recorded is not none

  <button
    class="plain tile"
    class.done={@is_done}
    disabled={stop.is_own or (@is_done and stop.recorded is none)}
    ...
  >
    <b><span class="sr-only">"Plot "</span>{stop.plot}</b>
    <small>{caption(stop, today)}</small>
    if @is_done { <Icon name={icons.check} class="tick"/> }
  </button>
}

fn caption(stop: Stop, today: Day) -> Text {
  if stop.is_own { return "Your own plot" }
  if stop.recorded is some(own) { return "You recorded {own.findings.cultivated}%" }
  last = stop.last_inspected else return "Not yet inspected"
  if last == today { "Done today" } else { "Last {short_date(last)}" }
}
