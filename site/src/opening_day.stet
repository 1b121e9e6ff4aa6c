// A date field that suggests the day on which its form was opened.
import tab
import time { Date }
import ../../share/dates { date_of, time_to_ask_the_day }
import ./layout { Field }
import ../../src/account

// The screen's own day may be weeks old, and the device's clock may be wrong, so this asks the
// server. It asks only once, since the form may not be sent until after a deadline has passed.
pub view OpeningDayField(label: Str, name: Literal) {
  var opened_on: Date? = none

  task ask {
    if not tab.online { return }
    (wall_start, steady_start) = (Clock.now(), Clock.monotonic())
    day = await Server.account.settled_day() catch _ { return }

    // The steady clock may stop while the device sleeps, and the other may be set back.
    taken = max(Clock.now() - wall_start, Clock.monotonic() - steady_start)
    if taken < time_to_ask_the_day { @opened_on = day.map(date_of) }
  }

  <Field label={label} name={name} type="date" value={@opened_on} required/>
}
