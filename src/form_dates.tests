// The day that a form suggests.
import test_server
import test_tabs { BrowserTab, css }
import time
import server/scenarios { kill, move_clock, start, wait }
import ../share/calendar { on }
import ../share/dates { date_of }
import ./main { play }
import ./scene_accounts { signed_in }
import ./scenes { open_site, skip_to, warn }

test "with no signal, a tab that's a week old suggests no day, and its form waits for one"
    with scenarios, test_tabs {
  play(() => {
    ann = open_site().ann
    warn(ann, "2027-03-01")
    skip_to("2027-03-13")
    tab = signed_in("val").open_tab("/inspect")
    tab.hide()
    tab.set_network(:offline)
    skip_to("2027-03-20")
    tab.show()
    wait(1m)
    tab.click(css(".tile:nth-child(1)"))
    tab.type("Cultivated", "40")
    expect tab.value("Inspected on") == ""

    tab.set_network(:ok)
    wait(1m)
    tab.click("Record")
    expect tab.value("Inspected on") == "" and tab.count(css(".field-error")) == 1
    expect scenes.board_row(ann).inspected_on == on("2027-03-01")

    tab.type("Inspected on", "2027-03-20")
    tab.click("Record")
    expect scenes.proposal(ann)?.step == :first_notice
  })
}

table Form   | address: Str | field: Str {
  inspection | "/inspect"   | "Inspected on"
  letting    | "/plots"     | "From"
}

fn Form.open(self, tab: BrowserTab) {
  tab.click(if self is :inspection { css(".tile:nth-child(1)") } else { "Let plot 5" })
}

// With the last two, the browser doesn't know that anything is wrong.
type Signal = good | offline | server_down | no_answers
type Days = Int where 0 <= it <= 2

fn Signal.begin(self, tab: BrowserTab) {
  match self {
    :good => {}
    :offline => tab.set_network(:offline, optional: true)
    :server_down => kill()
    :no_answers =>
      tab.set_network(:lost_request(test_server.every_time), only: "/_calls/", optional: true)
  }
}

test "whatever the signal, a form suggests the day on which it was opened or none, and keeps to it" (
  days_before: Days,
  days_after: Days,
  is_hidden_first: Bool,
) with scenarios, test_tabs {
  set_time_limit(10m)
  play(() => {
    _ = open_site()
    (form, signal) = (each(Form.inspection, :letting), each(Signal.all))
    tab = signed_in("sec").open_tab(form.address)
    if is_hidden_first { tab.hide() }
    signal.begin(tab)
    move_clock(24h * days_before)
    if is_hidden_first { tab.show() }

    form.open(tab)
    (opened_on, shown) = ("{date_of(on("2027-03-01") + days_before)}", tab.value(form.field))
    expect shown == opened_on or (shown == "" and signal is not :good)

    move_clock(24h * days_after)
    tab.set_network(:ok)
    if signal is :server_down { start([]) }
    wait(1m)
    expect tab.value(form.field) == shown or (shown == "" and tab.value(form.field) == opened_on)
  })
}

test "the day is England's, and isn't guessed in the seconds after midnight"
    with scenarios, test_tabs {
  play(() => {
    _ = open_site()
    skip_to("2027-07-01")
    tab = signed_in("val").open_tab("/inspect")
    (utc, shown) = each(("22:59:55", "2027-07-01"), ("23:00:05", ""), ("23:00:15", "2027-07-02"))
    moment = time.parse("2027-07-01T{utc}Z") else panic("that's a time")
    move_clock(Duration.from_ms(moment.ms() - scenarios.checkpoint().at))
    Form.inspection.open(tab)
    wait(1m)
    expect tab.value("Inspected on") == shown
  })
}

test "a slow answer doesn't replace a date that has been chosen" with scenarios, test_tabs {
  play(() => {
    ann = open_site().ann
    tab = signed_in("val").open_tab("/inspect")
    tab.set_network(:late_reply(5s), only: "settled_day")
    Form.inspection.open(tab)
    expect tab.value("Inspected on") == ""
    tab.type("Inspected on", "2027-02-27")
    wait(10s)
    tab.type("Cultivated", "40")
    tab.click("Record")
    expect scenes.board_row(ann).inspected_on == on("2027-02-27")
  })
}

test "a reload on a later day doesn't bring back the day that was suggested"
    with scenarios, test_tabs {
  play(() => {
    _ = open_site()
    tab = signed_in("val").open_tab("/inspect")
    Form.inspection.open(tab)
    tab.type("Note for the tenant", "Bindweed")
    skip_to("2027-03-02")
    tab.reload()
    Form.inspection.open(tab)
    expect tab.value("Inspected on") == "2027-03-02"
  })
}
