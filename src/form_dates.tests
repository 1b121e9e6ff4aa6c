// The day that a form suggests.
import test_tabs { BrowserTab, css }
import server/scenarios { wait }
import ../share/calendar { on }
import ./account { signed_in }
import ./main { play }
import ./scenes { open_site, skip_to, warn }

test "with no signal, a tab that's a week old suggests no day, and its form waits for one"
    with scenarios, test_tabs {
  play(() => {
    ann = open_site().ann
    warn(ann, "2027-03-01")
    skip_to("2027-03-13")
    tab = signed_in("val").open_tab("/inspect")
    tab.hide()
    tab.set_network(:offline)
    skip_to("2027-03-20")
    tab.show()
    wait(1m)
    tab.click(css(".tile:nth-child(1)"))
    tab.type("Cultivated", "40")
    expect tab.value("Inspected on") == ""

    tab.set_network(:ok)
    wait(1m)
    tab.click("Record")
    expect tab.value("Inspected on") == "" and tab.count(css(".field-error")) == 1
    expect scenes.board_row(ann).inspected_on == on("2027-03-01")

    tab.type("Inspected on", "2027-03-20")
    tab.click("Record")
    expect scenes.proposal(ann)?.step == :first_notice
  })
}
