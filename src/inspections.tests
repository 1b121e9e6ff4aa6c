import tasks
import test_tabs { css }
import server/scenarios { becomes_true, wait }
import ./account { signed_in }
import ./main { play }
import ./scenes { inspect, open_site, recording, refusal, skip_to }
import ./plots

test "an inspection's date has to be believable" with scenarios {
  play(() => {
    (site, val) = (open_site(), signed_in("val"))
    val.send(recording(site.ann, "2027-02-25", 50))
    for (day, message) in [
      ("2027-03-02", "That day hasn't come yet."),
      ("2027-02-14", "An inspection has to be recorded within 14 days."),
      ("2027-02-15", "That's before this tenancy began."),
      ("2027-02-24", "Plot 1 was already inspected on 25 February 2027."),
      ("2027-02-25", "Plot 1 was already inspected on 25 February 2027."),
    ] {
      expect refusal(val, recording(site.ann, day, 50)) == message
    }

    inspect(site.ann, "2027-03-02", 50)
  })
}

test "only a volunteer inspects, and only a plot that someone else still rents" with scenarios {
  play(() => {
    (site, val) = (open_site(), signed_in("val"))
    expect refusal(signed_in("bo"), recording(site.ann, "2027-03-01", 0))
      == "That's only for the volunteers who inspect plots."
    expect refusal(val, recording(site.val, "2027-03-01", 100))
      == "That's your own plot, so leave it to someone else."
    signed_in("sec").send(Server.plots.end_tenancy(site.ann))
    expect refusal(val, recording(site.ann, "2027-03-01", 0)) == "That tenancy has ended."
    expect val.send(Server.inspections.round()).stops.map(stop => stop.plot) == ["2", "3", "4"]
  })
}

test "of three people who record the same plot at once, one succeeds" with scenarios {
  play(() => {
    site = open_site()
    inspectors = ["val", "olive", "sec"].map(name => signed_in(name))
    simulate(only: [], () => {
      replies =
        tasks.map_index(3, i => inspectors[i].post_call(recording(site.ann, "2027-03-01", 40)))
      expect replies.count(reply => reply.status() == 200) == 1
      expect replies.count(reply => reply.contains("already inspected")) == 2
    })
  })
}

// ## Through the page

test "a volunteer walks the round, and sees what the others have done" with scenarios, test_tabs {
  play(() => {
    (site, olive) = (open_site(), signed_in("olive"))
    olive.send(recording(site.ann, "2027-02-21", 90))
    tab = signed_in("val").open_tab("/inspect")
    tab.click(css(".tile:nth-child(1)"))
    expect tab.is_visible("75% cultivated") and tab.is_visible("Passes")
    tab.type("Cultivated", "70")
    expect tab.is_visible("Below the 75% pass mark") and tab.count(css(".planted")) == 14
    tab.click("Record")

    olive.send(recording(site.bo, "2027-03-01", 20))
    expect becomes_true(15s, () => tab.has_text(css(".round-progress"), "2 of 4 inspected today"))
    expect tab.texts(css(".tile small"))
      == ["You recorded 70%", "Done today", "Your own plot", "Not yet inspected"]
    expect tab.is_disabled(css(".tile:nth-child(3)"))

    skip_to("2027-03-02")
    tab.reload()
    expect tab.texts(css(".tile small"))[0] == "Last 1 Mar 2027"
  })
}

test "an inspection is recorded once, whatever the signal does" with scenarios, test_tabs {
  play(() => {
    _ = open_site()
    tab = signed_in("val").open_tab("/inspect")
    tab.click(css(".tile:nth-child(1)"))
    tab.set_network(each(:lost_request(1), :lost_reply(1), :repeat(5s)))
    tab.click("Record")
    wait(45s)
    expect tab.is_visible("You recorded 75%") and not tab.is_visible("Record")
    expect scenarios.stored_rows("entries").size == 1
  })
}
