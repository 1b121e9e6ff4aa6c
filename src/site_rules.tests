import test_tabs { css }
import server/scenarios
import ../share/calendar { on }
import ./account { joined, signed_in }
import ./main { play }
import ./scenes { between, board_row, inspect, open_site, refusal, warn }
import ./inspections

test "the secretary sets the standard, and a tenant can only read it" with scenarios, test_tabs {
  play(() => {
    office = signed_in("sec").open_tab("/rules")
    office.click("Change the standard")
    office.type("Pass mark (%)", "60")
    office.type("Growing days after a final notice", "0")
    office.click("Save")
    expect office.is_visible("Enter from 1 to 180 days.")
    office.type("Growing days after a final notice", "40")
    office.click("Save")

    tab = joined("ann").open_tab("/rules")
    expect tab.is_visible("A plot passes when at least 60% of it is cultivated.")
    expect tab.texts(css(".step-cards b"))
      == ["14 growing days", "28 growing days", "40 growing days"]
    expect not tab.is_visible("Change the standard") and not tab.is_visible("Add a winter break")
  })
}

test "the secretary is told that a new pass mark reaches earlier visits, but not running warnings"
    with scenarios, test_tabs {
  play(() => {
    site = open_site()
    warn(site.ann, "2027-03-01")
    scenes.skip_to("2027-03-16")
    office = signed_in("sec").open_tab("/rules")
    office.click("Change the standard")
    told = office.texts(css("dialog .muted"))
    office.type("Pass mark (%)", "90")
    office.click("Save")

    inspect(site.ann, "2027-03-16", 80)
    signed_in("val").send(scenes.recording(site.bo, "2027-03-10", 80))
    expect board_row(site.ann).stage is :in_good_order and board_row(site.bo).stage is :step_due
    expect told == [
      "Results that are recorded, and deadlines that are running, stay as they are. A new pass mark applies to every inspection that's recorded from now on, even of an earlier visit. But a plot with a warning keeps the mark in its letter, if that's lower.",
    ]
  })
}

test "the secretary adds, changes and removes a winter break" with scenarios, test_tabs {
  play(() => {
    tab = signed_in("sec").open_tab("/rules")
    tab.click("Add a winter break")
    tab.type("First day", "2027-11-01")
    tab.type("Last day", "2027-02-28")
    tab.click("Save")
    expect tab.is_visible("The last day can't come before the first.")
    tab.type("Last day", "2028-02-29")
    tab.click("Save")
    expect tab.is_visible("121 days")

    tab.click("Change 1 Nov 2027 to 29 Feb 2028")
    tab.type("First day", "2027-12-01")
    tab.click("Save")
    tab.click("Remove 1 Dec 2027 to 29 Feb 2028")
    expect tab.is_visible("No winter break has been set yet.")
  })
}

test "a mistyped winter is refused, and one that has begun keeps its past days" with scenarios {
  play(() => {
    (secretary, dates) = (signed_in("sec"), between("2026-12-01", "2027-03-15"))
    secretary.send(Server.site_rules.add_winter(dates))
    for (wrong, message) in [
      (between("2027-11-01", "2029-02-28"), "Choose six months at most."),
      (between("9999-11-01", "9999-12-31"), "Choose a first day within a year of today."),
      (
        between("2027-03-15", "2027-03-20"),
        "That overlaps the break from 1 Dec 2026 to 15 Mar 2027.",
      ),
    ] {
      expect refusal(secretary, Server.site_rules.add_winter(wrong)) == message
    }

    winter = copy secretary.send(Server.site_rules.winters())[0]
    to_yesterday = Edit.of(dates, between("2026-12-01", "2027-02-28"))
    expect refusal(secretary, Server.site_rules.change_winter(winter.id, to_yesterday))
      .contains("have to stay")
    expect refusal(secretary, Server.site_rules.remove_winter(Seen.of(winter)))
      .contains("have to stay")
    _ = secretary.send(
      Server.site_rules.change_winter(
        winter.id,
        Edit.of(dates, between("2026-12-01", "2027-03-01")),
      )
    )
  })
}

test "a changed winter has the same limits as a new one, and an old screen can't remove it"
    with scenarios {
  play(() => {
    (secretary, dates) = (signed_in("sec"), between("2027-11-01", "2028-02-29"))
    for winter in [between("2026-12-01", "2027-03-15"), dates] {
      secretary.send(Server.site_rules.add_winter(winter))
    }

    latest = copy secretary.send(Server.site_rules.winters())[0]
    expect latest.period == dates.period()
    for (wrong, message) in [
      (between("2027-11-01", "2028-05-03"), "Choose six months at most."),
      (
        between("2027-03-15", "2027-03-20"),
        "That overlaps the break from 1 Dec 2026 to 15 Mar 2027.",
      ),
    ] {
      expect refusal(secretary, Server.site_rules.change_winter(latest.id, Edit.of(dates, wrong)))
        == message
    }

    longest = between("2027-11-01", "2028-05-02")
    expect secretary.send(Server.site_rules.change_winter(latest.id, Edit.of(dates, longest)))
      == longest
    expect secretary.send(Server.site_rules.remove_winter(Seen.of(latest))) fails e
      and e.code == "changed_elsewhere"
  })
}

test "a winter can push a deadline back, but can't then be changed to bring it forward"
    with scenarios {
  play(() => {
    ann = open_site().ann
    warn(ann, "2027-10-25")
    (secretary, dates) = (signed_in("sec"), between("2027-11-01", "2028-02-29"))
    secretary.send(Server.site_rules.add_winter(dates))
    expect board_row(ann).deadline == on("2028-03-08")

    winter = copy secretary.send(Server.site_rules.winters())[0]
    shortening = Server.site_rules.change_winter(
      winter.id,
      Edit.of(dates, between("2027-11-01", "2028-02-28")),
    )
    message = "That would bring forward a deadline that a tenant has already been given."
    expect refusal(secretary, shortening) == message
    expect refusal(secretary, Server.site_rules.remove_winter(Seen.of(winter))) == message

    inspect(ann, "2027-10-26", 80)
    scenes.skip_to("2027-10-27")
    _ = secretary.send(shortening)
  })
}

test "a deadline isn't brought forward while a mistaken pass hides it" with scenarios {
  play(() => {
    ann = open_site().ann
    signed_in("sec").send(Server.site_rules.add_winter(between("2027-11-01", "2028-02-29")))
    warn(ann, "2027-10-25")
    inspect(ann, "2027-10-26", 80)

    secretary = signed_in("sec")
    winter = copy secretary.send(Server.site_rules.winters())[0]
    answer = refusal(secretary, Server.site_rules.remove_winter(Seen.of(winter)))
    signed_in("val").send(scenes.withdrawing(ann, "2027-10-26", 80))
    expect board_row(ann).deadline == on("2028-03-08")
    expect answer == "That would bring forward a deadline that a tenant has already been given."
  })
}

test "a winter that's entered late sets aside a notice that counted its days" with scenarios {
  play(() => {
    ann = open_site().ann
    for day in ["2027-10-25", "2027-11-20"] { warn(ann, day) }
    expect not signed_in("val").send(Server.inspections.round()).is_winter
    signed_in("sec").send(Server.site_rules.add_winter(between("2027-11-01", "2028-02-29")))
    expect board_row(ann).warning == :friendly_word and board_row(ann).deadline == on("2028-03-08")
    expect signed_in("val").send(Server.inspections.round()).is_winter
  })
}
