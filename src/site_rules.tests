import tasks
import test_tabs { css }
import server/scenarios
import ../share/calendar { on }
import ./main { play }
import ./scene_accounts { invited, signed_in }
import ./scene_mail { mail_from }
import ./scenes { adding_winter, between, board_row, inspect, open_site, refusal, warn }
import ./inspections
import ./plots
import ./status { Stage }

test "the secretary sets the standard, and a tenant can only read it" with scenarios, test_tabs {
  play(() => {
    office = signed_in("sec").open_tab("/rules")
    office.click("Change the standard")
    office.type("Pass mark (%)", "60")
    office.type("Growing days after a final notice", "0")
    office.click("Save")
    expect office.is_visible("Enter from 1 to 180 days.")
    office.type("Growing days after a final notice", "40")
    office.click("Save")

    tab = invited("ann").0.open_tab("/rules")
    expect tab.is_visible("A plot passes when at least 60% of it is cultivated.")
    expect tab.texts(css(".step-cards b"))
      == ["14 growing days", "28 growing days", "40 growing days"]
    expect tab.has_text(
      css(".prose"),
      "A step has to be issued within 28 calendar days of the failed inspection. A plot with a warning is never held to a higher pass mark than its letter gave.",
    )
    expect not tab.is_visible("Change the standard") and not tab.is_visible("Add a winter break")
  })
}

test "the secretary is told that a new pass mark reaches earlier visits, but not running warnings"
    with scenarios, test_tabs {
  play(() => {
    site = open_site()
    warn(site.ann, "2027-03-01")
    scenes.skip_to("2027-03-16")
    office = signed_in("sec").open_tab("/rules")
    office.click("Change the standard")
    told = office.texts(css("dialog .muted"))
    office.type("Pass mark (%)", "90")
    office.click("Save")

    inspect(site.ann, "2027-03-16", 80)
    signed_in("val").send(scenes.recording(site.bo, "2027-03-10", 80))
    expect board_row(site.ann).stage is :in_good_order and board_row(site.bo).stage is :step_due
    expect told == [
      "Results that are recorded, and deadlines that are running, stay as they are. A new pass mark applies to every inspection that's recorded from now on, even of an earlier visit. But a plot with a warning keeps the mark in its letter, and one with a plan its last target, if that's lower.",
    ]
  })
}

test "the secretary adds, changes and removes a winter break" with scenarios, test_tabs {
  play(() => {
    tab = signed_in("sec").open_tab("/rules")
    tab.click("Add a winter break")
    tab.type("First day", "2027-11-01")
    tab.type("Last day", "2027-02-28")
    tab.click("Save")
    expect tab.is_visible("The last day can't come before the first.")
    tab.type("Last day", "2028-02-29")
    tab.click("Save")
    expect tab.is_visible("121 days")

    tab.click("Change 1 Nov 2027 to 29 Feb 2028")
    tab.type("First day", "2027-12-01")
    tab.click("Save")
    tab.click("Remove 1 Dec 2027 to 29 Feb 2028")
    expect tab.is_visible("No winter break has been set yet.")
  })
}

test "a mistyped winter is refused, and one that has begun keeps its past days" with scenarios {
  play(() => {
    (secretary, dates) = (signed_in("sec"), between("2026-12-01", "2027-03-15"))
    secretary.send(Server.site_rules.add_winter(dates))
    for (wrong, message) in [
      (between("2027-11-01", "2029-02-28"), "Choose six months at most."),
      (between("9999-11-01", "9999-12-31"), "Choose a first day within a year of today."),
      (
        between("2027-03-15", "2027-03-20"),
        "That overlaps the break from 1 Dec 2026 to 15 Mar 2027.",
      ),
    ] {
      expect refusal(secretary, Server.site_rules.add_winter(wrong)) == message
    }

    winter = copy secretary.send(Server.site_rules.winters())[0]
    to_yesterday = Edit.of(dates, between("2026-12-01", "2027-02-28"))
    expect refusal(secretary, Server.site_rules.change_winter(winter.id, to_yesterday))
      .contains("have to stay")
    expect refusal(secretary, Server.site_rules.remove_winter(Seen.of(winter)))
      .contains("have to stay")
    _ = secretary.send(
      Server.site_rules.change_winter(
        winter.id,
        Edit.of(dates, between("2026-12-01", "2027-03-01")),
      )
    )
  })
}

test "a changed winter has the same limits as a new one, and an old screen can't remove it"
    with scenarios {
  play(() => {
    (secretary, dates) = (signed_in("sec"), between("2027-11-01", "2028-02-29"))
    for winter in [between("2026-12-01", "2027-03-15"), dates] {
      secretary.send(Server.site_rules.add_winter(winter))
    }

    latest = copy secretary.send(Server.site_rules.winters())[0]
    expect latest.period == dates.period()
    for (wrong, message) in [
      (between("2027-11-01", "2028-05-03"), "Choose six months at most."),
      (
        between("2027-03-15", "2027-03-20"),
        "That overlaps the break from 1 Dec 2026 to 15 Mar 2027.",
      ),
    ] {
      expect refusal(secretary, Server.site_rules.change_winter(latest.id, Edit.of(dates, wrong)))
        == message
    }

    longest = between("2027-11-01", "2028-05-02")
    expect secretary.send(Server.site_rules.change_winter(latest.id, Edit.of(dates, longest)))
      == longest
    expect secretary.send(Server.site_rules.remove_winter(Seen.of(latest))) fails e
      and e.code == "changed_elsewhere"
  })
}

test "a winter can push a deadline back, but can't then be changed to bring it forward"
    with scenarios {
  play(() => {
    ann = open_site().ann
    warn(ann, "2027-10-25")
    (secretary, dates) = (signed_in("sec"), between("2027-11-01", "2028-02-29"))
    secretary.send(Server.site_rules.add_winter(dates))
    expect board_row(ann).deadline == on("2028-03-08")

    winter = copy secretary.send(Server.site_rules.winters())[0]
    shortening = Server.site_rules.change_winter(
      winter.id,
      Edit.of(dates, between("2027-11-01", "2028-02-28")),
    )
    message = "That would bring forward a deadline that a tenant has already been given."
    expect refusal(secretary, shortening) == message
    expect refusal(secretary, Server.site_rules.remove_winter(Seen.of(winter))) == message

    inspect(ann, "2027-10-26", 80)
    scenes.skip_to("2027-10-27")
    _ = secretary.send(shortening)
  })
}

test "a deadline isn't brought forward while a mistaken pass hides it" with scenarios {
  play(() => {
    ann = open_site().ann
    signed_in("sec").send(adding_winter("2027-11-01", "2028-02-29"))
    warn(ann, "2027-10-25")
    inspect(ann, "2027-10-26", 80)

    secretary = signed_in("sec")
    winter = copy secretary.send(Server.site_rules.winters())[0]
    answer = refusal(secretary, Server.site_rules.remove_winter(Seen.of(winter)))
    signed_in("val").send(scenes.withdrawing(ann, "2027-10-26", 80))
    expect board_row(ann).deadline == on("2028-03-08")
    expect answer == "That would bring forward a deadline that a tenant has already been given."
  })
}

test "a winter that's entered late sets aside a notice that counted its days" with scenarios {
  play(() => {
    ann = open_site().ann
    for day in ["2027-10-25", "2027-11-20"] { warn(ann, day) }
    expect not signed_in("val").send(Server.inspections.round()).is_winter
    signed_in("sec").send(adding_winter("2027-11-01", "2028-02-29"))
    expect board_row(ann).warning == :friendly_word and board_row(ann).deadline == on("2028-03-08")
    expect signed_in("val").send(Server.inspections.round()).is_winter
  })
}

const own_case = "That would undo a step against your own plot, so another secretary has to make this change. Or you can start the break today."

// Sam is a second secretary. Returns the later of their two tenancies.
fn sams_tenancy() -> Text {
  (secretary, (_, sam_id)) = (signed_in("sec"), invited("sam", :secretary))
  _ = secretary.send(Server.plots.add("6"))
  ids = ["5", "6"].map(
    plot => secretary.send(Server.plots.let_to(plot, sam_id, scenes.date("2027-02-20")))
  )
  ids[1]
}

test "only another secretary can add a winter that sets a secretary's notice aside"
    with scenarios, test_tabs {
  play(() => {
    (site, sams) = (open_site(), sams_tenancy())
    for day in ["2027-03-01", "2027-03-16", "2027-04-14"] {
      for id in [site.ann, sams] { warn(id, day) }
    }

    rows = [board_row(site.ann), board_row(sams)]
    mail = mail_from(() => {
      tab = signed_in("sam").open_tab("/rules")
      tab.click("Add a winter break")
      tab.type("First day", "2027-04-01")
      tab.type("Last day", "2027-04-05")
      tab.click("Save")
      expect tab.is_visible(own_case)
    })

    expect mail.is_empty() and signed_in("sam").send(Server.site_rules.winters()).is_empty()
    expect [board_row(site.ann), board_row(sams)] == rows
    signed_in("sam").send(adding_winter("2027-12-01", "2027-12-31"))

    expect mail_from(() => signed_in("sec").send(adding_winter("2027-04-01", "2027-04-05"))).size
      == 2
    expect board_row(sams).warning == :first_notice and board_row(sams).deadline == on("2027-04-18")
  })
}

test "a secretary can't be rid of a due step or the committee, but can start the break today"
    with scenarios {
  play(() => {
    (_, sams) = (open_site(), sams_tenancy())
    days = ["2027-03-01", "2027-03-16", "2027-04-14", "2027-05-13"]
    steps = each(1, 2, 3)
    for day in days[..steps] { warn(sams, day) }
    inspect(sams, days[steps], 40)

    (sam, row, planned) = (signed_in("sam"), board_row(sams), between("2027-11-01", "2027-11-02"))
    late = Dates { first: scenes.date(days[steps - 1]), last: scenes.date(days[steps]) }
    expect refusal(sam, Server.site_rules.add_winter(late)) == own_case
    sam.send(Server.site_rules.add_winter(planned))
    id = copy sam.send(Server.site_rules.winters())[0].id
    expect refusal(sam, Server.site_rules.change_winter(id, Edit.of(planned, late))) == own_case

    sam.send(adding_winter(days[steps], "2027-06-01"))
    expect board_row(sams) == row
  })
}

test "a secretary's late winter is allowed if it only moves their deadline" with scenarios {
  play(() => {
    (_, sams) = (open_site(), sams_tenancy())
    warn(sams, "2027-03-01")
    inspect(sams, "2027-03-16", 40)
    (day, is_inspected, stage) =
      each(("2027-03-20", true, Stage.step_due), ("2027-04-14", false, Stage.ready_to_inspect))
    if is_inspected { inspect(sams, day, 40) } else { scenes.skip_to(day) }
    signed_in("sam").send(adding_winter("2027-03-10", "2027-03-11"))
    expect board_row(sams).deadline == on("2027-03-17") and board_row(sams).stage == stage
  })
}

test "a secretary can't set their notice aside while a mistaken pass hides it" with scenarios {
  play(() => {
    (_, sams) = (open_site(), sams_tenancy())
    for day in ["2027-03-01", "2027-03-16"] { warn(sams, day) }
    inspect(sams, "2027-03-17", 80)
    adding = adding_winter("2027-03-10", "2027-03-11")
    expect refusal(signed_in("sam"), adding) == own_case
    scenes.skip_to("2027-03-18")
    signed_in("sam").send(adding)
  })
}

test "whichever of a secretary's winter and their notice is saved first, the notice stands"
    with scenarios {
  play(() => {
    (_, sams) = (open_site(), sams_tenancy())
    warn(sams, "2027-03-01")
    inspect(sams, "2027-03-16", 40)
    sent = [
      signed_in("olive").new_call(scenes.issuing(sams)),
      signed_in("sam").new_call(adding_winter("2027-03-10", "2027-03-11")),
    ]

    first = each(0, 1)
    simulate(only: [], () => { _ = tasks.map_index(2, i => sent[(first + i) % 2].send()) })
    expect board_row(sams).warning == :first_notice
  })
}
