import calls { Edit }
import test_tabs { BrowserTab, css }
import server/scenarios
import ../share/policy { Policy }
import ./main { play }
import ./plots
import ./scene_accounts { invited, signed_in }
import ./scenes {
  adding_winter, date, excuse, inspect, issuing, open_site, put_ann_on_a_plan, skip_to, warn,
}
import ./site_rules

fn headline(name: Str) -> Text { shown_to(name, ".standing h2") }

fn shown_to(name: Str, selector: Str) -> Text {
  tab = signed_in(name).open_tab("/")
  shown = tab.texts(css(selector)).join(" / ")
  tab.close()
  shown
}

test "a tenant is told where they stand at each stage" with scenarios, test_tabs {
  play(() => {
    ann = open_site().ann
    expect headline("ann") == "Not inspected yet"
    inspect(ann, "2027-03-01", 40)
    expect headline("ann") == "A friendly word is due"
    warn(ann, "2027-03-03")
    expect headline("ann") == "The deadline is 17 March 2027"
    skip_to("2027-03-18")
    expect headline("ann") == "The deadline was 17 March 2027"
    for day in ["2027-03-18", "2027-05-01"] { warn(ann, day) }
    inspect(ann, "2027-06-01", 40)
    expect headline("ann") == "This is now for the committee"
    inspect(ann, "2027-06-02", 75)
    expect headline("ann") == "In good order"
    tab = signed_in("ann").open_tab("/")
    expect tab.is_visible("75% at the last inspection") and tab.count(css(".planted")) == 15
  })
}

test "what a volunteer and an officer write reaches the tenant, without the volunteer's name"
    with scenarios, test_tabs {
  play(() => {
    ann = open_site().ann
    round = signed_in("val").open_tab("/inspect")
    round.click(css(".tile:nth-child(1)"))
    round.type("Cultivated", "35")
    round.click("Paths not clear")
    round.click("Weeds going to seed")
    round.type("Note for the tenant", "Lovely leeks.")
    round.click("Record")

    office = signed_in("olive").open_tab("/notices")
    office.click("Plot 1, ann")
    office.click("Issue friendly word for plot 1")
    office.type("Message (optional)", "Can we help?")
    office.click("Issue it")
    expect office.texts(css(".timeline small"))
      == ["1 March 2027, by olive", "1 March 2027, by val"]

    inspect(ann, "2027-03-08", 60)
    tab = signed_in("ann").open_tab("/")
    expect tab.texts(css(".timeline h3")) == ["60% cultivated", "Friendly word", "35% cultivated"]
    expect tab.texts(css(".timeline .badge"))
      == ["Below, but still had time", "Issued", "Below the pass mark"]
    expect tab.texts(css(".timeline small"))
      == ["8 March 2027", "1 March 2027, by olive", "1 March 2027"]
    expect tab.texts(css("q")) == ["Can we help?", "Lovely leeks."]
    expect tab.is_visible("To work on: weeds going to seed, paths not clear.")
    expect tab.is_visible("It gave 14 growing days to put things right.")
    expect tab.has_text(css(".advice"), "needs to be at least 75% cultivated")
    expect tab.texts(css(".ladder .reached")) == ["Friendly word"]
    expect scenarios.holds(tab.attribute(css(".within_grace .grown"), "style"), "60%")
    expect scenarios.holds(tab.attribute(css(".within_grace .mark"), "style"), "75%")
  })
}

test "nobody but its tenant and the officers can open a tenancy" with scenarios {
  play(() => {
    ann = open_site().ann
    expect signed_in(each("bo", "val")).send(Server.reports.one(ann)) fails e
      and e.kind is :not_found
  })
}

test "a new tenant starts afresh, and the old one keeps their own history" with scenarios {
  play(() => {
    (ann, secretary, (cy, cy_id)) = (open_site().ann, signed_in("sec"), invited("cy"))
    warn(ann, "2027-03-01")
    secretary.send(Server.plots.end_tenancy(ann))
    cys = secretary.send(Server.plots.let_to("1", cy_id, date("2027-03-01")))

    expect cy.send(Server.reports.mine()).map(it => (it.status.stage, it.events.size))
      == [(:not_inspected, 0)]
    expect cy.send(Server.reports.one(ann)) fails e and e.kind is :not_found
    expect signed_in("ann").send(Server.reports.mine()).map(it => (it.status.stage, it.events.size))
      == [(:ended, 2)]
    expect signed_in("ann").send(Server.reports.one(cys)) fails e and e.kind is :not_found
  })
}

// The 14 days are 23 and 24 October, 28 to 31 October, and 3 to 10 March.
test "a tenant's calendar shows which days counted, across a winter" with scenarios, test_tabs {
  play(() => {
    ann = open_site().ann
    signed_in("sec").send(adding_winter("2027-11-01", "2028-02-29"))
    warn(ann, "2027-10-22")
    excuse("ann", "2027-10-25", "2027-10-27")
    excuse("ann", "2028-02-20", "2028-03-02")

    tab = signed_in("ann").open_tab("/")
    expect tab.is_visible("The deadline is 10 March 2028")
    expect tab.has_text(css("main"), "The friendly word of 22 October 2027 gave 14 growing days")
    expect tab.texts(css(".tally dd")) == ["14", "121", "5"]
    expect tab.texts(css(".month h3")) == ["October 2027", "March 2028"]
      and tab.count(css(".paused")) == 4
    expect tab.texts(css(".day.growing")).join(" ") == "23 24 28 29 30 31 3 4 5 6 7 8 9 10"
    expect tab.texts(css(".day.excused")).join(" ") == "25 26 27 1 2"
    expect tab.texts(css(".day[aria-current], .day.deadline")) == ["22", "10"]
    expect tab.attribute(css(".day.deadline"), "data-tip") == "Growing day 14 of 14"

    // Those months begin on a Friday and a Wednesday.
    expect tab.count(css(".blank")) == 4 + 2
  })
}

test "the days that are left include today, and stand still while they're excused" with scenarios {
  play(() => {
    warn(open_site().ann, "2027-03-01")
    excuse("ann", "2027-03-04", "2027-03-05")
    for (day, left) in [
      (1, 14), (2, 14), (3, 13), (4, 12), (6, 12), (7, 11), (17, 1), (18, 0), (30, 0),
    ] {
      skip_to("2027-03-{day.zero_pad(2)}")
      expect signed_in("ann").send(Server.reports.mine())[0].status.warning?.days_left == left
    }
  })
}

test "a tenant sees each plot that they rent, and a link to one that they gave up"
    with scenarios, test_tabs {
  play(() => {
    (_, secretary, (cy, cy_id)) = (open_site(), signed_in("sec"), invited("cy"))
    _ = secretary.send(Server.plots.add("6, 7"))
    ids = ["5", "6", "7"].map(
      plot => secretary.send(Server.plots.let_to(plot, cy_id, date("2020-05-01")))
    )
    secretary.send(Server.plots.end_tenancy(ids[2]))
    warn(ids[0], "2027-03-01")
    warn(ids[1], "2027-03-02")
    excuse("cy", "2027-03-10", "2027-03-12")
    expect headline("cy") == "The deadline is 18 March 2027 / The deadline is 19 March 2027"

    tab = cy.open_tab("/")
    expect tab.texts(css("hgroup p"))[0] == "Yours since 1 May 2020"
    tab.click("Plot 7, yours until 1 March 2027")
    expect tab.is_visible("This tenancy has ended")
  })
}

test "a tenant is told what each stage means, and how far the warning has gone"
    with scenarios, test_tabs {
  play(() => {
    ann = open_site().ann
    _ = signed_in("sec")
      .send(Server.site_rules.set_standard(Edit.of(Policy {}, Policy { pass_mark: 60 })))
    expect shown_to("ann", ".advice") == "A plot passes when at least 60% of it is cultivated."
    warn(ann, "2027-03-01")
    expect shown_to("ann", ".advice")
      == "The plot needs to be at least 60% cultivated by the end of that day. No inspection can take this warning further until then, and one pass clears it."
    skip_to("2027-03-16")
    expect shown_to("ann", ".advice")
      == "Nothing changes until the next inspection. If the plot is at least 60% cultivated then, the warning is cleared."

    inspect(ann, "2027-03-16", 40)
    expect headline("ann") == "A first notice is due"
    expect shown_to("ann", ".advice")
      == "The plot fell short at its last inspection. The time to put it right only starts when an officer issues this step."
    signed_in("olive").send(issuing(ann))
    expect shown_to("ann", ".ladder .reached") == "Friendly word / First notice"

    warn(ann, "2027-05-01")
    inspect(ann, "2027-06-01", 40)
    expect shown_to("ann", ".ladder [aria-current]") == "Final notice"
    expect shown_to("ann", ".advice")
      == "The plot fell short again after the final notice's deadline, so the committee will decide what happens next. A pass would still clear the warning."
    inspect(ann, "2027-06-02", 60)
    expect shown_to("ann", ".advice")
      == "The plot passed its last inspection, and has no warnings. Happy growing!"
  })
}

test "a tenant is told why nothing is due once a failure has lapsed" with scenarios, test_tabs {
  play(() => {
    site = open_site()
    warn(site.ann, "2027-03-01")
    inspect(site.bo, "2027-03-01", 40)
    inspect(site.ann, "2027-03-16", 40)
    expect shown_to("ann", ".lapsed") == ""
    skip_to("2027-04-14")
    expect shown_to("ann", ".standing h2, .lapsed")
      == "The deadline was 15 March 2027 / The plot fell short on 16 March 2027, but that's more than 28 days ago, so it's too late to issue a step for it."
    expect shown_to("bo", ".standing h2, .lapsed, .advice")
      == "Ready to inspect / The plot fell short on 1 March 2027, but that's more than 28 days ago, so it's too late to issue a step for it. / It has no warning, and passes its next inspection if it's at least 75% cultivated."

    warn(site.ann, "2027-04-14")
    signed_in("olive").send(scenes.withdrawing(site.ann, "2027-04-14", 40))
    expect shown_to("ann", ".set_aside p")
      == "This no longer counts, since days have been excused or put in a winter break, an inspection has been withdrawn, or it rested on a failure that was more than 28 days old."
  })
}

test "a warned plot's page gives its mark when a step is due, and when it's for the committee"
    with scenarios, test_tabs {
  play(() => {
    ann = open_site().ann
    warn(ann, "2027-03-01")
    scenes.set_pass_mark(90)
    for day in ["2027-03-16", "2027-04-14", "2027-05-13"] {
      inspect(ann, day, 40)
      expect shown_to("ann", ".pass-mark") == "The pass mark for this plot is 75%."
      if day != "2027-05-13" { signed_in("olive").send(issuing(ann)) }
    }
  })
}

test "a history keeps the standard of its day, and shows what a late winter set aside"
    with scenarios, test_tabs {
  play(() => {
    ann = open_site().ann
    for day in ["2027-03-01", "2027-03-16"] { warn(ann, day) }
    (secretary, stricter) = (signed_in("sec"), Policy { pass_mark: 90, friendly_word_days: 1 })
    _ = secretary.send(Server.site_rules.set_standard(Edit.of(Policy {}, stricter)))
    secretary.send(adding_winter("2026-12-01", "2027-03-03"))

    tab = signed_in("ann").open_tab("/")
    expect tab.texts(css(".timeline .badge"))
      == ["Set aside", "Below, but still had time", "Issued", "Below the pass mark"]
    expect tab.has_text(css(".set_aside"), "winter break")
    expect tab.attribute(css(".gives_grounds .gauge"), "aria-label") == "The pass mark was 75%"
    expect tab.is_visible("It gave 14 growing days to put things right.")
    expect tab.texts(css(".day.winter")) == ["2", "3"]
    expect tab.texts(css(".tally dd")) == ["2", "2", "0"]
  })
}

test "a report offers nothing on one's own plot, and no withdrawal once a tenancy has ended"
    with scenarios {
  play(() => {
    (_, sams) = (open_site(), scenes.new_tenant("sam", "5", each(:officer, :secretary)))
    inspect(sams, "2027-03-01", 40)
    own = signed_in("sam").send(Server.reports.one(sams))
    expect not own.may_excuse and own.proposal is none and own.events[0].withdrawable is none
    expect own.events[0].details is :inspection(details) and details.inspector is none

    secretary = signed_in("sec")
    secretary.send(Server.plots.end_tenancy(sams))
    expect secretary.send(Server.reports.one(sams)).events[0].withdrawable is none
  })
}

test "a plot on a plan leads with its next target, and its history has what each visit was held to"
    with scenarios, test_tabs {
  play(() => {
    ann = put_ann_on_a_plan()
    lead = ".standing h2, .days-left > *"
    expect shown_to("ann", lead)
      == "The next target is 25% by 31 March 2027 / On a plan / 30 growing days left"
    expect shown_to("ann", ".advice")
      == "No step is due while the plot keeps to its targets. The plan ends when it passes, at 75% or more."
    inspect(ann, "2027-03-31", 10)
    expect shown_to("ann", lead)
      == "The next target is 25% by 31 March 2027 / On a plan / 1 growing day left"
    skip_to("2027-04-01")
    expect shown_to("ann", "{lead}, .advice")
      == "Ready to inspect / Nothing changes until the next inspection, which is held to the latest target whose date has passed. The plan ends when the plot passes, at 75% or more."

    inspect(ann, "2027-04-01", 25)
    excuse("ann", "2027-04-10", "2027-04-11")
    expect shown_to("ann", lead)
      == "The next target is 50% by 2 May 2027 / On a plan / 30 growing days left"
    expect shown_to("ann", ".targets li > *")
      == "25% by 31 March 2027 / 50% by 2 May 2027 / Next / 75% by 1 June 2027"

    inspect(ann, "2027-05-03", 75)
    inspect(ann, "2027-05-04", 80)
    expect shown_to("ann", "{lead}, .targets") == "In good order"
    expect shown_to("ann", ".timeline .badge, .held-to")
      == "Passed / Passed / Held to the target of 50% by 2 May 2027. / On track / Held to the target of 25% by 31 March 2027. / On track / No target applied yet. / Agreed / Below the pass mark"
    expect shown_to("ann", ".starts_plan h3, .starts_plan small, .starts_plan p")
      == "Plan / 1 March 2027, by olive / 25% by 31 March 2027 / 50% by 2 May 2027 / 75% by 1 June 2027"
  })
}

test "a warned plot on a plan is told of both" with scenarios, test_tabs {
  play(() => {
    ann = put_ann_on_a_plan()
    inspect(ann, "2027-04-25", 20)
    signed_in("olive").send(issuing(ann))
    words = ".standing h2, .in-force"
    expect shown_to("ann", "{words}, .advice")
      == "The deadline is 9 May 2027 / The plot needs to catch up with its plan by the end of that day. No inspection can take this warning further until then, and one pass, at 75% or more, clears it."
    inspect(ann, "2027-04-26", 25)
    stays = "Until the plot passes, the friendly word stays in force, with the deadline 9 May 2027."
    expect shown_to("ann", words) == "The next target is 50% by 30 April 2027 / {stays}"
    skip_to("2027-05-01")
    expect shown_to("ann", words) == "Ready to inspect / {stays}"
    inspect(ann, "2027-05-01", 45)
    expect shown_to("ann", words) == "The deadline is 9 May 2027"

    for day in ["2027-05-10", "2027-06-08"] { warn(ann, day) }
    inspect(ann, "2027-07-07", 70)
    expect shown_to("ann", ".advice")
      == "The plot missed a target after the final notice's deadline, so the committee will decide what happens next. Catching up with its plan would still undo that, and a pass would clear the warning."
  })
}
