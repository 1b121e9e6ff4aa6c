import calls { Edit }
import tasks
import test_tabs { css }
import server/scenarios { anonymous, becomes_true, kill, start }
import ../share/calendar { on }
import ../share/policy { Policy }
import ./main { play }
import ./plots
import ./scene_accounts { signed_in }
import ./scenes {
  adding_winter, inspect, issuing, open_site, proposal, recording, refusal, skip_to, warn,
}
import ./site_rules

test "a neglected plot goes through each step, and never before its deadline" with scenarios {
  play(() => {
    ann = open_site().ann
    warn(ann, "2027-03-01")
    for (step, deadline, next_day) in [
      (Step.friendly_word, "2027-03-15", "2027-03-16"),
      (Step.first_notice, "2027-04-13", "2027-04-14"),
      (Step.final_notice, "2027-05-12", "2027-05-13"),
    ] {
      inspect(ann, deadline, 40)
      row = scenes.board_row(ann)
      expect row.warning == step and row.deadline == on(deadline) and row.stage is :in_grace

      skip_to(next_day)
      expect scenes.board_row(ann).stage is :ready_to_inspect and proposal(ann) is none
      inspect(ann, next_day, 40)
      if step is not :final_notice { signed_in("olive").send(issuing(ann)) }
    }

    expect scenes.board_row(ann).stage is :for_the_committee and proposal(ann) is none
  })
}

test "a visit before the deadline advances nothing by being typed up after it" with scenarios {
  play(() => {
    ann = open_site().ann
    warn(ann, "2027-03-01")
    skip_to("2027-03-20")
    signed_in("val").send(recording(ann, "2027-03-15", 40))
    expect proposal(ann) is none
  })
}

test "a failure lapses after 28 days, and a notice that's left resting on it is set aside"
    with scenarios {
  play(() => {
    ann = open_site().ann
    warn(ann, "2027-03-01")
    inspect(ann, "2027-03-16", 40)
    skip_to("2027-04-13")
    expect proposal(ann)?.step == :first_notice
    left_open = issuing(ann)

    skip_to("2027-04-14")
    expect refusal(signed_in("olive"), left_open) == "Plot 1 isn't due a first notice now."
    lapsed = scenes.board_row(ann)
    expect lapsed.stage is :ready_to_inspect and proposal(ann) is none
    expect lapsed.warning == :friendly_word and lapsed.deadline == on("2027-03-15")

    warn(ann, "2027-04-14")
    row = scenes.board_row(ann)
    expect row.warning == :first_notice and row.deadline == on("2027-05-12")
    signed_in("olive").send(scenes.withdrawing(ann, "2027-04-14", 40))
    expect scenes.board_row(ann) == lapsed
  })
}

test "a first failure lapses too, but a step in force and the committee's case never do"
    with scenarios {
  play(() => {
    site = open_site()
    warn(site.ann, "2027-03-01")
    inspect(site.bo, "2027-03-01", 40)
    warn(site.ann, "2027-03-16")
    skip_to("2027-03-29")
    expect proposal(site.bo)?.step == :friendly_word
    skip_to("2027-03-30")
    row = scenes.board_row(site.bo)
    expect row.stage is :ready_to_inspect and proposal(site.bo) is none
    expect row.warning is none and row.deadline is none

    warn(site.ann, "2027-09-01")
    inspect(site.ann, "2027-10-01", 40)
    skip_to("2028-10-01")
    expect scenes.board_row(site.ann).stage is :for_the_committee
  })
}

test "a new standard doesn't touch past inspections or a running warning" with scenarios {
  play(() => {
    site = open_site()
    warn(site.ann, "2027-03-01")
    inspect(site.bo, "2027-03-01", 75)
    stricter = Policy { pass_mark: 90, friendly_word_days: 1 }
    _ = signed_in("sec").send(Server.site_rules.set_standard(Edit.of(Policy {}, stricter)))
    expect scenes.board_row(site.ann).deadline == on("2027-03-15")
    expect scenes.board_row(site.bo).stage is :in_good_order
  })
}

test "a notice that's issued afresh keeps its longer grace period" with scenarios {
  play(() => {
    ann = open_site().ann
    for day in ["2027-03-01", "2027-03-16"] { warn(ann, day) }
    expect scenes.board_row(ann).deadline == on("2027-04-13")
    (secretary, shorter) = (signed_in("sec"), Policy { first_notice_days: 14 })
    _ = secretary.send(Server.site_rules.set_standard(Edit.of(Policy {}, shorter)))
    scenes.excuse("ann", "2027-03-10", "2027-03-11")
    expect scenes.board_row(ann).warning == :friendly_word

    inspect(ann, "2027-03-18", 40)
    expect proposal(ann)?.grace == 28 and proposal(ann)?.deadline == on("2027-04-15")
    signed_in("olive").send(issuing(ann))
    row = scenes.board_row(ann)
    expect row.warning == :first_notice and row.deadline == on("2027-04-15")
  })
}

test "of two officers who issue the same step at once, one succeeds" with scenarios {
  play(() => {
    ann = open_site().ann
    inspect(ann, "2027-03-01", 40)
    (officers, call) = (["olive", "sec"].map(name => signed_in(name)), issuing(ann))
    simulate(only: [], () => {
      replies = tasks.map_index(2, i => officers[i].post_call(call))
      expect replies.count(reply => reply.status() == 200) == 1
      expect replies.count(reply => reply.contains("has already issued this friendly word")) == 1
    })
  })
}

test "a screen that's out of date can't issue a step" with scenarios {
  play(() => {
    (ann, olive) = (open_site().ann, signed_in("olive"))
    inspect(ann, "2027-03-01", 40)
    stale = issuing(ann)
    signed_in("sec").send(stale)
    inspect(ann, "2027-03-16", 40)
    expect olive.send(stale) fails e and e.code == "changed_elsewhere"

    first_notice = issuing(ann)
    inspect(ann, "2027-03-17", 80)
    expect refusal(olive, first_notice) == "Plot 1 isn't due a first notice now."
  })
}

test "only an officer issues a step, and only to someone else who still has the plot"
    with scenarios {
  play(() => {
    (olives, secretary) = (open_site().olive, signed_in("sec"))
    inspect(olives, "2027-03-01", 40)
    (olive, call) = (signed_in("olive"), issuing(olives))
    expect anonymous().send(call) fails e and e.kind is :signed_out
    expect refusal(signed_in("val"), call) == "That's only for the committee's officers."
    expect olive.send(Server.warnings.board()).proposals.is_empty()
    expect refusal(olive, call) == "That's your own plot, so leave it to someone else."

    secretary.send(Server.plots.end_tenancy(olives))
    expect proposal(olives) is none and refusal(secretary, call) == "That tenancy has ended."
  })
}

test "a step is saved once, even if the server crashes or its disk fails" with scenarios {
  play(() => {
    ann = open_site().ann
    inspect(ann, "2027-03-01", 40)
    (olive, call) = (signed_in("olive").with_header("idempotency-key", "once"), issuing(ann))
    _ = simulate(() => olive.post_call(call))
    olive.send(call)
    kill()
    start([])
    expect scenes.board_row(ann).warning == :friendly_word
      and scenarios.stored_rows("entries").size == 2
  })
}

// ## Through the page

test "the board shows where every plot stands, and an officer issues a step from it"
    with scenarios, test_tabs {
  play(() => {
    site = open_site()
    warn(site.ann, "2027-03-01")
    warn(site.bo, "2027-03-02")
    inspect(site.ann, "2027-03-20", 55)
    inspect(site.olive, "2027-03-20", 90)
    signed_in("sec").send(Server.plots.end_tenancy(site.val))

    tab = signed_in("olive").open_tab("/notices")
    expect tab.texts(css(".stats dd")) == ["1", "0", "0", "1", "1", "0"]
    expect tab.texts(css(".due small")) == ["55% cultivated on 20 Mar 2027"]
    tab.click("Issue first notice for plot 1")
    expect tab.has_text(css("dialog"), "ann will have 28 growing days, until 17 April 2027.")
    tab.click("Issue it")
    expect tab.is_visible("Plot 1 has its first notice.")
      and tab.is_visible("There's no step for you to issue.")
    expect tab.texts(css("tbody tr > *")).chunks(8).map(cells => cells.join("|")) == [
      "Plot 1|ann|Has time left|First notice|17 Apr 2027||20 Mar 2027|55%",
      "Plot 2|bo|Ready to inspect|Friendly word|16 Mar 2027||2 Mar 2027|40%",
      "Plot 4|olive|In good order||||20 Mar 2027|90%",
    ]

    tab.click("Under a warning")
    expect tab.texts(css(".row-link")) == ["Plot 1", "Plot 2"]
    tab.click("Past tenancies")
    expect tab.texts(css(".row-link")) == ["Plot 3"]
  })
}

test "the board counts the plots that are on a plan, and gives each plan's next target"
    with scenarios, test_tabs {
  play(() => {
    site = open_site()
    scenes.agree(site.ann)
    scenes.agree(site.bo, [(60, 14), (75, 28)])
    scenes.agree(site.val, [(75, 1)])
    skip_to("2027-03-16")
    tab = signed_in("olive").open_tab("/notices")
    expect tab.texts(css(".stats dt, .stats dd"))[2..8].join("|")
      == "On a plan|1|Has time left|0|Ready to inspect|2"
    expect tab.texts(css("tbody tr > *")).chunks(8).map(cells => cells.join("|")) == [
      "Plot 1|ann|On a plan|||25% by 31 Mar 2027||",
      "Plot 2|bo|Ready to inspect|||75% by 29 Mar 2027||",
      "Plot 3|val|Ready to inspect|||||",
      "Plot 4|olive|Not inspected|||||",
    ]
  })
}

test "the board asks for a winter break until one lies ahead" with scenarios, test_tabs {
  play(() => {
    secretary = signed_in("sec")
    secretary.send(adding_winter("2026-11-01", "2027-02-28"))
    expect secretary.open_tab("/notices").is_visible("sets the next winter break")
    secretary.send(adding_winter("2027-11-01", "2028-02-29"))
    expect not secretary.open_tab("/notices").is_visible("sets the next winter break")
    for (day, is_set) in [("2028-02-29", true), ("2028-03-01", false)] {
      skip_to(day)
      expect signed_in("sec").send(Server.warnings.board()).is_next_winter_set == is_set
    }
  })
}

test "the slower of two officers is told who got there first" with scenarios, test_tabs {
  play(() => {
    ann = open_site().ann
    inspect(ann, "2027-03-01", 40)
    (tab, secretary, call) =
      (signed_in("olive").open_tab("/notices"), signed_in("sec"), issuing(ann))
    tab.click("Issue friendly word for plot 1")
    tab.set_network(:late_request(2s))
    tab.click("Issue it")
    secretary.send(call)
    expect becomes_true(
      10s,
      () => tab.has_text(css("body"), "Secretary has already issued this friendly word."),
    )
  })
}

test "before issuing, an officer is shown the grounds, and a deadline that skips days off"
    with scenarios, test_tabs {
  play(() => {
    inspect(open_site().ann, "2027-03-01", 35)
    scenes.excuse("ann", "2027-03-10", "2027-03-14")
    skip_to("2027-03-03")
    tab = signed_in("olive").open_tab("/notices")
    tab.click("Issue friendly word for plot 1")
    expect tab.texts(css("dialog p")) == [
      "It was 35% cultivated on 1 March 2027. ann will have 14 growing days, until 22 March 2027.",
    ]
  })
}
