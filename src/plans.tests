import calls { Edit }
import tasks
import test_tabs { BrowserTab, css }
import server/scenarios { anonymous }
import ../share/calendar { on }
import ./main { play }
import ./plots
import ./reports
import ./scene_accounts { signed_in }
import ./scene_mail { mail_from }
import ./scenes {
  adding_winter, agree, agreeing, between, board_row, dates_of, give_final_notice, inspect, issuing,
  offer, open_site, proposal, put_ann_on_a_plan, refusal, send_to_committee, set_pass_mark, shown,
  skip_to, warn,
}
import ./site_rules
import ../share/dates

// Returns the inspection's effect, and the stage that it leaves.
fn outcome_of(tenancy_id: Str, day: Str, cultivated: Percent) -> (ladder.Effect, status.Stage) {
  inspect(tenancy_id, day, cultivated)
  (shown(tenancy_id).events[0].effect, board_row(tenancy_id).stage)
}

test "a tenant who keeps to their plan is never warned" with scenarios {
  play(() => {
    ann = open_site().ann
    inspect(ann, "2027-03-01", 10)
    expect mail_from(() => agree(ann)).map(mail => mail.split('|').list().join("\n")) == [
      """
        ann
        Plan for plot 1
        Dear ann,
        We've agreed a plan for plot 1. These are its targets for how much of the plot is cultivated.
        25% by 31 March 2027
        50% by 30 April 2027
        75% by 30 May 2027
        An inspection is held to the latest target whose date has passed, and doesn't count against you if it meets that target. One that falls short can lead to a warning, or take one further. The plan lasts until the plot passes.
        Winter and excused days move these dates later. If illness or anything else is keeping you from your plot, please ask the secretary to excuse that time.
        olive, for the committee
        https://app.example
        """,
    ]
    expect proposal(ann) is none and board_row(ann).stage is :on_a_plan

    expect outcome_of(ann, "2027-03-31", 10) == (:on_track, :on_a_plan)
    skip_to("2027-04-01")
    expect board_row(ann).stage is :ready_to_inspect
    expect outcome_of(ann, "2027-04-01", 25) == (:on_track, :on_a_plan)
    expect shown(ann).status.plan?.next?.phrase() == "50% by 30 April 2027"
    expect outcome_of(ann, "2027-05-01", 60) == (:on_track, :on_a_plan)
    expect outcome_of(ann, "2027-05-31", 75) == (:clears, :in_good_order)
    expect shown(ann).status.plan is none
    expect not shown(ann).events.any(event => event.details is :notice(_))
  })
}

test "a missed target is a failure like any other, and the tenant can catch up" with scenarios {
  play(() => {
    ann = open_site().ann
    inspect(ann, "2027-03-01", 10)
    again = agreeing(ann)
    agree(ann)
    expect outcome_of(ann, "2027-04-01", 20) == (:gives_grounds, :step_due)
    signed_in("olive").send(issuing(ann))
    expect board_row(ann).stage is :in_grace and board_row(ann).deadline == on("2027-04-15")

    inspect(ann, "2027-04-16", 20)
    expect proposal(ann)?.step == :first_notice
    expect outcome_of(ann, "2027-04-17", 30) == (:on_track, :on_a_plan)
    expect proposal(ann) is none and board_row(ann).warning == :friendly_word

    inspect(ann, "2027-05-01", 45)
    signed_in("olive").send(issuing(ann))
    expect board_row(ann).warning == :first_notice and board_row(ann).deadline == on("2027-05-29")
    expect offer(ann) is none
    expect refusal(signed_in("sec"), again)
      == "olive has already agreed a plan for plot 1, which lasts until it passes."
  })
}

test "a raised mark waits for the end of a plan" with scenarios {
  play(() => {
    ann = put_ann_on_a_plan()
    skip_to("2027-03-02")
    set_pass_mark(90)
    expect outcome_of(ann, "2027-05-31", 80) == (:clears, :in_good_order)
    expect outcome_of(ann, "2027-06-01", 80) == (:gives_grounds, :step_due)
    expect refusal(signed_in("olive"), agreeing(ann))
      == "The last target has to be the plot's pass mark, which is 90%."
    agree(ann, [(90, 90)])
    expect board_row(ann).stage is :on_a_plan
  })
}

test "a plan holds off the committee for as long as it's kept" with scenarios {
  play(() => {
    bo = open_site().bo
    give_final_notice(bo)
    expect outcome_of(bo, "2027-05-13", 40) == (:gives_grounds, :for_the_committee)
    agree(bo, [(60, 14), (75, 28)])
    expect dates_of(bo) == [on("2027-05-27"), on("2027-06-10")]
    row = board_row(bo)
    expect row.stage is :on_a_plan
      and row.warning == :final_notice
      and row.deadline == on("2027-05-12")

    expect outcome_of(bo, "2027-05-28", 55) == (:gives_grounds, :for_the_committee)
    expect outcome_of(bo, "2027-05-30", 60) == (:on_track, :on_a_plan)
    expect outcome_of(bo, "2027-06-11", 75) == (:clears, :in_good_order)
  })
}

test "a plan that makes no sense is refused, with the reason" with scenarios {
  play(() => {
    (bo, olive) = (open_site().bo, signed_in("olive"))
    higher = "Each target needs a higher percentage than the one before."
    fives = "Each target before the last has to be a multiple of 5%, and above 0%."
    cases: List<(List<(Percent, calendar.GraceDays)>, Str)> = [
      ([(50, 30), (25, 60), (75, 90)], higher),
      ([(75, 30), (75, 60)], higher),
      ([(25, 30), (75, 30)], "Each target needs more growing days than the one before."),
      ([(33, 30), (75, 60)], fives),
      ([(0, 30), (75, 60)], fives),
      ([(70, 30)], "The last target has to be the plot's pass mark, which is 75%."),
      ([(5, 1), (10, 2), (15, 3), (20, 4), (75, 5)], "A plan has one to four targets."),
      ([], "A plan has one to four targets."),
    ]

    mail = mail_from(() => {
      for (wrong, message) in cases { expect refusal(olive, agreeing(bo, wrong)) == message }
    })

    expect mail.is_empty() and scenarios.stored_rows("entries").is_empty()
    agree(bo, [(5, 1), (10, 2), (15, 3), (75, 4)])
  })
}

test "only an officer agrees a plan, for someone else's running tenancy that isn't in good order"
    with scenarios {
  play(() => {
    (site, olive) = (open_site(), signed_in("olive"))
    (anns, bos, olives) = (agreeing(site.ann), agreeing(site.bo), agreeing(site.olive))
    inspect(site.ann, "2027-03-01", 75)
    mail = mail_from(() => {
      expect anonymous().send(bos) fails e and e.kind is :signed_out
      expect refusal(signed_in("val"), bos) == "That's only for the committee's officers."
      expect refusal(olive, olives) == "That's your own plot, so leave it to someone else."
      expect refusal(olive, anns) == "Plot 1 is in good order, so it needs no plan."
      signed_in("sec").send(Server.plots.end_tenancy(site.bo))
      expect refusal(olive, bos) == "That tenancy has ended."
    })

    expect mail.is_empty() and scenarios.stored_rows("entries").size == 1
    expect offer(site.ann) is none and offer(site.bo) is none
    expect olive.send(Server.reports.one(site.olive)).offer is none
  })
}

test "of two officers who agree a plan at once, one succeeds" with scenarios {
  play(() => {
    bo = open_site().bo
    (officers, call) = (["olive", "sec"].map(name => signed_in(name)), agreeing(bo, [(75, 180)]))
    mail = mail_from(() => {
      replies = simulate(only: [], () => tasks.map_index(2, i => officers[i].post_call(call)))
      expect replies.count(reply => reply.status() == 200) == 1
      expect replies.count(reply => reply.contains("has already agreed a plan")) == 1
    })

    expect mail.size == 1
      and mail[0].starts_with("bo|")
      and mail[0].contains("|75% by 28 August 2027|")
    expect dates_of(bo) == [on("2027-08-28")] and scenarios.stored_rows("entries").size == 1
  })
}

test "of a plan and the step that it would remove, only the first to arrive is saved"
    with scenarios {
  play(() => {
    ann = open_site().ann
    inspect(ann, "2027-03-01", 10)
    sent = [signed_in("olive").new_call(agreeing(ann)), signed_in("sec").new_call(issuing(ann))]
    first = each(0, 1)
    statuses =
      simulate(only: [], () => tasks.map_index(2, i => sent[(first + i) % 2].send().status()))
    expect statuses.count(it => it == 200) == 1 and statuses.all(it => it < 500)
    expect board_row(ann).stage == if statuses[first] == 200 { :on_a_plan } else { :in_grace }
  })
}

test "a plan isn't agreed once the dates that the officer saw have changed" with scenarios {
  play(() => {
    bo = open_site().bo
    stale = agreeing(bo)
    if each(true, false) {
      skip_to("2027-03-02")
    } else {
      scenes.excuse("bo", "2027-03-05", "2027-03-06")
    }

    expect signed_in("olive").send(stale) fails e and e.code == "changed_elsewhere"
  })
}

test "withdrawing an inspection that was on track, or a pass, brings back what it removed"
    with scenarios {
  play(() => {
    ann = put_ann_on_a_plan()
    inspect(ann, "2027-04-01", 20)
    (cultivated, name, day) =
      each((30, "olive", "2027-04-05"), (30, "val", "2027-04-02"), (75, "val", "2027-04-02"))
    inspect(ann, "2027-04-02", cultivated)
    skip_to(day)
    signed_in(name).send(scenes.withdrawing(ann, "2027-04-02", cultivated))
    expect proposal(ann)?.step == :friendly_word and dates_of(ann)[0] == on("2027-03-31")
  })
}

test "a plan outlives the withdrawn inspection that led to it, until the next pass" with scenarios {
  play(() => {
    ann = open_site().ann
    inspect(ann, "2027-03-01", 90)
    inspect(ann, "2027-03-02", 10)
    agree(ann)
    expect mail_from(() => signed_in("olive").send(scenes.withdrawing(ann, "2027-03-02", 10)))
      .is_empty()
    row = board_row(ann)
    expect row.stage is :on_a_plan and row.next_target?.phrase() == "25% by 1 April 2027"
    expect outcome_of(ann, "2027-03-03", 90) == (:clears, :in_good_order)
  })
}

// Otherwise the first friendly word would take the second's place, with a deadline of 15 April.
test "withdrawing an inspection that's on track brings back no step that was set aside"
    with scenarios {
  play(() => {
    ann = open_site().ann
    agree(ann, [(25, 10), (50, 30), (75, 90)])
    inspect(ann, "2027-03-20", 20)
    warn(ann, "2027-04-01")
    scenes.excuse("ann", "2027-03-25", "2027-03-26")
    expect shown(ann).events[..2].map(it => it.effect) == [:set_aside, :on_track]
    is_warned_again = each(true, false)
    if is_warned_again { warn(ann, "2027-04-10") }

    expect mail_from(() => signed_in("olive").send(scenes.withdrawing(ann, "2027-04-01", 40)))
      .is_empty()
    row = board_row(ann)
    if is_warned_again {
      expect row.warning == :friendly_word and row.deadline == on("2027-04-24")
    } else {
      expect row.warning is none and row.stage is :ready_to_inspect
    }
  })
}

// ## Winter breaks

fn removing_winter() -> calls.ExportCall<()> {
  Server.site_rules.remove_winter(Seen.of(signed_in("sec").send(Server.site_rules.winters())[0]))
}

const too_soon = "That would bring forward a deadline that a tenant has already been given."

test "a winter moves a plan's dates later, and can't then be removed" with scenarios {
  play(() => {
    (ann, secretary) = (put_ann_on_a_plan(), signed_in("sec"))
    secretary.send(adding_winter("2027-04-10", "2027-04-19"))
    expect dates_of(ann) == [on("2027-03-31"), on("2027-05-10"), on("2027-06-09")]
    expect refusal(secretary, removing_winter()) == too_soon

    skip_to("2027-04-05")
    signed_in("val").send(scenes.recording(ann, "2027-03-30", 15))
    expect shown(ann).events[0].effect is :on_track and board_row(ann).stage is :ready_to_inspect
  })
}

test "a changed winter brings no target forward, even if the last one stays put" with scenarios {
  play(() => {
    (ann, secretary, dates) =
      (put_ann_on_a_plan(), signed_in("sec"), between("2027-04-10", "2027-04-19"))
    secretary.send(Server.site_rules.add_winter(dates))
    id = copy secretary.send(Server.site_rules.winters())[0].id
    to_may = Edit.of(dates, between("2027-05-10", "2027-05-19"))
    expect refusal(secretary, Server.site_rules.change_winter(id, to_may)) == too_soon
    to_march = Edit.of(dates, between("2027-03-10", "2027-03-19"))
    _ = secretary.send(Server.site_rules.change_winter(id, to_march))
    expect dates_of(ann) == [on("2027-04-10"), on("2027-05-10"), on("2027-06-09")]
  })
}

test "a target isn't brought forward while a mistaken pass hides it" with scenarios {
  play(() => {
    ann = put_ann_on_a_plan()
    signed_in("sec").send(adding_winter("2027-05-10", "2027-05-19"))
    inspect(ann, "2027-03-02", 75)
    expect refusal(signed_in("sec"), removing_winter()) == too_soon
    skip_to("2027-03-03")
    signed_in("sec").send(removing_winter())
  })
}

test "a late winter puts a failure on track, and its tenant is told that the step no longer counts"
    with scenarios {
  play(() => {
    ann = put_ann_on_a_plan()
    inspect(ann, "2027-04-01", 20)
    signed_in("olive").send(issuing(ann))
    adding = adding_winter("2027-03-10", "2027-03-11")
    expect mail_from(() => signed_in("sec").send(adding)) == [
      "ann|Friendly word about plot 1 no longer counts|The friendly word of 1 April 2027 about plot 1 no longer counts. The plot now has no warning. Its plan goes on, so sign in to see the targets and their dates.|https://app.example",
    ]
    expect shown(ann).events.map(it => it.effect)
      == [:set_aside, :on_track, :starts_plan, :gives_grounds]
    expect board_row(ann).stage is :on_a_plan and board_row(ann).warning is none
  })
}

test "a secretary can move their own targets with a winter, but can't undo a step or end the plan"
    with scenarios {
  play(() => {
    (_, sams) = (open_site(), scenes.new_tenant("sam", "5", :secretary))
    agree(sams)
    signed_in("sam").send(adding_winter("2027-05-10", "2027-05-11"))
    expect refusal(signed_in("sam"), Server.plots.end_tenancy(sams))
      == "Your plot has a plan, so another secretary has to end this tenancy."

    inspect(sams, "2027-04-01", 20)
    if each(true, false) { signed_in("olive").send(issuing(sams)) }
    expect refusal(signed_in("sam"), adding_winter("2027-03-10", "2027-03-11"))
      .starts_with("That would undo a step against your own plot")
    expect dates_of(sams) == [on("2027-03-31"), on("2027-04-30"), on("2027-06-01")]
  })
}

// ## Through the page

fn open_form(tenancy_id: Str) -> BrowserTab {
  tab = signed_in("olive").open_tab("/notices/{tenancy_id}")
  tab.click("Agree a plan for plot {board_row(tenancy_id).plot}")
  tab
}

fn targets_of(tenancy_id: Str) -> Text {
  plan = shown(tenancy_id).status.plan else return "none"
  plan.targets.map(target => target.phrase()).join(", ")
}

test "an officer agrees the suggested plan in place of a due step, having seen its dates"
    with scenarios, test_tabs {
  play(() => {
    site = open_site()
    for id in [site.ann, site.bo] { inspect(id, "2027-03-01", 10) }
    tab = signed_in("olive").open_tab("/notices")
    tab.click("Agree a plan for plot 2")
    expect tab.texts(css("dialog legend"))
      == ["Target 1, by 31 March 2027", "Target 2, by 30 April 2027", "Last target, by 30 May 2027"]
    expect tab.has_text(
      css(".consequences"),
      "The friendly word will no longer be due. bo will be emailed",
    )
    tab.set_network(each(:ok, :lost_reply(1)))
    tab.click("Agree it")
    expect scenarios.becomes_true(45s, () => tab.is_visible("Plot 2 is on a plan."))
    expect targets_of(site.bo) == "25% by 31 March 2027, 50% by 30 April 2027, 75% by 30 May 2027"
    expect tab.texts(css(".due a")) == ["Plot 1, ann"] and targets_of(site.ann) == "none"

    inspect(site.bo, "2027-04-01", 10)
    later = signed_in("olive").open_tab("/notices")
    expect later.texts(css(".due button")) == ["Issue friendly word"]
  })
}

test "the form suggests only the targets that are below the pass mark" with scenarios, test_tabs {
  play(() => {
    bo = open_site().bo
    (pass_mark, expected) = each(
      (51, "25% by 31 March 2027, 50% by 30 April 2027, 51% by 30 May 2027"),
      (50, "25% by 31 March 2027, 50% by 30 May 2027"),
      (25, "25% by 30 May 2027"),
    )
    set_pass_mark(pass_mark)
    open_form(bo).click("Agree it")
    expect targets_of(bo) == expected
  })
}

test "an officer makes up their own targets, whose dates skip days off" with scenarios, test_tabs {
  play(() => {
    bo = open_site().bo
    scenes.excuse("bo", "2027-03-02", "2027-03-03")
    tab = open_form(bo)
    tab.click("Add a target")
    expect not tab.is_visible("Add a target")
    tab.click("Remove target 1")
    tab.type("Target 1, growing days", "10")
    tab.type("Target 2, cultivated (%)", "33")
    tab.type("Target 2, growing days", "20")
    tab.type("Last target, growing days", "181")
    mail = mail_from(() => {
      tab.click("Agree it")
      expect tab.is_visible("Enter from 1 to 180 days.")
      tab.type("Last target, growing days", "180")
      tab.click("Agree it")
      expect tab.is_visible("Each target needs a higher percentage than the one before.")
    })

    expect mail.is_empty() and targets_of(bo) == "none"
    tab.type("Target 2, cultivated (%)", "60")
    expect tab.texts(css("dialog legend")) == [
      "Target 1, by 13 March 2027",
      "Target 2, by 23 March 2027",
      "Last target, by 30 August 2027",
    ]
    tab.click("Agree it")
    expect targets_of(bo) == "50% by 13 March 2027, 60% by 23 March 2027, 75% by 30 August 2027"
    expect tab.is_visible("The next target is 50% by 13 March 2027")
      and not tab.is_visible("Agree a plan for plot 2")
  })
}

test "a form that's left open saves nothing until the officer has been told what changed"
    with scenarios, test_tabs {
  play(() => {
    bo = open_site().bo
    tab = open_form(bo)
    set_pass_mark(90)
    expect scenarios.becomes_true(15s, () => tab.value("Pass mark (%)") == "90")
    tab.click("Agree it")
    expect targets_of(bo) == "none"
    tab.click("Agree it")
    expect targets_of(bo) == "25% by 31 March 2027, 50% by 30 April 2027, 90% by 30 May 2027"
  })
}

test "after a reload, the targets that the form shows are the ones that are saved"
    with scenarios, test_tabs {
  play(() => {
    bo = open_site().bo
    tab = open_form(bo)
    tab.type("Target 1, growing days", "10")
    tab.reload()
    tab.click("Agree a plan for plot 2")
    legend = copy tab.texts(css("dialog legend"))[0]
    tab.click("Agree it")
    expect legend == "Target 1, by {dates.long_date(dates_of(bo)[0])}"
  })
}

test "the form says what a plan does to the committee's case and the warning"
    with scenarios, test_tabs {
  play(() => {
    bo = open_site().bo
    send_to_committee(bo)
    expect open_form(bo).texts(css(".consequences")) == [
      "It lasts until the plot passes, and can't be taken back. Its days are all counted from tomorrow. They can be raised up to the first target's date, but never lowered. The plot will no longer be for the committee. The final notice stays, with its deadline. bo will be emailed the targets.",
    ]
  })
}
