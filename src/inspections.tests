import tasks
import test_tabs { css }
import server/scenarios { becomes_true, wait }
import ../share/calendar { on }
import ../share/findings { Concerns, Note }
import ./main { play }
import ./scene_accounts { signed_in }
import ./scenes {
  inspect, open_site, recording, refusal, set_pass_mark, skip_to, warn, withdrawing,
}
import ./plots
import ./reports
import ./letters
import ./warnings

test "an inspection's date has to be believable" with scenarios {
  play(() => {
    (site, val) = (open_site(), signed_in("val"))
    val.send(recording(site.ann, "2027-02-25", 50))
    for (day, message) in [
      ("2027-03-02", "That day hasn't come yet."),
      ("2027-02-14", "An inspection has to be recorded within 14 days."),
      ("2027-02-15", "That's before this tenancy began."),
      ("2027-02-24", "Plot 1 was already inspected on 25 February 2027."),
      ("2027-02-25", "Plot 1 was already inspected on 25 February 2027."),
    ] {
      expect refusal(val, recording(site.ann, day, 50)) == message
    }

    inspect(site.ann, "2027-03-02", 50)
  })
}

test "a pass that's typed up after a later failure is refused, until that failure is withdrawn"
    with scenarios {
  play(() => {
    ann = open_site().ann
    warn(ann, "2027-03-01")
    inspect(ann, "2027-03-16", 70)
    (val, late_pass) = (signed_in("val"), recording(ann, "2027-03-10", 80))
    expect refusal(val, late_pass) == "Plot 1 was already inspected on 16 March 2027."
    expect scenes.proposal(ann)?.step == :first_notice

    signed_in("olive").send(withdrawing(ann, "2027-03-16", 70))
    val.send(late_pass)
    val.send(recording(ann, "2027-03-16", 70))
    expect scenes.board_row(ann).warning is none and scenes.proposal(ann)?.step == :friendly_word
  })
}

test "only a volunteer inspects, and only a plot that someone else still rents" with scenarios {
  play(() => {
    (site, val) = (open_site(), signed_in("val"))
    expect refusal(signed_in("bo"), recording(site.ann, "2027-03-01", 0))
      == "That's only for the volunteers who inspect plots."
    expect refusal(val, recording(site.val, "2027-03-01", 100))
      == "That's your own plot, so leave it to someone else."
    signed_in("sec").send(Server.plots.end_tenancy(site.ann))
    expect refusal(val, recording(site.ann, "2027-03-01", 0)) == "That tenancy has ended."
    expect val.send(Server.inspections.round()).stops.map(stop => stop.plot) == ["2", "3", "4"]
  })
}

test "of three people who record the same plot at once, one succeeds" with scenarios {
  play(() => {
    site = open_site()
    inspectors = ["val", "olive", "sec"].map(name => signed_in(name))
    simulate(only: [], () => {
      replies =
        tasks.map_index(3, i => inspectors[i].post_call(recording(site.ann, "2027-03-01", 40)))
      expect replies.count(reply => reply.status() == 200) == 1
      expect replies.count(reply => reply.contains("already inspected")) == 2
    })
  })
}

test "after its first day, only an officer withdraws a failure, and not their own" with scenarios {
  play(() => {
    olives = open_site().olive
    inspect(olives, "2027-03-01", 40)
    skip_to("2027-03-02")
    (call, secretary) = (withdrawing(olives, "2027-03-01", 40), signed_in("sec"))
    expect refusal(signed_in("val"), call) == "Ask an officer to withdraw it."
    expect refusal(signed_in("olive"), call) == "That's your own plot, so leave it to someone else."
    expect secretary.send(withdrawing(olives, "2027-03-01", 45)) fails e
      and e.code == "changed_elsewhere"
    secretary.send(call)
    expect refusal(secretary, call) == "That inspection has been withdrawn already."
  })
}

test "a volunteer is told if their record has been withdrawn, and can't withdraw its replacement"
    with scenarios {
  play(() => {
    (ann, val, olive) = (open_site().ann, signed_in("val"), signed_in("olive"))
    (adding, removing) = (recording(ann, "2027-03-01", 40), withdrawing(ann, "2027-03-01", 40))
    val.send(adding)
    olive.send(removing)
    olive.send(adding)
    expect refusal(val, removing) == "That inspection has been withdrawn already."
  })
}

type Difference = cultivated(Percent) | concerns(Concerns) | note(Note)

test "an old screen withdraws an inspection just if it showed the same findings" (
  first: Findings,
  difference: Difference,
) with scenarios {
  var second = copy first
  match difference {
    :cultivated(percent) => second.cultivated = percent
    :concerns(ticked) => second.concerns = ticked
    :note(text) => second.note = text
  }

  play(() => {
    (ann, olive, day) = (open_site().ann, signed_in("olive"), scenes.date("2027-03-01"))
    olive.send(Server.inspections.record(ann, day, first))
    call = withdrawing_latest(ann)
    olive.send(call)
    olive.send(Server.inspections.record(ann, day, second))

    reply = signed_in("sec").post_call(call)
    expect if second == first { reply.status() == 200 } else { reply.contains("changed_elsewhere") }
  })
}

test "a pass can only be withdrawn on its first day, while nothing has followed it" with scenarios {
  play(() => {
    (site, olive, too_late) =
      (open_site(), signed_in("olive"), "It's too late to withdraw that pass.")
    for id in [site.ann, site.bo, site.val] { olive.send(recording(id, "2027-02-28", 80)) }
    expect refusal(signed_in("val"), withdrawing(site.ann, "2027-02-28", 80))
      == "Ask an officer to withdraw it."
    olive.send(withdrawing(site.ann, "2027-02-28", 80))
    inspect(site.bo, "2027-03-01", 10)
    expect refusal(olive, withdrawing(site.bo, "2027-02-28", 80)) == too_late
    skip_to("2027-03-02")
    expect refusal(olive, withdrawing(site.val, "2027-02-28", 80)) == too_late
  })
}

test "one person may record a tenancy 20 times in a day, whichever days they give" with scenarios {
  play(() => {
    site = open_site()
    skip_to("2027-03-02")
    (val, olive, day) = (signed_in("val"), signed_in("olive"), each("2027-03-01", "2027-03-02"))
    for _ in 0..20 {
      val.send(recording(site.ann, day, 40))
      val.send(withdrawing(site.ann, day, 40))
    }

    expect refusal(val, recording(site.ann, "2027-03-02", 40))
      == "You've recorded 20 inspections of plot 1 today, counting withdrawn ones, which is the limit. Try tomorrow, or ask someone else to record it."
    val.send(recording(site.bo, "2027-03-02", 40))
    olive.send(recording(site.ann, "2027-03-02", 40))
    inspect(site.ann, "2027-03-03", 40)
    expect scenarios.stored_rows("entries").size == 23
  })
}

test "the round and the board list the plots in the order that they're walked" with scenarios {
  play(() => {
    secretary = signed_in("sec")
    _ = (secretary.send(Server.plots.add("10")), scenes.new_tenant("cy", "10"), open_site())
    expect secretary.send(Server.inspections.round()).stops.map(it => it.plot).join(" ")
      == "1 2 3 4 10"
    expect secretary.send(Server.warnings.board()).rows.map(it => it.plot).join(" ") == "1 2 3 4 10"
  })
}

test "a plot with a warning is judged by the lower of the site's mark and its letter's"
    with scenarios {
  play(() => {
    ann = open_site().ann
    warn(ann, "2027-03-01")
    skip_to("2027-03-16")
    (site_mark, cultivated, cited_mark) =
      each((90, 75, none), (90, 70, some(75)), (60, 65, none), (60, 59, some(60)))
    set_pass_mark(site_mark)
    inspect(ann, "2027-03-16", cultivated)
    if cited_mark is some(mark) {
      signed_in("olive").send(scenes.issuing(ann))
      letter = signed_in("ann").send(Server.letters.current(ann))
      expect letter.subject == "First notice about plot 1"
      expect letter.paragraphs[1].ends_with("The pass mark was {mark}%.")
    } else {
      expect scenes.board_row(ann).stage is :in_good_order
    }
  })
}

test "the mark that was mailed still holds when the failure that it came from is withdrawn"
    with scenarios {
  play(() => {
    ann = open_site().ann
    set_pass_mark(90)
    inspect(ann, "2027-03-01", 40)
    set_pass_mark(75)
    warn(ann, "2027-03-02")
    set_pass_mark(90)
    signed_in("olive").send(withdrawing(ann, "2027-03-02", 40))
    expect scenes.board_row(ann).warning == :friendly_word
    inspect(ann, "2027-03-20", 80)
    expect scenes.board_row(ann).stage is :in_good_order
  })
}

test "a volunteer withdraws a failure that another has followed, unless a letter could have let it pass"
    with scenarios {
  play(() => {
    (ann, val, olive) = (open_site().ann, signed_in("val"), signed_in("olive"))
    olive.send(recording(ann, "2027-02-26", 100))
    set_pass_mark(90)
    cultivated = each(74, 75)
    val.send(recording(ann, "2027-02-27", cultivated))
    val.send(recording(ann, "2027-02-28", 10))
    call = withdrawing(ann, "2027-02-27", cultivated)
    if cultivated == 74 {
      val.send(call)
    } else {
      expect refusal(val, call)
        == "It's too late for you to withdraw that one, since another inspection has followed it."
      olive.send(call)
    }
  })
}

// ## Through the page

test "a raised mark shows on the volunteer's form, but only reaches a warned plot once it has passed"
    with scenarios, test_tabs {
  play(() => {
    ann = open_site().ann
    warn(ann, "2027-03-01")
    skip_to("2027-03-16")
    set_pass_mark(90)
    for name in ["ann", "olive"] {
      expect signed_in(name).open_tab("/notices/{ann}").has_text(css(".advice"), "at least 75%")
    }

    tab = signed_in("val").open_tab("/inspect")
    tab.click(css(".tile:nth-child(1)"))
    tab.type("Cultivated", "80")
    expect tab.is_visible("Below the 90% pass mark")
    tab.click("Record")
    expect scenes.board_row(ann).stage is :in_good_order

    inspect(ann, "2027-03-17", 80)
    expect scenes.proposal(ann)?.step == :friendly_word
  })
}

test "a volunteer walks the round, and sees what the others have done" with scenarios, test_tabs {
  play(() => {
    (site, olive) = (open_site(), signed_in("olive"))
    olive.send(recording(site.ann, "2027-02-21", 90))
    tab = signed_in("val").open_tab("/inspect")
    tab.click(css(".tile:nth-child(1)"))
    tab.type("Cultivated", "75")
    expect tab.is_visible("75% cultivated") and tab.is_visible("Passes")
    tab.type("Cultivated", "70")
    expect tab.is_visible("Below the 75% pass mark") and tab.count(css(".planted")) == 14
    tab.click("Record")

    olive.send(recording(site.bo, "2027-03-01", 20))
    expect becomes_true(15s, () => tab.has_text(css(".round-progress"), "2 of 4 inspected today"))
    expect tab.texts(css(".tile small"))
      == ["You recorded 70%", "Done today", "Your own plot", "Not yet inspected"]
    expect tab.is_disabled(css(".tile:nth-child(3)"))

    skip_to("2027-03-02")
    tab.reload()
    expect tab.texts(css(".tile small"))[0] == "Last 1 Mar 2027"
  })
}

const no_figure = "Slide to choose a figure"
const choose_a_figure = "Choose a figure for how much is cultivated."

test "the form opens with no figure, and is refused until one is chosen" with scenarios, test_tabs {
  play(() => {
    _ = open_site()
    (pass_mark, typed) = each((75, "0"), (75, "75"), (75, "100"), (62, "0"), (62, "62"))
    set_pass_mark(pass_mark)
    skip_to("2027-03-02")
    tab = signed_in("val").open_tab("/inspect")
    tab.click(css(".tile:nth-child(1)"))
    expect tab.texts(css(".verdict > *")) == [no_figure]
    tab.click("Record")
    expect tab.is_visible(choose_a_figure) and scenarios.stored_rows("entries").is_empty()

    tab.type("Cultivated", "100")
    tab.click("Cancel")
    tab.click(css(".tile:nth-child(1)"))
    tab.click("Record")
    expect tab.is_visible(choose_a_figure) and scenarios.stored_rows("entries").is_empty()

    tab.type("Cultivated", typed)
    expect not tab.is_visible(choose_a_figure)
    tab.click("Record")
    expect tab.is_visible("You recorded {typed}%")
    tab.click(css(".tile:nth-child(2)"))
    expect tab.texts(css(".verdict > *")) == [no_figure]
  })
}

test "the form's verdict is the server's, under the site's own pass mark"
    with scenarios, test_tabs {
  play(() => {
    ann = open_site().ann
    set_pass_mark(62)
    tab = signed_in("val").open_tab("/inspect")
    tab.click(css(".tile:nth-child(1)"))
    (typed, verdict, is_due) =
      each(("62", "Passes", false), ("61", "Below the 62% pass mark", true))
    tab.type("Cultivated", typed)
    expect tab.texts(css(".verdict .badge")) == [verdict]
    tab.click("Record")
    expect tab.is_visible("You recorded {typed}%") and (scenes.proposal(ann) is not none) == is_due
  })
}

test "an inspection is recorded once, whatever the signal does" with scenarios, test_tabs {
  play(() => {
    _ = open_site()
    tab = signed_in("val").open_tab("/inspect")
    tab.click(css(".tile:nth-child(1)"))
    tab.type("Cultivated", "75")
    tab.set_network(each(:lost_request(1), :lost_reply(1), :repeat(5s)))
    tab.click("Record")
    wait(45s)
    expect tab.is_visible("You recorded 75%") and not tab.is_visible("Record")
    expect scenarios.stored_rows("entries").size == 1
  })
}

test "a volunteer takes back a slip, and records the plot again" with scenarios, test_tabs {
  play(() => {
    inspect(open_site().ann, "2027-03-01", 10)
    tab = signed_in("val").open_tab("/inspect")
    tab.click(css(".tile:nth-child(1)"))
    tab.type("Reason, which the tenant will see", "Wrong plot")
    tab.click("Withdraw it")
    tab.click(css(".tile:nth-child(1)"))
    tab.type("Cultivated", "75")
    tab.click("Record")
    expect signed_in("ann").open_tab("/").texts(css(".timeline .badge")) == ["Passed", "Withdrawn"]
  })
}

test "a volunteer reaches today's slip after someone else's visit has followed it"
    with scenarios, test_tabs {
  play(() => {
    (ann, val, cultivated) = (open_site().ann, signed_in("val"), each(10, 80))
    val.send(recording(ann, "2027-02-27", cultivated))
    signed_in("olive").send(recording(ann, "2027-03-01", 40))
    tab = val.open_tab("/inspect")
    expect tab.texts(css(".tile small"))[0] == "You recorded {cultivated}%"
    tab.click(css(".tile:nth-child(1)"))
    expect not tab.is_visible("Keep it, and record a later one")
    tab.type("Reason, which the tenant will see", "Wrong plot")
    tab.click("Withdraw it")
    if cultivated == 10 {
      expect tab.texts(css(".tile small"))[0] == "Done today"
      expect tab.is_disabled(css(".tile:nth-child(1)"))
    } else {
      expect tab.screen().contains("It's too late for you to withdraw that one")
    }

    expect scenes.board_row(ann).cultivated == 40
  })
}

test "a volunteer keeps what they typed up today, and records a later visit"
    with scenarios, test_tabs {
  play(() => {
    (ann, val) = (open_site().ann, signed_in("val"))
    val.send(recording(ann, "2027-02-27", 10))
    tab = val.open_tab("/inspect")
    tab.click(css(".tile:nth-child(1)"))
    tab.click("Keep it, and record a later one")
    tab.type("Cultivated", "40")
    tab.click("Record")
    expect tab.texts(css(".tile small"))[0] == "You recorded 40%"

    report = scenes.shown(ann)
    expect report.events.map(it => (it.day, it.effect))
      == [(on("2027-03-01"), :gives_grounds), (on("2027-02-27"), :gives_grounds)]
    expect report.proposal is some(due)
      and due.step is :friendly_word
      and due.cultivated == 40
      and due.failed_on == on("2027-03-01")
  })
}

test "an officer withdraws an inspection, which sets its notice aside" with scenarios, test_tabs {
  play(() => {
    ann = open_site().ann
    warn(ann, "2027-03-01")
    (office, tab) = (signed_in("olive").open_tab("/notices/{ann}"), signed_in("ann").open_tab("/"))
    expect not tab.is_visible("Withdraw the inspection of 1 March 2027")
    office.click("Withdraw the inspection of 1 March 2027")
    office.type("Reason, which the tenant will see", "That was plot 11.")
    office.click("Withdraw it")
    expect becomes_true(15s, () => tab.is_visible("Withdrawn: That was plot 11."))
    expect tab.texts(css(".timeline .badge")) == ["Set aside", "Withdrawn"]
      and tab.is_visible("Not inspected yet")
  })
}

test "an officer who was withdrawing an inspection doesn't withdraw its replacement instead"
    with scenarios, test_tabs {
  play(() => {
    (ann, val) = (open_site().ann, signed_in("val"))
    rude = Findings { cultivated: 40, note: "A disgrace." }
    val.send(Server.inspections.record(ann, scenes.date("2027-03-01"), rude))
    office = signed_in("olive").open_tab("/notices/{ann}")
    office.click("Withdraw the inspection of 1 March 2027")
    office.type("Reason, which the tenant will see", "That note was rude.")

    val.send(withdrawing_latest(ann))
    warn(ann, "2027-03-01")
    wait(5s)
    office.click("Withdraw it")
    expect scenes.board_row(ann).warning == :friendly_word
  })
}

// The call that an officer's screen would make now.
fn withdrawing_latest(tenancy_id: Str) -> calls.ExportCall<()> {
  shown = signed_in("olive").send(Server.reports.one(tenancy_id))
  seen = shown.events[0].withdrawable else panic("it can't be withdrawn")
  Server.inspections.withdraw(Seen.of(seen), "A mistake")
}

test "after a reload, the figure that the form shows is the one that's saved"
    with scenarios, test_tabs {
  play(() => {
    _ = open_site()
    tab = signed_in("val").open_tab("/inspect")
    tab.click(css(".tile:nth-child(1)"))
    tab.type("Cultivated", "20")
    tab.type("Note for the tenant", "Only for Ann")
    tab.reload()
    is_same_plot = each(true, false)
    tab.click(if is_same_plot { css(".tile:nth-child(1)") } else { css(".tile:nth-child(2)") })
    expect is_same_plot or tab.value("Note for the tenant") == ""
    shown = tab.texts(css(".verdict b"))[0].replace(" cultivated", "")
    expect is_same_plot or shown == no_figure
    tab.click("Record")
    expect tab.is_visible(if shown == no_figure { choose_a_figure } else { "You recorded {shown}" })
  })
}

test "a visit on the deadline day advances nothing, though there's no signal until the next"
    with scenarios, test_tabs {
  play(() => {
    ann = open_site().ann
    warn(ann, "2027-03-01")
    skip_to("2027-03-15")
    tab = signed_in("val").open_tab("/inspect")
    tab.click(css(".tile:nth-child(1)"))
    tab.type("Cultivated", "40")
    tab.set_network(:offline)
    tab.click("Record")
    wait(1m)

    skip_to("2027-03-16")
    tab.set_network(:ok)
    wait(1m)
    tab.click("Record")
    expect scenes.proposal(ann) is none
    expect scenes.board_row(ann).inspected_on == on("2027-03-15")
  })
}

test "a new pass mark doesn't move the slider of a form that's open" with scenarios, test_tabs {
  play(() => {
    ann = open_site().ann
    tab = signed_in("val").open_tab("/inspect")
    tab.click(css(".tile:nth-child(1)"))
    tab.type("Cultivated", "75")
    set_pass_mark(90)
    expect becomes_true(15s, () => tab.is_visible("Below the 90% pass mark"))
    expect tab.is_visible("75% cultivated")
    tab.click("Record")
    expect scenes.board_row(ann).cultivated == 75
  })
}

type Meanwhile = midnight | new_pass_mark(Percent) | neighbour_inspected | tab_hidden
type Interruptions = List<Meanwhile> where it.size <= 3

test "whatever happens while the form is open, it saves what the volunteer left in it" (
  pass_mark: Percent,
  slid_to: Percent?,
  is_backdated: Bool,
  interruptions: Interruptions,
) with scenarios, test_tabs {
  set_time_limit(5m)
  play(() => {
    site = open_site()
    set_pass_mark(pass_mark)
    tab = signed_in("val").open_tab("/inspect")
    tab.click(css(".tile:nth-child(1)"))
    chosen = slid_to.map(percent => percent / 5 * 5)
    if chosen is some(percent) { tab.type("Cultivated", "{percent}") }
    if is_backdated { tab.type("Inspected on", "2027-02-27") }

    for interruption in interruptions {
      match interruption {
        :midnight => scenarios.move_clock(24h)
        :new_pass_mark(percent) => set_pass_mark(percent)
        :neighbour_inspected =>
          _ = signed_in("olive").post_call(recording(site.bo, "2027-03-01", 40))
        :tab_hidden => {
          tab.hide()
          tab.show()
        }
      }

      wait(5s)
    }

    verdict = tab.texts(css(".verdict > *"))
    tab.click("Record")
    row = scenes.board_row(site.ann)
    cultivated = chosen else {
      expect verdict == [no_figure] and tab.is_visible(choose_a_figure) and row.inspected_on is none
      return
    }

    expect row.inspected_on == on(if is_backdated { "2027-02-27" } else { "2027-03-01" })
    expect row.cultivated == cultivated and verdict[0] == "{cultivated}% cultivated"
    expect (row.stage is :in_good_order) == (verdict[1] == "Passes")
  })
}

type Inspector = val | olive
data Typed { by: Inspector, is_withdrawn: Bool }
type TypedUp = List<Typed> where 1 <= it.size <= 4

test "a volunteer's tile leads to each of today's records in turn, and to nobody else's" (
  typed_up: TypedUp,
  is_today_done: Bool,
) with scenarios, test_tabs {
  set_time_limit(5m)
  play(() => {
    ann = open_site().ann
    signed_in("val").send(recording(ann, "2027-02-21", 50))
    skip_to("2027-03-02")
    var own = List<Int>()
    for i, Typed { by, is_withdrawn } in typed_up {
      (inspector, day) = (signed_in(by.name), "2027-02-{22 + i}")
      inspector.send(recording(ann, day, Percent(10 + i)))
      if is_withdrawn { inspector.send(withdrawing(ann, day, Percent(10 + i))) }
      if by is :val and not is_withdrawn { own.push(10 + i) }
    }

    if is_today_done { signed_in("olive").send(recording(ann, "2027-03-02", 40)) }
    tab = signed_in("val").open_tab("/inspect")
    for cultivated in reverse own {
      expect tab.texts(css(".tile small"))[0] == "You recorded {cultivated}%"
      tab.click(css(".tile:nth-child(1)"))
      expect tab.is_visible("Keep it, and record a later one") == not is_today_done
      tab.type("Reason, which the tenant will see", "Wrong plot")
      tab.click("Withdraw it")
    }

    expect not tab.has_text(css(".tiles"), "%")
    expect tab.is_disabled(css(".tile:nth-child(1)")) == is_today_done
  })
}
