import tasks
import test_tabs { BrowserTab, css }
import server/scenarios { anonymous, becomes_true, kill, start }
import ../share/calendar { on }
import ./main { play }
import ./people
import ./plots
import ./reports
import ./scene_accounts { id_of, signed_in }
import ./scene_mail { mail_from }
import ./scenes {
  adding_winter, agree, board_row, correctable, correcting, dates_of, excuse, inspect, issuing,
  open_site, refusal, set_pass_mark, shown, skip_to, warn,
}
import ./site_rules
import ./time_off
import ./warnings
import ./roles

// Ann's plot is 10% on 1 March, and that day Olive types 3 days for 30. Returns Ann's tenancy.
fn make_the_slip() -> Text {
  ann = open_site().ann
  inspect(ann, "2027-03-01", 10)
  agree(ann, [(25, 3), (50, 60), (75, 90)])
  ann
}

// Goes on to that day, and has the secretary correct the days. Returns the mail that this causes.
fn correct_on(day: Str, tenancy_id: Str, days: [GraceDays]) -> List<Text> {
  skip_to(day)
  mail_from(() => signed_in("sec").send(correcting(tenancy_id, days)))
}

fn entries_saved() -> Int { scenarios.stored_rows("entries").size }

test "the tenant is emailed the corrected days, and is held to them" with scenarios {
  play(() => {
    ann = make_the_slip()
    mail = correct_on(each("2027-03-02", "2027-03-04"), ann, [30, 60, 90])
    expect mail.map(it => it.split('|').list().join("\n")) == [
      """
        ann
        Corrected plan for plot 1
        Dear ann,
        We've corrected the days in the plan for plot 1 that was agreed on 1 March 2027. These are now its targets for how much of the plot is cultivated.
        25% by 31 March 2027
        50% by 30 April 2027
        75% by 30 May 2027
        An inspection is held to the latest target whose date has passed, and doesn't count against you if it meets that target. One that falls short can lead to a warning, or take one further. The plan lasts until the plot passes.
        Winter and excused days move these dates later. If illness or anything else is keeping you from your plot, please ask the secretary to excuse that time.
        Secretary, for the committee
        https://app.example
        """,
    ]
    expect board_row(ann).next_target?.phrase() == "25% by 31 March 2027"

    inspect(ann, "2027-03-05", 15)
    expect shown(ann).events[0].effect is :on_track and board_row(ann).stage is :on_a_plan
    inspect(ann, "2027-04-01", 20)
    letters = mail_from(() => signed_in("olive").send(issuing(ann)))
    expect letters[0].starts_with("ann|Friendly word about plot 1|")
    expect letters[0].contains("|The plot missed its plan's target of 25% by 31 March 2027. ")
  })
}

test "it's too late for a correction once the first target's date has passed" with scenarios {
  play(() => {
    ann = make_the_slip()
    skip_to("2027-03-04")
    left_open = correcting(ann, [30, 60, 90])
    skip_to("2027-03-05")
    mail = mail_from(() => {
      expect refusal(signed_in("sec"), left_open)
        == "It's too late to correct this plan, since its first target's date was 4 March 2027."
    })

    expect mail.is_empty() and entries_saved() == 2
    expect correctable(ann) is none and dates_of(ann)[0] == on("2027-03-04")
  })
}

test "a plan can be corrected again, and days off move the corrected dates" with scenarios {
  play(() => {
    ann = make_the_slip()
    excuse("ann", "2027-03-10", "2027-03-11")
    _ = correct_on("2027-03-02", ann, [30, 70, 100])
    expect dates_of(ann) == [on("2027-04-02"), on("2027-05-12"), on("2027-06-11")]
    mail = correct_on("2027-03-20", ann, [40, 70, 100])
    expect mail.size == 1
      and mail[0].contains("|25% by 12 April 2027|50% by 12 May 2027|75% by 11 June 2027|")

    secretary = signed_in("sec")
    secretary.send(adding_winter("2027-04-10", "2027-04-19"))
    expect dates_of(ann) == [on("2027-04-22"), on("2027-05-22"), on("2027-06-21")]
  })
}

test "a winter that only the corrected days reach can't be removed" with scenarios {
  play(() => {
    (ann, secretary) = (make_the_slip(), signed_in("sec"))
    secretary.send(adding_winter("2027-06-10", "2027-06-19"))
    _ = correct_on("2027-03-01", ann, [3, 60, 120])
    winter = Seen.of(secretary.send(Server.site_rules.winters())[0])
    expect refusal(secretary, Server.site_rules.remove_winter(winter))
      == "That would bring forward a deadline that a tenant has already been given."
  })
}

test "the secretary decides a request by the corrected dates" with scenarios {
  play(() => {
    ann = make_the_slip()
    signed_in("ann").send(scenes.asking("2027-03-10", "2027-03-11"))
    stale = scenes.deciding(true)
    _ = correct_on("2027-03-02", ann, [30, 60, 90])
    expect signed_in("sec").send(stale) fails e and e.code == "changed_elsewhere"
    outlook = copy signed_in("sec").send(Server.time_off.inbox()).waiting[0].outlooks[0]
    expect outlook.now.targets[0].date == on("2027-03-31")
    expect outlook.if_approved.targets[0].date == on("2027-04-02")
  })
}

test "days that make no sense, change nothing or bring a date forward are refused, with the reason"
    with scenarios {
  play(() => {
    ann = make_the_slip()
    skip_to("2027-03-02")
    rising = "Each target needs more growing days than the one before."
    one_each = "Give the growing days for each of the plan's targets, and no others."
    sooner = "growing days that it has now, since a plan's dates never move earlier."
    cases: List<(List<GraceDays>, Text)> = [
      ([60, 60, 90], rising),
      ([30, 91, 90], rising),
      ([3, 60, 90], "Those are the days that the plan already has, so there's nothing to correct."),
      ([2, 60, 90], "The 25% target needs at least the 3 {sooner}"),
      ([30, 70, 89], "The 75% target needs at least the 90 {sooner}"),
      ([], one_each),
      ([30, 60], one_each),
      ([30, 60, 90, 120], one_each),
    ]

    mail = mail_from(() => {
      for (days, why) in cases {
        expect refusal(signed_in("olive"), correcting(ann, days)) == why
      }
    })

    expect mail.is_empty() and entries_saved() == 2
  })
}

test "only an officer corrects a plan, for someone else's running tenancy" with scenarios {
  play(() => {
    (ann, secretary) = (make_the_slip(), signed_in("sec"))
    call = correcting(ann, [30, 60, 90])
    seen = correctable(ann) else panic("it's in time")
    bos = copy secretary.send(Server.warnings.board()).rows[1].tenancy_id
    no_plan =
      Server.corrections.correct(Seen.of(Correctable { ..seen, tenancy_id: bos }), [30, 60, 90])
    officers_only = "That's only for the committee's officers."
    mail = mail_from(() => {
      expect anonymous().send(call) fails e and e.kind is :signed_out
      for name in ["val", "ann"] {
        expect refusal(signed_in(name), call) == officers_only
        expect refusal(signed_in(name), no_plan) == officers_only
      }

      expect refusal(secretary, no_plan) == "Plot 2 has no plan to correct."
      role = each(roles.Role.officer, :secretary)
      secretary.send(Server.people.set_role(id_of(secretary, "ann"), role))
      expect refusal(signed_in("ann"), call) == "That's your own plot, so leave it to someone else."
      expect signed_in("ann").send(Server.reports.one(ann)).correctable is none

      secretary.send(Server.plots.end_tenancy(ann))
      expect refusal(secretary, call) == "That tenancy has ended." and correctable(ann) is none
    })

    expect mail.is_empty() and entries_saved() == 2
  })
}

test "a correction that's sent again is saved once, and the next officer has to see it first"
    with scenarios {
  play(() => {
    ann = make_the_slip()
    skip_to("2027-03-02")
    (first, second) = (correcting(ann, [30, 60, 90]), correcting(ann, [40, 60, 90]))
    olive = signed_in("olive").with_header("idempotency-key", "once")
    expect mail_from(() => olive.send(first)).size == 1
    if each(true, false) {
      kill()
      start([])
    }

    mail = mail_from(() => {
      olive.send(first)
      expect signed_in("sec").send(second) fails e and e.code == "changed_elsewhere"
    })

    expect mail.is_empty() and entries_saved() == 3 and dates_of(ann)[0] == on("2027-03-31")
    expect correct_on("2027-03-02", ann, [40, 60, 90]).size == 1
    expect dates_of(ann)[0] == on("2027-04-10")
  })
}

test "of two officers who correct a plan at once, one succeeds" with scenarios {
  play(() => {
    ann = make_the_slip()
    sent = [
      signed_in("olive").new_call(correcting(ann, [30, 60, 90])),
      signed_in("sec").new_call(correcting(ann, [40, 60, 90])),
    ]
    mail = mail_from(() => {
      replies = simulate(only: [], () => tasks.map_index(2, i => sent[i].send()))
      expect replies.count(reply => reply.status() == 200) == 1
      expect replies.count(reply => reply.contains("changed_elsewhere")) == 1
      expect dates_of(ann)[0]
        == on(if replies[0].status() == 200 { "2027-03-31" } else { "2027-04-10" })
    })

    expect mail.size == 1 and entries_saved() == 3
  })
}

test "a correction isn't saved once days off have moved the dates that the officer saw"
    with scenarios {
  play(() => {
    ann = make_the_slip()
    stale = correcting(ann, [30, 60, 90])
    excuse("ann", "2027-03-10", "2027-03-11")
    expect signed_in("olive").send(stale) fails e and e.code == "changed_elsewhere"
  })
}

test "a correction changes no percentage or warning, and a pass leaves nothing to correct"
    with scenarios {
  play(() => {
    bo = open_site().bo
    warn(bo, "2027-03-01")
    agree(bo, [(50, 10), (75, 20)])
    skip_to("2027-03-02")
    set_pass_mark(90)
    expect correct_on("2027-03-02", bo, [20, 40])[0]
      .contains("|50% by 21 March 2027|75% by 10 April 2027|")
    expect board_row(bo).warning == :friendly_word and board_row(bo).deadline == on("2027-03-15")

    left_open = correcting(bo, [30, 50])
    inspect(bo, "2027-04-11", 75)
    expect board_row(bo).stage is :in_good_order and correctable(bo) is none
    expect refusal(signed_in("olive"), left_open) == "Plot 2 has no plan to correct."

    inspect(bo, "2027-04-12", 75)
    expect mail_from(() => agree(bo, [(90, 30)]))[0].starts_with("bo|Plan for plot 2|")
  })
}

test "time that's excused afterwards allows a correction again, and a step stays set aside"
    with scenarios {
  play(() => {
    ann = make_the_slip()
    inspect(ann, "2027-03-05", 15)
    signed_in("olive").send(issuing(ann))
    expect correctable(ann) is none
    excuse("ann", "2027-03-02", "2027-03-02")
    expect correct_on("2027-03-05", ann, [30, 60, 90]).size == 1
    expect shown(ann).events.map(it => it.effect)
      == [:corrects_plan, :set_aside, :on_track, :starts_plan, :gives_grounds]
  })
}

// ## Through the page

fn open_form(name: Str, tenancy_id: Str) -> BrowserTab {
  tab = signed_in(name).open_tab("/notices/{tenancy_id}")
  tab.click("Correct the days")
  tab
}

fn fill_in(tab: BrowserTab, days: [Int]) {
  for i, count in days { tab.type("Growing days for {25 * (i + 1)}%", "{count}") }
}

fn words(tab: BrowserTab, selector: Str) -> Text {
  tab.texts(css(selector)).map(it => it.words().list().join(" ")).join(" / ")
}

const corrected = "The plan for plot 1 has been corrected."

test "after a correction, the tenant's page, the printed plan and the board give the same dates"
    with scenarios, test_tabs {
  play(() => {
    ann = make_the_slip()
    skip_to("2027-03-02")
    tab = open_form("sec", ann)
    expect [25, 50, 75].map(it => tab.value("Growing days for {it}%")).join(" ") == "3 60 90"
    fill_in(tab, [30])
    tab.click("Correct them")
    expect tab.is_visible(corrected) and tab.count(css("dialog")) == 0
    tab.visit("/notices")
    expect words(tab, "tbody tr:first-child").contains("25% by 31 Mar 2027")

    anns = signed_in("ann").open_tab("/")
    expect words(anns, ".standing h2, .days-left b")
      == "The next target is 25% by 31 March 2027 / 30 growing days left"
    expect words(anns, ".corrects_plan .badge, .corrects_plan small, .corrects_plan p")
      == "Corrected / 2 March 2027, by Secretary / 25% by 31 March 2027 / 50% by 30 April 2027 / 75% by 30 May 2027"
    expect words(anns, ".starts_plan .badge, .starts_plan small, .starts_plan p")
      == "Agreed / 1 March 2027, by olive / 25% by 4 March 2027 / 50% by 30 April 2027 / 75% by 30 May 2027"
    anns.click("Read or print the plan")
    letter = words(anns, ".letter > *")
    expect letter.starts_with("2 March 2027 / Corrected plan for plot 1 / ")
    expect letter.contains(" / 25% by 31 March 2027 50% by 30 April 2027 75% by 30 May 2027 / ")
    anns.click("Back to the plot")
    expect anns.is_visible("The plan") and not anns.is_visible("Correct the days")
  })
}

test "the form shows the resulting dates, and says why it's refused" with scenarios, test_tabs {
  play(() => {
    ann = make_the_slip()
    excuse("ann", "2027-03-10", "2027-03-11")
    skip_to("2027-03-02")
    tab = open_form("olive", ann)
    mail = mail_from(() => {
      for (days, why) in [
        (
          [3, 60, 90],
          "Those are the days that the plan already has, so there's nothing to correct.",
        ),
        ([3, 60, 181], "Enter from 1 to 180 days."),
        ([0, 60, 90], "Enter from 1 to 180 days."),
        ([60, 60, 90], "Each target needs more growing days than the one before."),
      ] {
        fill_in(tab, days)
        tab.click("Correct them")
        expect tab.is_visible(why)
      }
    })

    expect mail.is_empty() and entries_saved() == 2
    fill_in(tab, [30, 70, 100])
    expect words(tab, "dialog legend")
      == "25% by 2 April 2027 / 50% by 12 May 2027 / 75% by 11 June 2027"
    tab.click("Correct them")
    expect dates_of(ann) == [on("2027-04-02"), on("2027-05-12"), on("2027-06-11")]

    tab.click("Correct the days")
    expect [25, 50, 75].map(it => tab.value("Growing days for {it}%")).join(" ") == "30 70 100"
    fill_in(tab, [40])
    tab.click("Correct them")
    expect dates_of(ann)[0] == on("2027-04-12")
  })
}

test "a form that's left open overnight is accepted only while it's in time"
    with scenarios, test_tabs {
  play(() => {
    ann = make_the_slip()
    (opened_on, sent_on) = each(("2027-03-03", "2027-03-04"), ("2027-03-04", "2027-03-05"))
    skip_to(opened_on)
    tab = open_form("olive", ann)
    fill_in(tab, [30])
    skip_to(sent_on)
    tab.click("Correct them")
    if sent_on == "2027-03-04" {
      expect tab.is_visible(corrected) and dates_of(ann)[0] == on("2027-03-31")
    } else {
      expect tab.is_visible(
        "It's too late to correct this plan, since its first target's date was 4 March 2027."
      )
      expect not tab.is_visible("Correct the days") and dates_of(ann)[0] == on("2027-03-04")
    }
  })
}

test "of two open forms, the second is stopped until it has shown the first's correction"
    with scenarios, test_tabs {
  play(() => {
    ann = make_the_slip()
    skip_to("2027-03-02")
    (first, second) = (open_form("olive", ann), open_form("sec", ann))
    fill_in(first, [30])
    fill_in(second, [40])
    mail = mail_from(() => {
      first.set_network(:lost_reply(1))
      first.click("Correct them")
      expect becomes_true(45s, () => first.is_visible(corrected))
      if each(true, false) {
        kill()
        start([])
        scenarios.wait(1m)
      }

      second.click("Correct them")
    })

    expect mail.size == 1 and entries_saved() == 3
    expect words(second, "dialog .alert, dialog small, .form-error")
      == "olive has already corrected this plan. / It now has 30, until 31 March 2027. / That wasn't saved, because this has changed since you opened it. Please check it and try again."
    second.click("Correct them")
    expect dates_of(ann)[0] == on("2027-04-10")
  })
}

test "after a reload, the dates that the correction's form shows are the ones that are saved"
    with scenarios, test_tabs {
  play(() => {
    ann = make_the_slip()
    tab = open_form("olive", ann)
    fill_in(tab, [30, 70])
    tab.reload()
    tab.click("Correct the days")
    tab.type("Growing days for 75%", "100")
    legends = tab.texts(css("dialog legend"))
    tab.click("Correct them")
    expect entries_saved() == 3 and legends == tab.texts(css(".targets li > div"))
  })
}
