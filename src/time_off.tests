import tasks
import test_tabs { BrowserTab, css }
import server/scenarios { becomes_true }
import ../share/calendar { on }
import ./main { play }
import ./people
import ./plots
import ./scene_accounts { id_of, invited, signed_in }
import ./scenes {
  asking, between, board_row, date, deciding, excuse, inspect, new_tenant, open_site, proposal,
  put_ann_on_a_plan, refusal, send_to_committee, warn,
}
import ./warnings
import ./reports

test "only approved days move a deadline, and only that tenant's" with scenarios {
  play(() => {
    site = open_site()
    for id in [site.ann, site.bo] { warn(id, "2027-03-01") }
    signed_in("ann").send(asking("2027-03-10", "2027-03-19"))
    expect board_row(site.ann).deadline == on("2027-03-15")
    signed_in("sec").send(deciding(false))
    expect board_row(site.ann).deadline == on("2027-03-15")

    excuse("ann", "2027-03-10", "2027-03-19")
    expect board_row(site.ann).deadline == on("2027-03-25")
    expect board_row(site.bo).deadline == on("2027-03-15")
  })
}

test "an approval stops a step that an officer was about to issue" with scenarios {
  play(() => {
    ann = open_site().ann
    warn(ann, "2027-03-01")
    inspect(ann, "2027-03-16", 40)
    stale = scenes.issuing(ann)
    excuse("ann", "2027-03-05", "2027-03-05")
    expect refusal(signed_in("olive"), stale) == "Plot 1 isn't due a first notice now."
  })
}

test "whichever of an approval and a notice is saved first, the tenant gets their time"
    with scenarios {
  play(() => {
    ann = open_site().ann
    warn(ann, "2027-03-01")
    inspect(ann, "2027-03-16", 40)
    granting =
      Server.time_off.grant(ann, between("2027-03-02", "2027-03-11"), "Phoned from hospital")
    sent = [signed_in("olive").new_call(scenes.issuing(ann)), signed_in("sec").new_call(granting)]
    first = each(0, 1)
    simulate(only: [], () => { _ = tasks.map_index(2, i => sent[(first + i) % 2].send()) })
    row = board_row(ann)
    expect row.warning == :friendly_word
      and row.deadline == on("2027-03-25")
      and proposal(ann) is none
  })
}

test "a request is answered once, and not if what it would do has changed" with scenarios {
  play(() => {
    (site, ann, secretary) = (open_site(), signed_in("ann"), signed_in("sec"))
    ann.send(asking("2027-03-10", "2027-03-19"))
    stale = deciding(true)
    warn(site.ann, "2027-03-01")
    expect secretary.send(stale) fails e and e.code == "changed_elsewhere"

    (declining, cancelling) =
      (deciding(false), Server.time_off.cancel(ann.send(Server.time_off.mine())[0].id))
    expect refusal(secretary, cancelling) == "That isn't your request."
    secretary.send(deciding(true))
    expect refusal(secretary, declining) == "That request has already been approved."
    expect refusal(ann, cancelling) == "That request has already been approved."
  })
}

test "only a secretary excuses time, and never their own" with scenarios {
  play(() => {
    _ = open_site()
    sams = new_tenant("sam", "5", :secretary)
    sam = signed_in("sam")
    sam.send(asking("2027-03-10", "2027-03-19"))
    expect sam.send(Server.time_off.inbox()).waiting.is_empty()
    for call in [
      deciding(true),
      Server.time_off.grant(sams, between("2027-05-01", "2027-05-02"), "Away"),
    ] {
      expect refusal(sam, call) == "Another secretary has to decide on your own time."
      expect refusal(signed_in("olive"), call) == "That's only for the secretary."
    }
  })
}

test "the secretary is shown what approving would do to each plot that the tenant still has"
    with scenarios, test_tabs {
  play(() => {
    (site, secretary, (cy, cy_id)) = (open_site(), signed_in("sec"), invited("cy"))
    _ = secretary.send(Server.plots.add("6-8"))
    ids = ["5", "6", "7", "8"].map(
      plot => secretary.send(Server.plots.let_to(plot, cy_id, date("2020-05-01")))
    )
    for id in [site.ann, ids[1], ids[2], ids[3]] { warn(id, "2027-03-01") }
    warn(ids[3], "2027-03-16")
    secretary.send(Server.plots.end_tenancy(ids[2]))
    excuse("cy", "2027-03-20", "2027-03-21")
    cy.send(asking("2027-03-02", "2027-03-11"))
    cy.send(asking("2027-03-12", "2027-03-13"))

    (step, new_deadline) = (Step.friendly_word, on("2027-03-27"))
    if_approved = Prospect { warning: (step, new_deadline) }
    expect secretary.send(Server.time_off.inbox()).waiting[0].outlooks == [
      Outlook { plot: "6", now: Prospect { warning: (step, on("2027-03-15")) }, if_approved },
      Outlook {
        plot: "8",
        now: Prospect { warning: (Step.first_notice, on("2027-04-15")) },
        if_approved,
      },
    ]

    expect secretary.open_tab("/time-off").texts(css(".decisions > :first-child .outlook")) == [
      "Approving moves plot 6's deadline from 15 March 2027 to 27 March 2027.",
      "Approving sets aside plot 8's first notice. Its friendly word would run until 27 March 2027.",
    ]

    secretary.send(deciding(true))
    for id in [ids[1], ids[3]] {
      expect board_row(id).warning == step and board_row(id).deadline == new_deadline
    }
  })
}

test "a request that makes no sense is refused, with the reason" with scenarios {
  play(() => {
    (site, ann) = (open_site(), signed_in("ann"))
    excuse("ann", "2027-03-01", "2027-03-05")
    ann.send(asking("2027-04-01", "2027-04-01"))
    for (first, last, message) in [
      ("2027-05-02", "2027-05-01", "The last day can't come before the first."),
      ("2027-05-01", "2027-11-01", "Choose six months at most."),
      ("0027-05-01", "0027-05-02", "Choose a first day within a year of today."),
      (
        "2027-03-05",
        "2027-03-06",
        "That overlaps 1 Mar 2027 to 5 Mar 2027, which is already excused.",
      ),
      ("2027-03-20", "2027-04-01", "That overlaps 1 Apr 2027, which is waiting for an answer."),
    ] {
      expect refusal(ann, asking(first, last)) == message
      granting = Server.time_off.grant(site.ann, between(first, last), "Phoned")
      expect refusal(signed_in("sec"), granting) == message
    }

    for day in ["2027-06-01", "2027-06-02"] { ann.send(asking(day, day)) }
    one_more = asking("2027-07-01", "2027-07-01")
    expect refusal(ann, one_more) == "You have 3 requests waiting already."
    expect refusal(signed_in("sec"), one_more) == "You have no plot, so there's no time to excuse."
  })
}

test "an officer is told if only several waiting requests together would change a step"
    with scenarios {
  play(() => {
    ann = open_site().ann
    warn(ann, "2027-03-01")
    inspect(ann, "2027-03-17", 40)
    for (day, has_asked_for_time) in [("2027-03-02", false), ("2027-03-09", true)] {
      signed_in("ann").send(asking(day, day))
      expect proposal(ann)?.has_asked_for_time == has_asked_for_time
    }
  })
}

test "officers are told if requests together would set aside a notice behind the committee's case"
    with scenarios {
  play(() => {
    ann = open_site().ann
    for day in ["2027-03-01", "2027-03-17", "2027-04-15"] { warn(ann, day) }
    inspect(ann, "2027-07-01", 40)
    for (day, has_asked_for_time) in [("2027-03-02", false), ("2027-03-09", true)] {
      signed_in("ann").send(asking(day, day))
      expect board_row(ann).has_asked_for_time == has_asked_for_time
    }
  })
}

test "a tab from before an upgrade still finds who has asked for time, by the names that it knows"
    with scenarios {
  play(() => {
    ann = open_site().ann
    signed_in("ann").send(asking("2027-03-02", "2027-04-30"))
    send_to_committee(ann)
    olive = signed_in("olive")
    expect olive.post_call(Server.warnings.board()).contains(`"is_committee_in_doubt":true`)
    expect olive.post_call(Server.reports.one(ann)).contains(`"is_committee_in_doubt":true`)

    olive.send(scenes.withdrawing(ann, "2027-04-14", 40))
    expect olive.post_call(Server.warnings.board()).contains(`"is_in_doubt":true`)
  })
}

test "requests wait with the oldest first, and are otherwise listed with the newest first"
    with scenarios {
  play(() => {
    (_, ann, secretary) = (open_site(), signed_in("ann"), signed_in("sec"))
    for day in ["2027-06-01", "2027-06-02"] { excuse("ann", day, day) }
    for day in ["2027-06-03", "2027-06-04"] { ann.send(asking(day, day)) }

    found = secretary.send(Server.time_off.inbox())
    expect found.waiting.map(it => day_in_june(it.request)) == [3, 4]
    expect found.decided.map(day_in_june) == [2, 1]
    expect ann.send(Server.time_off.mine()).map(day_in_june) == [4, 3, 2, 1]
  })
}

fn day_in_june(request: Request) -> Int { request.period.first - on("2027-05-31") }

test "a request that's cancelled and approved at once ends as just one of those" with scenarios {
  play(() => {
    (_, ann) = (open_site(), signed_in("ann"))
    ann.send(asking("2027-06-01", "2027-06-02"))
    cancelling = Server.time_off.cancel(ann.send(Server.time_off.mine())[0].id)
    sent = [ann.new_call(cancelling), signed_in("sec").new_call(deciding(true))]
    first = each(0, 1)
    statuses =
      simulate(only: [], () => tasks.map_index(2, i => sent[(first + i) % 2].send().status()))
    (is_cancelled, is_approved) = (statuses[first] == 200, statuses[1 - first] == 200)
    expect is_cancelled != is_approved and statuses.all(it => it < 500)
    left: List<Answer> = if is_approved { [:approved] } else { [] }
    expect ann.send(Server.time_off.mine()).map(it => it.answer) == left
  })
}

// ## Through the page

fn fill_in(tab: BrowserTab, first: Str, last: Str) {
  tab.type("First day", first)
  tab.type("Last day", last)
  tab.type("Reason", "New baby")
}

test "a tenant asks for time, and sees their deadline move when the secretary agrees"
    with scenarios, test_tabs {
  play(() => {
    warn(open_site().ann, "2027-03-01")
    tab = signed_in("ann").open_tab("/")
    tab.click("Ask for time")
    fill_in(tab, "2027-03-10", "2027-03-19")
    tab.click("Send request")
    expect tab.texts(css(".mine .badge")) == ["Waiting"]

    office = signed_in("sec").open_tab("/time-off")
    expect office.texts(css("nav .count")) == ["1"]
      and office.is_visible("10 Mar 2027 to 19 Mar 2027 (10 days)")
    expect office.is_visible(
      "Approving moves plot 1's deadline from 15 March 2027 to 25 March 2027."
    )
    office.type("Reply (optional)", "Congratulations!")
    office.click("Approve")
    expect office.texts(css("tbody tr > *"))
      == ["ann", "New baby", "Excused", "10 Mar 2027 to 19 Mar 2027"]
    expect office.count(css("nav .count")) == 0

    expect becomes_true(15s, () => tab.is_visible("Excused") and tab.is_visible("Congratulations!"))
    tab.click("My plot")
    expect tab.is_visible("The deadline is 25 March 2027")
  })
}

test "one request is cancelled, and another is declined" with scenarios, test_tabs {
  play(() => {
    (_, ann) = (open_site(), signed_in("ann"))
    for day in ["2027-06-01", "2027-06-02"] { ann.send(asking(day, day)) }
    tab = ann.open_tab("/time-off")
    tab.click("Cancel 1 Jun 2027")
    signed_in("sec").open_tab("/time-off").click("Decline")
    expect becomes_true(
      15s,
      () => tab.texts(css(".mine b, .mine .badge")) == ["2 Jun 2027", "Declined"],
    )
  })
}

test "everyone is told when a request would set a notice aside, and when it has"
    with scenarios, test_tabs {
  play(() => {
    site = open_site()
    for id in [site.ann, site.bo] { warn(id, "2027-03-01") }
    for id in [site.ann, site.bo] { inspect(id, "2027-03-16", 40) }
    signed_in("ann").send(asking("2027-03-02", "2027-03-11"))
    signed_in("bo").send(asking("2027-04-02", "2027-04-11"))
    board = signed_in("olive").open_tab("/notices")
    expect board.texts(css(".due a, .due .badge"))
      == ["Plot 1, ann", "Has asked for time", "Plot 2, bo"]
    board.click("Issue first notice for plot 1")
    expect board.has_text(css("dialog"), "you may want to wait")
    board.click("Issue it")

    expect signed_in("sec").open_tab("/time-off").texts(css(".outlook")) == [
      "Approving sets aside plot 1's first notice. Its friendly word would run until 25 March 2027.",
      "Plot 2's deadline would stay at 15 March 2027.",
    ]
    signed_in("sec").send(deciding(true))
    tab = signed_in("ann").open_tab("/")
    expect tab.texts(css(".timeline .badge"))
      == ["Set aside", "Below, but still had time", "Issued", "Below the pass mark"]
  })
}

fn outlooks_shown() -> List<Text> {
  signed_in("sec").open_tab("/time-off").texts(css(".outlook"))
}

test "excused time puts a failure on track, and the secretary sees that first"
    with scenarios, test_tabs {
  play(() => {
    ann = put_ann_on_a_plan()
    inspect(ann, "2027-04-01", 20)
    signed_in("ann").send(asking("2027-03-10", "2027-03-11"))
    board = signed_in("olive").open_tab("/notices")
    expect board.texts(css(".due a, .due .badge")) == ["Plot 1, ann", "Has asked for time"]
    moves = "Approving moves plot 1's target of 25% from 31 March 2027 to 2 April 2027, 50% from 30 April 2027 to 2 May 2027 and 75% from 30 May 2027 to 1 June 2027."
    expect outlooks_shown() == ["Plot 1 would no longer be due a friendly word. {moves}"]

    signed_in("olive").send(scenes.issuing(ann))
    expect outlooks_shown()
      == ["Approving sets aside plot 1's friendly word. It would have no warning. {moves}"]
    signed_in("sec").send(deciding(true))
    expect board_row(ann).stage is :on_a_plan and board_row(ann).warning is none
    expect signed_in("ann").open_tab("/").texts(css(".timeline .badge"))
      == ["Set aside", "On track", "Agreed", "Below the pass mark"]
  })
}

test "the secretary sees just the targets that would move, and each step that would be undone"
    with scenarios, test_tabs {
  play(() => {
    ann = put_ann_on_a_plan()
    for day in ["2027-04-01", "2027-04-16"] {
      inspect(ann, day, 20)
      signed_in("olive").send(scenes.issuing(ann))
    }

    for day in ["2027-03-10", "2027-05-20", "2027-06-01"] {
      signed_in("ann").send(asking(day, day))
    }

    expect outlooks_shown() == [
      "Approving sets aside plot 1's friendly word and first notice. It would have no warning. It would be due a friendly word. Approving moves plot 1's target of 25% from 31 March 2027 to 1 April 2027, 50% from 30 April 2027 to 1 May 2027 and 75% from 30 May 2027 to 31 May 2027.",
      "Plot 1's deadline would stay at 14 May 2027. Approving moves plot 1's target of 75% from 30 May 2027 to 31 May 2027.",
      "Plot 1's deadline would stay at 14 May 2027. Plot 1's targets would keep their dates.",
    ]
  })
}

test "everyone is told when a request would undo the committee's case, with a plan or without"
    with scenarios, test_tabs {
  play(() => {
    bo = open_site().bo
    send_to_committee(bo)
    undone = "Plot 2 would no longer be for the committee."
    if each(false, true) {
      scenes.agree(bo, [(75, 14)])
      inspect(bo, "2027-05-28", 55)
      signed_in("bo").send(asking("2027-05-20", "2027-05-20"))
      expect outlooks_shown() == [
        "Plot 2's deadline would stay at 12 May 2027. {undone} Approving moves plot 2's target of 75% from 27 May 2027 to 28 May 2027.",
      ]
    } else {
      signed_in("bo").send(asking("2027-05-01", "2027-05-01"))
      expect outlooks_shown()
        == ["Approving moves plot 2's deadline from 12 May 2027 to 13 May 2027. {undone}"]
    }

    expect times_flagged("olive", bo) == [1, 1]
  })
}

// Returns how often the board and the plot's page each tell this person "Has asked for time".
fn times_flagged(name: Str, tenancy_id: Str) -> List<Int> {
  ["/notices", "/notices/{tenancy_id}"].map(address => {
    tab = signed_in(name).open_tab(address)
    count = tab.texts(css(".badge")).count(it => it == "Has asked for time")
    expect not tab.screen().contains("Hip operation")
    tab.close()
    count
  })
}

test "officers are told if a waiting request would undo the committee's case"
    with scenarios, test_tabs {
  play(() => {
    (_, cys) = (open_site(), new_tenant("cy", "5", each(:tenant, :officer)))
    send_to_committee(cys)
    signed_in("cy").send(asking("2027-06-01", "2027-06-02"))
    expect times_flagged("olive", cys) == [0, 0]

    signed_in("cy").send(asking("2027-05-01", "2027-05-02"))
    expect times_flagged("olive", cys) == [1, 1] and times_flagged("cy", cys) == [0, 0]
    expect board_row(cys).stage is :for_the_committee

    for is_approved in [false, true] { signed_in("sec").send(deciding(is_approved)) }
    expect board_row(cys).stage is :in_grace and board_row(cys).deadline == on("2027-05-14")
    expect times_flagged("olive", cys) == [0, 0]
  })
}

test "the secretary excuses time for a tenant who phoned" with scenarios, test_tabs {
  play(() => {
    ann = open_site().ann
    warn(ann, "2027-03-01")
    expect not signed_in("olive").open_tab("/notices/{ann}").is_visible("Excuse time")
    office = signed_in("sec").open_tab("/notices/{ann}")
    office.click("Excuse time")
    fill_in(office, "2027-02-25", "2027-03-03")
    office.click("Excuse these days")
    expect office.is_visible("The deadline is 17 March 2027")
  })
}

test "a secretary with a plot is told while no other secretary can sign in"
    with scenarios, test_tabs {
  play(() => {
    (_, secretary) = (open_site(), signed_in("sec"))
    tab = secretary.open_tab("/time-off")
    expect tab.count(css(".sole")) == 0

    _ = secretary.send(Server.plots.let_to("5", id_of(secretary, "sec"), date("2027-02-20")))
    secretary.send(Server.people.invite("Sue", "sue@example.com", :secretary))
    tab.reload()
    expect tab.texts(css(".sole")) == [
      "Only another secretary can decide your own requests, and there is none. They'll wait until you add one.",
    ]

    (_, sam_id) = invited("sam", :secretary)
    expect becomes_true(15s, () => tab.count(css(".sole")) == 0)
    secretary.send(Server.people.set_disabled(sam_id, true))
    expect becomes_true(15s, () => tab.count(css(".sole")) == 1)
  })
}
