import tasks
import test_tabs { css }
import server/scenarios
import ../share/calendar { on }
import ../share/dates { date_of }
import ./main { play }
import ./people
import ./scene_accounts { invited, signed_in }
import ./scenes {
  asking, board_row, date, deciding, give_final_notice, inspect, new_tenant, open_site, refusal,
  send_to_committee, warn,
}
import ./time_off

test "the secretary adds plots, each of them once" with scenarios, test_tabs {
  play(() => {
    tab = signed_in("sec").open_tab("/plots")
    for numbers in ["9-11", "2a, 10, 2A"] {
      tab.type("Plot numbers", numbers)
      tab.click("Add plots")
    }

    expect tab.is_visible("Added 1 plot.")
    expect tab.texts(css(".plot-number")) == ["2A", "9", "10", "11"]
    tab.click("Plot")
    expect tab.texts(css(".plot-number")) == ["2A", "9", "10", "11"]
    tab.type("Plot numbers", "by the gate")
    tab.click("Add plots")
    expect tab.is_visible("Enter up to 500 plot numbers, such as 1-40, 41A, 41B.")
  })
}

test "a plot isn't added again with a zero in front" with scenarios {
  play(() => {
    secretary = signed_in("sec")
    _ = secretary.send(Server.plots.add("01-03, 10"))
    expect secretary.send(Server.plots.add("02, 02a")) == 1
    expect secretary.send(Server.plots.register()).map(it => it.number).join(" ") == "1 2 02A 3 10"
  })
}

type PostNumber = Int where 0 <= it <= 12
type Width = Int where 1 <= it <= 3
data Post { is_in_b: Bool, number: PostNumber, is_half: Bool }
type Spellings = List<(Post, Width)> where 1 <= it.size <= 20

fn Post.spelled(self, width: Width) -> Text {
  (if @is_in_b { "b" } else { "" }) + @number.zero_pad(width) + (if @is_half { "a" } else { "" })
}

test "the register has each plot once, as it was first written, in walking order" (typed: Spellings)
    with scenarios {
  var first = Map<Post, Text>()
  for (post, width) in typed {
    _ = first.get_or_insert(post, post.spelled(width).upper_ascii())
  }

  walked = first.keys().sorted_by(post => (post.is_in_b, post.number, post.is_half))

  play(() => {
    (secretary, numbers) = (signed_in("sec"), typed.map(((post, width)) => post.spelled(width)))
    for batch in numbers.chunks(5) { _ = secretary.send(Server.plots.add(batch.join(", "))) }
    expect secretary.send(Server.plots.register()).map(it => it.number)
      == walked.map(post => copy first[post])
  })
}

test "the secretary lets a plot, ends the tenancy, and removes a plot that was never let"
    with scenarios, test_tabs {
  play(() => {
    (secretary, _) = (signed_in("sec"), invited("ann"))
    _ = secretary.send(Server.plots.add("1-3"))
    tab = secretary.open_tab("/plots")
    tab.click("Let plot 2")
    tab.type("Let to", "ann (ann@example.com)")
    tab.click("Let the plot")
    expect tab.is_visible("1 let, 2 vacant")
      and tab.is_visible("ann")
      and tab.is_visible("1 Mar 2027")

    tab.click("End tenancy of plot 2")
    tab.click("End it")
    tab.click("Remove plot 3")
    expect tab.is_visible("0 let, 2 vacant") and not tab.is_visible("Remove plot 2")
    expect refusal(secretary, Server.plots.remove("2"))
      == "A plot that has been let stays in the register."
  })
}

test "a tenancy's first day stays as it was offered, though its form is open past midnight"
    with scenarios, test_tabs {
  play(() => {
    _ = signed_in("sec").send(Server.plots.add("1"))
    tab = signed_in("sec").open_tab("/plots")
    tab.click("Let plot 1")
    scenes.skip_to("2027-03-02")
    scenarios.wait(5s)
    expect tab.value("From") == "2027-03-01"
  })
}

test "a plot has one tenant at a time" with scenarios {
  play(() => {
    (secretary, (_, ann), (_, bo)) = (signed_in("sec"), invited("ann"), invited("bo"))
    _ = secretary.send(Server.plots.add("1"))
    anns = secretary.send(Server.plots.let_to("1", ann, date("2020-01-01")))
    to_bo = Server.plots.let_to("1", bo, date("2027-03-01"))
    expect refusal(secretary, to_bo) == "That plot has just been let."
    expect refusal(secretary, Server.people.withdraw(ann))
      == "They have a plot, so end that tenancy first."

    secretary.send(Server.plots.end_tenancy(anns))
    expect refusal(secretary, Server.plots.let_to("1", bo, date("2027-02-28")))
      == "The last tenancy ran until 1 March 2027."
    expect refusal(secretary, Server.plots.let_to("1", bo, date("2027-03-02")))
      == "Let the plot once its tenancy has begun."
    _ = secretary.send(to_bo)
    expect refusal(secretary, Server.plots.end_tenancy(anns)) == "That tenancy has already ended."
    expect secretary.send(Server.plots.register())[0].tenant == "bo"
  })
}

test "a secretary can't be rid of their own warning by ending their tenancy" with scenarios {
  play(() => {
    (_, sams) = (open_site(), new_tenant("sam", "5", :secretary))
    give_final_notice(sams)
    ending = Server.plots.end_tenancy(sams)
    expect refusal(signed_in("sam"), ending)
      == "Your plot fell short at its last inspection, so another secretary has to end this tenancy."
    signed_in("sec").send(ending)
  })
}

test "a secretary gives up their own plot, unless it has failed and not passed since"
    with scenarios {
  play(() => {
    (_, sams) = (open_site(), new_tenant("sam", "5", :secretary))
    ending = Server.plots.end_tenancy(sams)
    if each(true, false) {
      inspect(sams, "2027-03-01", 40)
      expect signed_in("sam").send(ending) fails e and e.kind is :forbidden
      scenes.skip_to("2027-04-01")
      expect signed_in("sam").send(ending) fails e and e.kind is :forbidden
      inspect(sams, "2027-04-02", 80)
    }

    signed_in("sam").send(ending)
  })
}

// ## A request that's waiting

const decide_first = "ann has asked for time that would change where plot 1 stands. Decide their request under Time off first."

test "a tenancy isn't ended until a request that would undo the committee's case is decided"
    with scenarios {
  play(() => {
    ann = open_site().ann
    signed_in("ann").send(asking("2027-03-02", "2027-04-30"))
    send_to_committee(ann)
    (secretary, ending) = (signed_in("sec"), Server.plots.end_tenancy(ann))
    expect refusal(secretary, ending) == decide_first
    expect board_row(ann).stage is :for_the_committee

    is_approved = each(true, false)
    secretary.send(deciding(is_approved))
    if is_approved {
      expect board_row(ann).warning == :friendly_word
      expect board_row(ann).deadline == on("2027-05-14")
    }

    secretary.send(ending)
    expect board_row(ann).stage is :ended
  })
}

test "a request that comes while the secretary is being asked holds it up, if it would help"
    with scenarios, test_tabs {
  play(() => {
    ann = open_site().ann
    send_to_committee(ann)
    tab = signed_in("sec").open_tab("/plots")
    tab.click("End tenancy of plot 1")
    (first, last, would_help) =
      each(("2027-03-02", "2027-04-30", true), ("2027-06-01", "2027-06-10", false))
    signed_in("ann").send(asking(first, last))
    scenarios.wait(2s)
    tab.click("End it")
    expect tab.screen().contains(decide_first) == would_help
    expect board_row(ann).stage == if would_help { :for_the_committee } else { :ended }
  })
}

test "a request holds up the ending of just those of its tenant's plots that it would help"
    with scenarios {
  play(() => {
    (first, fifth) = (open_site().ann, scenes.give_ann_a_second_plot())
    warn(first, "2027-03-01")
    inspect(fifth, "2027-03-01", 90)
    signed_in("ann").send(asking("2027-03-02", "2027-03-10"))
    inspect(first, "2027-03-16", 40)

    secretary = signed_in("sec")
    expect refusal(secretary, Server.plots.end_tenancy(first)) == decide_first
    secretary.send(Server.plots.end_tenancy(fifth))
    expect board_row(fifth).stage is :ended

    secretary.send(deciding(true))
    expect board_row(first).deadline == on("2027-03-24") and scenes.proposal(first) is none
  })
}

type Steps = Int where 0 <= it <= 3
type Week = Int where 0 <= it <= 14
type Weeks = List<Week> where it.size <= 3

test "ending is refused just while the board says that its tenant has asked for time" (
  steps_short_of_committee: Steps,
  has_lapsed: Bool,
  weeks_asked_for: Weeks,
) with scenarios {
  set_time_limit(5m)
  play(() => {
    (ann, days) = (open_site().ann, ["2027-03-01", "2027-03-16", "2027-04-14", "2027-05-13"])
    signed_in("bo").send(asking("2027-03-02", "2027-04-30"))
    for week in Set.of(weeks_asked_for) {
      day = "{date_of(on("2027-03-02") + 7 * week)}"
      signed_in("ann").send(asking(day, day))
    }

    steps = 3 - steps_short_of_committee
    for day in days[..steps] { warn(ann, day) }
    inspect(ann, days[steps], 40)
    if has_lapsed { scenes.skip_to("2027-07-01") }

    secretary = signed_in("sec")
    has_asked =
      board_row(ann).has_asked_for_time or scenes.proposal(ann)?.has_asked_for_time == true
    outlooks = secretary.send(Server.time_off.inbox()).waiting.flat_map(it => it.outlooks)
    expect refusal(secretary, Server.plots.end_tenancy(ann))
      == if has_asked { decide_first } else { "It wasn't refused." }
    expect (board_row(ann).stage is :ended) == not has_asked

    // Nor would any one request have saved the plot.
    expect has_asked
      or outlooks.all(it => it.if_approved.is_for_committee == it.now.is_for_committee)
  })
}

test "a request and an ending that come at once never both get through, if it would help"
    with scenarios {
  play(() => {
    ann = open_site().ann
    send_to_committee(ann)
    sent = [
      signed_in("ann").new_call(asking("2027-03-02", "2027-04-30")),
      signed_in("sec").new_call(Server.plots.end_tenancy(ann)),
    ]

    first = each(0, 1)
    statuses =
      simulate(only: [], () => tasks.map_index(2, i => sent[(first + i) % 2].send().status()))
    expect statuses.sorted() == [200, 400]
  })
}
