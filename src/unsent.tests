import test_tabs { css }
import server/scenarios { checkpoint, kill, set_peer, start, wait }
import ../share/calendar { on }
import ./inspections
import ./letters
import ./main { play, scene_settings, upgrade }
import ./people
import ./plots
import ./reports
import ./scene_accounts { id_of, signed_in }
import ./scene_mail { answer_for, subjects_for, upgrade_with_waiting }
import ./scenes { inspect, open_site, skip_to, warn, withdrawing }

// Returns whether this person sees "Email not sent" for that plot. The board and the plot's page
// have to agree.
fn is_flagged(tenancy_id: Str, name: Str = "olive") -> Bool {
  wait(15s)
  counts = ["/notices", "/notices/{tenancy_id}"].map(address => {
    tab = signed_in(name).open_tab(address)
    row = if address == "/notices" { "tr:has([href='/notices/{tenancy_id}'])" } else { "" }
    count = tab.texts(css("{row} .badge")).count(it => it == "Email not sent")
    tab.close()
    count
  })

  expect counts[0] == counts[1]
  counts[0] > 0
}

test "officers see that a warning's email was refused, for as long as that warning is in force"
    with scenarios, test_tabs {
  play(() => {
    site = open_site()
    answer_for("ann", :status(552))
    warn(site.ann, "2027-03-01")
    warn(site.bo, "2027-03-01")
    skip_to("2027-03-05")
    expect is_flagged(site.ann) and not is_flagged(site.bo)
    kill()
    start([])
    expect is_flagged(site.ann) and scenes.board_row(site.ann).deadline == on("2027-03-15")

    answer_for("ann", :ok)
    warn(site.ann, "2027-03-16")
    expect not is_flagged(site.ann)
    signed_in("olive").send(withdrawing(site.ann, "2027-03-16", 40))
    expect is_flagged(site.ann)
    inspect(site.ann, "2027-03-16", 80)
    expect not is_flagged(site.ann)
  })
}

test "officers see that a long outage lost a warning, or that a disabled tenant got no plan"
    with scenarios, test_tabs {
  play(() => {
    site = open_site()
    set_peer("smtp", :down)
    warn(site.ann, "2027-03-01")
    skip_to("2027-03-02")
    expect not is_flagged(site.ann)
    skip_to("2027-03-05")
    wait(1m)
    since = checkpoint()
    set_peer("smtp", :ok)
    expect is_flagged(site.ann)

    secretary = signed_in("sec")
    bo = id_of(secretary, "bo")
    secretary.send(Server.people.set_disabled(bo, true))
    scenes.agree(site.bo)
    expect is_flagged(site.bo)
    secretary.send(Server.people.set_disabled(bo, false))
    expect is_flagged(site.bo)
    signed_in("olive").send(scenes.correcting(site.bo, [40, 60, 90]))
    expect not is_flagged(site.bo) and is_flagged(site.ann)
    expect subjects_for("ann", since).is_empty()
    expect subjects_for("bo", since) == ["Corrected plan for plot 2"]
  })
}

test "an email that has waited its turn isn't flagged with the one that was dropped ahead of it"
    with scenarios, test_tabs {
  play(() => {
    (first, fifth) = (open_site().ann, scenes.give_ann_a_second_plot())
    set_peer("smtp", :down)
    for id in [first, fifth] { warn(id, "2027-03-01") }
    wait(5s)
    skip_to("2027-03-05")
    wait(1m)
    expect is_flagged(first) and not is_flagged(fifth)

    since = checkpoint()
    set_peer("smtp", :ok)
    wait(30m)
    expect subjects_for("ann", since) == ["Friendly word about plot 5"]
    expect is_flagged(first) and not is_flagged(fifth)
    expect scenes.board_row(fifth).deadline == on("2027-03-15")
  })
}

fn told_to_print(tenancy_id: Str) -> List<Text> {
  signed_in("olive").open_tab("/notices/{tenancy_id}").texts(css(".unsent a"))
}

test "the page names each letter to print, and gives no address and none of the relay's words"
    with scenarios, test_tabs {
  play(() => {
    ann = open_site().ann
    answer_for("ann", :status(552))
    warn(ann, "2027-03-01")
    warn(ann, "2027-03-16")
    scenes.agree(ann)
    wait(1m)
    expect told_to_print(ann) == ["print the first notice", "print the plan"]

    tab = signed_in("olive").open_tab("/notices")
    tab.visit("/notices/{ann}")
    expect not tab.received_text().contains("ann@") and not tab.received_text().contains("refused")
    tab.click("print the first notice")
    expect tab.is_visible("First notice about plot 1")

    signed_in("sec").send(Server.plots.end_tenancy(ann))
    expect told_to_print(ann).is_empty()
  })
}

test "a step that's issued again word for word goes by its own email" with scenarios, test_tabs {
  play(() => {
    (ann, is_first_refused) = (open_site().ann, each(true, false))
    answer_for("ann", if is_first_refused { :status(552) } else { :ok })
    warn(ann, "2027-03-01")
    signed_in("olive").send(withdrawing(ann, "2027-03-01", 40))
    expect not is_flagged(ann)

    answer_for("ann", :status(451))
    warn(ann, "2027-03-01")
    expect not is_flagged(ann)
    answer_for("ann", if is_first_refused { :ok } else { :status(552) })
    wait(6m)
    expect is_flagged(ann) == not is_first_refused
  })
}

test "only another officer is told, and a volunteer's round is as if it had been sent"
    with scenarios, test_tabs {
  play(() => {
    (_, cys) = (open_site(), scenes.new_tenant("cy", "5", :officer))
    answer_for("cy", :status(451))
    warn(cys, "2027-03-01")
    round = signed_in("val").send(Server.inspections.round())
    answer_for("cy", :status(552))
    wait(6m)
    expect is_flagged(cys) and not is_flagged(cys, "cy")
    expect signed_in("cy").send(Server.reports.mine())[0].unsent.is_empty()
    expect signed_in("val").send(Server.inspections.round()) == round
  })
}

test "an email that an earlier release left waiting counts, and one that it dealt with doesn't"
    with scenarios, test_tabs {
  scenarios.run(upgrade, settings: scene_settings(), () => {
    ann = open_site().ann
    warn(ann, "2027-03-01")
    scenes.agree(ann)
    if each(true, false) {
      signed_in("olive").send(scenes.correcting(ann, [40, 60, 90]))
    }

    plan = signed_in("olive").send(Server.letters.current_plan(ann)).subject
    wait(1m)

    answer_for("ann", :status(552))
    (waiting, to_print): (List<Text>, List<Text>) = each(
      (["Friendly word about plot 1"], ["print the friendly word"]),
      (["Your time off is approved", plan], ["print the plan"]),
      (["Friendly word about plot 1 no longer counts"], []),
    )

    upgrade_with_waiting(waiting)
    wait(1m)
    expect told_to_print(ann) == to_print
  })
}
