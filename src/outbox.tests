import tasks
import server/scenarios {
  Checkpoint, TestClient, checkpoint, kill, last_as_reply, set_peer, start, wait,
}
import ./main { play, scene_settings, upgrade }
import ./people
import ./plots
import ./reset
import ./scene_accounts { id_of, invited, signed_in }
import ./scene_mail { answer_for, pass_time, subjects_for, upgrade_with_waiting }
import ./scenes {
  asking, between, date, deciding, give_final_notice, new_tenant, open_site, warn, withdrawing,
}
import ./time_off

test "a warning is mailed to its tenant alone, even after an outage and a restart" with scenarios {
  play(() => {
    ann = open_site().ann
    wait(1m)
    set_peer("smtp", :down)
    warn(ann, "2027-03-01")
    wait(5s)
    kill()
    since = checkpoint()
    set_peer("smtp", :ok)
    start([])
    wait(15m)
    expect since.outgoing_calls("MAIL").size == 1
    expect last_as_reply(since.outgoing_calls("MAIL ann@example.com")).contains("by 15 March 2027")
  })
}

test "a request and its answer are mailed, without the reason" with scenarios {
  play(() => {
    (_, since) = (open_site(), checkpoint())
    (is_approved, verb) = each((true, "has approved"), (false, "has declined"))
    signed_in("ann").send(asking("2027-04-01", "2027-04-02"))
    signed_in("sec").send(deciding(is_approved))
    wait(1m)
    (request, answer) =
      (since.outgoing_calls("MAIL sec@example.com"), since.outgoing_calls("MAIL ann@example.com"))
    expect last_as_reply(request).contains("ann has asked")
    expect last_as_reply(answer).contains("{verb} time off for 1 Apr 2027 to 2 Apr 2027")
    expect since.places_reached("Hip operation").is_empty()
  })
}

// Expects one mail for each of these people, and no other.
fn expect_mailed(since: Checkpoint, names: [Str]) {
  wait(1m)
  expect since.outgoing_calls("MAIL").size == names.size
  for name in names {
    expect since.outgoing_calls("MAIL {name}@example.com").size == 1
  }
}

test "a request is mailed to each secretary who could decide it, and to nobody else"
    with scenarios {
  play(() => {
    _ = (open_site(), new_tenant("sam", "5", :secretary), invited("sue", :secretary))
    (_, leaver_id) = invited("len", :secretary)
    signed_in("sec").send(Server.people.set_disabled(leaver_id, true))
    wait(1m)

    since = checkpoint()
    signed_in("sam").send(asking("2027-04-01", "2027-04-02"))
    expect_mailed(since, ["sec", "sue"])

    since_asked = checkpoint()
    signed_in("sue").send(deciding(true))
    expect_mailed(since_asked, ["sam"])
  })
}

fn ask_and_cancel(tenant: TestClient) {
  tenant.send(asking("2027-04-01", "2027-04-02"))
  tenant.send(Server.time_off.cancel(tenant.send(Server.time_off.mine())[0].id))
}

test "asking and cancelling again and again doesn't flood the secretary" with scenarios {
  play(() => {
    (_, ann, since) = (open_site(), signed_in("ann"), checkpoint())
    for _ in 0..50 { ask_and_cancel(ann) }
    wait(5m)
    expect since.outgoing_calls("MAIL sec@example.com").size == 20
  })
}

type Asker = ann | bo
type Times = Int where 0 <= it <= 25
data Burst { asker: Asker, times: Times, is_next_day: Bool }
type Bursts = List<Burst> where it.size <= 4

test "every request is taken, and each tenant's first 20 in a day are mailed" (bursts: Bursts)
    with scenarios {
  set_time_limit(5m)
  play(() => {
    _ = open_site()
    var left = [20, 20]
    for Burst { asker, times, is_next_day } in bursts {
      if is_next_day {
        wait(26h)
        left = [20, 20]
      }

      (tenant, since) = (signed_in(asker.name), checkpoint())
      for _ in 0..times { ask_and_cancel(tenant) }
      wait(5m)
      mailed = since.outgoing_calls("MAIL sec@example.com").size
      expect mailed == min(times, left[Int(asker)])
      left[Int(asker)] -= mailed
    }
  })
}

test "time that's excused in person is mailed to the tenant, without the reason" with scenarios {
  play(() => {
    ann = open_site().ann
    wait(1m)
    since = checkpoint()
    signed_in("sec")
      .send(Server.time_off.grant(ann, between("2027-04-01", "2027-04-02"), "Hip operation"))
    expect_mailed(since, ["ann"])
    expect last_as_reply(since.outgoing_calls("MAIL"))
      .contains("has approved time off for 1 Apr 2027 to 2 Apr 2027")
    expect since.places_reached("Hip operation").is_empty()
  })
}

test "nobody is emailed when a plot goes to the committee, or when its tenancy is ended"
    with scenarios {
  play(() => {
    ann = open_site().ann
    give_final_notice(ann)
    scenes.excuse("ann", "2027-05-13", "2027-08-31")
    wait(1m)

    since = checkpoint()
    scenes.inspect(ann, "2027-08-20", 20)
    expect scenes.board_row(ann).stage is :for_the_committee
    signed_in("sec").send(Server.plots.end_tenancy(ann))
    expect scenes.board_row(ann).stage is :ended
    expect_mailed(since, [])
  })
}

test "a warning isn't mailed to a mistyped address once its invitation is withdrawn"
    with scenarios {
  play(() => {
    (_, secretary) = (open_site(), signed_in("sec"))
    secretary.send(Server.people.invite("Cy", "stranger@example.com", :tenant))
    id = id_of(secretary, "stranger")
    tenancy_id = secretary.send(Server.plots.let_to("5", id, date("2027-02-20")))

    since = during_outage(() => {
      warn(tenancy_id, "2027-03-01")
      secretary.send(Server.plots.end_tenancy(tenancy_id))
      secretary.send(Server.people.withdraw(id))
    })

    expect_mailed(since, [])
  })
}

type AccountChange = role(Role) | disabled(Bool)
type AccountChanges = List<AccountChange> where it.size <= 3

test "mail that has waited goes to just those who may still read it" (changes: AccountChanges)
    with scenarios {
  set_time_limit(5m)
  play(() => {
    (_, sams, secretary) = (open_site(), new_tenant("sam", "5", :secretary), signed_in("sec"))
    id = id_of(secretary, "sam")
    since = during_outage(() => {
      warn(sams, "2027-03-01")
      signed_in("ann").send(asking("2027-04-01", "2027-04-02"))
      for change in changes {
        secretary.send(match change {
          :role(role) => Server.people.set_role(id, role)
          :disabled(is_disabled) => Server.people.set_disabled(id, is_disabled)
        })
      }
    })

    sam = copy secretary.send(Server.people.list()).filter(person => person.id == id)[0]
    subjects = since.outgoing_calls("MAIL sam@example.com").map(sent => sent.header("subject"))
    expect subjects.has("Friendly word about plot 5") == (not sam.is_disabled)
    expect subjects.has("A request for time off")
      == (not sam.is_disabled and sam.role is :secretary)
  })
}

// Does this while the relay is down, and then waits for what was queued to be tried again.
fn during_outage(scene: fn()) -> Checkpoint {
  wait(1m)
  set_peer("smtp", :down)
  scene()
  wait(5s)
  since = checkpoint()
  set_peer("smtp", :ok)
  wait(15m)
  since
}

// ## Order

test "a friendly word that's issued again arrives last, after an outage and a restart"
    with scenarios {
  play(() => {
    ann = open_site().ann
    warn(ann, "2027-03-01")
    since = during_outage(() => {
      signed_in("olive").send(withdrawing(ann, "2027-03-01", 40))
      wait(2m)
      scenes.inspect(ann, "2027-03-01", 30)
      signed_in("olive").send(scenes.issuing(ann))
      wait(each(0s, 5s, 1m))
      kill()
      start([])
    })

    expect subjects_for("ann", since)
      == ["Friendly word about plot 1 no longer counts", "Friendly word about plot 1"]
    expect last_as_reply(since.outgoing_calls("MAIL")).contains("by 15 March 2027")
    expect not scenes.board_row(ann).has_unsent_letter
  })
}

test "a correction waits for its plan's email, which holds up no other person or kind of mail"
    with scenarios {
  play(() => {
    (site, since) = (open_site(), checkpoint())
    answer_for("ann", :status(451))
    scenes.agree(site.ann, [(25, 3), (75, 90)])
    wait(1m)
    answer_for("ann", :ok)
    signed_in("olive").send(scenes.correcting(site.ann, [30, 90]))
    warn(site.bo, "2027-03-01")
    scenarios.anonymous().send(Server.reset.send_link("ann@example.com"))
    _ = invited("cy")
    wait(20s)
    expect subjects_for("bo", since) == ["Friendly word about plot 2"]
    expect subjects_for("ann", since) == ["Reset your password"]

    wait(5m)
    expect subjects_for("ann", since)[1..] == ["Plan for plot 1", "Corrected plan for plot 1"]
    last = last_as_reply(since.outgoing_calls("MAIL ann@example.com"))
    expect last.contains("25% by 31 March 2027") and last.contains("75% by 30 May 2027")
  })
}

test "an email that's dropped lets the next one go, which has three days of its own"
    with scenarios {
  play(() => {
    ann = open_site().ann
    set_peer("smtp", each(:status(451), :down, :stall, :drop))
    warn(ann, "2027-03-01")
    scenes.agree(ann)
    first_days = checkpoint()
    pass_time(71h)
    expect not first_days.was_logged("gave up")
    pass_time(90m)
    expect first_days.was_logged("gave up")

    pass_time(70h)
    since = checkpoint()
    set_peer("smtp", :ok)
    wait(30m)
    expect subjects_for("ann", since) == ["Plan for plot 1"]
  })
}

// ## Upgrades

// The first of these is as the oldest release left it.
pub fn queue_as_earlier_release(user_id: Str, subjects: [Text]) {
  with saved_state.Store = database.open(state.store_options) {
    for i, subject in subjects {
      recipient: Recipient? = if i == 0 { none } else { Recipient { user_id, least_rank: 0 } }
      message = Message { address: "ann@example.com", subject, text: "Dear ann,", recipient }
      database.change(rules.no_caller(), (_, tx) => Outbox {}.add(edit tx, user_id, message))
      _ = tasks.sleep(10ms)
    }
  }
}

test "mail that an earlier release left waiting goes in order, and before any new mail"
    with scenarios {
  scenarios.run(upgrade, settings: scene_settings(), () => {
    (ann, since) = (open_site().ann, checkpoint())
    waiting = List.filled_by(12, i => "Email {i}")
    answer_for("ann", :status(451))
    upgrade_with_waiting(waiting)
    wait(1m)
    answer_for("ann", :ok)
    warn(ann, "2027-03-01")
    wait(10m)
    expect subjects_for("ann", since) == waiting + ["Friendly word about plot 1"]
  })
}
