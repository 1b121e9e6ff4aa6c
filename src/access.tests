import calls { ExportCall }
import server/access_test { Customer }
import server/scenarios { TestClient, anonymous }
import server/two_worlds
import ../share/findings { Findings }
import ./corrections { Correctable }
import ./inspections
import ./main { play }
import ./people
import ./plots
import ./scene_accounts { invited, signed_in }
import ./scenes { adding_winter, asking, between, date, issuing, open_site, recording }
import ./site_rules
import ./time_off

// This fails if a tenant can see or change what's another's, or if anyone can use what's above
// their role. It finds each export by itself.
test "each route keeps tenants apart, and each role to its own work" with scenarios {
  set_time_limit(10m)
  access_test.run(play, set_up_tenant, [
    :shared("/_calls/account/join"),
    :shared("/_calls/reset/*"),
    :shared_reply("/_calls/site_rules/standard"),
    :shared_reply("/_calls/site_rules/winters"),
  ])
}

// These list what a role may use after `except`, so that a route that's added later is refused too.
const refused_to_volunteers = """
  /_calls/* except /_calls/account/* /_calls/reset/* /_calls/session /_calls/sign_out /_calls/live
  /_calls/reports/* /_calls/letters/* /_calls/time_off/mine /_calls/time_off/ask
  /_calls/time_off/cancel /_calls/site_rules/standard /_calls/site_rules/winters
  /_calls/inspections/*
  """

const refused_to_officers =
  "{refused_to_volunteers} /_calls/warnings/* /_calls/plans/* /_calls/corrections/*"

const refused_to_tenants: List<Text> = [
  "/_calls/inspections/*", "/_calls/warnings/*", "/_calls/plans/*", "/_calls/people/*",
  "/_calls/plots/*", "/_calls/corrections/*",
  "/_calls/time_off/inbox", "/_calls/time_off/decide", "/_calls/time_off/grant",
  "/_calls/time_off/has_other_secretary",
  "/_calls/site_rules/set_standard", "/_calls/site_rules/add_winter",
  "/_calls/site_rules/change_winter", "/_calls/site_rules/remove_winter",
]

// This is called for each of two tenants, on one server.
fn set_up_tenant(name: Str) -> Customer {
  ((tenant, tenant_id), (signed_out, _), secretary) =
    (invited(name), invited("old-{name}"), signed_in("sec"))
  expect signed_out.post("/_calls/sign_out", "").status() == 204
  ((volunteer, _), (officer, _)) =
    (invited("vol-{name}", :volunteer), invited("off-{name}", :officer))

  // A secretary is mailed about both tenants, so this one mustn't be named after either.
  (leaver, leaver_id) = invited("left-{name.first_bytes(1)}", :secretary)

  give_history(secretary, name, tenant_id)
  tenant.send(Server.time_off.ask(between("2027-04-01", "2027-04-10"), "{name} is in hospital"))

  // A winter is the whole site's, so it's removed again before the other tenant comes.
  secretary.send(adding_winter("2027-11-01", "2027-11-20"))
  winters = secretary.send(Server.site_rules.winters())
  secretary.send(Server.site_rules.remove_winter(calls.Seen.of(winters[0])))

  Customer {
    people: [tenant],
    staff: [copy secretary, copy officer, copy volunteer],
    staff_only: refused_to_tenants,
    refused: [
      (signed_out, "/_calls/account/me"),
      (volunteer, refused_to_volunteers),
      (officer, refused_to_officers),
    ],
    leavers: [(leaver, secretary.new_call(Server.people.set_disabled(leaver_id, true)))],
  }
}

fn give_history(secretary: TestClient, name: Str, tenant_id: Str) {
  plot = name.first_bytes(3).upper_ascii()
  _ = secretary.send(Server.plots.add(plot))
  tenancy_id = secretary.send(Server.plots.let_to(plot, tenant_id, date("2027-01-01")))
  findings = Findings { cultivated: 40, note: "Bindweed on {name}'s plot" }
  secretary.send(Server.inspections.record(tenancy_id, date("2027-02-26"), findings))
  secretary.send(issuing(tenancy_id, "Please dig, {name}"))
  secretary.send(scenes.agreeing(tenancy_id))
  secretary.send(scenes.correcting(tenancy_id, [31, 60, 90]))
}

// ## Secrets
// Each of these plays a scene twice, changing only a secret, and fails if any route then sends an
// outsider something different.

test "only the secretary can tell what a tenant's email address is" with scenarios {
  set_time_limit(5m)
  two_worlds.run(play, worlds => {
    (site, secretary) = (open_site(), signed_in("sec"))
    secretary.send(recording(site.ann, "2027-02-28", 10))
    outsiders = outsiders_named(["bo", "olive"])
    _ = worlds.secretly_either(
      owner: secretary,
      outsiders: outsiders,
      () => secretary.post_call(Server.people.invite("Amy", "amy@example.com", :tenant)),
      () => secretary.post_call(Server.people.invite("Amy", "ami@example.com", :tenant)),
    )
    correct_a_plan(outsiders, site.bo)
    ask_for_time(outsiders)
  })
}

test "a neighbour or another volunteer can't tell whether a plot passed" with scenarios {
  set_time_limit(5m)
  two_worlds.run(play, worlds => {
    (ann, olive) = (open_site().ann, signed_in("olive"))
    outsiders = outsiders_named(["bo", "val"])
    _ = worlds.secretly_either(
      owner: olive,
      outsiders: outsiders,
      () => olive.post_call(recording(ann, "2027-02-28", 10)),
      () => olive.post_call(recording(ann, "2027-02-28", 90)),
    )
    pry(outsiders, ann)
  })
}

test "a neighbour or the volunteer who failed a plot can't tell that it was warned" with scenarios {
  set_time_limit(5m)
  two_worlds.run(play, worlds => {
    (ann, olive) = (open_site().ann, signed_in("olive"))
    signed_in("val").send(recording(ann, "2027-02-28", 10))
    (call, outsiders) = (issuing(ann), outsiders_named(["bo", "val"]))
    _ = worlds.secretly(owner: olive, outsiders: outsiders, () => olive.post_call(call))
    pry(outsiders, ann)
  })
}

test "a volunteer can't tell that a warning's lower mark let a plot pass" with scenarios {
  set_time_limit(5m)
  two_worlds.run(play, worlds => {
    (ann, olive) = (open_site().ann, signed_in("olive"))
    olive.send(recording(ann, "2027-02-26", 10))
    (call, plan, outsiders) = (issuing(ann), scenes.agreeing(ann), outsiders_named(["val"]))
    _ = worlds.secretly(owner: olive, outsiders: outsiders, () => olive.post_call(call))
    send_from_each(outsiders, plan)
    scenes.set_pass_mark(90)
    send_from_each(outsiders, recording(ann, "2027-02-27", 80))
    send_from_each(outsiders, recording(ann, "2027-02-28", 10))
    send_from_each(outsiders, scenes.withdrawing(ann, "2027-02-27", 80))
    pry(outsiders, ann)
  })
}

// No inspection has been recorded under the old mark here, so only the plan remembers it.
test "a neighbour or a volunteer can't tell that a plot has a plan, though its mark lets it pass"
    with scenarios {
  set_time_limit(5m)
  two_worlds.run(play, worlds => {
    (ann, olive) = (open_site().ann, signed_in("olive"))
    (call, outsiders) = (scenes.agreeing(ann), outsiders_named(["bo", "val"]))
    _ = worlds.secretly(owner: olive, outsiders: outsiders, () => olive.post_call(call))
    scenes.set_pass_mark(90)
    send_from_each(outsiders, recording(ann, "2027-02-27", 80))
    send_from_each(outsiders, recording(ann, "2027-02-28", 10))
    send_from_each(outsiders, scenes.withdrawing(ann, "2027-02-27", 80))
    send_from_each(outsiders, call)
    pry(outsiders, ann)
  })
}

test "a neighbour or a volunteer can't tell that a plan has been corrected" with scenarios {
  set_time_limit(5m)
  two_worlds.run(play, worlds => {
    (ann, olive) = (open_site().ann, signed_in("olive"))
    scenes.agree(ann)
    signed_in("val").send(recording(ann, "2027-02-28", 10))
    (call, outsiders) = (scenes.correcting(ann, [40, 60, 90]), outsiders_named(["bo", "val"]))
    _ = worlds.secretly(owner: olive, outsiders: outsiders, () => olive.post_call(call))
    send_from_each(outsiders, call)
    pry(outsiders, ann)
  })
}

test "a volunteer can't tell when someone else inspected a plot, before its last inspection"
    with scenarios {
  set_time_limit(5m)
  two_worlds.run(play, worlds => {
    (ann, olive) = (open_site().ann, signed_in("olive"))
    outsiders = outsiders_named(["val"])
    _ = worlds.secretly_either(
      owner: olive,
      outsiders: outsiders,
      () => olive.post_call(recording(ann, "2027-02-25", 10)),
      () => olive.post_call(recording(ann, "2027-02-26", 10)),
    )
    olive.send(recording(ann, "2027-02-28", 10))
    send_from_each(outsiders, scenes.withdrawing(ann, "2027-02-25", 10))
    pry(outsiders, ann)
  })
}

test "a tenant can't tell who inspected their plot, even if they're an officer or a secretary"
    with scenarios {
  set_time_limit(5m)
  role = each(Role.officer, :secretary)
  two_worlds.run(play, worlds => {
    _ = open_site()
    (cys, (vic, vic_id)) = (scenes.new_tenant("cy", "5", role), invited("vic", :volunteer))
    (val, olive, outsiders) = (signed_in("val"), signed_in("olive"), outsiders_named(["cy"]))
    _ = worlds.secretly_either(
      owner: olive,
      outsiders: outsiders,
      () => val.post_call(recording(cys, "2027-02-28", 10)),
      () => vic.post_call(recording(cys, "2027-02-28", 10)),
    )
    olive.send(issuing(cys))
    pry(outsiders, cys)
    send_from_each(outsiders, Server.people.withdraw(vic_id))
  })
}

test "even an officer can't tell why a tenant asked for time" with scenarios {
  set_time_limit(5m)
  two_worlds.run(play, worlds => {
    anns = open_site().ann
    scenes.warn(anns, "2027-03-01")
    (ann, dates) = (signed_in("ann"), between("2027-03-02", "2027-03-09"))
    outsiders = outsiders_named(["bo", "val", "olive"])
    _ = worlds.secretly_either(
      owner: ann,
      outsiders: outsiders,
      () => ann.post_call(Server.time_off.ask(dates, "Surgery")),
      () => ann.post_call(Server.time_off.ask(dates, "Holiday")),
    )
    signed_in("sec").send(scenes.deciding(true))
    correct_a_plan(outsiders, anns)
    ask_for_time(outsiders)
  })
}

test "a neighbour or a volunteer can't tell that a tenant has been excused" with scenarios {
  set_time_limit(5m)
  two_worlds.run(play, worlds => {
    (ann, secretary) = (open_site().ann, signed_in("sec"))
    secretary.send(recording(ann, "2027-02-28", 10))
    granting = Server.time_off.grant(ann, between("2027-03-01", "2027-03-09"), "Surgery")
    outsiders = outsiders_named(["bo", "val"])
    _ = worlds.secretly(owner: secretary, outsiders: outsiders, () => secretary.post_call(granting))
    pry(outsiders, ann)
  })
}

test "a neighbour or a volunteer can't tell who rents a plot" with scenarios {
  set_time_limit(5m)
  two_worlds.run(play, worlds => {
    (_, secretary, (_, cy_id), (_, di_id)) =
      (open_site(), signed_in("sec"), invited("cy"), invited("di"))
    outsiders = outsiders_named(["bo", "val"])
    reply = worlds.secretly_either(
      owner: secretary,
      outsiders: outsiders,
      () => secretary.post_call(Server.plots.let_to("5", cy_id, date("2027-02-20"))),
      () => secretary.post_call(Server.plots.let_to("5", di_id, date("2027-02-20"))),
    )
    pry(outsiders, reply.text_at(""))
  })
}

fn outsiders_named(names: [Str]) -> List<TestClient> {
  names.map(name => signed_in(name)) + [anonymous()]
}

// The test can't make up a date that these calls would accept, so the scenes send them.
fn pry(outsiders: [TestClient], tenancy_id: Str) {
  send_from_each(outsiders, scenes.withdrawing(tenancy_id, "2027-02-28", 10))
  send_from_each(outsiders, recording(tenancy_id, "2027-03-01", 50))
  try_to_correct(outsiders, tenancy_id)
  ask_for_time(outsiders)
}

// An officer's call has to succeed for its reply to be compared.
fn correct_a_plan(outsiders: [TestClient], tenancy_id: Str) {
  scenes.agree(tenancy_id)
  send_from_each(outsiders, scenes.correcting(tenancy_id, [40, 60, 90]))
}

fn try_to_correct(outsiders: [TestClient], tenancy_id: Str) {
  guess = Correctable {
    tenancy_id,
    plot: "1",
    tenant: "ann",
    agreed_on: date("2027-03-01").day_number(),
    targets: [],
    last_corrected_by: none,
    calendar: calendar.Calendar {},
  }

  send_from_each(outsiders, Server.corrections.correct(calls.Seen.of(guess), [40, 60, 90]))
}

fn ask_for_time(outsiders: [TestClient]) {
  send_from_each(outsiders, asking("2027-03-02", "2027-03-09"))
}

fn send_from_each(outsiders: [TestClient], call: ExportCall<()>) {
  for outsider in outsiders { _ = outsider.post_call(call) }
}
