import server/access_test { Customer }
import server/scenarios { anonymous }
import server/two_worlds
import ../share/findings { Findings }
import ./account { joined, signed_in }
import ./inspections
import ./main { play }
import ./people { invited }
import ./plots
import ./scenes { between, date, issuing }
import ./time_off

// This fails if a user can see or change what's another's, or use what's only for staff. It finds
// each export by itself, so keep it when you replace the example. If the app is meant to share
// something, list that here.
test "each route keeps users apart" with scenarios {
  set_time_limit(5m)
  access_test.run(play, set_up_users, [
    :shared("/_calls/account/join"),
    :shared("/_calls/reset/*"),
    :shared_reply("/_calls/site_rules/standard"),
    :shared_reply("/_calls/site_rules/winters"),
  ])
}

// The test above lets a `:shared` route send anything. This one plays a scene twice, changing only
// a secret, and fails if any route then sends an outsider something different. Copy it for each
// thing that your app hides, such as a private title or a bid.
test "only the secretary can tell what a tenant's email address is" with scenarios {
  set_time_limit(5m)
  two_worlds.run(play, worlds => {
    (secretary, (bo, _)) = (signed_in("sec"), invited("bo"))
    _ = worlds.secretly_either(
      owner: secretary,
      outsiders: [bo, anonymous()],
      () => secretary.post_call(Server.people.invite("Ann", "ann@example.com", :tenant)),
      () => secretary.post_call(Server.people.invite("Ann", "amy@example.com", :tenant)),
    )
  })
}

// This is called for each of two tenants, on one server.
fn set_up_users(name: Str) -> Customer {
  ((tenant, tenant_id), signed_out, secretary) =
    (invited(name), joined("old-{name}"), signed_in("sec"))
  expect signed_out.post("/_calls/sign_out", "").status() == 204
  plot = name.first_bytes(3).upper_ascii()
  _ = secretary.send(Server.plots.add(plot))
  tenancy_id = secretary.send(Server.plots.let_to(plot, tenant_id, date("2027-01-01")))
  findings = Findings { cultivated: 40, note: "Bindweed on {name}'s plot" }
  secretary.send(Server.inspections.record(tenancy_id, date("2027-02-26"), findings))
  secretary.send(issuing(tenancy_id, "Please dig, {name}"))
  tenant.send(Server.time_off.ask(between("2027-04-01", "2027-04-10"), "{name} is in hospital"))
  Customer {
    people: [tenant],
    staff: [secretary],
    staff_only: [
      "/_calls/time_off/decide", "/_calls/time_off/grant", "/_calls/time_off/inbox",
      "/_calls/warnings/*",
      "/_calls/inspections/*",
      "/_calls/people/*", "/_calls/plots/*", "/_calls/site_rules/set_standard",
      "/_calls/site_rules/add_winter", "/_calls/site_rules/change_winter",
      "/_calls/site_rules/remove_winter",
    ],
    refused: [(signed_out, "/_calls/account/me")],
  }
}
