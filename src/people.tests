import test_tabs { open_tab }
import server/scenarios { anonymous, checkpoint }
import ./account
import ./main { play }
import ./people
import ./plots
import ./reset
import ./roles { Role }
import ./scene_accounts { id_of, invited, mailed_code, signed_in }
import ./scenes { date, refusal }

test "the secretary invites an officer, changes their role, and disables them"
    with scenarios, test_tabs {
  play(() => {
    (office, since) = (signed_in("sec").open_tab("/account"), checkpoint())
    office.click("People")
    office.click("Invite someone")
    office.type("Their name", "ann")
    office.type("Their email", "ann@example.com")
    office.type("Their role", "Officer")
    office.click("Invite")
    anonymous().send(Server.reset.set_password(mailed_code("ann", since), "a-password"))

    ann = signed_in("ann")
    expect ann.send(Server.account.me()).duties == [:inspect, :warn]
    office.click("Change ann@example.com")
    office.click("Volunteer")
    expect ann.send(Server.account.me()).duties == [:inspect]
    office.click("Change ann@example.com")
    office.click("Disable their account")
    expect ann.send(Server.account.me()) fails e and e.kind is :signed_out
  })
}

test "nobody else can invite someone or give a role" with scenarios {
  play(() => {
    (ann, id) = invited("ann", each(:tenant, :volunteer, :officer))
    inviting = Server.people.invite("cy", "cy@example.com", :tenant)
    expect ann.send(inviting) fails e and e.kind is :forbidden
    expect ann.send(Server.people.set_role(id, :secretary)) fails e and e.kind is :forbidden
  })
}

test "inviting someone never gives them the plot of another who was invited at that address"
    with scenarios {
  play(() => {
    secretary = signed_in("sec")
    secretary.send(Server.people.invite("Ann Lee", "lee@example.com", :tenant))
    _ = secretary.send(Server.plots.add("1"))
    _ = secretary.send(Server.plots.let_to("1", id_of(secretary, "lee"), date("2027-03-01")))

    answer = refusal(secretary, Server.people.invite("Bob Lee", "lee@example.com", :tenant))
    expect secretary.send(Server.plots.register())[0].tenant == "Ann Lee"
    expect answer == "Ann Lee has already been invited at that address."
  })
}

type Invitee = ann | bo
data Invite { name: Invitee, address: Invitee, role: Role }
type Invites = List<Invite> where it.size <= 6

test "an invitation adds a person or is sent again, and never changes one" (invites: Invites)
    with scenarios {
  play(() => {
    secretary = signed_in("sec")
    for Invite { name, address, role } in invites + invites {
      (email, listed) = ("{address.name}@example.com", secretary.send(Server.people.list()))
      is_anothers =
        listed.any(it => it.email == email and (it.name != name.name or it.role != role))
      reply = secretary.post_call(Server.people.invite(name.name, email, role))

      everyone = secretary.send(Server.people.list())
      expect listed.all(person => everyone.has(person))
      expect everyone.count(person => person.email == email) == 1
      expect if is_anothers {
        reply.contains("already been invited")
      } else {
        reply.status() == 200
      }
    }
  })
}

test "a secretary can disable another, even the first, but not themselves" with scenarios {
  play(() => {
    ((ann, ann_id), first) = (invited("ann", :secretary), signed_in("sec"))
    ann.send(Server.people.set_disabled(id_of(ann, "sec"), true))
    expect first.send(Server.people.list()) fails e and e.kind is :signed_out
    expect ann.send(Server.people.set_disabled(ann_id, true)) fails e and e.kind is :forbidden
  })
}

test "the first secretary gives themselves their real name" with scenarios, test_tabs {
  play(() => {
    secretary = signed_in("sec")
    office = secretary.open_tab("/people")
    office.click("Change sec@example.com")
    expect not office.is_visible("Disable their account")
    office.click("Change their name")
    office.type("Their name", "Sheila Marsh")
    office.click("Save")
    expect secretary.send(Server.account.me()).name == "Sheila Marsh"
  })
}
