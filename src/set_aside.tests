import calls { Edit }
import tasks
import server/scenarios
import ./main { play }
import ./plots
import ./scene_accounts { signed_in }
import ./scene_mail { mail_from }
import ./scenes { adding_winter, between, inspect, open_site, warn, withdrawing }
import ./site_rules

fn first_notice_gone(deadline: Str) -> List<Text> {
  [
    "ann|First notice about plot 1 no longer counts|The first notice of 16 March 2027 about plot 1 no longer counts. The friendly word of 1 March 2027 stands, with the deadline {deadline}.|https://app.example",
  ]
}

// Bo's plot has failed, but has no warning. Returns Ann's tenancy.
fn give_ann_a_first_notice() -> Text {
  site = open_site()
  warn(site.ann, "2027-03-01")
  inspect(site.bo, "2027-03-12", 40)
  warn(site.ann, "2027-03-16")
  site.ann
}

test "a tenant is told when anyone's withdrawal sets their notice aside" with scenarios {
  play(() => {
    (ann, name) = (give_ann_a_first_notice(), each("olive", "val"))
    expect mail_from(() => signed_in(name).send(withdrawing(ann, "2027-03-16", 40)))
      == first_notice_gone("15 March 2027")
  })
}

test "a tenant is told when a new or a changed winter break sets their notice aside"
    with scenarios {
  play(() => {
    _ = give_ann_a_first_notice()
    (secretary, dates) = (signed_in("sec"), between("2027-03-10", "2027-03-11"))
    mail = mail_from(() => {
      if each(true, false) {
        secretary.send(Server.site_rules.add_winter(dates))
      } else {
        planned = between("2027-11-01", "2027-11-02")
        secretary.send(Server.site_rules.add_winter(planned))
        id = copy secretary.send(Server.site_rules.winters())[0].id
        _ = secretary.send(Server.site_rules.change_winter(id, Edit.of(planned, dates)))
      }
    })

    expect mail == first_notice_gone("17 March 2027")
  })
}

test "a tenant with two plots gets one email for each notice that a winter sets aside"
    with scenarios {
  play(() => {
    ids = [open_site().ann, scenes.give_ann_a_second_plot()]
    for day in ["2027-03-01", "2027-03-16"] {
      for id in ids { warn(id, day) }
    }

    adding = adding_winter("2027-03-02", "2027-03-04")
    expect mail_from(() => signed_in("sec").send(adding)) == [
      "ann|First notice about plot 1 no longer counts|The first notice of 16 March 2027 about plot 1 no longer counts. The friendly word of 1 March 2027 stands, with the deadline 18 March 2027.|https://app.example",
      "ann|First notice about plot 5 no longer counts|The first notice of 16 March 2027 about plot 5 no longer counts. The friendly word of 1 March 2027 stands, with the deadline 18 March 2027.|https://app.example",
    ]
  })
}

test "one email names the step that was in force, though every step falls" with scenarios {
  play(() => {
    ann = give_ann_a_first_notice()
    expect mail_from(() => signed_in("olive").send(withdrawing(ann, "2027-03-01", 40))) == [
      "ann|First notice about plot 1 no longer counts|The first notice of 16 March 2027 about plot 1 no longer counts. The plot now has no warning or deadline.|https://app.example",
    ]
  })
}

test "nothing is mailed if the warning stands, comes back, or belongs to an ended tenancy"
    with scenarios {
  play(() => {
    (ann, secretary) = (give_ann_a_first_notice(), signed_in("sec"))
    mail = mail_from(() => {
      secretary.send(adding_winter("2027-03-20", "2027-03-21"))
      for cultivated in [40, 80] {
        inspect(ann, "2027-03-17", cultivated)
        secretary.send(withdrawing(ann, "2027-03-17", cultivated))
      }

      secretary.send(Server.plots.end_tenancy(ann))
      secretary.send(adding_winter("2027-03-10", "2027-03-11"))
    })

    expect mail.is_empty()
  })
}

test "a withdrawal and a winter break at once send one email between them" with scenarios {
  play(() => {
    ann = give_ann_a_first_notice()
    sent = [
      signed_in("olive").new_call(withdrawing(ann, "2027-03-16", 40)),
      signed_in("sec").new_call(adding_winter("2027-03-10", "2027-03-11")),
    ]

    first = each(0, 1)
    mail = mail_from(() => {
      statuses =
        simulate(only: [], () => tasks.map_index(2, i => sent[(first + i) % 2].send().status()))
      expect statuses == [200, 200]
    })

    expect mail == first_notice_gone("15 March 2027") or mail == first_notice_gone("17 March 2027")
  })
}
