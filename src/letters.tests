import calls { Edit }
import test_tabs { css }
import server/scenarios { checkpoint, last_as_reply, wait }
import ../share/policy { Policy }
import ./main { play }
import ./plots
import ./scene_accounts { signed_in }
import ./scene_mail { mail_from }
import ./scenes {
  adding_winter, excuse, inspect, issuing, open_site, put_ann_on_a_plan, refusal, skip_to, warn,
}
import ./site_rules

test "a letter gives the inspection that led to it, and not a later one" with scenarios, test_tabs {
  play(() => {
    ann = open_site().ann
    warn(ann, "2027-03-01")
    inspect(ann, "2027-03-20", 55)
    skip_to("2027-03-22")
    signed_in("olive").send(issuing(ann, "Borrow the strimmer."))
    inspect(ann, "2027-05-01", 60)

    tab = signed_in("ann").open_tab("/")
    tab.click("Read or print the letter")
    expect tab.texts(css(".letter > *")) == [
      "22 March 2027",
      "First notice about plot 1",
      "Dear ann,",
      "When we looked at plot 1 on 20 March 2027, 55% of it was cultivated. The pass mark was 75%.",
      "Please put this right by 19 April 2027. That gives you 28 growing days, since winter and excused days don't count. If the plot falls short after that date, the next step is a final notice. One pass clears this warning.",
      "Borrow the strimmer.",
      "If illness or anything else is keeping you from your plot, please ask the secretary to excuse that time.",
      "olive, for the committee",
    ]

    inspect(ann, "2027-05-02", 80)
    tab.reload()
    expect tab.is_visible("This plot has no warning now.")
  })
}

fn anns_letter(tenancy_id: Str) -> Letter {
  signed_in("ann").send(Server.letters.current(tenancy_id))
}

// Each step has a grace period of its own here. The first skips excused days, the second a winter,
// and the third both.
test "each step's letter and email give its deadline, and what follows if it's missed"
    with scenarios {
  play(() => {
    (ann, secretary) = (open_site().ann, signed_in("sec"))
    policy = Policy {
      pass_mark: 60,
      friendly_word_days: 1,
      first_notice_days: 10,
      final_notice_days: 20,
    }

    _ = secretary.send(Server.site_rules.set_standard(Edit.of(Policy {}, policy)))
    secretary.send(adding_winter("2027-03-10", "2027-03-14"))
    secretary.send(adding_winter("2027-11-01", "2028-02-29"))
    excuse("ann", "2027-03-02", "2027-03-04")
    excuse("ann", "2027-10-25", "2027-10-26")
    signed_in("ann").send(scenes.asking("2027-03-16", "2027-03-17"))  // Nobody answers this one.

    for (day, date, title, deadline, grace, what_follows) in [
      (
        "2027-03-01",
        "1 March 2027",
        "Friendly word",
        "5 March 2027",
        "1 growing day",
        "the next step is a first notice",
      ),
      (
        "2027-03-06",
        "6 March 2027",
        "First notice",
        "21 March 2027",
        "10 growing days",
        "the next step is a final notice",
      ),
      (
        "2027-10-20",
        "20 October 2027",
        "Final notice",
        "11 March 2028",
        "20 growing days",
        "the committee will consider ending your tenancy",
      ),
    ] {
      wait(1m)
      since = checkpoint()
      warn(ann, day)
      paragraphs: List<Text> = [
        "Dear ann,",
        "When we looked at plot 1 on {date}, 40% of it was cultivated. The pass mark was 60%.",
        "Please put this right by {deadline}. That gives you {grace}, since winter and excused days don't count. If the plot falls short after that date, {what_follows}. One pass clears this warning.",
        "If illness or anything else is keeping you from your plot, please ask the secretary to excuse that time.",
        "olive, for the committee",
      ]
      expect anns_letter(ann) == Letter { subject: "{title} about plot 1", date, paragraphs }

      wait(1m)
      expect since.outgoing_calls("MAIL").size == 1
      mail = last_as_reply(since.outgoing_calls("MAIL ann@example.com"))
      expect mail.header("subject") == "{title} about plot 1"
      expect mail.body.lines().filter(line => not line.is_blank()).join("|")
        == "{paragraphs.join("|")}|https://app.example"
    }
  })
}

test "a letter follows time that's excused afterwards, and not a new standard" with scenarios {
  play(() => {
    ann = open_site().ann
    for day in ["2027-03-01", "2027-03-16"] { warn(ann, day) }
    as_issued = anns_letter(ann)
    stricter = Policy { pass_mark: 90, first_notice_days: 1 }
    _ = signed_in("sec").send(Server.site_rules.set_standard(Edit.of(Policy {}, stricter)))
    expect anns_letter(ann) == as_issued

    excuse("ann", "2027-04-01", "2027-04-10")
    expect anns_letter(ann).paragraphs[2].starts_with("Please put this right by 23 April 2027.")

    // These days set the first notice aside.
    excuse("ann", "2027-03-02", "2027-03-06")
    expect anns_letter(ann).subject == "Friendly word about plot 1"
    expect anns_letter(ann).paragraphs[2].starts_with("Please put this right by 20 March 2027.")

    signed_in("sec").send(Server.plots.end_tenancy(ann))
    expect refusal(signed_in("ann"), Server.letters.current(ann)) == "This plot has no warning now."
  })
}

test "under a plan, a step's letter gives the target that was missed and those to come"
    with scenarios {
  play(() => {
    ann = put_ann_on_a_plan()
    (day, expected) = each(
      (
        "2027-04-01",
        "The plot missed its plan's target of 25% by 31 March 2027. The plan goes on, with 50% by 30 April 2027 and 75% by 30 May 2027. Catching up and keeping to these targets avoids the next step.",
      ),
      (
        "2027-05-30",
        "The plot missed its plan's target of 50% by 30 April 2027. The plan goes on, with 75% by 30 May 2027. Catching up and keeping to these targets avoids the next step.",
      ),
      (
        "2027-05-31",
        "The plot missed its plan's last target, of 75% by 30 May 2027. Reaching it avoids the next step.",
      ),
    )
    inspect(ann, day, 20)
    mail = mail_from(() => signed_in("olive").send(issuing(ann)))
    expect mail.size == 1 and mail[0].contains("|{expected}|")
    expect anns_letter(ann).paragraphs[3] == expected
    expect anns_letter(ann).paragraphs[2]
      .contains("If the plot falls short of its plan after that date")
  })
}

test "a plan's letter can be printed while it lasts, and it and an earlier warning's mention each other"
    with scenarios, test_tabs {
  play(() => {
    ann = open_site().ann
    warn(ann, "2027-03-01")
    skip_to("2027-03-03")
    signed_in("sec").send(scenes.agreeing(ann, [(60, 14), (75, 28)]))
    excuse("ann", "2027-03-20", "2027-03-21")
    expect anns_letter(ann).paragraphs[3]
      == "We've since agreed a plan, for 60% by 17 March 2027 and 75% by 2 April 2027. Keeping to it avoids the next step."

    tab = signed_in(each("ann", "olive")).open_tab("/notices/{ann}")
    tab.click("Read or print the plan")
    shown = tab.texts(css(".letter > *"))
    expect shown[..2].join("|") == "3 March 2027|Plan for plot 1" and tab.is_visible("Print")
    expect shown[4].words().list().join(" ") == "60% by 17 March 2027 75% by 2 April 2027"
    expect shown[6] == "The friendly word of 1 March 2027 stays in force until then."
    expect shown[8] == "Secretary, for the committee"

    inspect(ann, "2027-03-04", 75)
    tab.reload()
    expect tab.is_visible("This plot has no plan now.")
  })
}
