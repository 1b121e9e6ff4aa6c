// Plays generated changes against a relay that misbehaves, and compares what each tenant was sent
// with what happened to their plot.
import server/scenarios { Checkpoint, checkpoint, kill, last_as_reply, set_peer, start, wait }
import ../share/calendar { GraceDays, on }
import ../share/dates { date_of, long_date, short_date }
import ./account { signed_in }
import ./main { play }
import ./outbox { answer_for }
import ./scenes { between, open_site, recording, withdrawing }
import ./time_off

// ## Order

table Tenant | plot: Int {
  ann        | 1
  bo         | 2
}

type News = warning_or_withdrawal | plan_or_correction | time_off

// None of these lasts for long enough to lose an email.
type Hiccup = none_at_all | outage | put_off(Tenant) | lost_reply | restart
type Pause = Int where 0 <= it <= 8

data Turn { hiccup: Hiccup, tenant: Tenant, news: News, pause: Pause }
type Turns = List<Turn> where 2 <= it.size <= 7

// An email's subject, and some words that tell it from the others with that subject.
data Told { subject: Text, words: Text }

fn suffer(hiccup: Hiccup) {
  match hiccup {
    :none_at_all => set_peer("smtp", :ok, optional: true)
    :outage => set_peer("smtp", :down, optional: true)
    :put_off(tenant) => answer_for(tenant.name, :status(451))
    :lost_reply => set_peer("smtp", :drop, optional: true)
    :restart => {
      kill()
      start([])
    }
  }
}

// Makes the change on 1 March, and returns the email that it calls for. `number` rises each time.
fn cause(news: News, tenant: Tenant, id: Str, number: Int) -> Told? {
  (olive, row, plot) = (signed_in("olive"), scenes.board_row(id), tenant.plot)
  days = GraceDays(number + 1)
  target = "25% by {long_date(on("2027-03-01") + days)}"
  match news {
    :warning_or_withdrawal if row.warning is not none => {
      olive.send(withdrawing(id, "2027-03-01", 40))
      Told { subject: "Friendly word about plot {plot} no longer counts", words: "no warning" }
    }
    :warning_or_withdrawal if row.next_target is not none => none
    :warning_or_withdrawal => {
      olive.send(recording(id, "2027-03-01", 40))
      olive.send(scenes.issuing(id, "This is letter {number}."))
      Told { subject: "Friendly word about plot {plot}", words: "This is letter {number}." }
    }
    :plan_or_correction if row.next_target is none => {
      scenes.agree(id, [(25, days), (75, 90)])
      Told { subject: "Plan for plot {plot}", words: target }
    }
    :plan_or_correction => {
      olive.send(scenes.correcting(id, [days, 90]))
      Told { subject: "Corrected plan for plot {plot}", words: target }
    }
    :time_off => {
      day = on("2027-09-01") + number
      dates = between("{date_of(day)}", "{date_of(day)}")
      signed_in("sec").send(Server.time_off.grant(id, dates, "Ill"))
      Told { subject: "Your time off is approved", words: "for {short_date(day)}." }
    }
  }
}

// A lost reply makes a second copy, which has the same id, and has to follow straight on.
fn expect_told(tenant: Tenant, since: Checkpoint, wanted: [Told]) {
  copies = since.outgoing_calls("MAIL {tenant.name}@example.com")
  var count = 0
  for i, sent in copies {
    if i > 0 and sent.header("message-id") == copies[i - 1].header("message-id") { continue }
    expect sent.header("subject") == wanted.get(count)?.subject
    expect last_as_reply([sent]).contains(wanted[count].words)
    count += 1
  }

  expect count == wanted.size
}

test "whatever the relay does, each tenant gets all of their emails, in the order of the changes" (
  turns: Turns,
) with scenarios {
  set_time_limit(10m)
  play(() => {
    (site, since) = (open_site(), checkpoint())
    var wanted = List.filled(2, List<Told>())
    for number, Turn { hiccup, tenant, news, pause } in turns {
      suffer(hiccup)
      id = if tenant is :ann { site.ann } else { site.bo }
      if cause(news, tenant, id, number) is some(told) { wanted[Int(tenant)].push(told) }
      wait(2s * pause * pause)
    }

    suffer(:none_at_all)
    wait(15m)
    for tenant in Tenant.all { expect_told(tenant, since, wanted[Int(tenant)]) }
  })
}
