// Plays generated changes against a relay that misbehaves, and compares what each tenant was sent
// with what happened to their plot.
import calls { Seen }
import test_tabs { css }
import server/scenarios { Checkpoint, checkpoint, kill, last_as_reply, set_peer, start, wait }
import ../share/calendar { GraceDays, on }
import ../share/dates { date_of, long_date, short_date }
import ./inspections
import ./letters
import ./main { play }
import ./people
import ./scene_accounts { id_of, signed_in }
import ./scene_mail { answer_for, pass_time }
import ./scenes { between, open_site, recording, shown, withdrawing }
import ./time_off

// ## Order

table Tenant | plot: Int {
  ann        | 1
  bo         | 2
}

type News = warning_or_withdrawal | plan_or_correction | time_off

// None of these lasts for long enough to lose an email.
type Hiccup = none_at_all | outage | put_off(Tenant) | lost_reply | restart
type Pause = Int where 0 <= it <= 8

data Turn { hiccup: Hiccup, tenant: Tenant, news: News, pause: Pause }
type Turns = List<Turn> where 2 <= it.size <= 7

// An email's subject, and some words that tell it from the others with that subject.
data Told { subject: Text, words: Text }

fn suffer(hiccup: Hiccup) {
  match hiccup {
    :none_at_all => set_peer("smtp", :ok, optional: true)
    :outage => set_peer("smtp", :down, optional: true)
    :put_off(tenant) => answer_for(tenant.name, :status(451))
    :lost_reply => set_peer("smtp", :drop, optional: true)
    :restart => {
      kill()
      start([])
    }
  }
}

// Makes the change on 1 March, and returns the email that it calls for. `number` rises each time.
fn cause(news: News, tenant: Tenant, id: Str, number: Int) -> Told? {
  (olive, row, plot) = (signed_in("olive"), scenes.board_row(id), tenant.plot)
  days = GraceDays(number + 1)
  target = "25% by {long_date(on("2027-03-01") + days)}"
  match news {
    :warning_or_withdrawal if row.warning is not none => {
      olive.send(withdrawing(id, "2027-03-01", 40))
      Told { subject: "Friendly word about plot {plot} no longer counts", words: "no warning" }
    }
    :warning_or_withdrawal if row.next_target is not none => none
    :warning_or_withdrawal => {
      olive.send(recording(id, "2027-03-01", 40))
      olive.send(scenes.issuing(id, "This is letter {number}."))
      Told { subject: "Friendly word about plot {plot}", words: "This is letter {number}." }
    }
    :plan_or_correction if row.next_target is none => {
      scenes.agree(id, [(25, days), (75, 90)])
      Told { subject: "Plan for plot {plot}", words: target }
    }
    :plan_or_correction => {
      olive.send(scenes.correcting(id, [days, 90]))
      Told { subject: "Corrected plan for plot {plot}", words: target }
    }
    :time_off => {
      day = on("2027-09-01") + number
      dates = between("{date_of(day)}", "{date_of(day)}")
      signed_in("sec").send(Server.time_off.grant(id, dates, "Ill"))
      Told { subject: "Your time off is approved", words: "for {short_date(day)}." }
    }
  }
}

// A lost reply makes a second copy, which has the same id, and has to follow straight on.
fn expect_told(tenant: Tenant, since: Checkpoint, wanted: [Told]) {
  copies = since.outgoing_calls("MAIL {tenant.name}@example.com")
  var count = 0
  for i, sent in copies {
    if i > 0 and sent.header("message-id") == copies[i - 1].header("message-id") { continue }
    expect sent.header("subject") == wanted.get(count)?.subject
    expect last_as_reply([sent]).contains(wanted[count].words)
    count += 1
  }

  expect count == wanted.size
}

test "whatever the relay does, each tenant gets all of their emails, in the order of the changes" (
  turns: Turns,
) with scenarios {
  set_time_limit(10m)
  play(() => {
    (site, since) = (open_site(), checkpoint())
    var wanted = List.filled(2, List<Told>())
    for number, Turn { hiccup, tenant, news, pause } in turns {
      suffer(hiccup)
      id = if tenant is :ann { site.ann } else { site.bo }
      if cause(news, tenant, id, number) is some(told) { wanted[Int(tenant)].push(told) }
      wait(2s * pause * pause)
    }

    suffer(:none_at_all)
    wait(15m)
    for tenant in Tenant.all { expect_told(tenant, since, wanted[Int(tenant)]) }
  })
}

// ## Letters that didn't go

type Change = next_step | withdrawal | pass | new_days
type Fate = taken | put_off | refused | long_outage | disabled | disabled_meanwhile

// The changes of one spell meet the same fate, so several emails can be waiting together.
data Spell { fate: Fate, first: Change, second: Change? }
type Spells = List<Spell> where 1 <= it.size <= 4

// `number` rises each time, which makes each letter's words its own.
fn make(change: Change, id: Str, number: Int) {
  report = shown(id)
  match change {
    :next_step => {
      last_day = max(report.today, report.status.warning?.deadline else report.today)
      scenes.inspect(id, "{date_of(last_day + 1)}", 10)
      if scenes.proposal(id) is not none {
        signed_in("olive").send(scenes.issuing(id, "This is letter {number}."))
      }
    }
    :withdrawal => if report.events.filter_map(it => it.withdrawable).first() is some(latest) {
      signed_in("olive").send(Server.inspections.withdraw(Seen.of(latest), "Wrong plot"))
    }
    :pass => scenes.inspect(id, "{date_of(report.today + 1)}", 80)
    :new_days if report.offer is not none =>
      scenes.agree(id, [(25, GraceDays(10 + number)), (75, 90)])
    :new_days => if report.correctable is not none {
      signed_in("olive").send(scenes.correcting(id, [GraceDays(10 + number), 90]))
    }
  }
}

fn set_disabled(is_disabled: Bool) {
  secretary = signed_in("sec")
  secretary.send(Server.people.set_disabled(id_of(secretary, "ann"), is_disabled))
}

fn meet(fate: Fate, changes: fn()) {
  match fate {
    :taken => {}
    :put_off | :disabled_meanwhile => answer_for("ann", :status(451))
    :refused => answer_for("ann", :status(552))
    :long_outage => suffer(:outage)
    :disabled => set_disabled(true)
  }

  changes()
  if fate is :disabled_meanwhile { set_disabled(true) }
  if fate is :long_outage { pass_time(73h) } else { wait(6m) }
  if fate is :disabled | :disabled_meanwhile { set_disabled(false) }
  suffer(:none_at_all)
  wait(11m)
}

// Returns the address of each letter that applies, and whose words no email has had.
fn letters_missed(id: Str, since: Checkpoint) -> List<Text> {
  (olive, arrived) = (signed_in("olive"), since.outgoing_calls("MAIL ann@example.com"))
  [("letter", Server.letters.current(id)), ("plan", Server.letters.current_plan(id))].filter_map(
    ((page, call)) => {
      letter = olive.send(call) catch _ { return none }
      words = letter.paragraphs.first_where(
        it => it.starts_with("This is letter") or it.starts_with("25% by")
      ) else panic("each letter has words of its own")
      has_arrived = arrived.any(
        sent => sent.header("subject") == letter.subject and sent.body.contains(words.lines()[0])
      )
      if has_arrived { none } else { "/notices/{id}/{page}" }
    }
  )
}

test "officers are told to print just those letters that apply, and that the tenant wasn't sent" (
  spells: Spells,
) with scenarios, test_tabs {
  set_time_limit(10m)
  play(() => {
    (ann, since) = (open_site().ann, checkpoint())
    for i, Spell { fate, first, second } in spells {
      meet(fate, () => {
        make(first, ann, 2 * i)
        if second is some(change) { make(change, ann, 2 * i + 1) }
      })

      (missed, tab) = (letters_missed(ann, since), signed_in("olive").open_tab("/notices/{ann}"))
      expect tab.count(css(".unsent")) == missed.size
      for address in missed { expect tab.count(css(".unsent [href='{address}']")) == 1 }
      tab.visit("/notices")
      expect tab.count(css(".badge", text: "Email not sent")) == min(1, missed.size)
      tab.close()
    }
  })
}
