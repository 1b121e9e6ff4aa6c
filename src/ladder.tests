import ../share/calendar { Day, Period }
import ../share/findings { Percent }
import ./history { Withdrawal }
import ./sample_entries { correction_on, inspection_on, plan_on }
import ./withdrawals

fn failed(day: Day) -> Entry { :inspection(inspection_on(day, 74)) }
fn passed(day: Day) -> Entry { :inspection(inspection_on(day, 75)) }

fn withdrawn(day: Day, cultivated: Percent) -> Entry {
  withdrawal = Withdrawal { by_id: "val", reason: "Wrong plot" }
  :inspection(Inspection { ..inspection_on(day, cultivated), withdrawal })
}

// Every step here gives ten days.
fn issued(step: Step, day: Day) -> Entry {
  :notice(Notice { step, issued_on: day, grace: 10, officer_id: "olive" })
}

// Returns what's due on the day of the last entry.
fn due(history: [Entry], calendar: Calendar = Calendar {}) -> Step? {
  day = match try history.last() {
    :inspection(inspection) => inspection.recorded_on
    :notice(notice) => notice.issued_on
    :plan(plan) => plan.agreed_on
    :correction(correction) => correction.corrected_on
  }

  standing(history, calendar).due(day)
}

test "a plot that keeps failing is due each step in turn, and then no more" {
  history = [
    failed(1), issued(:friendly_word, 2), failed(13), issued(:first_notice, 13), failed(24),
    issued(:final_notice, 25), failed(36),
  ]
  expected: List<Step?> = [
    none, :friendly_word, none, :first_notice, none, :final_notice, none, none,
  ]
  expect List.filled_by(8, size => due(history[..size])) == expected
  expect standing(history, Calendar {}).grounds?.made_on == 36
}

test "a failure up to the deadline day advances nothing, even if it's dated before the warning" {
  expect due([failed(1), issued(:friendly_word, 5), failed(each(2, 5, 15))]) is none
}

test "a pass wipes the slate, whenever it comes" {
  history = [failed(1), issued(:friendly_word, 1), passed(each(2, 50)), failed(60)]
  expect standing(history[..3], Calendar {}) == Standing {}
  expect due(history) == :friendly_word
}

test "a withdrawn inspection counts neither way, and takes its notice with it" {
  expect due([failed(1), withdrawn(2, 100)]) == :friendly_word
  expect standing([withdrawn(1, 0), issued(:friendly_word, 1)], Calendar {}) == Standing {}
}

test "time that's excused afterwards sets aside every notice that came too soon" {
  history = [
    failed(1), issued(:friendly_word, 1), failed(12), issued(:first_notice, 12), failed(23),
    issued(:final_notice, 23),
  ]
  one_day = Calendar { excused: [Period { first: 5, last: 5 }] }
  expect standing(history, one_day).warning?.step == :friendly_word
  expect due(history, one_day) == :first_notice
  expect due(history, Calendar { winters: [Period { first: 5, last: 16 }] }) is none
}

test "a failure carries a step for 28 calendar days, whichever of them are growing days" {
  days = Period { first: 2, last: 40 }
  calendar = each(Calendar {}, Calendar { winters: [days] }, Calendar { excused: [days] })
  expect standing([failed(1)], calendar).due(29) == :friendly_word
  expect standing([failed(1)], calendar).due(30) is none
  expect standing([failed(1), failed(2)], calendar).due(30) == :friendly_word
}

// An earlier build would have saved each of these.
test "a step that came too long after its failure is set aside, with any that was built on it" {
  (day, step) = each((40, Step.final_notice), (41, Step.friendly_word))
  history = [
    failed(1),
    issued(:friendly_word, 1),
    failed(12),
    issued(:first_notice, day),
    failed(300),
    issued(:final_notice, 300),
  ]
  expect standing(history, Calendar {}).warning?.step == step
}

test "a warning's cause is the last failure that counted before it, since the last pass" {
  history = [
    failed(1), issued(:friendly_word, 1), passed(2), failed(3), failed(4), withdrawn(5, 0),
    issued(:friendly_word, 5), failed(6), issued(:first_notice, 6), failed(30),
  ]
  expect cause_of_warning(history, Calendar {})?.made_on == 4
}

test "a notice that didn't save its mark keeps the lowest that its letter could have given" {
  withdrawal = Withdrawal { by_id: "val", reason: "Wrong plot" }
  (cultivated, expected) = each((59, 60), (60, 75))
  slip: Entry =
    :inspection(Inspection { ..inspection_on(2, cultivated), pass_mark: 60, withdrawal })
  expect pass_mark([failed(1), issued(:friendly_word, 1), slip], Calendar {}, 90) == 75
  expect pass_mark([failed(1), slip, issued(:friendly_word, 2)], Calendar {}, 90) == expected

  saved = Notice {
    step: :friendly_word,
    issued_on: 2,
    grace: 10,
    officer_id: "olive",
    pass_mark: 75,
  }

  expect pass_mark([failed(1), slip, :notice(saved)], Calendar {}, 90) == 75
}

test "a step gets the longest grace that it has had since the last pass, or the site's" {
  longer: Entry =
    :notice(Notice { step: :first_notice, issued_on: 2, grace: 20, officer_id: "olive" })
  history = [failed(1), longer, withdrawn(3, 100), issued(:first_notice, 4)]
  expect grace_for(history, :first_notice, 5) == 20
  expect grace_for(history, :first_notice, 21) == 21
  expect grace_for(history, :final_notice, 5) == 5
  expect grace_for(history + [passed(5)], :first_notice, 5) == 5
}

fn planned(day: Day) -> Entry { :plan(plan_on(day)) }
fn found(day: Day, cultivated: Percent) -> Entry { :inspection(inspection_on(day, cultivated)) }

test "an inspection is held to the latest target that's dated before its day" {
  (day, least) = each((4, 0), (15, 0), (16, 25), (25, 25), (26, 50), (35, 50), (36, 75), (999, 75))
  expect due([planned(5), found(day, least)]) is none
  if least > 0 {
    expect due([planned(5), found(day, least - 1)]) == :friendly_word
  }
}

test "a plan, or being on track, removes a due step but no warning" {
  history = [
    failed(1), issued(:friendly_word, 1), failed(12), planned(12), found(23, 24), found(24, 25),
  ]
  expected: List<Step?> = [:first_notice, none, :first_notice, none]
  expect [3, 4, 5, 6].map(size => due(history[..size])) == expected
  expect standing(history, Calendar {}).warning?.issued_on == 1
  expect due(history[..5] + [withdrawn(24, 25)]) == :first_notice
  expect standing(history + [passed(25)], Calendar {}) == Standing {}
}

test "time off can turn a failure into being on track, which sets aside even a friendly word" {
  history = [planned(1), found(12, 20), issued(:friendly_word, 12)]
  day = Period { first: 5, last: 5 }
  expect standing(history, Calendar {}).warning?.step == :friendly_word
  expect standing(history, each(Calendar { winters: [day] }, Calendar { excused: [day] }))
    == Standing { plan: plan_on(1) }
}

test "until the next pass, the mark is never above a plan's last target" {
  expect [60, 75, 90].map(mark => pass_mark([planned(1)], Calendar {}, mark)) == [60, 75, 75]
  expect pass_mark([planned(1), passed(2)], Calendar {}, 90) == 90
}

test "an inspection is held to the latest correction, whose days count from the plan's day" {
  history: List<Entry> = [
    planned(5),
    :correction(correction_on(7, [12, 20, 30])),
    :correction(correction_on(9, [15, 20, 40])),
  ]
  (day, least) = each((16, 0), (20, 0), (21, 25), (25, 25), (26, 50), (45, 50), (46, 75))
  expect due(history + [found(day, least)]) is none
  if least > 0 {
    expect due(history + [found(day, least - 1)]) == :friendly_word
  }
}

test "a correction leaves the warning, and ends with its plan" {
  history = [
    failed(1),
    issued(:friendly_word, 1),
    planned(1),
    :correction(correction_on(2, [15, 20, 40])),
  ]
  expect standing(history, Calendar {}).warning?.issued_on == 1
  expect standing(history + [passed(3), failed(4), planned(4)], Calendar {})
    == Standing { plan: plan_on(4) }
}

type Happening = nothing | fails_inspection | passes | officer_calls

// The model lives through the days one at a time with a countdown, and knows nothing of deadlines.
test "the ladder agrees with a day-by-day countdown" (days: List<(Happening, Bool, Bool)>) {
  var calendar = Calendar {}, history = List<Entry>()
  for day, (_, is_winter, is_excused) in days {
    if is_winter { calendar.winters.insert(0, Period { first: day, last: day }) }
    if is_excused { calendar.excused.push(Period { first: day, last: day }) }
  }

  var steps_taken = 0, countdown = 0, days_to_act = 0
  for day, (happening, is_winter, is_excused) in days {
    had_all_their_time = countdown == 0
    if days_to_act > 0 { days_to_act -= 1 }
    if countdown > 0 and not is_winter and not is_excused { countdown -= 1 }
    match happening {
      :fails_inspection => {
        history.push(failed(day))
        if had_all_their_time { days_to_act = 29 }
      }
      :passes => {
        history.push(passed(day))
        (steps_taken, countdown, days_to_act) = (0, 0, 0)
      }
      :officer_calls if days_to_act > 0 and steps_taken < 3 => {
        step = Step.all[steps_taken]
        history.push(:notice(Notice { step, issued_on: day, grace: 1, officer_id: "olive" }))
        (steps_taken, countdown, days_to_act) = (steps_taken + 1, 1, 0)
      }
      else => {}
    }

    expect standing(history, calendar).due(day)
      == if days_to_act > 0 { Step.all.get(steps_taken) } else { none }
  }
}

type Visit = Int where 0 <= it <= 5
type Mishap = withdraw(Visit) | excuse(first_day: Visit) | issue

// A plot is inspected every five days under a plan, and whatever is due may be issued. Then things
// are put right, in any order.
test "a step that has been set aside never counts again" (
  visits: [(Visit, Bool); 6],
  mishaps: List<Mishap>,
) {
  var history: List<Entry> = [planned(0)], calendar = Calendar {}, positions = List<Int>()
  for i, (tens, is_issued) in visits {
    day = 11 + 5 * i
    positions.push(history.size)
    history.push(found(day, 10 * tens))
    if is_issued and due(history) is some(step) { history.push(issued(step, day)) }
  }

  for mishap in mishaps {
    aside = steps_set_aside(history, calendar)
    match mishap {
      :issue => if standing(history, calendar).due(36) is some(step) {
        history.push(issued(step, 36))
      }
      :excuse(day) => calendar.excused.push(Period { first: 1 + day, last: 1 + day })
      :withdraw(visit) => {
        keeps_it = withdrawals.would_revive_a_step(history, positions[visit], calendar)
        if edit history[positions[visit]] is :inspection(it) and it.withdrawal is none {
          it.withdrawal = Withdrawal {
            by_id: "olive",
            reason: "Wrong plot",
            keeps_step_aside: keeps_it,
          }
        }
      }
    }

    expect aside.all(position => steps_set_aside(history, calendar).has(position))
  }
}

fn steps_set_aside(history: [Entry], calendar: Calendar) -> List<Int> {
  var positions = List<Int>()
  for position, entry in history {
    if standing(history[..position], calendar).effect_of(entry, calendar) is :set_aside {
      positions.push(position)
    }
  }

  positions
}
