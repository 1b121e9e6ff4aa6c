// Works out where a tenancy stands, and which step it's due.
//
// This is never saved, but replayed from the history against today's calendar. So when time is
// excused after the event, or an inspection is withdrawn, a notice that no longer has grounds stops
// counting by itself, and so does any that was built on it.
import ../share/calendar { Calendar, Day, GraceDays }
import ../share/findings { Percent }
import ../share/steps { Step, days_to_issue }
import ./history { Entry, Inspection, Notice, Plan }

// `warning` is the notice in force, and `grounds` is the latest failure that justifies going
// further. `plan` is the one that has been agreed since the last pass, as it was last corrected.
pub data Standing { warning: Notice? = none, grounds: Inspection? = none, plan: Plan? = none }

// What an entry does to a Standing.
pub type Effect =
  | clears
  | gives_grounds
  | within_grace
  | on_track
  | withdrawn
  | warns
  | set_aside
  | starts_plan
  | corrects_plan

pub fn Standing.due(self, day: Day) -> Step? {
  // This is NOTES.md's figure, and not the constant, so that a slip there is caught.
  spec is_recent = @grounds is some(failure) and day <= failure.made_on + 28
  claim (result == :friendly_word) == (is_recent and @warning is none)
  claim (result == :first_notice) == (is_recent and @warning?.step == :friendly_word)
  claim (result == :final_notice) == (is_recent and @warning?.step == :first_notice)

  if day - (try @grounds).made_on > days_to_issue { return none }
  @next_step()
}

// The step that the grounds are for, until they lapse.
fn Standing.next_step(self) -> Step? {
  if @warning is some(notice) { notice.step.next() } else { :friendly_word }
}

// This never lapses.
pub fn Standing.is_for_committee(self) -> Bool {
  claim result == (@grounds is not none and @warning?.step == :final_notice)

  @grounds is not none and @next_step() is none
}

pub fn Standing.effect_of(self, entry: Entry, calendar: Calendar) -> Effect {
  match entry {
    :notice(notice) => if @due(notice.issued_on) == notice.step { :warns } else { :set_aside }
    :inspection(inspection) => match inspection.outcome() {
      :withdrawn => :withdrawn
      :passed => :clears
      :below_mark if @plan is some(plan) and plan.is_kept_by(inspection, calendar) => :on_track
      :below_mark if @is_within_grace(inspection, calendar) => :within_grace
      :below_mark => :gives_grounds
    }
    :plan(_) => :starts_plan
    :correction(_) => :corrects_plan
  }
}

fn Standing.is_within_grace(self, inspection: Inspection, calendar: Calendar) -> Bool {
  @warning is some(notice)
    and not calendar.has_run_out(notice.issued_on, notice.grace, inspection.made_on)
}

pub fn Standing.after(take self, entry: Entry, calendar: Calendar) -> Standing {
  claim result == next_by_the_book(self, entry, calendar)

  // Once the step that's due has been issued, it's in force, and nothing more is due.
  claim if entry is :notice(notice) and @due(notice.issued_on) == notice.step {
    result.warning == notice and every day: Day { result.due(day) is none }
  }

  // Nothing else changes the warning, apart from a pass, which clears it.
  claim if is_pass(entry) {
    result == Standing {}
  } else {
    issues(entry, self) or result.warning == @warning
  }

  // A failure always counts once the time is up, so no plot is stuck on one step.
  claim if entry is :inspection(inspection) and are_fair_grounds(inspection, self, calendar) {
    result.grounds == inspection and result.warning == @warning
  }

  // A tenant who has met every target that they've had the days for has nothing held against them.
  claim if @plan is some(plan)
      and entry is :inspection(it)
      and it.withdrawal is none
      and meets_targets(it, plan, calendar) {
    result.grounds is none
  }

  // A plan removes whatever was due, and lasts until a pass. A correction only replaces its
  // targets.
  claim if entry is :plan(plan) {
    result.plan == plan and result.grounds is none
  } else if entry is :correction(correction) and @plan is some(plan) {
    result.plan == Plan { ..plan, targets: correction.targets }
  } else {
    is_pass(entry) or result.plan == @plan
  }

  match (entry, @effect_of(entry, calendar)) {
    (:notice(notice), :warns) => Standing { warning: notice, plan: @plan }
    (:inspection(inspection), :gives_grounds) => Standing { ..self, grounds: inspection }
    (:plan(plan), _) => Standing { warning: @warning, plan }
    // No target has applied by the time of a correction, so there are no grounds to keep.
    (:correction(it), _) if @plan is some(plan) => Standing {
      warning: @warning,
      plan: plan.after(it),
    }
    // It was on track, and still removes the failure before it. Otherwise that failure would revive
    // a step that was set aside, whose deadline could be earlier than the one in force.
    (:inspection(it), :withdrawn) if it.withdrawal?.keeps_step_aside == true => Standing {
      ..self,
      grounds: none,
    }
    (_, :on_track) => Standing { ..self, grounds: none }
    (_, :clears) => Standing {}
    else => self
  }
}

pub fn standing(history: [Entry], calendar: Calendar) -> Standing {
  claim is_fair(result, history, history.size, calendar)
  claim has_no_plan_left(history, history.size) == (result.plan is none)

  // Holding nothing against anyone would be fair too, so this says that every entry has its effect.
  claim result == by_the_book(history, history.size, calendar)

  var standing = Standing {}
  for done, entry in history {
    invariant is_fair(standing, history, done, calendar)
    invariant has_no_plan_left(history, done) == (standing.plan is none)
    invariant standing == by_the_book(history, done, calendar)

    standing = standing.after(entry, calendar)
  }

  standing
}

// Returns the failure that led to the warning that's in force.
pub fn cause_of_warning(history: [Entry], calendar: Calendar) -> Inspection? {
  claim (result is none) == (by_the_book(history, history.size, calendar).warning is none)

  var so_far = Standing {}, cause: Inspection? = none
  for done, entry in history {
    invariant so_far == by_the_book(history, done, calendar)
    invariant so_far.warning is none or cause is not none

    if so_far.effect_of(entry, calendar) is :warns { cause = so_far.grounds }
    so_far = so_far.after(entry, calendar)
  }

  if so_far.warning is none { none } else { cause }
}

// Returns the mark that the next inspection is recorded under.
pub fn pass_mark(history: [Entry], calendar: Calendar, site_mark: Percent) -> Percent {
  spec warning = by_the_book(history, history.size, calendar).warning
  spec last_target = by_the_book(history, history.size, calendar).plan?.targets.last()
  spec highest = if last_target is some(it) { min(site_mark, it.percent) } else { site_mark }
  claim if warning is none { result == highest } else { result <= highest }
  claim if cause_of_warning(history, calendar) returns some(cited) {
    if warning?.pass_mark is some(mailed) {
      result == min(highest, min(mailed, cited.pass_mark))
    } else {
      result <= cited.pass_mark
    }
  }

  // Whatever the secretary sets, and whatever is withdrawn, it's no higher than the tenant was
  // told.
  claim if warning?.pass_mark is some(told) { result <= told }

  current = standing(history, calendar)
  mark = min(site_mark, current.plan?.targets.last()?.percent else site_mark)
  notice = current.warning else return mark

  // A withdrawal can leave the letter citing an earlier failure than it did when it was mailed.
  cited = cause_of_warning(history, calendar) else never
  mailed = notice.pass_mark else lowest_withdrawn_mark(history, cited, notice) else cited.pass_mark
  min(mark, min(mailed, cited.pass_mark))
}

// Nothing says when an inspection was withdrawn, so an earlier build's letter may have cited any
// failure between `cited` and its notice.
fn lowest_withdrawn_mark(history: [Entry], cited: Inspection, notice: Notice) -> Percent? {
  history
    .filter_map(entry => {
      :inspection(found) = entry else return none
      is_between = found.made_on > cited.made_on and found.recorded_on <= notice.issued_on
      is_failure = found.findings.cultivated < found.pass_mark
      if found.withdrawal is not none and is_between and is_failure {
        found.pass_mark
      } else {
        none
      }
    })
    .min()
}

// Returns the grace period for a step that's issued now. One that was set aside loses none of the
// time that it gave.
pub fn grace_for(history: [Entry], step: Step, site_grace: GraceDays) -> GraceDays {
  claim is_longest_grace(result, history, history.size, step, site_grace)

  var longest = site_grace
  for done, entry in history {
    invariant is_longest_grace(longest, history, done, step, site_grace)

    match entry {
      :notice(notice) => if notice.step == step { longest = max(longest, notice.grace) }
      :inspection(inspection) => if inspection.outcome() is :passed { longest = site_grace }
      :plan(_) | :correction(_) => {}
    }
  }

  longest
}

// ## What a tenant can rely on

// Time off can set a notice aside, but it neither starts a plan nor ends one. Without a plan, it
// neither starts a warning nor clears one.
pub proof fn calendar_never_clears(history: [Entry], end: Int, was: Calendar, now: Calendar) {
  require 0 <= end <= history.size

  spec one = by_the_book(history, end, was)
  spec other = by_the_book(history, end, now)
  claim one.plan == other.plan
  claim if one.plan is none and (one.warning is none or other.warning is none) { one == other }

  decreases end

  if end > 0 { calendar_never_clears(history, end - 1, was, now) }
}

// Whatever is held against a tenant is in their history, and they haven't passed since. A warning
// followed a recent failure, and the grounds for a step haven't been used for that step already.
spec fn is_fair(standing: Standing, history: [Entry], end: Int, calendar: Calendar) -> Bool {
  require 0 <= end <= history.size

  (if standing.warning is some(notice) {
    any i in 0..end {
      history[i] == :notice(notice)
        and (every j in i..end { not is_pass(history[j]) })
        and any j in 0..i {
          is_recent_failure(history[j], notice, by_the_book(history, j, calendar).plan, calendar)
        }
    }
  })
    and (if standing.grounds is some(failure) {
      are_fair_grounds(failure, standing, calendar) and any i in 0..end {
        history[i] == :inspection(failure)
          and is_failure(failure, by_the_book(history, i, calendar).plan, calendar)
          and every j in i..end { not is_pass(history[j]) and not issues(history[j], standing) }
      }
    })
}

// `grace` is the longest of the site's, and those that this step has had since the last pass.
spec fn is_longest_grace(
  grace: Int,
  history: [Entry],
  end: Int,
  step: Step,
  site_grace: Int,
) -> Bool {
  require 0 <= end <= history.size

  grace >= site_grace
    and (every i in 0..end {
      if history[i] is :notice(it) and it.step == step and it.grace > grace {
        any j in i..end { is_pass(history[j]) }
      }
    })
    and (grace == site_grace or any i in 0..end {
      history[i] is :notice(it)
        and it.step == step
        and it.grace == grace
        and every j in i..end { not is_pass(history[j]) }
    })
}

// Where the first `end` entries leave a tenancy.
spec fn by_the_book(history: [Entry], end: Int, calendar: Calendar) -> Standing {
  require 0 <= end <= history.size
  decreases end

  if end == 0 { return Standing {} }
  next_by_the_book(by_the_book(history, end - 1, calendar), history[end - 1], calendar)
}

spec fn next_by_the_book(so_far: Standing, entry: Entry, calendar: Calendar) -> Standing {
  match entry {
    :notice(notice) if so_far.due(notice.issued_on) == notice.step => Standing {
      ..so_far,
      warning: notice,
      grounds: none,
    }
    :plan(plan) => Standing { ..so_far, grounds: none, plan }
    :correction(it) if so_far.plan is some(plan) => Standing {
      ..so_far,
      grounds: none,
      plan: Plan { ..plan, targets: it.targets },
    }
    :inspection(found) if are_fair_grounds(found, so_far, calendar) => Standing {
      ..so_far,
      grounds: found,
    }
    :inspection(found)
      if is_on_track(found, so_far.plan, calendar)
        or found.withdrawal?.keeps_step_aside == true => Standing { ..so_far, grounds: none }
    else => if is_pass(entry) { Standing {} } else { so_far }
  }
}

// The plot failed, and by then the tenant had had every growing day that their warning gave them.
spec fn are_fair_grounds(inspection: Inspection, standing: Standing, calendar: Calendar) -> Bool {
  is_failure(inspection, standing.plan, calendar)
    and if standing.warning is some(notice) {
      calendar.growing_between(notice.issued_on, inspection.made_on) >= notice.grace
    }
}

spec fn is_failure(inspection: Inspection, plan: Plan?, calendar: Calendar) -> Bool {
  inspection.outcome() == :below_mark
    and if plan is some(it) { it.is_missed_by(inspection, calendar) }
}

spec fn meets_targets(inspection: Inspection, plan: Plan, calendar: Calendar) -> Bool {
  every target in plan.targets {
    inspection.findings.cultivated >= target.percent
      or calendar.growing_between(plan.agreed_on, inspection.made_on) < target.days
  }
}

// Every plan in the first `end` entries has been followed by a pass.
spec fn has_no_plan_left(history: [Entry], end: Int) -> Bool {
  require 0 <= end <= history.size

  every i in 0..end {
    if history[i] is :plan(_) {
      any j in i..end { is_pass(history[j]) }
    }
  }
}

spec fn is_on_track(inspection: Inspection, plan: Plan?, calendar: Calendar) -> Bool {
  inspection.outcome() == :below_mark and not is_failure(inspection, plan, calendar)
}

spec fn is_pass(entry: Entry) -> Bool { entry is :inspection(found) and found.outcome() == :passed }

spec fn is_recent_failure(entry: Entry, notice: Notice, plan: Plan?, calendar: Calendar) -> Bool {
  entry is :inspection(it)
    and is_failure(it, plan, calendar)
    and notice.issued_on - it.made_on <= 28
}

spec fn issues(entry: Entry, standing: Standing) -> Bool {
  entry is :notice(notice) and standing.due(notice.issued_on) == notice.step
}
