// Which days count towards a grace period, and so when one ends.
import fields
import json { Json }
import time

// A date, as the number of days since 1970 began, so that the next day is `day + 1`.
pub type Day = time.DayNumber

// Both ends are included.
pub data Period { first: Day, last: Day }

pub Period is Json, fields.Fields

pub fn Period.size(self) -> Int { @last - @first + 1 }

pub fn Period.covers(self, day: Int) -> Bool { @first <= day <= @last }

pub fn Period.overlaps(self, other: Period) -> Bool {
  @first <= other.last and other.first <= @last
}

// The site's winter breaks, and the time that one tenant has been excused. They may overlap, and
// come in any order.
pub data Calendar { winters: List<Period> = [], excused: List<Period> = [] }

pub type DayKind = growing | winter | excused

pub type GraceDays = Int where 1 <= it <= 180, "Enter from 1 to 180 days."

pub fn Calendar.excusing(self, periods: [Period]) -> Calendar {
  Calendar { winters: @winters, excused: @excused + periods }
}

pub fn Calendar.kind_of(self, day: Day) -> DayKind {
  claim (result == :growing) == @is_growing(day)

  if @winters.any(period => period.covers(day)) { return :winter }
  if @excused.any(period => period.covers(day)) { :excused } else { :growing }
}

pub fn Calendar.count(self, kind: DayKind, first: Day, last: Day) -> Int {
  var total = 0
  for day in first..=last {
    if @kind_of(day) == kind { total += 1 }
  }

  total
}

// The last day of a grace period, which starts on the day after its step is issued.
pub fn Calendar.deadline(self, issued_on: Day, grace: GraceDays) -> Day {
  claim result > issued_on and @is_growing(result)
  claim @growing_between(issued_on, result + 1) == grace

  var day = issued_on, counted = 0
  while counted < grace {
    invariant day >= issued_on and counted == @growing_between(issued_on, day + 1)
    invariant counted < grace or (counted == grace and day > issued_on and @is_growing(day))

    day += 1
    if @kind_of(day) is :growing { counted += 1 }
  }

  day
}

// Whether the tenant has had the whole of a grace period by the time that `day` begins.
pub fn Calendar.has_run_out(self, issued_on: Day, grace: GraceDays, day: Day) -> Bool {
  claim result == (@growing_between(issued_on, day) >= grace)

  deadline = @deadline(issued_on, grace)
  proof days_add_up(self, issued_on, deadline + 1, day)
  proof days_add_up(self, issued_on, day, deadline)
  day > deadline
}

// ## What the claims mean by a growing day

pub spec fn Calendar.is_growing(self, day: Int) -> Bool {
  (every winter in @winters { day < winter.first or day > winter.last })
    and (every period in @excused { day < period.first or day > period.last })
}

// Neither `after` nor `before` is counted, since the tenant didn't have the whole of either day.
pub spec fn Calendar.growing_between(self, after: Int, before: Int) -> Int {
  decreases max(0, before - after)

  if before <= after + 1 { return 0 }
  @growing_between(after, before - 1) + (if @is_growing(before - 1) { 1 } else { 0 })
}

// Whether `day` is the growing day that completes a grace period.
pub spec fn Calendar.is_deadline(self, day: Int, issued_on: Int, grace: Int) -> Bool {
  @is_growing(day) and @growing_between(issued_on, day + 1) == grace
}

// However many more days are excused or made winter, a deadline never comes sooner.
pub proof fn time_off_never_hurts(was: Calendar, now: Calendar, issued_on: Day, grace: GraceDays) {
  require every day: Int {
    if now.is_growing(day) { was.is_growing(day) }
  }

  claim if was.deadline(issued_on, grace) returns old_deadline
      and now.deadline(issued_on, grace) returns new_deadline {
    new_deadline >= old_deadline
  }

  if was.deadline(issued_on, grace) returns old_deadline
      and now.deadline(issued_on, grace) returns new_deadline {
    fewer_days_count(was, now, issued_on, new_deadline + 1)
    days_add_up(was, issued_on, new_deadline + 1, old_deadline)
  }
}

proof fn days_add_up(calendar: Calendar, after: Int, sooner: Int, later: Int) {
  claim if sooner <= later {
    calendar.growing_between(after, sooner) <= calendar.growing_between(after, later)
  }

  decreases max(0, later - sooner)

  if sooner < later { days_add_up(calendar, after, sooner, later - 1) }
}

proof fn fewer_days_count(was: Calendar, now: Calendar, after: Int, before: Int) {
  require every day: Int {
    if now.is_growing(day) { was.is_growing(day) }
  }

  claim now.growing_between(after, before) <= was.growing_between(after, before)
  decreases max(0, before - after)

  if before > after + 1 { fewer_days_count(was, now, after, before - 1) }
}
