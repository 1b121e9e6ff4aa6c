pub fn on(text: Str) -> Day {
  time.Date.parse(text)?.day_number() else panic("that isn't a date")
}

pub fn period(first: Str, last: Str) -> Period { Period { first: on(first), last: on(last) } }

test "a grace period starts the day after its step, and includes its deadline" {
  (calendar, issued_on) = (Calendar {}, on("2027-04-01"))
  expect calendar.deadline(issued_on, 14) == on("2027-04-15")
  expect not calendar.has_run_out(issued_on, 14, on(each("2027-03-01", "2027-04-01", "2027-04-15")))
  expect calendar.has_run_out(issued_on, 14, on(each("2027-04-16", "9999-12-31")))
}

test "a winter carries the rest of a grace period into the spring, through a leap day" {
  calendar = Calendar { winters: [period("2027-11-01", "2028-02-29")] }
  expect calendar.deadline(on("2027-10-21"), 10) == on("2027-10-31")
  expect calendar.deadline(on("2027-10-21"), 11) == on("2028-03-01")
  expect calendar.deadline(on("2027-12-25"), 10) == on("2028-03-10")
}

test "a day that's in several periods is only skipped once" {
  calendar = Calendar {
    winters: [period("2027-02-01", "2027-03-10")],
    excused: [period("2027-03-12", "2027-03-20"), period("2027-03-05", "2027-03-15")],
  }

  expect calendar.deadline(on("2027-03-01"), 5) == on("2027-03-25")
  expect calendar.kind_of(on("2027-03-10")) is :winter
  expect calendar.kind_of(on("2027-03-11")) is :excused
}
