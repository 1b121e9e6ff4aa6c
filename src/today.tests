import time
import ../share/calendar { on }

fn at(text: Str) -> Moment { time.parse(text) else panic("that isn't a time") }

test "in summer, a day begins an hour before it does in UTC" {
  expect today(at("2027-06-30T22:59:59Z")) == on("2027-06-30")
  expect today(at("2027-06-30T23:00:00Z")) == on("2027-07-01")
  expect today(at("2027-12-30T23:59:59Z")) == on("2027-12-30")
}
