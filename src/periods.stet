// Limits on a winter break or a request for time. They mostly catch a mistyped year, which matters
// because those days can't be taken back.
import calls
import ../share/calendar { Day, Period }

const longest = 184
const furthest = 366

pub fn check(period: Period, today: Day) {
  // These are README.md's figures, and not the constants above, so that a slip there is caught.
  claim succeeds
    == (period.first <= period.last < period.first + 184
      and today - 366 <= period.first <= today + 366)

  if period.last < period.first {
    fail calls.invalid("The last day can't come before the first.", field: "last")
  }

  if period.size() > longest {
    fail calls.invalid("Choose six months at most.", field: "last")
  }

  if (period.first - today).abs() > furthest {
    fail calls.invalid("Choose a first day within a year of today.", field: "first")
  }
}
