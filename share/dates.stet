// Days as they're written in England, on the page and in mail alike.
import time { Date }
import ./calendar { Day, Period }

// A form that asks the server for the day takes no answer that's slower than this.
pub const time_to_ask_the_day = 10s

pub fn date_of(day: Day) -> Date { Date.from_day_number(day) }

// A period as it's typed into a form.
pub data Dates { first: Date, last: Date }

pub fn Dates.of(period: Period) -> Dates {
  Dates { first: date_of(period.first), last: date_of(period.last) }
}

pub fn Dates.period(self) -> Period {
  Period { first: @first.day_number(), last: @last.day_number() }
}

pub fn month_name(date: Date) -> Str { time.month_names[date.month - 1] }

pub fn long_date(day: Day) -> Text {
  date = date_of(day)
  "{date.day} {month_name(date)} {date.year}"
}

pub fn short_date(day: Day) -> Text {
  date = date_of(day)
  "{date.day} {month_name(date).first_bytes(3)} {date.year}"
}

pub fn period_text(period: Period) -> Text {
  if period.size() == 1 { return short_date(period.first) }
  "{short_date(period.first)} to {short_date(period.last)}"
}

expect long_date(31) == "1 February 1970"
expect period_text(Period { first: 0, last: 0 }) == "1 Jan 1970"
expect period_text(Period { first: 364, last: 365 }) == "31 Dec 1970 to 1 Jan 1971"
