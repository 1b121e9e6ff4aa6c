// Shows the working behind a deadline, a day at a time, so that anyone can count it for themselves.
import icons { Icon }
import time { YearMonth }
import widgets/tooltips
import ../../share/calendar { Calendar, Day, DayKind }
import ../../share/dates { date_of, long_date, month_name }
import ../../src/status { Warning }

pub view GraceCalendar(warning: Warning, days: Calendar, today: Day) {
  live first = warning.issued_on + 1
  live months =
    date_of(warning.issued_on).year_month().through(date_of(warning.deadline).year_month())

  <p>
    "The {warning.step.phrase} of {long_date(warning.issued_on)} gave "
    "{warning.grace.with_noun("growing day", "growing days")}, counted from the day after."
  </p>
  <dl class="tally">
    <div class="growing"><dt>"Growing days left"</dt><dd>"{warning.days_left}"</dd></div>
    <div class="winter">
      <dt>"Winter days skipped"</dt><dd>"{days.count(:winter, @first, warning.deadline)}"</dd>
    </div>
    <div class="excused">
      <dt>"Excused days skipped"</dt><dd>"{days.count(:excused, @first, warning.deadline)}"</dd>
    </div>
  </dl>
  <div class="months">
    for i, month in @months key i {
      if i > 0
          and days.count(:growing, month.first_day().day_number(), month.last_day().day_number())
            == 0 {
        <p class="paused {days.kind_of(month.first_day().day_number()).name}">
          <Icon name={icons.pause}/>"No day counts in {title_of(month)}"
        </p>
      } else {
        <Month month={month} warning={warning} days={days} today={today}/>
      }
    }
  </div>
  <tooltips.Tooltips/>
}

fn title_of(month: YearMonth) -> Text { "{month_name(month.first_day())} {month.year}" }

view Month(month: YearMonth, warning: Warning, days: Calendar, today: Day) {
  <div class="month">
    <h3>{title_of(month)}</h3>
    for i, letter in ["M", "T", "W", "T", "F", "S", "S"] key i {
      <small aria-hidden="true">{letter}</small>
    }
    for blank in 0..time.days_between(month.first_day().monday(), month.first_day()) key blank {
      <span class="blank"></span>
    }
    for day in month.first_day().day_number()..=month.last_day().day_number() {
      kind: DayKind? = if warning.issued_on < day <= warning.deadline {
        days.kind_of(day)
      } else {
        none
      }
      <span
        class="day"
        class.growing={kind == :growing}
        class.winter={kind == :winter}
        class.excused={kind == :excused}
        class.gone={day < today}
        class.deadline={day == warning.deadline}
        aria-current={if day == today { "date" }}
        data-tip={explain(day, warning, days)}
      >
        "{date_of(day).day}"
      </span>
    }
  </div>
}

fn explain(day: Day, warning: Warning, days: Calendar) -> Text? {
  if day == warning.issued_on { return "{warning.step.title} issued" }
  if day < warning.issued_on or day > warning.deadline { return none }
  match days.kind_of(day) {
    :growing => "Growing day {days.count(:growing, warning.issued_on + 1, day)} of {warning.grace}"
    :winter => "Winter break"
    :excused => "Excused"
  }
}
