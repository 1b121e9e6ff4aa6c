// The site is in England, so that's where the days begin and end.
import tzdata
import ../share/calendar { Day }

const england = tzdata.load("Europe/London") else panic("the database has London")

pub fn today(now: Moment) -> Day { england.to_local(now).date.day_number() }
