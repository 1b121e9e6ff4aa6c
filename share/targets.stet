// A plan's targets, and the dates that they fall on.
import fields
import json { Json }
import ./calendar { Calendar, Day, GraceDays }
import ./dates { long_date }
import ./findings { Percent }

pub const most = 4

// `days` are growing days, counted from the day after the plan is agreed.
pub data Target { percent: Percent, days: GraceDays }

pub Target is Json

pub data DatedTarget { percent: Percent, date: Day }

pub DatedTarget is Json, fields.Fields

pub fn Target.dated(self, agreed_on: Day, calendar: Calendar) -> DatedTarget {
  claim result.percent == @percent and calendar.is_deadline(result.date, agreed_on, @days)

  DatedTarget { percent: @percent, date: calendar.deadline(agreed_on, @days) }
}

pub fn DatedTarget.phrase(self) -> Text { "{@percent}% by {long_date(@date)}" }
