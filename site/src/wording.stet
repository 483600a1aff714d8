// How days and hours are written.
import locale
import time { Date }
import ../../src/work { Hours }

pub fn day_name(day: Date, today: Date) -> Text {
  match time.days_between(today, day) {
    0 => "Today"
    1 => "Tomorrow"
    else => short_date(day, today)
  }
}

pub fn short_date(day: Date, today: Date) -> Text {
  if day.year != today.year { return locale.date(day) }
  "{locale.date(day, :short_weekday)}, {locale.date(day, :month_and_day)}"
}

pub fn hours(amount: Hours) -> Text { "{locale.number(amount)} h" }

pub fn minutes_as_hours(minutes: Int) -> Text {
  if 0 < minutes < 60 { return "{minutes} min" }
  "{locale.number(F64(minutes) / 60.0, max_decimals: 1)} h"
}
