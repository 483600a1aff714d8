// When the assistant works.
import time { Date, TimeOfDay }

// Monday is 1.
pub type Weekday = Int where 1 <= it <= 7
pub type Weekdays = List<Weekday> where 1 <= it.size <= 7, "Choose at least one working day."

pub data Week { days: Weekdays, starts_at: TimeOfDay, ends_at: TimeOfDay, zone: Text }
  where ends_at.hour * 60 + ends_at.minute >= starts_at.hour * 60 + starts_at.minute + 60,
    "A working day has to end at least an hour after it starts."

// Both of its ends are days off.
pub data TimeOff { first: Date, last: Date }
  where first <= last, "The last day can't come before the first."

pub data Schedule { week: Week, time_off: List<TimeOff> = [] }

pub fn nine_to_five(zone: Str) -> Schedule {
  starts_at = TimeOfDay { hour: 9, minute: 0, second: 0, ms: 0 }
  ends_at = TimeOfDay { ..starts_at, hour: 17 }
  Schedule { week: Week { days: [1, 2, 3, 4, 5], starts_at, ends_at, zone } }
}

pub fn Schedule.works_on(self, day: Date) -> Bool {
  claim result
    == (@week.days.has(day.weekday())
      and every off in @time_off { day < off.first or day > off.last })

  @week.days.has(day.weekday()) and not @time_off.any(off => off.first <= day <= off.last)
}

pub fn Schedule.minutes_on(self, day: Date) -> Int {
  spec length = minutes_between(@week.starts_at, @week.ends_at)
  claim result == if @works_on(day) { length } else { 0 }

  @minutes_until(day, @week.ends_at)
}

// How many of a day's working minutes have passed when the clock shows `clock`.
pub fn Schedule.minutes_until(self, day: Date, clock: TimeOfDay) -> Int {
  spec length = minutes_between(@week.starts_at, @week.ends_at)
  claim result
    == if @works_on(day) { min(max(minutes_between(@week.starts_at, clock), 0), length) } else { 0 }

  if not @works_on(day) { return 0 }
  (start, end) = (minute_of(@week.starts_at), minute_of(@week.ends_at))
  minute_of(clock).clamp(start, end) - start
}

fn minute_of(clock: TimeOfDay) -> Int { clock.hour * 60 + clock.minute }

spec fn minutes_between(from: TimeOfDay, to: TimeOfDay) -> Int {
  (to.hour - from.hour) * 60 + to.minute - from.minute
}

// Writes a day as in "5 April", with its year if that isn't this one.
pub fn day_text(day: Date, today: Date) -> Text {
  year = if day.year == today.year { "" } else { " {day.year}" }
  "{day.day} {time.month_names[day.month - 1]}{year}"
}
