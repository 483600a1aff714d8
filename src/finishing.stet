// What a finishing day means, and what follows from that. Only proofs use this file. It says when a
// day is right, and forecast.stet works the days out.
import time { Date }
import zone { LocalTime }
import ./fairness { keeps_work_done }
import ./forecast { in_minutes, time_in }
import ./lineup { Lineup, Progress }
import ./schedule { Schedule }
import ./work { Task }

// A task on hold has no day, and any other has the one on which it should be finished.
pub spec fn has_day(
  day: Date?,
  place: Int,
  lineup: Lineup,
  schedule: Schedule,
  now: Moment,
) -> Bool {
  0 <= place < lineup.tasks.size and match day {
    some(date) => finishes_on(date, place, lineup, schedule, now)
    none => lineup.tasks[place].hold is not none
  }
}

// The task at `place` should be finished on `day` if that's when the working time from now comes
// to enough for it and all those whose turn is earlier.
pub spec fn finishes_on(
  day: Date,
  place: Int,
  lineup: Lineup,
  schedule: Schedule,
  now: Moment,
) -> Bool {
  0 <= place < lineup.tasks.size
    and lineup.tasks[place].hold is none
    and is_day_for(
      work_through(place, lineup, schedule, now),
      day,
      schedule,
      clock_at(schedule, now),
    )
}

// The task being worked on comes first, and then the rest by place.
pub spec fn work_through(place: Int, lineup: Lineup, schedule: Schedule, now: Moment) -> Int {
  require 0 <= place < lineup.tasks.size

  first = worked_on_needs(lineup.progress, schedule, now)
  if lineup.progress?.place == place {
    first
  } else {
    first + work_ready(lineup)[..place + 1].sum()
  }
}

// The minutes that the task being worked on still needs, if there is one.
pub spec fn worked_on_needs(progress: Progress?, schedule: Schedule, now: Moment) -> Int {
  worked_on = progress else return 0
  left = unspent(worked_on, schedule, now)
  if left > 0 { left } else { 15 }
}

// The minutes at each place whose task is ready, which it is unless it's on hold or being worked
// on.
pub spec fn work_ready(lineup: Lineup) -> [Int] {
  claim result.size == lineup.tasks.size and result.all(it => it >= 0)

  ready = lineup.tasks.map(it => if it.hold is none { work_at_rest(it) } else { 0 })
  progress = lineup.progress else return ready
  if progress.place < ready.size { ready.with_item_at(progress.place, 0) } else { ready }
}

// What a task needs while it isn't being worked on. Neither the time nor the hours come into it.
pub spec fn work_at_rest(listed: Task) -> Int {
  listed.minutes_kept else in_minutes(listed.details.hours)
}

pub spec fn work_left(place: Int, lineup: Lineup, schedule: Schedule, now: Moment) -> Int {
  require 0 <= place < lineup.tasks.size

  if lineup.progress?.place != place { return work_at_rest(lineup.tasks[place]) }
  worked_on_needs(lineup.progress, schedule, now)
}

// A task is late if its day is after the one that it's needed by. One with no day is late once that
// has passed.
pub spec fn misses_its_day(listed: Task, day: Date?, schedule: Schedule, now: Moment) -> Bool {
  listed.details.needed_by is some(needed_by) and match day {
    some(date) => date > needed_by
    none => clock_at(schedule, now).date > needed_by
  }
}

// The task being worked on is used up by the working time since its estimate, and by nothing else.
pub spec fn unspent(progress: Progress, schedule: Schedule, now: Moment) -> Int {
  (since, until) = (clock_at(schedule, progress.as_of), clock_at(schedule, now))
  in_minutes(progress.hours_left) - progress.minutes_used - worked_between(schedule, since, until)
}

pub spec fn worked_between(schedule: Schedule, since: LocalTime, until: LocalTime) -> Int {
  if until.date < since.date { return 0 }
  earlier = minutes_before(schedule, since, until.date.day_number())
  max(earlier + schedule.minutes_until(until.date, until.time), 0)
}

// The working time from now falls short of `minutes` when this day begins, but not when it ends.
pub spec fn is_day_for(minutes: Int, day: Date, schedule: Schedule, now: LocalTime) -> Bool {
  minutes_before(schedule, now, day.day_number()) < minutes
    and minutes <= minutes_before(schedule, now, day.day_number() + 1)
}

// The working minutes from now until the day with this number begins. For today that's 0 or less.
pub spec fn minutes_before(schedule: Schedule, now: LocalTime, day_number: Int) -> Int {
  decreases day_number - now.date.day_number()

  if day_number <= now.date.day_number() { return -schedule.minutes_until(now.date, now.time) }
  minutes_before(schedule, now, day_number - 1)
    + schedule.minutes_on(time.date_of_epoch_day(day_number - 1))
}

// The assistant's date and time. UTC only stands in for a zone that can't be saved.
pub spec fn clock_at(schedule: Schedule, at: Moment) -> LocalTime {
  time_in(schedule.week.zone, at) else LocalTime { date: time.date(at), time: time.time_of_day(at) }
}

// ## What people rely on

// Nothing is promised for a day that has passed, or on which the assistant doesn't work.
pub proof fn days_are_working_days(
  day: Date,
  place: Int,
  lineup: Lineup,
  schedule: Schedule,
  now: Moment,
) {
  require finishes_on(day, place, lineup, schedule, now)
  claim day >= clock_at(schedule, now).date
  claim schedule.week.days.has(day.weekday())
  claim every off in schedule.time_off { day < off.first or day > off.last }
}

// No day is before that of the task being worked on. Otherwise the days never go backwards down the
// list, and so a task has only one.
pub proof fn days_are_in_order(
  days: (Date, Date),
  places: (Int, Int),
  lineup: Lineup,
  schedule: Schedule,
  now: Moment,
) {
  require finishes_on(days.0, places.0, lineup, schedule, now)
  require finishes_on(days.1, places.1, lineup, schedule, now)
  require places.0 == places.1
    or lineup.is_worked_on(places.0)
    or (places.0 < places.1 and not lineup.is_worked_on(places.1))
  claim days.0 <= days.1

  prove work_through(places.0, lineup, schedule, now)
    <= work_through(places.1, lineup, schedule, now)
}

// A change of hours or days off that can be saved leaves each task with the time left that it had.
pub proof fn new_hours_keep_time_left(
  before: Lineup,
  after: Lineup,
  old_hours: Schedule,
  new_hours: Schedule,
  now: Moment,
  place: Int,
) {
  require keeps_work_done(before, after, old_hours, new_hours, now)
  require 0 <= place < before.tasks.size
  claim after.tasks == before.tasks
  claim work_left(place, after, new_hours, now) == work_left(place, before, old_hours, now)
}

// When two tasks change places, those above and below them keep their days.
pub proof fn swap_is_local(
  before: Lineup,
  after: Lineup,
  from: Int,
  to: Int,
  schedule: Schedule,
  now: Moment,
  place: Int,
  day: Date,
) {
  require is_trade(before, after, from, to)
  require place < to or place > from
  require finishes_on(day, place, before, schedule, now)
  claim finishes_on(day, place, after, schedule, now)

  work = work_ready(before)
  prove work_ready(after) == traded(work, from, to)
  swap_keeps_total(work, from, to, place + 1)
}

// Two tasks that aren't being worked on have changed places, and nothing else has changed.
pub spec fn is_trade(before: Lineup, after: Lineup, from: Int, to: Int) -> Bool {
  0 <= to < from < before.tasks.size
    and not before.is_worked_on(to)
    and not before.is_worked_on(from)
    and after.progress == before.progress
    and after.tasks == traded(before.tasks, from, to)
}

pub spec fn traded<T: Exact>(items: [T], a: Int, b: Int) -> [T] {
  require 0 <= a < items.size and 0 <= b < items.size

  items.with_item_at(a, items[b]).with_item_at(b, items[a])
}

proof fn swap_keeps_total(work: [Int], from: Int, to: Int, count: Int) {
  require 0 <= to < from < work.size and (0 <= count <= to or from < count <= work.size)
  claim traded(work, from, to)[..count].sum() == work[..count].sum()
}
