// Works out the day on which each task should be finished, by pouring the list's hours into the
// working time that lies ahead.
import time { Date }
import tzdata
import zone { LocalTime, Zone }
import ./finishing { clock_at, has_day, minutes_before, unspent, worked_between, worked_on_needs }
import ./lineup { Lineup, Progress }
import ./schedule { Schedule }
import ./work { Hours, Minutes, Task }

// A task that has used up its estimate is taken to need this much more.
const overrun_minutes = 15

// `ends_after` counts the working minutes from now to the end of this day.
pub data WorkDay { date: Date, ends_after: Int }

// This doesn't depend on the order of the tasks, so one serves to compare several orders.
pub type Forecast {
  pub readonly today: Date,
  pub readonly days: List<WorkDay>,  // just enough of them for the whole list
  pub readonly is_running_over: Bool,
  worked_on_needs: Size,  // what the task being worked on still needs, or 0 if there's none
}

pub fn Forecast.new(schedule: Schedule, lineup: Lineup, now: Moment) -> Forecast {
  claim result.suits(lineup, schedule, now)
  claim result.is_running_over
    == (lineup.progress is some(progress) and unspent(progress, schedule, now) <= 0)

  local_now = local_time(schedule, now)
  left = lineup.progress.map(progress => minutes_left(schedule, progress, local_now)) else 0
  var forecast = Forecast {
    today: local_now.date,
    days: [],
    is_running_over: lineup.progress is not none and left <= 0,
    worked_on_needs: if lineup.progress is none { 0 } else { at_least_some(left) },
  }

  total = forecast.worked_on_needs + minutes_ready(lineup).sum()
  forecast.days = days_for(schedule, local_now, total)
  forecast
}

// What the task being worked on is taken to need.
pub fn minutes_to_go(schedule: Schedule, progress: Progress, now: Moment) -> Minutes {
  claim result == worked_on_needs(progress, schedule, now)

  at_least_some(minutes_left(schedule, progress, local_time(schedule, now)))
}

fn at_least_some(left: Int) -> Minutes {
  if left > 0 { left } else { overrun_minutes }
}

// What a task needs while it isn't being worked on.
pub fn minutes_at_rest(listed: Task) -> Int {
  listed.minutes_kept else in_minutes(listed.details.hours)
}

// A task is ready unless it's on hold or being worked on. Unlike a waiting one, it may have been
// started.
fn minutes_ready(lineup: Lineup) -> List<Int> {
  claim result == finishing.work_ready(lineup)

  List.filled_by(lineup.tasks.size, place => {
    listed = lineup.tasks[place]
    if listed.hold is none and not lineup.is_worked_on(place) { minutes_at_rest(listed) } else { 0 }
  })
}

// How much work each task still needs, whether or not it's on hold.
pub fn Forecast.minutes_needed(self, lineup: Lineup) -> List<Int> {
  claim result.size == lineup.tasks.size
  claim every schedule: Schedule, now: Moment {
    if @suits(lineup, schedule, now) {
      every place, minutes in result {
        minutes > 0 and minutes == finishing.work_left(place, lineup, schedule, now)
      }
    }
  }

  List.filled_by(lineup.tasks.size, place => {
    if lineup.is_worked_on(place) {
      Int(@worked_on_needs)
    } else {
      minutes_at_rest(lineup.tasks[place])
    }
  })
}

// `lineup` has the tasks that this forecast was made for, in any order. One on hold gets no day.
pub fn Forecast.finishing_days(self, lineup: Lineup) -> List<Date?> {
  claim result.size == lineup.tasks.size
  claim every schedule: Schedule, now: Moment {
    if @suits(lineup, schedule, now) {
      every place, day in result { has_day(day, place, lineup, schedule, now) }
    }
  }

  var dates = List<Date?>(), total = 0
  ready = minutes_ready(lineup)
  for place, minutes in ready {
    invariant dates.size == place and total == ready[..place].sum()

    total += minutes
    through = @worked_on_needs + if lineup.is_worked_on(place) { 0 } else { total }
    dates.push(if lineup.tasks[place].hold is none { @day_after(through) } else { none })
  }

  dates
}

// The day in which the working time from now comes to this much.
fn Forecast.day_after(self, minutes: Int) -> Date {
  @days[@days.partition_point(day => day.ends_after < minutes)].date
}

// A task on hold has no day, so it's neither sooner nor later.
pub fn is_later(day: Date?, than: Date?) -> Bool {
  day is some(later) and than is some(earlier) and later > earlier
}

// The days of any list that has these tasks and this progress.
pub fn days_for_tasks(
  tasks: [Task],
  progress: Progress?,
  schedule: Schedule,
  now: Moment,
) -> List<Date?> {
  claim result.size == tasks.size
  claim every lineup: Lineup {
    if lineup.tasks == tasks and lineup.progress == progress {
      every place, day in result { has_day(day, place, lineup, schedule, now) }
    }
  }

  bare = Lineup { tasks, progress }
  Forecast(schedule, bare, now).finishing_days(bare)
}

pub fn zone_of(schedule: Schedule) -> Zone {
  tzdata.load(schedule.week.zone) else panic("a zone is checked before it's saved")
}

pub fn local_time(schedule: Schedule, at: Moment) -> LocalTime {
  claim result == clock_at(schedule, at)

  time_in(schedule.week.zone, at) else panic("a zone is checked before it's saved")
}

pub fn time_in(zone_name: Str, at: Moment) -> LocalTime? { tzdata.load(zone_name)?.to_local(at) }

fn days_for(schedule: Schedule, now: LocalTime, minutes: Int) -> List<WorkDay> {
  claim are_days_ahead(result, schedule, now)

  var days = List<WorkDay>(), date = now.date
  var ends_after = -schedule.minutes_until(now.date, now.time)
  while ends_after < minutes {
    invariant date >= now.date and ends_after == minutes_before(schedule, now, date.day_number())
    invariant are_days_ahead(days, schedule, now)
    invariant every day in days { day.date < date and day.ends_after <= ends_after }
    invariant if days.last() is some(latest) {
      ends_after == latest.ends_after
    } else {
      ends_after <= 0
    }

    ends_after += schedule.minutes_on(date)
    if schedule.works_on(date) and ends_after > 0 { days.push(WorkDay { date, ends_after }) }
    date = date.plus_days(1) else panic("the longest list is done within a thousand years")
  }

  days
}

// This is negative for a task that's running over.
pub fn minutes_left(schedule: Schedule, progress: Progress, now: LocalTime) -> Int {
  claim result
    == in_minutes(progress.hours_left)
      - progress.minutes_used
      - worked_between(schedule, clock_at(schedule, progress.as_of), now)

  since = local_time(schedule, progress.as_of)
  needed = in_minutes(progress.hours_left) - progress.minutes_used

  // The clocks may have gone back meanwhile.
  if now.date < since.date { return needed }

  var worked = -schedule.minutes_until(since.date, since.time)
  dates = since.date.through(now.date)
  for done, day in dates[..dates.size - 1] {
    invariant worked == minutes_before(schedule, since, since.date.day_number() + done)

    proof time.epoch_day_round_trip(day)
    worked += schedule.minutes_on(day)
  }

  needed - max(worked + schedule.minutes_until(now.date, now.time), 0)
}

// Writes down the time that's been worked so far, so that it no longer rests on these hours.
pub fn settled(schedule: Schedule, progress: Progress, now: Moment) -> Progress {
  claim every later: Schedule {
    unspent(result, later, now) == unspent(progress, schedule, now)
  }

  left = minutes_left(schedule, progress, local_time(schedule, now))
  Progress { ..progress, as_of: now, minutes_used: u32(in_minutes(progress.hours_left) - left) }
}

// Hours are kept in hundredths, so this rounds to the nearest minute.
pub fn in_minutes(hours: Hours) -> Int {
  claim (result * 100 - hours.units * 60).abs() <= 50

  (hours.units * 60 + 50) / 100
}

// ## What the proofs know of a forecast

// It was made at this time, from these hours, for a list whose progress is the same.
pub spec fn Forecast.suits(self, lineup: Lineup, schedule: Schedule, now: Moment) -> Bool {
  are_days_ahead(@days, schedule, clock_at(schedule, now))
    and @today == clock_at(schedule, now).date
    and @worked_on_needs == worked_on_needs(lineup.progress, schedule, now)
}

// These are the next working days, in order, and none that has time left in it is skipped.
spec fn are_days_ahead(days: [WorkDay], schedule: Schedule, now: LocalTime) -> Bool {
  every i, day in days {
    starts_after = minutes_before(schedule, now, day.date.day_number())
    day.date >= now.date
      and schedule.works_on(day.date)
      and day.ends_after == minutes_before(schedule, now, day.date.day_number() + 1)
      and (if i == 0 { starts_after <= 0 } else { starts_after == days[i - 1].ends_after })
      and every j in 0..i {
        days[j].date < day.date and days[j].ends_after <= day.ends_after
      }
  }
}
