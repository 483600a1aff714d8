// Works out the day on which each task should be finished, by pouring the list's hours into the
// working time that lies ahead.
import time { Date }
import tzdata
import zone { LocalTime, Zone }
import ./lineup { Lineup, Progress }
import ./schedule { Schedule }
import ./work { Hours }

// A task that has used up its estimate is taken to need this much more.
const overrun_minutes = 15

// `ends_after` counts the working minutes from now to the end of this day.
pub data WorkDay { date: Date, ends_after: Int }

// This doesn't depend on the order of the waiting tasks, so one serves to compare several orders.
pub type Forecast {
  pub readonly today: Date,
  pub readonly days: List<WorkDay>,  // just enough of them for the whole list
  pub readonly is_running_over: Bool,
  started_minutes: Int,
}
  claim @started_minutes > 0

pub fn Forecast.new(schedule: Schedule, lineup: Lineup, now: Moment) -> Forecast {
  claim result.today == local_time(schedule, now).date
  claim are_days_ahead(result.days, schedule, local_time(schedule, now))

  // A started task is used up by the working time since its estimate, and by nothing else.
  claim match lineup.progress {
    none => not result.is_running_over
    some(progress) => {
      (since, until) = (local_time(schedule, progress.as_of), local_time(schedule, now))
      unspent = in_minutes(progress.hours_left) - worked_between(schedule, since, until)
      result.is_running_over == (unspent <= 0)
        and result.started_minutes == if unspent > 0 { unspent } else { 15 }
    }
  }

  local_now = local_time(schedule, now)
  left = lineup.progress.map(progress => minutes_left(schedule, progress, local_now)) else 0
  var forecast = Forecast {
    today: local_now.date,
    days: [],
    is_running_over: lineup.progress is not none and left <= 0,
    started_minutes: if left > 0 { left } else { overrun_minutes },
  }

  forecast.days = days_for(schedule, local_now, forecast.minutes_needed(lineup).sum())
  forecast
}

// How much work each task still needs.
pub fn Forecast.minutes_needed(self, lineup: Lineup) -> List<Int> {
  claim result.size == lineup.tasks.size and result.all(it => it > 0)
  claim every place, listed in lineup.tasks {
    is_started = place == 0 and lineup.progress is not none
    result[place] == if is_started { @started_minutes } else { in_minutes(listed.details.hours) }
  }

  List.filled_by(lineup.tasks.size, place => {
    if lineup.is_started(place) {
      @started_minutes
    } else {
      in_minutes(lineup.tasks[place].details.hours)
    }
  })
}

// `lineup` has the tasks that this forecast was made for, in any order.
pub fn Forecast.finishing_days(self, lineup: Lineup) -> List<Date> {
  claim result.size == lineup.tasks.size
  claim every place, day in result {
    is_reached_on(@days, @minutes_needed(lineup)[..place + 1].sum(), day)
  }

  var finishing = List<Date>(), total = 0
  needed = @minutes_needed(lineup)
  for done, minutes in needed {
    invariant finishing.size == done and total == needed[..done].sum()
    invariant every place, day in finishing { is_reached_on(@days, needed[..place + 1].sum(), day) }

    total += minutes
    finishing.push(@days[@days.partition_point(day => day.ends_after < total)].date)
  }

  finishing
}

pub fn zone_of(schedule: Schedule) -> Zone {
  tzdata.load(schedule.week.zone) else panic("a zone is checked before it's saved")
}

pub fn local_time(schedule: Schedule, at: Moment) -> LocalTime { zone_of(schedule).to_local(at) }

fn days_for(schedule: Schedule, now: LocalTime, minutes: Int) -> List<WorkDay> {
  claim are_days_ahead(result, schedule, now)

  var days = List<WorkDay>(), date = now.date
  var ends_after = -schedule.minutes_until(now.date, now.time)
  while ends_after < minutes {
    invariant date >= now.date and ends_after == minutes_before(schedule, now, date.day_number())
    invariant are_days_ahead(days, schedule, now)
    invariant every day in days { day.date < date and day.ends_after <= ends_after }
    invariant if days.last() is some(latest) {
      ends_after == latest.ends_after
    } else {
      ends_after <= 0
    }

    proof time.epoch_day_round_trip(date)
    proof time.date_round_trip_from_day(date.day_number() + 1)
    ends_after += schedule.minutes_on(date)
    if schedule.works_on(date) and ends_after > 0 { days.push(WorkDay { date, ends_after }) }
    date = date.plus_days(1) else panic("the longest list is done within a thousand years")
  }

  days
}

// This is negative for a task that's running over.
fn minutes_left(schedule: Schedule, progress: Progress, now: LocalTime) -> Int {
  claim result
    == in_minutes(progress.hours_left)
      - worked_between(schedule, local_time(schedule, progress.as_of), now)

  since = local_time(schedule, progress.as_of)

  // The clocks may have gone back meanwhile.
  if now.date < since.date { return in_minutes(progress.hours_left) }

  var worked = -schedule.minutes_until(since.date, since.time)
  dates = since.date.through(now.date)
  for done, day in dates[..dates.size - 1] {
    invariant worked == minutes_before(schedule, since, since.date.day_number() + done)

    proof time.epoch_day_round_trip(day)
    worked += schedule.minutes_on(day)
  }

  in_minutes(progress.hours_left) - max(worked + schedule.minutes_until(now.date, now.time), 0)
}

// Hours are kept in hundredths, so this rounds to the nearest minute.
pub fn in_minutes(hours: Hours) -> Int {
  claim (result * 100 - hours.units * 60).abs() <= 50

  (hours.units * 60 + 50) / 100
}

// ## What a finishing day means

// The finishing days that a list has at this moment. The queries claim to show just these.
pub fn days_at(schedule: Schedule, lineup: Lineup, now: Moment) -> List<Date> {
  claim result.size == lineup.tasks.size

  // Nothing is promised for a day that has passed, or on which the assistant doesn't work.
  claim every day in result {
    day >= local_time(schedule, now).date
      and schedule.week.days.has(day.weekday())
      and every off in schedule.time_off { day < off.first or day > off.last }
  }

  // The days never go backwards down the list.
  claim every place in 1..result.size { result[place - 1] <= result[place] }

  // A task's day is the one in which the working time from now comes to enough for it and those
  // above.
  claim every place, day in result {
    needed = Forecast(schedule, lineup, now).minutes_needed(lineup)[..place + 1].sum()
    minutes_before(schedule, local_time(schedule, now), day.day_number()) < needed
      and needed <= minutes_before(schedule, local_time(schedule, now), day.day_number() + 1)
  }

  Forecast(schedule, lineup, now).finishing_days(lineup)
}

// The working minutes from now until the day with this number begins. For today that's 0 or less.
spec fn minutes_before(schedule: Schedule, now: LocalTime, day_number: Int) -> Int {
  decreases day_number - now.date.day_number()

  if day_number <= now.date.day_number() { return -schedule.minutes_until(now.date, now.time) }
  minutes_before(schedule, now, day_number - 1)
    + schedule.minutes_on(time.date_of_epoch_day(day_number - 1))
}

spec fn worked_between(schedule: Schedule, since: LocalTime, until: LocalTime) -> Int {
  if until.date < since.date { return 0 }
  max(
    minutes_before(schedule, since, until.date.day_number())
      + schedule.minutes_until(until.date, until.time),
    0,
  )
}

// These are the next working days, in order, and none that has time left in it is skipped.
spec fn are_days_ahead(days: [WorkDay], schedule: Schedule, now: LocalTime) -> Bool {
  every i, day in days {
    starts_after = minutes_before(schedule, now, day.date.day_number())
    day.date >= now.date
      and schedule.works_on(day.date)
      and day.ends_after == minutes_before(schedule, now, day.date.day_number() + 1)
      and (if i == 0 { starts_after <= 0 } else { starts_after == days[i - 1].ends_after })
      and every j in 0..i {
        days[j].date < day.date and days[j].ends_after <= day.ends_after
      }
  }
}

spec fn is_reached_on(days: [WorkDay], minutes: Int, date: Date) -> Bool {
  any i, day in days {
    day.date == date and minutes <= day.ends_after and (i == 0 or days[i - 1].ends_after < minutes)
  }
}
