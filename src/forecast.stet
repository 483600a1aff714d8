// Works out the day on which each task should be finished, by pouring the list's hours into the
// working time that lies ahead.
import time { Date }
import tzdata
import zone { LocalTime, Zone }
import ./lineup { Lineup, Progress }
import ./schedule { Schedule }
import ./work { Hours }

// A task that has used up its estimate is taken to need this much more.
const overrun_minutes = 15

// `ends_after` counts the working minutes from now to the end of this day.
pub data WorkDay { date: Date, ends_after: Int }

// This doesn't depend on the order of the waiting tasks, so one serves to compare several orders.
pub type Forecast {
  pub readonly today: Date,
  pub readonly days: List<WorkDay>,  // just enough of them for the whole list
  pub readonly is_running_over: Bool,
  started_minutes: Int,
}

pub fn Forecast.new(schedule: Schedule, lineup: Lineup, now: Moment) -> Forecast {
  local_now = local_time(schedule, now)
  left = lineup.progress.map(progress => minutes_left(schedule, progress, local_now)) else 0
  var forecast = Forecast {
    today: local_now.date,
    days: [],
    is_running_over: lineup.progress is not none and left <= 0,
    started_minutes: if left > 0 { left } else { overrun_minutes },
  }

  forecast.days = days_for(schedule, local_now, forecast.minutes_needed(lineup).sum())
  forecast
}

// How much work each task still needs.
pub fn Forecast.minutes_needed(self, lineup: Lineup) -> List<Int> {
  List.filled_by(lineup.tasks.size, place => {
    if lineup.is_started(place) {
      @started_minutes
    } else {
      in_minutes(lineup.tasks[place].details.hours)
    }
  })
}

// `lineup` has the tasks that this forecast was made for, in any order.
pub fn Forecast.finishing_days(self, lineup: Lineup) -> List<Date> {
  var finishing = List<Date>(), total = 0
  for minutes in @minutes_needed(lineup) {
    total += minutes
    finishing.push(@days[@days.partition_point(day => day.ends_after < total)].date)
  }

  finishing
}

pub fn zone_of(schedule: Schedule) -> Zone {
  tzdata.load(schedule.week.zone) else panic("a zone is checked before it's saved")
}

pub fn local_time(schedule: Schedule, at: Moment) -> LocalTime { zone_of(schedule).to_local(at) }

fn days_for(schedule: Schedule, now: LocalTime, minutes: Int) -> List<WorkDay> {
  var days = List<WorkDay>(), date = now.date
  var ends_after = -schedule.minutes_until(now.date, now.time)
  while ends_after < minutes {
    ends_after += schedule.minutes_on(date)
    if schedule.works_on(date) and ends_after > 0 { days.push(WorkDay { date, ends_after }) }
    date = date.plus_days(1) else panic("the longest list is done within a thousand years")
  }

  days
}

// This is negative for a task that's running over.
fn minutes_left(schedule: Schedule, progress: Progress, now: LocalTime) -> Int {
  since = local_time(schedule, progress.as_of)
  whole_days = since.date.through(now.date).filter(day => day != now.date)
  worked = whole_days.sum(day => schedule.minutes_on(day))
    + schedule.minutes_until(now.date, now.time)
    - schedule.minutes_until(since.date, since.time)

  // The clocks may have gone back meanwhile.
  in_minutes(progress.hours_left) - max(worked, 0)
}

// Hours are kept in hundredths, so this rounds to the nearest minute.
pub fn in_minutes(hours: Hours) -> Int { (hours.units * 60 + 50) / 100 }
