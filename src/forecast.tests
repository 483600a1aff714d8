import ./lineup { hold_named, max_tasks, task_named }
import ./schedule { Weekdays, march, nine_to_five, off_in_march }
import ./work { Details, Task }

fn lineup_taking(estimates: [Hours]) -> Lineup {
  Lineup {
    tasks: estimates.map(hours => Task {
      ..task_named("a"),
      details: Details { title: "Work", hours },
    }),
  }
}

fn march_at(day: Int, hour: Int) -> Moment { march(day).start_of_day() + 1h * hour }

// A task with no day gets 0.
fn days_of(lineup: Lineup, now: Moment, hours: Schedule = nine_to_five("UTC")) -> List<Int> {
  Forecast(hours, lineup, now).finishing_days(lineup).map(date => Int(date?.day else 0))
}

test "a task that just fills a day is finished on that day" {
  expect days_of(lineup_taking([8, 0.25, 7.75, 24, 1]), march_at(1, 9)) == [1, 2, 2, 5, 8]
  expect days_of(Lineup {}, march_at(1, each(0, 12, 20))).is_empty()
}

test "only what's left of today counts" {
  lineup = lineup_taking([2, 1])
  expect days_of(lineup, march_at(5, 6)) == [5, 5]
  expect days_of(lineup, march_at(5, 15)) == [5, 8]
  expect days_of(lineup, march_at(5, 18)) == [8, 8]
}

test "the day is the assistant's, and not the server's" {
  expect days_of(lineup_taking([1]), march_at(1, 9), hours: nine_to_five("Asia/Tokyo")) == [2]
  expect days_of(lineup_taking([1]), march_at(2, 0), hours: nine_to_five("America/Los_Angeles"))
    == [1]
}

test "the task being worked on is used up only in working hours, and may run over" {
  var lineup = lineup_taking([10, 7])
  _ = lineup.start("a", march_at(5, 14))
  usual = nine_to_five("UTC")
  expect Forecast(usual, lineup, march_at(8, 10)).minutes_needed(lineup) == [360, 420]
  expect not Forecast(usual, lineup, march_at(8, 15)).is_running_over
  expect Forecast(usual, lineup, march_at(10, 10)).is_running_over
  expect days_of(lineup, march_at(10, 10)) == [10, 11]
}

test "the task being worked on isn't used up by the clock going back, even past midnight" {
  var lineup = lineup_taking([10])
  started_at = march_at(2, each(0, 12))
  _ = lineup.start("a", started_at)
  expect Forecast(nine_to_five("UTC"), lineup, started_at - 1m).minutes_needed(lineup) == [600]
}

test "a task on hold has no day, and takes no time in the others'" {
  var lineup = lineup_taking([6, 8, 3])
  lineup.tasks[0].hold = hold_named("h")
  expect days_of(lineup, march_at(1, 11)) == [0, 2, 2]
  for edit listed in lineup.tasks { listed.hold = hold_named("h") }
  expect days_of(lineup, march_at(1, 11)) == [0, 0, 0]
}

test "the task being worked on comes first, and one that was stopped isn't used up" {
  var lineup = lineup_taking([200, 2, 1])
  now = march_at(1, 9)
  lineup.tasks[0].minutes_kept = 16 * 60
  lineup.progress = Progress { started_at: now, hours_left: 2, as_of: now, place: 1 }
  expect days_of(lineup, now) == [3, 1, 3]
  expect Forecast(nine_to_five("UTC"), lineup, now + 1h).minutes_needed(lineup) == [960, 60, 60]
}

type Quarters = Int where 1 <= it <= 60

test "it agrees with working through the list a quarter of an hour at a time" (
  sizes: List<Quarters>,
  days: Weekdays,
  start_hour: u8,
  off_from: u8,
  off_for: u8,
) {
  var hours = nine_to_five("UTC")
  off = off_in_march(1 + off_from % 20, 1 + off_from % 20 + off_for % 10)
  hours.week.days = days
  hours.time_off = [copy off]

  now = march_at(1, start_hour)
  var clock = now, expected = List<Date?>()
  for size in sizes {
    var left = Int(size)
    while left > 0 {
      (day, hour) = (time.date(clock), time.time_of_day(clock).hour)
      is_away = off.first <= day <= off.last or not days.has(day.weekday())
      if 9 <= hour < 17 and not is_away { left -= 1 }
      clock += 15m
    }

    expected.push(time.date(clock))
  }

  lineup = lineup_taking(sizes.map(size => Hours.units(size * 25)))
  expect Forecast(hours, lineup, now).finishing_days(lineup) == expected
}

test "a swap changes no finishing day above or below its two places" (
  sizes: List<Quarters>,
  a: u8,
  b: u8,
) {
  if sizes.is_empty() { return }
  (high, low) =
    (min(Int(a) % sizes.size, Int(b) % sizes.size), max(Int(a) % sizes.size, Int(b) % sizes.size))
  var lineup = lineup_taking(sizes.map(size => Hours.units(size * 25)))
  before = days_of(lineup, march_at(1, 10))
  lineup.tasks.swap(high, low)
  after = days_of(lineup, march_at(1, 10))
  expect after[..high] == before[..high] and after[low + 1..] == before[low + 1..]
}

test "the longest list has a forecast, even at an hour a week" {
  var hours = nine_to_five("UTC")
  hours.week.days = [1]
  hours.week.ends_at.hour = 10
  longest = lineup_taking(List<Hours>.filled(max_tasks, 200))
  expect Forecast(hours, longest, march_at(1, 9)).finishing_days(longest)[max_tasks - 1]
    == march(1).plus_days(39_999 * 7)
}
