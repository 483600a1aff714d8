// How the coming working days are shared out among the tasks.
import time { Date }
import ./forecast { Forecast }
import ./lineup { Lineup }
import ./schedule { Schedule }

const days_shown = 10

// The part of a day that goes to the task at `place`.
pub data Stint { key place: Size, minutes: Int }

// Only today can have `minutes_gone`.
pub data PlannedDay { date: Date, minutes: Int, minutes_gone: Int, stints: List<Stint> }

pub fn plan(schedule: Schedule, lineup: Lineup, forecast: Forecast) -> List<PlannedDay> {
  needed = forecast.minutes_needed(lineup)
  var planned = List<PlannedDay>(), from = 0
  for day in forecast.days[..min(days_shown, forecast.days.size)] {
    minutes = schedule.minutes_on(day.date)
    planned.push(PlannedDay {
      date: day.date,
      minutes,
      minutes_gone: minutes - (day.ends_after - from),
      stints: stints_between(needed, from, day.ends_after),
    })

    from = day.ends_after
  }

  planned
}

// `from` and `to` count working minutes from now.
fn stints_between(needed: [Int], from: Int, to: Int) -> List<Stint> {
  var stints = List<Stint>(), start = 0
  for place, minutes in needed {
    overlap = min(start + minutes, to) - max(start, from)
    if overlap > 0 { stints.push(Stint { place, minutes: overlap }) }
    start += minutes
  }

  stints
}
