// How the coming working days are shared out among the tasks.
import time { Date }
import ./forecast { Forecast }
import ./lineup { Lineup, places_of }
import ./schedule { Schedule }

const days_shown = 10

// The part of a day that goes to the task at `place`.
pub data Stint { key place: Size, minutes: Int }

// Only today can have `minutes_gone`.
pub data PlannedDay { date: Date, minutes: Int, minutes_gone: Int, stints: List<Stint> }

pub fn plan(schedule: Schedule, lineup: Lineup, forecast: Forecast) -> List<PlannedDay> {
  turns = turns_in(lineup, forecast)
  var planned = List<PlannedDay>(), from = 0
  for day in forecast.days[..min(days_shown, forecast.days.size)] {
    minutes = schedule.minutes_on(day.date)
    planned.push(PlannedDay {
      date: day.date,
      minutes,
      minutes_gone: minutes - (day.ends_after - from),
      stints: stints_between(turns, from, day.ends_after),
    })

    from = day.ends_after
  }

  planned
}

// The task being worked on comes first, and then those that aren't on hold, by place.
fn turns_in(lineup: Lineup, forecast: Forecast) -> List<Stint> {
  needed = forecast.minutes_needed(lineup)
  places_of(lineup.tasks)
    .filter(place => lineup.tasks[place].hold is none)
    .sorted_by(place => not lineup.is_worked_on(place))
    .map(place => Stint { place, minutes: needed[place] })
}

// `from` and `to` count working minutes from now.
fn stints_between(turns: [Stint], from: Int, to: Int) -> List<Stint> {
  var stints = List<Stint>(), start = 0
  for turn in turns {
    Stint { place, minutes } = turn
    overlap = min(start + minutes, to) - max(start, from)
    if overlap > 0 { stints.push(Stint { place, minutes: overlap }) }
    start += minutes
  }

  stints
}
