// The numbered list, as the page shows it.
import time { Date }
import server/backend { Now, User }
import server/private_rows
import ./access { Viewer }
import ./agenda { PlannedDay }
import ./lineup { Lineup, is_next }
import ./state { State }
import ./team { Badge, badge_of }
import ./work { Details, Hold }
import ./finishing { has_day, misses_its_day, work_left }
import ./schedule { Schedule }
import ./forecast { Forecast }
import ./trading

pub data Entry {
  key id: Text,
  number: Int,
  details: Details,
  owner: Badge,
  was_started: Bool,
  is_worked_on: Bool,
  hold: Hold?,
  minutes_left: Int,
  finishes: Date?,  // none while it's on hold
  is_late: Bool,
  is_in_swap: Bool,
  may_move: Bool,
  may_edit: Bool,
  may_withdraw: Bool,
  may_release: Bool,
  offer_id: Text?,  // the viewer's nearest task that could be offered for this place
}

pub data Board {
  entries: List<Entry>,
  current: Size?,  // the place of the current task, unless everything is on hold
  next: Size?,     // the place of the task that can be started as that one is finished
  agenda: List<PlannedDay>,
  today: Date,
  started_at: Moment?,
  is_running_over: Bool,
  may_add: Bool,
  may_work: Bool,
  may_hold: Bool,
}

pub fn entries_of(db: State, viewer: Viewer, lineup: Lineup, forecast: Forecast) -> List<Entry> {
  claim every place, entry in result {
    entry.number == place + 1 and lineup.tasks.get(place)?.id == entry.id
  }

  claim every schedule: Schedule, now: Moment {
    if forecast.suits(lineup, schedule, now) { shows(result, lineup, schedule, now) }
  }

  (minutes, days) = (forecast.minutes_needed(lineup), forecast.finishing_days(lineup))
  var entries = List<Entry>()
  for place, listed in lineup.tasks {
    nearest = trading.places_to_offer(lineup, viewer.id, place).first()
    is_own = listed.owner_id == viewer.id
    entries.push(Entry {
      id: listed.id,
      number: place + 1,
      details: listed.details,
      owner: badge_of(db, viewer, listed.owner_id),
      was_started: lineup.was_started(place),
      is_worked_on: lineup.is_worked_on(place),
      hold: listed.hold,
      minutes_left: minutes[place],
      finishes: days[place],
      is_late: listed.details.needed_by is some(day) and day < (days[place] else forecast.today),
      is_in_swap: lineup.proposals.any(it => it.rising.place == place or it.falling.place == place),
      may_move: lineup.may_move(viewer.id, place),
      may_edit: is_own and not lineup.was_started(place),
      may_withdraw: is_own and not lineup.is_worked_on(place),
      may_release: lineup.is_on_hold(place) and viewer.may_release(listed.owner_id),
      offer_id: nearest.map(from => copy lineup.tasks[from].id),
    })
  }

  entries
}

export query show(user: User, db: State, now: Now, queue_id: Text) -> Board {
  claim if succeeds { access.is_member(db, queue_id, user.id) }
  spec saved = db.lineup(private_rows.read_as(queue_id))
  claim if succeeds {
    shows(result.entries, saved, access.queue(db, queue_id).schedule, now)
  }

  claim if succeeds {
    every place: Size { (result.next == place) == is_next(saved, place) }
  }

  viewer = access.viewer(db, user.id, queue_id, :see)
  (lineup, schedule) = (viewer.lineup(db), viewer.schedule(db))
  forecast = Forecast(schedule, lineup, now)
  current = lineup.current_place()
  Board {
    entries: entries_of(db, viewer, lineup, forecast),
    current,
    next: lineup.next_place(),
    agenda: agenda.plan(schedule, lineup, forecast),
    today: forecast.today,
    started_at: lineup.progress?.started_at,
    is_running_over: forecast.is_running_over,
    may_add: viewer.may(:hold_places),
    may_work: viewer.may(:do_work),
    may_hold: current is some(place) and viewer.may_hold(db, lineup.tasks[place].owner_id),
  }
}

// Each task is shown at its place, with its day and what it still needs, and is marked if it's
// late.
spec fn shows(entries: [Entry], lineup: Lineup, schedule: Schedule, now: Moment) -> Bool {
  entries.size == lineup.tasks.size and every place, entry in entries {
    listed = lineup.tasks[place]
    entry.id == listed.id
      and entry.details == listed.details
      and entry.owner.id == listed.owner_id
      and entry.number == place + 1
      and entry.is_worked_on == (lineup.progress?.place == place)
      and entry.hold == listed.hold
      and entry.minutes_left == work_left(place, lineup, schedule, now)
      and has_day(entry.finishes, place, lineup, schedule, now)
      and entry.is_late == misses_its_day(listed, entry.finishes, schedule, now)
  }
}
