// The swaps that have been proposed, and those that a manager could propose.
import calls
import time { Date }
import server/backend { Now, User }
import ./access
import ./board { Entry, entries_of }
import ./effect { Effect, effect_of }
import ./forecast { Forecast }
import ./state { State }
import ./trading

pub data OpenSwap { key id: Text, reason: Text, made_at: Moment, effect: Effect }
pub data Swaps { open: List<OpenSwap>, today: Date }

export query open(user: User, db: State, now: Now, queue_id: Text) -> Swaps {
  viewer = access.viewer(db, user.id, queue_id, :see)
  lineup = viewer.lineup(db)
  forecast = Forecast(viewer.schedule(db), lineup, now)
  waiting = lineup.proposals.map(it => OpenSwap {
    id: it.id,
    reason: it.reason,
    made_at: it.made_at,
    effect: effect_of(db, viewer, lineup, forecast, it.rising.place, it.falling.place),
  })

  Swaps { open: waiting, today: forecast.today }
}

// `offers` has each task that the manager could put in the wanted task's place.
pub data Preview { offers: List<Entry>, effect: Effect, today: Date }

// Shows the effect of offering the task `offered_id`, or else the nearest one that can be offered.
export query preview(
  user: User,
  db: State,
  now: Now,
  queue_id: Text,
  wanted_id: Text,
  offered_id: Text,
) -> Preview {
  viewer = access.viewer(db, user.id, queue_id, :hold_places)
  lineup = viewer.lineup(db)
  forecast = Forecast(viewer.schedule(db), lineup, now)
  to = lineup.place_of(wanted_id)
  places = trading.places_to_offer(lineup, viewer.id, to)
  nearest =
    places.first() else fail calls.invalid("You have no task that could take that place now.")
  from = places.first_where(place => lineup.tasks[place].id == offered_id) else nearest

  entries = entries_of(db, viewer, lineup, forecast)
  Preview {
    offers: places.map(place => copy entries[place]),
    effect: effect_of(db, viewer, lineup, forecast, from, to),
    today: forecast.today,
  }
}
