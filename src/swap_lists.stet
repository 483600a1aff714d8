// The swaps that have been proposed, and those that a manager could propose.
import calls
import time { Date }
import server/backend { Now, User }
import server/private_rows
import ./access
import ./account { name_of }
import ./board { Entry, entries_of }
import ./effect { Effect, effect_of, foretells }
import ./fairness { has_no_stale_swap }
import ./forecast { Forecast }
import ./state { State }
import ./lineup { Lineup }
import ./trading { Outcome, Proposal }

pub data OpenSwap { key id: Text, reason: Text, made_at: Moment, effect: Effect }
pub data Swaps { open: List<OpenSwap>, today: Date }

export query open(user: User, db: State, now: Now, queue_id: Text) -> Swaps {
  claim if succeeds { access.is_member(db, queue_id, user.id) }
  spec saved = db.lineup(private_rows.read_as(queue_id))
  claim if succeeds {
    result.open.size == saved.proposals.size and every i, swap in saved.proposals {
      (listed, schedule) = (result.open[i], access.queue(db, queue_id).schedule)
      listed.id == swap.id
        and foretells(listed.effect, saved, swap.rising.place, swap.falling.place, schedule, now)
    }
  }

  viewer = access.viewer(db, user.id, queue_id, :see)
  lineup = viewer.lineup(db)
  if not has_no_stale_swap(lineup) { panic("a stale swap is never saved") }
  forecast = Forecast(viewer.schedule(db), lineup, now)
  waiting = lineup.proposals.map(it => OpenSwap {
    id: it.id,
    reason: it.reason,
    made_at: it.made_at,
    effect: effect_of(db, viewer, lineup, forecast, it.rising.place, it.falling.place),
  })

  Swaps { open: waiting, today: forecast.today }
}

pub data PastSwap {
  key id: Text,
  proposer: Text,
  holder: Text,
  offered: Text,
  offered_id: Text,
  wanted: Text,
  wanted_id: Text,
  outcome: Outcome,
  closed_at: Moment,
  may_ask_again: Bool,
}

const past_swaps_shown = 20

export query past(user: User, db: State, queue_id: Text) -> List<PastSwap> {
  claim if succeeds { access.is_member(db, queue_id, user.id) }

  viewer = access.viewer(db, user.id, queue_id, :see)
  lineup = viewer.lineup(db)
  latest = db.closed_swaps.all_by(it => it.closing).under(queue_id).reversed()
  latest.limit(past_swaps_shown).values().map(stored => {
    closed = viewer.open(stored)
    Proposal { id, rising, falling, .. } = closed.proposal
    PastSwap {
      id,
      proposer: name_of(db, rising.owner_id),
      holder: name_of(db, falling.owner_id),
      offered: rising.title,
      offered_id: rising.task_id,
      wanted: falling.title,
      wanted_id: falling.task_id,
      outcome: closed.outcome,
      closed_at: closed.closed_at,
      may_ask_again: closed.outcome is :lapsed and can_repeat(lineup, viewer.id, closed.proposal),
    }
  })
}

fn can_repeat(lineup: Lineup, manager_id: Str, proposal: Proposal) -> Bool {
  from = lineup.tasks.find_where(it => it.id == proposal.rising.task_id) else return false
  to = lineup.tasks.find_where(it => it.id == proposal.falling.task_id) else return false
  trading.objection(lineup, manager_id, from, to) is none
}

// `offers` has each task that the manager could put in the wanted task's place.
pub data Preview { offers: List<Entry>, effect: Effect, today: Date }

// The page asks again as things change, so this never picks a task for the manager.
export query preview(
  user: User,
  db: State,
  now: Now,
  queue_id: Text,
  wanted_id: Text,
  offered_id: Text,
) -> Preview {
  claim if succeeds { access.is_member(db, queue_id, user.id) }
  spec saved = db.lineup(private_rows.read_as(queue_id))
  claim if succeeds {
    result.effect.rising.id == offered_id and result.effect.falling.id == wanted_id
  }

  claim if succeeds {
    (low, high) = (result.effect.rising.before.number - 1, result.effect.falling.before.number - 1)
    foretells(result.effect, saved, low, high, access.queue(db, queue_id).schedule, now)
  }

  viewer = access.viewer(db, user.id, queue_id, :hold_places)
  lineup = viewer.lineup(db)
  (from, to) = (lineup.place_of(offered_id), lineup.place_of(wanted_id))

  // The screen is still there for a moment after its swap is proposed, and that's no error.
  unasked = Lineup {
    ..lineup,
    proposals: lineup.proposals.filter(it => it.rising.place != from or it.falling.place != to),
  }

  if trading.objection(unasked, viewer.id, from, to) is some(why) { fail calls.invalid(why) }
  places = trading.places_to_offer(unasked, viewer.id, to)
  forecast = Forecast(viewer.schedule(db), lineup, now)
  entries = entries_of(db, viewer, lineup, forecast)
  Preview {
    offers: places.map(place => copy entries[place]),
    effect: effect_of(db, viewer, lineup, forecast, from, to),
    today: forecast.today,
  }
}
