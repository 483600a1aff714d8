// Proposing a swap, and answering one.
import calls { Seen }
import server/backend { Tx }
import server/private_rows
import ./access { Viewer }
import ./allowance
import ./effect { Effect, describes, effect_of, foretells }
import ./forecast { Forecast }
import ./saving { Ending, save }
import ./setbacks
import ./state { State }
import ./trading { Outcome, Proposal }
import ./work { Note }
import ./history { record }
import ./queue_mail
import ./fairness
import ./finishing
import ./records

// The two tasks are those in the effect that the proposer was shown.
export mutation propose(
  edit db: State,
  edit tx: Tx,
  queue_id: Text,
  seen: Seen<Effect>,
  reason: Note,
) -> Text {
  // Any swap that's new is of those two tasks, and that effect is true of it at this moment.
  spec reader = private_rows.read_as(queue_id)
  claim if succeeds {
    (before, schedule) = ((old db).lineup(reader), access.queue(db, queue_id).schedule)
    every swap in db.lineup(reader).proposals {
      before.proposals.has(swap)
        or (swap.rising.task_id == seen.value.rising.id
          and swap.falling.task_id == seen.value.falling.id
          and foretells(
            seen.value,
            before,
            swap.rising.place,
            swap.falling.place,
            schedule,
            old tx.now,
          ))
    }
  }

  viewer = access.viewer(db, tx.user_id, queue_id, :hold_places)
  allowance.spend(edit db, tx)
  var lineup = viewer.lineup(db)
  (from, to) = (lineup.place_of(seen.value.rising.id), lineup.place_of(seen.value.falling.id))
  id = tx.new_id()
  proposal = trading.propose(edit lineup, id, viewer.id, from, to, reason, tx.now)
  check_effect(db, viewer, proposal, seen, tx.now)
  queue_mail.tell_swap_proposed(db, edit tx, queue_id, proposal)
  record(edit db, edit tx, viewer, "asked to {proposal.describe()}")
  save(edit db, edit tx, viewer, lineup)
  id
}

export mutation accept(
  edit db: State,
  edit tx: Tx,
  queue_id: Text,
  swap_id: Text,
  seen: Seen<Effect>,
) {
  // What the holder saw is true, at this moment, of the list as it was and as it's now saved.
  spec reader = private_rows.read_as(queue_id)
  claim if succeeds {
    (before, after) = ((old db).lineup(reader), db.lineup(reader))
    (from, to) = (seen.value.rising.before.number - 1, seen.value.falling.before.number - 1)
    schedule = access.queue(db, queue_id).schedule
    finishing.is_trade(before, after, from, to)
      and describes(seen.value, before, after, from, to, schedule, old tx.now)
  }

  claim if succeeds { records.asks_nothing_new(old db, db, reader) }

  viewer = access.viewer(db, tx.user_id, queue_id, :hold_places)
  check_open(db, viewer, swap_id)
  var lineup = viewer.lineup(db)
  proposal = trading.accept(edit lineup, viewer.id, swap_id)
  check_effect(db, viewer, proposal, seen, tx.now)
  put_back = setbacks.announce(db, edit tx, viewer, lineup)
  record(edit db, edit tx, viewer, "agreed to {proposal.describe()}", put_back)
  save(edit db, edit tx, viewer, lineup, Ending { swap: proposal, outcome: :accepted })
}

export mutation decline(edit db: State, edit tx: Tx, queue_id: Text, swap_id: Text, reply: Note) {
  viewer = access.viewer(db, tx.user_id, queue_id, :hold_places)
  check_open(db, viewer, swap_id)
  var lineup = viewer.lineup(db)
  proposal = trading.answer(edit lineup, viewer.id, swap_id)
  record(edit db, edit tx, viewer, "declined to {proposal.describe()}")
  save(edit db, edit tx, viewer, lineup, Ending { swap: proposal, outcome: :declined(reply) })
}

export mutation take_back(edit db: State, edit tx: Tx, queue_id: Text, swap_id: Text) {
  viewer = access.viewer(db, tx.user_id, queue_id, :hold_places)
  check_open(db, viewer, swap_id)
  var lineup = viewer.lineup(db)
  proposal = trading.take_back(edit lineup, viewer.id, swap_id)
  record(edit db, edit tx, viewer, "took back their request to {proposal.describe()}")
  save(edit db, edit tx, viewer, lineup, Ending { swap: proposal, outcome: :taken_back })
}

// This compares with the saved list, so it has to come before the change is saved.
fn check_effect(db: State, viewer: Viewer, proposal: Proposal, seen: Seen<Effect>, now: Moment) {
  proved require fairness.is_current(proposal, viewer.lineup(db))
  claim if succeeds {
    (from, to) = (proposal.rising.place, proposal.falling.place)
    foretells(seen.value, viewer.lineup(db), from, to, viewer.schedule(db), now)
  }

  lineup = viewer.lineup(db)
  forecast = Forecast(viewer.schedule(db), lineup, now)
  seen.check_unchanged(
    effect_of(db, viewer, lineup, forecast, proposal.rising.place, proposal.falling.place),
    message: "What this swap would do has changed since you saw it. Have another look.",
  )
}

fn check_open(db: State, viewer: Viewer, swap_id: Str) {
  stored = db.closed_swaps.get((viewer.queue_id, swap_id)) else return
  fail calls.invalid(why_closed(viewer.open(stored).outcome))
}

table why_closed(outcome: Outcome) -> Str {
  :accepted    => "That swap has already been accepted."
  :declined(_) => "That swap has already been declined."
  :taken_back  => "That swap has been taken back."
  :lapsed      => trading.has_lapsed
}
