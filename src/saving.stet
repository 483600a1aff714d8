// The one way that a mutation saves a queue's list, or closes a swap.
import server/backend { Tx }
import server/private_rows { Private }
import ./access { Viewer }
import ./fairness { changes_hands, has_no_stale_swap, is_current, is_fair, may_close }
import ./lineup { Lineup }
import ./records
import ./state { InQueue, State }
import ./queue_mail
import ./trading { ClosedSwap, Outcome, Proposal }

// A swap that the user has taken off the list, and why.
pub data Ending { swap: Proposal, outcome: Outcome }

pub fn save(
  edit db: State,
  edit tx: Tx,
  viewer: Viewer,
  take lineup: Lineup,
  ending: Ending? = none,
) {
  proved require is_fair(viewer.lineup(db), lineup, viewer.id, is_assistant: viewer.may(:do_work))
  proved require explains_swaps(viewer.lineup(db), lineup, viewer.id, ending)
  proved require if changes_hands(viewer.lineup(db), lineup) { ending?.outcome == :accepted }
  spec was = old viewer.lineup(db)
  claim if succeeds {
    is_fair(was, viewer.lineup(db), viewer.id, is_assistant: viewer.may(:do_work))
  }

  claim if succeeds { has_no_stale_swap(viewer.lineup(db)) }
  claim if succeeds {
    viewer.lineup(db).proposals.all(it => (old lineup.proposals).has(it))
  }

  claim if succeeds {
    viewer.lineup(db).tasks == old lineup.tasks
      and viewer.lineup(db).progress == old lineup.progress
  }

  // The rules about Activity rest on these being left alone.
  claim tx.now == old tx.now and tx.user_id == old tx.user_id
  claim identical(db.events, old db.events) and identical(db.queues, old db.queues)

  // Each swap stays open or gets a record, and each record that's added is true.
  spec reader = private_rows.read_as(viewer.queue_id)
  claim if succeeds { records.accounts_for_swaps(old db, db, reader) }
  claim if succeeds {
    every key: InQueue {
      identical(db.closed_swaps.row(key), (old db).closed_swaps.row(key))
        or (key.0 == viewer.queue_id
          and records.is_true_record(old db, db, reader, key.1, viewer.id, old tx.now))
    }
  }

  claim if succeeds and ending?.outcome == :accepted {
    records.has_new_acceptance(old db, db, reader)
  }

  if ending is some(Ending { swap, outcome }) { close(edit db, edit tx, viewer, swap, outcome) }

  spec before_lapses = db
  lapsed = trading.remove_lapsed(edit lineup)
  for done, swap in lapsed {
    invariant records_lapses(before_lapses, db, viewer.queue_id, lapsed[..done], tx.now)

    close(edit db, edit tx, viewer, swap, :lapsed)
  }

  db.lineups.put(viewer.queue_id, Private(viewer.queue_id, lineup))
}

fn close(edit db: State, edit tx: Tx, viewer: Viewer, proposal: Proposal, outcome: Outcome) {
  closed = ClosedSwap { proposal, outcome, closed_at: tx.now }
  db.closed_swaps.insert((viewer.queue_id, proposal.id), Private(viewer.queue_id, closed))
  queue_mail.tell_swap_closed(db, edit tx, viewer.queue_id, proposal, outcome)
}

// No swap has gone but the one that the user was free to end, and no new one is already stale.
spec fn explains_swaps(before: Lineup, after: Lineup, user_id: Str, ending: Ending?) -> Bool {
  before.proposals.all(it => after.proposals.has(it) or ending?.swap == it)
    and after.proposals.all(it => before.proposals.has(it) or is_current(it, after))
    and if ending is some(it) { may_close(before, after, user_id, it.swap, it.outcome) }
}

// `after` has a new record that each of these swaps lapsed, and no other record has changed.
spec fn records_lapses(
  before: State,
  after: State,
  queue_id: Text,
  swaps: [Proposal],
  now: Moment,
) -> Bool {
  are_recorded = every swap in swaps {
    lapse = ClosedSwap { proposal: swap, outcome: :lapsed, closed_at: now }
    before.closed_swaps.row((queue_id, swap.id)) is none
      and identical(after.closed_swaps.row((queue_id, swap.id)), some(Private(queue_id, lapse)))
  }

  are_recorded and every key: InQueue {
    identical(after.closed_swaps.row(key), before.closed_swaps.row(key))
      or (key.0 == queue_id and any swap in swaps { key.1 == swap.id })
  }
}
