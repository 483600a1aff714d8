// The one way that a mutation saves a queue's list.
import server/private_rows { Private }
import ./access { Viewer }
import ./lineup { Lineup }
import ./state { State }
import ./trading { ClosedSwap, Outcome, Proposal }

pub fn save(edit db: State, viewer: Viewer, take lineup: Lineup, now: Moment) {
  for lapsed in trading.remove_lapsed(edit lineup) { close(edit db, viewer, lapsed, :lapsed, now) }
  db.lineups.put(viewer.queue_id, Private(viewer.queue_id, lineup))
}

pub fn close(edit db: State, viewer: Viewer, proposal: Proposal, outcome: Outcome, now: Moment) {
  closed = ClosedSwap { proposal, outcome, closed_at: now }
  db.closed_swaps.insert((viewer.queue_id, proposal.id), Private(viewer.queue_id, closed))
}
