// The one way that a mutation saves a queue's list.
import server/backend { Tx }
import server/private_rows { Private }
import ./access { Viewer }
import ./fairness { has_no_stale_swap, is_fair }
import ./lineup { Lineup }
import ./state { State }
import ./swap_mail
import ./trading { ClosedSwap, Outcome, Proposal }

pub fn save(edit db: State, edit tx: Tx, viewer: Viewer, take lineup: Lineup) {
  proved require is_fair(viewer.lineup(db), lineup, viewer.id, is_assistant: viewer.may(:do_work))
  spec was = old viewer.lineup(db)
  claim if succeeds {
    is_fair(was, viewer.lineup(db), viewer.id, is_assistant: viewer.may(:do_work))
  }

  claim if succeeds { has_no_stale_swap(viewer.lineup(db)) }
  claim if succeeds {
    viewer.lineup(db).tasks == old lineup.tasks and viewer.lineup(db).progress == old lineup.progress
  }

  for lapsed in trading.remove_lapsed(edit lineup) {
    close(edit db, edit tx, viewer, lapsed, :lapsed)
  }

  db.lineups.put(viewer.queue_id, Private(viewer.queue_id, lineup))
}

pub fn close(edit db: State, edit tx: Tx, viewer: Viewer, proposal: Proposal, outcome: Outcome) {
  closed = ClosedSwap { proposal, outcome, closed_at: tx.now }
  db.closed_swaps.insert((viewer.queue_id, proposal.id), Private(viewer.queue_id, closed))
  swap_mail.tell_proposer(db, edit tx, viewer.queue_id, proposal, outcome)
}
