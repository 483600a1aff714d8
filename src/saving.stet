// The one way that a mutation saves a queue's list.
import server/private_rows { Private }
import ./access { Viewer }
import ./lineup { Lineup }
import ./state { State }
import ./trading

pub fn save(edit db: State, viewer: Viewer, take lineup: Lineup) {
  _ = trading.remove_lapsed(edit lineup)
  db.lineups.put(viewer.queue_id, Private(viewer.queue_id, lineup))
}
