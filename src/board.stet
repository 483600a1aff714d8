// The numbered list, as the page shows it.
import server/backend { User }
import ./access { Viewer }
import ./lineup { Lineup }
import ./state { State }
import ./team { Badge, badge_of }
import ./work { Details }

pub data Entry {
  key id: Text,
  number: Int,
  details: Details,
  owner: Badge,
  is_started: Bool,
  may_change: Bool,
}

pub data Board { entries: List<Entry>, may_add: Bool, may_work: Bool }

pub fn entries_of(db: State, viewer: Viewer, lineup: Lineup) -> List<Entry> {
  List.filled_by(lineup.tasks.size, place => Entry {
    id: lineup.tasks[place].id,
    number: place + 1,
    details: lineup.tasks[place].details,
    owner: badge_of(db, viewer, lineup.tasks[place].owner_id),
    is_started: lineup.is_started(place),
    may_change: lineup.may_move(viewer.id, place),
  })
}

export query show(user: User, db: State, queue_id: Text) -> Board {
  viewer = access.viewer(db, user.id, queue_id, :see)
  Board {
    entries: entries_of(db, viewer, viewer.lineup(db)),
    may_add: viewer.may(:hold_places),
    may_work: viewer.may(:do_work),
  }
}
