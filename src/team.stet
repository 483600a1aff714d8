// Who is in a queue: asking to join, being let in, and leaving.
import calls
import server/backend { Tx, User }
import ./access { Viewer }
import ./account
import ./allowance
import ./state { Manager, State }
import ./saving { save }
import ./history { record }

// How someone is shown. Each manager has a color from 1 up, and anyone else has 0.
pub data Badge { id: Text, name: Text, color: Int, is_me: Bool }

// Only the assistant is sent an `email`, by which they can tell who is really asking.
pub data Member { key id: Text, badge: Badge, email: Text?, may_remove: Bool }
pub data Team { managers: List<Member>, waiting: List<Member> }

const color_count = 8

pub fn badge_of(db: State, viewer: Viewer, user_id: Str) -> Badge {
  Badge {
    id: user_id,
    name: account.name_of(db, user_id),
    color: db.managers.get((viewer.queue_id, user_id))?.color else 0,
    is_me: user_id == viewer.id,
  }
}

pub fn team_of(db: State, viewer: Viewer) -> Team {
  var team = Team { managers: [], waiting: [] }
  for row in db.managers.all().under(viewer.queue_id) {
    (id, manager) = (row.key().1, row.value())
    member = Member {
      id,
      badge: badge_of(db, viewer, id),
      email: if viewer.may(:run_queue) { manager.email } else { none },
      may_remove: viewer.may_remove(id),
    }

    if manager.is_let_in {
      team.managers.push(member)
    } else if viewer.may(:run_queue) {
      team.waiting.push(member)
    }
  }

  team.managers.sort_by(member => copy member.badge.name)
  team
}

export query list(user: User, db: State, queue_id: Text) -> Team {
  claim if succeeds { access.is_member(db, queue_id, user.id) }

  team_of(db, access.viewer(db, user.id, queue_id, :see))
}

export mutation ask_to_join(edit db: State, edit tx: Tx, queue_id: Text) {
  _ = access.queue(db, queue_id)
  allowance.spend(edit db, tx)
  if access.part_of(db, queue_id, tx.user_id) is not :stranger { return }
  email = tx.members.get(tx.user_id)?.name else fail calls.forbidden("Sign in to ask.")
  db.managers.put((queue_id, tx.user_id), Manager { email })
}

export mutation let_in(edit db: State, edit tx: Tx, queue_id: Text, manager_id: Text) {
  viewer = access.viewer(db, tx.user_id, queue_id, :run_queue)
  manager = db.managers.get((queue_id, manager_id))
    else fail calls.invalid("They're no longer asking to join.")
  if manager.is_let_in { return }

  taken = db.managers.all().under(queue_id).map(row => row.value().color)
  colors = List.filled_by(color_count, i => i + 1)
  color = colors.min_by(it => taken.count(other => other == it)) else panic("there are colors")
  db.managers.put((queue_id, manager_id), Manager { ..manager, is_let_in: true, color })
  record(edit db, edit tx, viewer, "let {account.name_of(db, manager_id)} in")
}

// This is apart from `remove`, so that a screen that's out of date can't withdraw anyone's tasks.
export mutation turn_away(edit db: State, edit tx: Tx, queue_id: Text, manager_id: Text) {
  _ = access.viewer(db, tx.user_id, queue_id, :run_queue)
  manager = db.managers.get((queue_id, manager_id)) else return
  if manager.is_let_in { fail calls.invalid("They've already been let in.") }
  db.managers.remove((queue_id, manager_id))
}

// The assistant removes a manager, or a manager leaves.
export mutation remove(edit db: State, edit tx: Tx, queue_id: Text, manager_id: Text) {
  viewer = access.viewer(db, tx.user_id, queue_id, :see)
  if not viewer.may_remove(manager_id) {
    fail calls.forbidden("Only the assistant can remove another manager.")
  }

  if access.part_of(db, queue_id, manager_id) is not :manager { return }
  db.managers.remove((queue_id, manager_id))

  var lineup = viewer.lineup(db)
  lineup.withdraw_all(manager_id)
  name = account.name_of(db, manager_id)
  record(edit db, edit tx, viewer, if manager_id == viewer.id { "left" } else { "removed {name}" })
  save(edit db, edit tx, viewer, lineup)
}
