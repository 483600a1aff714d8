// Making a queue, and finding your own.
import tzdata
import server/backend { Tx, User }
import ./access { Part }
import ./account
import ./allowance
import ./state { Queue, QueueName, State }
import ./team
import ./schedule { nine_to_five }

// A queue, with the user's part in it and what's waiting for them there.
pub data QueueCard {
  key id: Text,
  name: Text,
  assistant: Text,
  part: Part,
  people_waiting: Int = 0,
  swaps_to_answer: Int = 0,
}

fn card_of(db: State, user_id: Str, id: Str) -> QueueCard {
  (queue, part) = (access.queue(db, id), access.part_of(db, id, user_id))
  card = QueueCard {
    id,
    name: queue.name,
    assistant: account.name_of(db, queue.assistant_id),
    part,
  }

  if part is :waiting | :stranger { return card }

  viewer = access.viewer(db, user_id, id, :see)
  QueueCard {
    ..card,
    people_waiting: team.team_of(db, viewer).waiting.size,
    swaps_to_answer: viewer.lineup(db).proposals.count(it => it.falling.owner_id == user_id),
  }
}

export query mine(user: User, db: State) -> List<QueueCard> {
  access.queues_of(db, user.id).map(id => card_of(db, user.id, id))
}

export query one(user: User, db: State, queue_id: Text) -> QueueCard {
  // An outsider is told two names, and whether they've asked to join.
  claim if succeeds and not access.is_member(db, queue_id, user.id) {
    queue = access.queue(db, queue_id)
    result == QueueCard {
      id: queue_id,
      name: queue.name,
      assistant: account.name_of(db, queue.assistant_id),
      part: if db.managers.has((queue_id, user.id)) { :waiting } else { :stranger },
    }
  }

  card_of(db, user.id, queue_id)
}

// Whoever makes a queue is its assistant. `zone` is their browser's guess, which they can correct.
export mutation create(edit db: State, edit tx: Tx, zone: Text, name: QueueName) -> Text {
  allowance.spend(edit db, tx)
  hours = nine_to_five(if tzdata.load(zone) is none { "UTC" } else { zone })
  id = tx.new_id()
  db.queues.insert(id, Queue { name, assistant_id: tx.user_id, schedule: hours })
  id
}
