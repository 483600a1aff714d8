// Making a queue, and finding your own.
import server/backend { Tx, User }
import ./access
import ./account
import ./state { Queue, QueueName, State }

pub data QueueCard { key id: Text, name: Text, assistant: Text }

export query mine(user: User, db: State) -> List<QueueCard> {
  access.queues_of(db, user.id).map(id => {
    queue = db.queues.get(id) else panic("a queue is never deleted")
    QueueCard { id, name: queue.name, assistant: account.name_of(db, queue.assistant_id) }
  })
}

// Whoever makes a queue is its assistant.
export mutation create(edit db: State, edit tx: Tx, name: QueueName) -> Text {
  id = tx.new_id()
  db.queues.insert(id, Queue { name, assistant_id: tx.user_id })
  id
}
