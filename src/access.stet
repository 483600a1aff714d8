// Who may see and do what. Queries and mutations begin by asking for a Viewer, and don't test the
// user themselves.
import calls
import server/private_rows { Private, Reader }
import ./lineup { Lineup }
import ./state { Queue, State }
import ./schedule { Schedule }

pub type Part = assistant | manager | waiting | stranger

pub type Action = see | hold_places | do_work | run_queue

// Returns why someone may not do this, or none if they may. The first row that matches wins.
table refusal(part: Part, action: Action) -> Str? {
  :assistant | :hold_places => "Only a manager can add, change or move tasks."
  :assistant | _            => none
  :manager   | :do_work     => "Only the assistant can start, hold and finish tasks."
  :manager   | :run_queue   => "Only the assistant can change that."
  :manager   | _            => none
  _          | _            => "You haven't been let into this queue yet."
}

pub fn part_of(db: State, queue_id: Str, user_id: Str) -> Part {
  // The rules in rules.stet call this too, so only these claims would notice a mistake in it.
  claim (result is :assistant) == (db.queues.get(queue_id)?.assistant_id == user_id)
  claim if result is :manager { db.managers.get((queue_id, user_id))?.is_let_in == true }

  if db.queues.get(queue_id)?.assistant_id == user_id { return :assistant }
  manager = db.managers.get((queue_id, user_id)) else return :stranger
  if manager.is_let_in { :manager } else { :waiting }
}

// Each query about a queue claims that it only answers such a caller.
pub spec fn is_member(db: State, queue_id: Text, user_id: Text) -> Bool {
  db.queues.row(queue_id)?.assistant_id == user_id
    or db.managers.row((queue_id, user_id))?.is_let_in == true
}

// Someone who belongs to a queue. Only this module can make one.
pub check Viewer { pub readonly id: Text, pub readonly queue_id: Text, part: Part, reader: Reader }
  where reader.owner == queue_id

// Fails unless the user may do `action` in this queue.
pub fn viewer(db: State, user_id: Str, queue_id: Str, action: Action) -> Viewer {
  claim if succeeds {
    part_of(db, result.reader.owner, user_id) is :assistant | :manager
  }

  part = part_of(db, queue_id, user_id)
  if part is :stranger {
    fail calls.CallError {
      ..calls.not_found("You aren't in a queue at this address."),
      code: "not_in_queue",
    }
  }

  if refusal(part, action) is some(reason) { fail calls.forbidden(reason) }
  Viewer { id: user_id, queue_id, part, reader: private_rows.read_as(queue_id) }
}

pub fn Viewer.may(self, action: Action) -> Bool { refusal(@part, action) is none }

pub fn Viewer.may_remove(self, manager_id: Str) -> Bool { @may(:run_queue) or manager_id == @id }

// Once a task's manager has gone, nobody could withdraw it from a hold.
pub fn Viewer.may_hold(self, db: State, owner_id: Str) -> Bool {
  @may(:do_work) and part_of(db, @queue_id, owner_id) is :manager
}

pub fn Viewer.may_release(self, owner_id: Str) -> Bool { @may(:do_work) or owner_id == @id }

pub fn Viewer.open<T: Copy + Owned>(self, stored: Private<T>) -> T {
  stored.read(@reader) else fail calls.not_found()
}

pub fn Viewer.lineup(self, db: State) -> Lineup {
  state.lineup_in(db.lineups.get(@queue_id), @reader)
}

pub fn Viewer.schedule(self, db: State) -> Schedule { queue(db, @queue_id).schedule }

// Anyone who has a queue's id may learn its name and its assistant's, so that they can ask to join.
pub fn queue(db: State, queue_id: Str) -> Queue {
  db.queues.get(queue_id) else fail calls.not_found("There's no queue at this address.")
}

// The ids of the queues that someone has a part in, or has asked to join.
pub fn queues_of(db: State, user_id: Str) -> List<Text> {
  managed = db.managers.all_with_key(it => it.user, user_id).keys().map(key => copy key.0)
  db.queues.all_with_key(it => it.assistant, user_id).keys() + managed
}
