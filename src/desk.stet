// What the assistant does with the current task, and how a task comes off hold.
import calls { Seen }
import server/backend { Tx }
import server/private_rows { Private }
import ./access { Viewer }
import ./allowance
import ./lineup { is_finish_and_start }
import ./saving { save }
import ./setbacks
import ./state { Finished, State }
import ./queue_mail
import ./work { Details, Hold, Hours, Reason, Task, hours_text }
import ./history { record }

export mutation start(
  edit db: State,
  edit tx: Tx,
  queue_id: Text,
  task_id: Text,
  seen: Seen<Details>,
) {
  viewer = access.viewer(db, tx.user_id, queue_id, :do_work)
  var lineup = viewer.lineup(db)
  started = lineup.start(task_id, tx.now)
  seen.check_unchanged(started.details)
  record_start(edit db, edit tx, viewer, started)
  save(edit db, edit tx, viewer, lineup)
}

export mutation hold(edit db: State, edit tx: Tx, queue_id: Text, task_id: Text, reason: Reason) {
  viewer = access.viewer(db, tx.user_id, queue_id, :do_work)
  allowance.spend(edit db, tx)
  var lineup = viewer.lineup(db)
  place = lineup.hold(task_id, Hold { id: tx.new_id(), reason, since: tx.now }, viewer.schedule(db))
  held = copy lineup.tasks[place]
  if not viewer.may_hold(db, held.owner_id) {
    fail calls.invalid("That task's manager has left, so it can't be put on hold.")
  }

  queue_mail.tell_put_on_hold(db, edit tx, queue_id, held.owner_id, place)
  record(edit db, edit tx, viewer, "put “{held.details.title}” on hold: {reason}")
  save(edit db, edit tx, viewer, lineup)
}

export mutation release(edit db: State, edit tx: Tx, queue_id: Text, task_id: Text, hold_id: Text) {
  viewer = access.viewer(db, tx.user_id, queue_id, :see)
  var lineup = viewer.lineup(db)
  place = lineup.place_of(task_id)
  if not viewer.may_release(lineup.tasks[place].owner_id) {
    fail calls.forbidden("Only the assistant or the task's manager can release it.")
  }

  lineup.release(place, hold_id)
  put_back = setbacks.announce(db, edit tx, viewer, lineup)
  record(edit db, edit tx, viewer, "released “{lineup.tasks[place].details.title}”", put_back)
  save(edit db, edit tx, viewer, lineup)
}

export mutation set_hours_left(
  edit db: State,
  edit tx: Tx,
  queue_id: Text,
  task_id: Text,
  hours: Hours,
) {
  viewer = access.viewer(db, tx.user_id, queue_id, :do_work)
  allowance.spend(edit db, tx)
  var lineup = viewer.lineup(db)
  lineup.set_hours_left(task_id, hours, tx.now)
  title = lineup.tasks[lineup.progress_of(task_id).place].details.title
  record(edit db, edit tx, viewer, "said that “{title}” needs {hours_text(hours)} more")
  save(edit db, edit tx, viewer, lineup)
}

export mutation finish(edit db: State, edit tx: Tx, queue_id: Text, task_id: Text) {
  viewer = access.viewer(db, tx.user_id, queue_id, :do_work)
  var lineup = viewer.lineup(db)
  record_finish(edit db, edit tx, viewer, lineup.finish(task_id))
  save(edit db, edit tx, viewer, lineup)
}

// `seen` is the next task, as the assistant saw it.
export mutation finish_and_start(
  edit db: State,
  edit tx: Tx,
  queue_id: Text,
  task_id: Text,
  next_id: Text,
  seen: Seen<Details>,
) {
  // Both things are saved, and the task that's started is the one that they saw.
  spec reader = private_rows.read_as(queue_id)
  claim if succeeds {
    is_finish_and_start((old db).lineup(reader), db.lineup(reader), task_id, next_id, old tx.now)
      and db.lineup(reader).worked_on()?.details == seen.value
  }

  viewer = access.viewer(db, tx.user_id, queue_id, :do_work)
  var lineup = viewer.lineup(db)
  (done, started) = lineup.finish_and_start(task_id, next_id, tx.now)
  seen.check_unchanged(started.details, message: next_was_edited)
  record_finish(edit db, edit tx, viewer, done)
  record_start(edit db, edit tx, viewer, started)
  save(edit db, edit tx, viewer, lineup)
}

const next_was_edited =
  "The task that you chose to start has been edited, so nothing was finished. Have another look."

fn record_start(edit db: State, edit tx: Tx, viewer: Viewer, started: Task) {
  record(edit db, edit tx, viewer, "started “{started.details.title}”")
}

fn record_finish(edit db: State, edit tx: Tx, viewer: Viewer, done: Task) {
  row = Finished { task: done, at: tx.now }
  db.finished.insert((viewer.queue_id, tx.new_id()), Private(viewer.queue_id, row))
  record(edit db, edit tx, viewer, "finished “{done.details.title}”")
}
