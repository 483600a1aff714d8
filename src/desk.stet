// What the assistant does with the task at the top of the list.
import server/backend { Tx }
import ./access
import ./saving { save }
import ./state { State }
import ./work { Hours }

export mutation start(edit db: State, edit tx: Tx, queue_id: Text, task_id: Text) {
  viewer = access.viewer(db, tx.user_id, queue_id, :do_work)
  var lineup = viewer.lineup(db)
  lineup.start(task_id, tx.now)
  save(edit db, viewer, lineup, tx.now)
}

export mutation set_hours_left(
  edit db: State,
  edit tx: Tx,
  queue_id: Text,
  task_id: Text,
  hours: Hours,
) {
  viewer = access.viewer(db, tx.user_id, queue_id, :do_work)
  var lineup = viewer.lineup(db)
  lineup.set_hours_left(task_id, hours, tx.now)
  save(edit db, viewer, lineup, tx.now)
}

export mutation finish(edit db: State, edit tx: Tx, queue_id: Text, task_id: Text) {
  viewer = access.viewer(db, tx.user_id, queue_id, :do_work)
  var lineup = viewer.lineup(db)
  _ = lineup.finish(task_id)
  save(edit db, viewer, lineup, tx.now)
}
