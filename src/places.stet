// What a manager does with their own tasks and places.
import calls { Edit, Seen }
import server/backend { Tx }
import ./access { Viewer }
import ./allowance
import ./forecast
import ./lineup { order_has_changed }
import ./saving { save }
import ./setbacks
import ./state { State }
import ./work { Details, Task, hours_text }
import ./history { record }

export mutation add(edit db: State, edit tx: Tx, queue_id: Text, details: Details) -> Text {
  viewer = access.viewer(db, tx.user_id, queue_id, :hold_places)
  allowance.spend(edit db, tx)
  var lineup = viewer.lineup(db)
  check_needed_by(db, viewer, details, tx.now)
  id = tx.new_id()
  lineup.add(Task { id, owner_id: viewer.id, details })
  record(edit db, edit tx, viewer, "added “{details.title}”, of {hours_text(details.hours)}")
  save(edit db, edit tx, viewer, lineup)
  id
}

export mutation revise(
  edit db: State,
  edit tx: Tx,
  queue_id: Text,
  task_id: Text,
  change: Edit<Details>,
) -> Details {
  viewer = access.viewer(db, tx.user_id, queue_id, :hold_places)
  allowance.spend(edit db, tx)
  var lineup = viewer.lineup(db)
  was = copy lineup.tasks[lineup.editable_place(viewer.id, task_id)].details
  details = change.over(was)
  if details.needed_by != was.needed_by { check_needed_by(db, viewer, details, tx.now) }
  lineup.revise(viewer.id, task_id, details)
  if details != was {
    put_back = setbacks.announce(db, edit tx, viewer, lineup)
    record(edit db, edit tx, viewer, describe_edit(was, details), put_back)
  }

  save(edit db, edit tx, viewer, lineup)
  details
}

// `number` is the place that the manager agreed to give up.
export mutation withdraw(
  edit db: State,
  edit tx: Tx,
  queue_id: Text,
  task_id: Text,
  number: Int,
  seen: Seen<Details>,
) {
  viewer = access.viewer(db, tx.user_id, queue_id, :hold_places)
  var lineup = viewer.lineup(db)
  if lineup.own_place(viewer.id, task_id) + 1 != number {
    fail calls.invalid("That task has changed place since you saw it. Have a look, and try again.")
  }

  withdrawn = lineup.withdraw(viewer.id, task_id)
  seen.check_unchanged(withdrawn.details)
  record(edit db, edit tx, viewer, "withdrew “{withdrawn.details.title}”")
  save(edit db, edit tx, viewer, lineup)
}

// `order` has the id of each of the manager's waiting tasks, and `seen` is how they stood before.
export mutation rearrange(
  edit db: State,
  edit tx: Tx,
  queue_id: Text,
  seen: Seen<List<Text>>,
  order: List<Text>,
) {
  viewer = access.viewer(db, tx.user_id, queue_id, :hold_places)
  allowance.spend(edit db, tx)
  var lineup = viewer.lineup(db)
  was = lineup.own_order(viewer.id)
  lineup.rearrange(viewer.id, order)
  seen.check_unchanged(was, message: order_has_changed)
  put_back = setbacks.announce(db, edit tx, viewer, lineup)
  record(edit db, edit tx, viewer, "rearranged their own places", put_back)
  save(edit db, edit tx, viewer, lineup)
}

fn check_needed_by(db: State, viewer: Viewer, details: Details, now: Moment) {
  if details.needed_by is some(day) and day < forecast.local_time(viewer.schedule(db), now).date {
    fail calls.invalid("That day has already passed.", field: "needed_by")
  }
}

fn describe_edit(was: Details, now: Details) -> Text {
  renamed = if now.title == was.title { "" } else { " (which was “{was.title}”)" }
  if now.hours == was.hours { return "edited “{now.title}”{renamed}" }
  "changed “{now.title}”{renamed} from {hours_text(was.hours)} to {hours_text(now.hours)}"
}
