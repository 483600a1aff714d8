// The assistant's working week and days off, which every finishing day rests on.
import calls { Edit }
import time { Date }
import tzdata
import server/backend { Now, Tx, User }
import ./access { Viewer }
import ./allowance
import ./forecast
import ./history { record }
import ./saving { save }
import ./schedule { Schedule, TimeOff, Week }
import ./state { Queue, State }
import ./work { Title }

// These keep a forecast quick to work out.
const max_time_off = 100
const max_days_away = 366

pub data WorkingHours {
  week: Week,
  time_off: List<TimeOff>,
  today: Date,
  worked_on: Title?,
  may_change: Bool,
}

export query show(user: User, db: State, now: Now, queue_id: Text) -> WorkingHours {
  claim if succeeds { access.is_member(db, queue_id, user.id) }

  viewer = access.viewer(db, user.id, queue_id, :see)
  schedule = viewer.schedule(db)
  today = forecast.local_time(schedule, now).date
  WorkingHours {
    week: schedule.week,
    time_off: schedule.time_off.filter(off => off.last >= today),
    today,
    worked_on: viewer.lineup(db).worked_on()?.details.title,
    may_change: viewer.may(:run_queue),
  }
}

export query zones(_user: User) -> List<Text> { tzdata.names() }

export mutation set_week(edit db: State, edit tx: Tx, queue_id: Text, change: Edit<Week>) -> Week {
  viewer = access.viewer(db, tx.user_id, queue_id, :run_queue)
  schedule = viewer.schedule(db)
  week = change.over(schedule.week)
  if tzdata.load(week.zone) is none {
    fail calls.invalid("Choose a time zone from the list, such as Europe/Berlin.", field: "zone")
  }

  save_schedule(edit db, edit tx, viewer, Schedule { ..schedule, week }, "changed their hours")
  week
}

export mutation add_time_off(edit db: State, edit tx: Tx, queue_id: Text, off: TimeOff) {
  viewer = access.viewer(db, tx.user_id, queue_id, :run_queue)
  schedule = with_time_off(viewer.schedule(db), off, tx.now)
  save_schedule(edit db, edit tx, viewer, schedule, "added days off")
}

// No rule rests on what its claim says, now that days off give no time back. But having one spares
// the proof of the rules from looking inside, and without it that runs out of search for Activity.
fn with_time_off(take schedule: Schedule, off: TimeOff, now: Moment) -> Schedule {
  claim if succeeds {
    result.week == old schedule.week and result.time_off.has(off)
  }

  today = forecast.local_time(schedule, now).date
  if off.last < today {
    fail calls.invalid("That day has already passed.", field: "last")
  }

  if time.days_between(off.first, off.last) >= max_days_away {
    fail calls.invalid("Add at most a year at a time.", field: "last")
  }

  schedule.time_off.retain(it => it != off and it.last >= today)
  if schedule.time_off.size >= max_time_off {
    fail calls.invalid("There's only room for {max_time_off} stretches of days off.")
  }

  schedule.time_off.push(off)
  schedule.time_off.sort_by(it => it.first)
  schedule
}

export mutation remove_time_off(edit db: State, edit tx: Tx, queue_id: Text, off: TimeOff) {
  viewer = access.viewer(db, tx.user_id, queue_id, :run_queue)
  var schedule = viewer.schedule(db)
  schedule.time_off.retain(it => it != off)
  save_schedule(edit db, edit tx, viewer, schedule, "removed days off")
}

fn save_schedule(edit db: State, edit tx: Tx, viewer: Viewer, schedule: Schedule, activity: Str) {
  proved require viewer.may(:do_work)

  allowance.spend(edit db, tx)
  queue = access.queue(db, viewer.queue_id)
  if schedule == queue.schedule { return }

  var lineup = viewer.lineup(db)
  if lineup.progress is some(progress) {
    lineup.progress = forecast.settled(queue.schedule, progress, tx.now)
    save(edit db, edit tx, viewer, lineup)
  }

  // Everywhere else `record` comes before `save`. The same rows are saved either way, but in that
  // order the proof of the rules for `add_time_off` has run out of search.
  record(edit db, edit tx, viewer, activity)
  db.queues.put(viewer.queue_id, Queue { ..queue, schedule })
}
