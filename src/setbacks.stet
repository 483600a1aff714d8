// Telling the managers whom an edit, a drag, a swap or a release puts back.
import time { Date }
import server/backend { Tx }
import ./access { Viewer }
import ./finishing { finishes_on }
import ./forecast { days_for_tasks, is_later }
import ./lineup { Lineup, places_of }
import ./records
import ./schedule { Schedule }
import ./state { PutBack, State }
import ./queue_mail
import ./work { Task }

// What one change has done to one manager. The highest of their tasks that finish later is at
// `place`, and has gone from one day to the other.
pub data Setback {
  manager_id: Text,
  tasks: Int,
  newly_late: Int,
  place: Size,
  from: Date,
  to: Date,
}

// Mails those whom such a change puts back, and returns them for its line under
// Activity. This compares with the saved list, so it has to come before `after` is saved.
pub fn announce(db: State, edit tx: Tx, viewer: Viewer, after: Lineup) -> List<PutBack> {
  spec was = viewer.lineup(db)
  proved require after.tasks.size == was.tasks.size and after.progress == was.progress
  proved require not records.adds_hold(was.tasks, after.tasks)
  claim before queue_mail.tell_put_back(_, _, _, _, setback, _) {
    has_happened(setback, was, after, access.queue(db, viewer.queue_id).schedule, old tx.now)
  }

  claim tx.now == old tx.now and tx.user_id == old tx.user_id
  claim if succeeds { records.may_put_back(was, after) or result.is_empty() }
  claim if succeeds {
    db.queues.row(viewer.queue_id) is some(queue)
      and records.names_those_put_back(result, was, after.tasks, queue.schedule, old tx.now)
  }

  (before, schedule) = (viewer.lineup(db), viewer.schedule(db))
  setbacks = find(before, after, schedule, tx.now)
  (parties, today) = (parties_to(before, after), forecast.local_time(schedule, tx.now).date)
  for setback in setbacks {
    queue_mail.tell_put_back(db, edit tx, viewer.queue_id, parties, setback, today)
  }

  setbacks.map(put_back)
}

fn put_back(setback: Setback) -> PutBack {
  PutBack { manager_id: setback.manager_id, tasks: setback.tasks }
}

fn find(before: Lineup, after: Lineup, schedule: Schedule, now: Moment) -> List<Setback> {
  proved require after.tasks.size == before.tasks.size and after.progress == before.progress
  proved require not records.adds_hold(before.tasks, after.tasks)
  claim every setback in result { has_happened(setback, before, after, schedule, now) }
  claim records.may_put_back(before, after) or result.is_empty()
  claim records.names_those_put_back(result.map(put_back), before, after.tasks, schedule, now)

  old_days = days_for_tasks(before.tasks, before.progress, schedule, now)
  new_days = days_for_tasks(after.tasks, before.progress, schedule, now)
  parties = parties_to(before, after)
  var setbacks = List<Setback>()
  for done, listed in before.tasks {
    // Each setback so far is true,
    invariant every it in setbacks { has_happened(it, before, after, schedule, now) }
    invariant every it in setbacks {
      it.tasks > 0
        and it.tasks
          == records.tasks_put_back(it.manager_id, before.tasks, after.tasks, old_days, new_days)
    }

    // and each manager so far has one just if they were put back.
    invariant every id: Text { setbacks.count(it => it.manager_id == id) <= 1 }
    invariant every seen in before.tasks[..done] {
      setbacks.any(it => it.manager_id == seen.owner_id)
        or records.tasks_put_back(seen.owner_id, before.tasks, after.tasks, old_days, new_days) == 0
    }

    id = listed.owner_id
    if parties.has(id) or setbacks.any(it => it.manager_id == id) { continue }
    if setback_of(id, before.tasks, old_days, new_days) is some(setback) { setbacks.push(setback) }
  }

  spec named = setbacks.map(put_back)
  prove every id: Text {
    named.count(it => it.manager_id == id) == setbacks.count(it => it.manager_id == id)
  }

  prove every seen in before.tasks {
    named.count(it => it.manager_id == seen.owner_id) == 1
      or records.tasks_put_back(seen.owner_id, before.tasks, after.tasks, old_days, new_days) == 0
  }

  prove records.is_full_account(named, before.tasks, after.tasks, old_days, new_days)
  setbacks
}

// Whose tasks were edited, moved or released. For a swap that's its proposer and then its holder.
fn parties_to(before: Lineup, after: Lineup) -> List<Text> {
  claim every id: Text {
    result.has(id)
      == any place, was in before.tasks { was.owner_id == id and after.tasks.get(place) != was }
  }

  var parties = List<Text>()
  for place, was in reverse before.tasks {
    if after.tasks[place] != was and not parties.has(was.owner_id) { parties.push(was.owner_id) }
  }

  parties
}

fn setback_of(manager_id: Str, listed: [Task], old_days: [Date?], new_days: [Date?]) -> Setback? {
  proved require old_days.size == listed.size and new_days.size == listed.size
  claim every after: List<Task> {
    is_bystander = every place, was in listed {
      was.owner_id != manager_id or after.get(place) == was
    }

    if is_bystander and after.size == listed.size {
      (result?.tasks else 0)
        == records.tasks_put_back(manager_id, listed, after, old_days, new_days)
    }
  }

  later = places_of(listed).filter(
    place => listed[place].owner_id == manager_id and is_later(new_days[place], old_days[place])
  )
  highest = try later.first()
  (some(from), some(to)) = (old_days[highest], new_days[highest]) else never
  Setback {
    manager_id,
    tasks: later.size,
    newly_late: later.count(place => {
      needed_by = listed[place].details.needed_by
      is_later(new_days[place], needed_by) and not is_later(old_days[place], needed_by)
    }),
    place: highest,
    from,
    to,
  }
}

// A task of the manager's, which the change didn't touch, had the one day and now has the later
// one.
spec fn has_happened(
  setback: Setback,
  before: Lineup,
  after: Lineup,
  schedule: Schedule,
  now: Moment,
) -> Bool {
  Setback { manager_id, place, from, to, .. } = setback
  listed = before.tasks.get(place) else return false
  listed.owner_id == manager_id
    and after.tasks.get(place) == listed
    and finishes_on(from, place, before, schedule, now)
    and finishes_on(to, place, after, schedule, now)
    and from < to
}
