// Telling the managers whom an edit, a drag or a swap puts back.
import time { Date }
import server/backend { Tx }
import ./access { Viewer }
import ./forecast { Forecast }
import ./history
import ./lineup { Lineup }
import ./schedule { Schedule }
import ./state { PutBack, State }
import ./swap_mail

// A task that has kept its place, and finishes on a later day.
pub data Delay { owner_id: Text, number: Int, from: Date, to: Date, has_become_late: Bool }

// All that one change has done to one manager.
pub data Setback { tasks: Int, newly_late: Int, highest: Delay }

// Adds the line for an edit, a drag or a swap, and mails those whom it puts back. This compares
// with the saved list, so it has to come before `after` is saved.
pub fn record(edit db: State, edit tx: Tx, viewer: Viewer, text: Str, after: Lineup) {
  (before, schedule) = (viewer.lineup(db), viewer.schedule(db))
  parties = parties_to(before, after)
  setbacks = by_manager(delays_in(before, after, parties, schedule, tx.now))
  put_back = setbacks.map(it => PutBack { manager_id: it.highest.owner_id, tasks: it.tasks })
  history.record(edit db, edit tx, viewer, text, put_back)

  today = forecast.local_time(schedule, tx.now).date
  for setback in setbacks {
    swap_mail.tell_put_back(db, edit tx, viewer.queue_id, parties, setback, today)
  }
}

// Whose tasks were edited or moved. For a swap that's its proposer and then its holder.
fn parties_to(before: Lineup, after: Lineup) -> List<Text> {
  var parties = List<Text>()
  for place, listed in after.tasks {
    if listed != before.tasks[place] and not parties.has(listed.owner_id) {
      parties.push(listed.owner_id)
    }
  }

  parties
}

// These come in the list's order, and leave out the parties' tasks.
fn delays_in(
  before: Lineup,
  after: Lineup,
  parties: [Text],
  schedule: Schedule,
  now: Moment,
) -> List<Delay> {
  old_days = Forecast(schedule, before, now).finishing_days(before)
  new_days = Forecast(schedule, after, now).finishing_days(after)
  var delays = List<Delay>()
  for place, listed in before.tasks {
    (from, to) = (old_days[place], new_days[place])
    if to <= from or parties.has(listed.owner_id) { continue }
    has_become_late = listed.details.needed_by is some(needed_by) and from <= needed_by < to
    delays.push(Delay { owner_id: listed.owner_id, number: place + 1, from, to, has_become_late })
  }

  delays
}

fn by_manager(delays: [Delay]) -> List<Setback> {
  var setbacks = List<Setback>()
  for delay in delays {
    if setbacks.any(it => it.highest.owner_id == delay.owner_id) { continue }
    setbacks.push(Setback {
      tasks: delays.count(it => it.owner_id == delay.owner_id),
      newly_late: delays.count(it => it.owner_id == delay.owner_id and it.has_become_late),
      highest: delay,
    })
  }

  setbacks
}
