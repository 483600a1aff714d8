// What any change has to leave on record. `State.rules` asks these about each queue that changes.
// Like fairness.stet, they don't share the code that made the change.
import time { Date }
import server/private_rows { Reader }
import ./forecast { Forecast }
import ./lineup { Lineup }
import ./schedule { Schedule }
import ./state { PutBack, State }
import ./trading { ClosedSwap, Proposal }
import ./work { Task }
import ./fairness

pub fn changes_work(before: Lineup, after: Lineup) -> Bool {
  after.tasks != before.tasks or after.progress != before.progress
}

// The task that this change finished, if it finished one.
pub fn just_finished(before: Lineup, after: Lineup) -> Task? {
  if before.progress is not none and after.progress is none { before.tasks.first() } else { none }
}

// The line for an edit, a drag or a swap names each bystander who has tasks that now finish later,
// once, with how many. It names nobody else, and nor does the line for any other change.
pub fn names_those_put_back(
  named: [PutBack],
  before: Lineup,
  after: Lineup,
  schedule: Schedule,
  now: Moment,
) -> Bool {
  if after.tasks.size != before.tasks.size or after.tasks == before.tasks {
    return named.is_empty()
  }

  (old_days, new_days) = (days_of(before, schedule, now), days_of(after, schedule, now))
  owners = List.filled_by(before.tasks.size, place => Size(place))
    .filter(place => new_days[place] > old_days[place])
    .map(place => copy before.tasks[place].owner_id)
    .filter(id => is_bystander(before, after, id))
  owners.all(id => named.count(it => it.manager_id == id) == 1)
    and named.all(it => it.tasks > 0 and it.tasks == owners.count(id => id == it.manager_id))
}

// None of this manager's tasks was edited or moved.
fn is_bystander(before: Lineup, after: Lineup, manager_id: Str) -> Bool {
  for place, was in before.tasks {
    if was.owner_id == manager_id and after.tasks.get(place) != was { return false }
  }

  true
}

fn days_of(lineup: Lineup, schedule: Schedule, now: Moment) -> List<Date> {
  Forecast(schedule, lineup, now).finishing_days(lineup)
}

// Each swap that was open still is, or has just got a record.
pub fn accounts_for_swaps(before: State, after: State, reader: Reader) -> Bool {
  still_open = after.lineup(reader).proposals
  before.lineup(reader).proposals.all(swap => {
    still_open.has(swap) or new_record(before, after, reader, swap.id)?.proposal == swap
  })
}

// Whether this change closed the swap in the way that its new record says.
pub fn is_true_record(
  before: State,
  after: State,
  reader: Reader,
  swap_id: Str,
  user_id: Str,
  now: Moment,
) -> Bool {
  ClosedSwap { proposal, outcome, closed_at } =
    new_record(before, after, reader, swap_id) else return false
  proposal.id == swap_id and closed_at == now and has_lineup(before, reader, was => {
    has_lineup(after, reader, saved => fairness.may_close(was, saved, user_id, proposal, outcome))
  })
}

pub fn has_new_acceptance(before: State, after: State, reader: Reader) -> Bool {
  before.lineup(reader).proposals
    .any(it => new_record(before, after, reader, it.id)?.outcome == :accepted)
}

// No task is added, edited or dragged, no swap is proposed, and the started task gets no new estimate.
pub fn asks_nothing_new(before: State, after: State, reader: Reader) -> Bool {
  (was, now) = (before.lineup(reader), after.lineup(reader))
  (fairness.fills_no_place(was, now) or has_new_acceptance(before, after, reader))
    and now.proposals.all(it => was.proposals.has(it))
    and (was.progress is none or now.progress is none or now.progress == was.progress)
}

pub fn lists_no_closed_swap(db: State, reader: Reader) -> Bool {
  not db.lineup(reader).proposals.any(it => db.closed_swaps.has((reader.owner, it.id)))
}

pub fn is_listed(db: State, reader: Reader, swap_id: Str) -> Bool {
  has_lineup(db, reader, lineup => lineup.proposals.any(it => it.id == swap_id))
}

// This doesn't copy the list, since it's asked once for each swap that a change closes.
fn has_lineup(db: State, reader: Reader, such_that: fn(Lineup) -> Bool) -> Bool {
  db.lineups.read(reader.owner, row => row.read(reader) is some(lineup) and such_that(lineup))
    else false
}

// The record that this change added for a swap. One that already had a record can't get another.
fn new_record(before: State, after: State, reader: Reader, swap_id: Str) -> ClosedSwap? {
  if before.closed_swaps.has((reader.owner, swap_id)) { return none }
  stored = try after.closed_swaps.get((reader.owner, swap_id))
  stored.read(reader)
}
