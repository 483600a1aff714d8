// What any change has to leave on record. rules.stet asks these about each queue that changes.
// Like fairness.stet, they're kept apart from the code that made the change.
//
// They do get finishing days from `forecast.days_for_tasks`, as setbacks.stet does. That's safe
// because it's proved to give the days that finishing.stet defines. Who was put back is worked out
// afresh here.
import time { Date }
import server/private_rows { Reader }
import ./forecast { days_for_tasks }
import ./lineup { Lineup, places_of }
import ./schedule { Schedule }
import ./state { PutBack, State }
import ./trading { ClosedSwap, Proposal }
import ./work { Task }
import ./fairness

pub fn changes_work(before: Lineup, after: Lineup) -> Bool {
  after.tasks != before.tasks or after.progress != before.progress
}

// The task that this change finished, if it finished one.
pub fn just_finished(before: Lineup, after: Lineup) -> Task? {
  is_plain_finish = after.progress is none and fairness.a_task_has_left(before, after)
  if not is_plain_finish and not fairness.finishes_and_starts(before, after) { return none }
  fairness.task_worked_on(before)
}

// An edit, a drag, a swap or a release.
pub fn may_put_back(before: Lineup, after: Lineup) -> Bool {
  after.tasks.size == before.tasks.size
    and after.tasks != before.tasks
    and not adds_hold(before.tasks, after.tasks)
}

pub fn adds_hold(before: [Task], after: [Task]) -> Bool {
  fairness.puts_on_hold(before, after, _ => true)
}

// The line for such a change names each bystander who has tasks that now finish later,
// once, with how many. It names nobody else. `tasks` is the list after the change.
pub fn names_those_put_back(
  named: [PutBack],
  before: Lineup,
  tasks: [Task],
  schedule: Schedule,
  now: Moment,
) -> Bool {
  old_days = days_for_tasks(before.tasks, before.progress, schedule, now)
  new_days = days_for_tasks(tasks, before.progress, schedule, now)
  is_full_account(named, before.tasks, tasks, old_days, new_days)
}

pub fn is_full_account(
  named: [PutBack],
  before: [Task],
  after: [Task],
  old_days: [Date?],
  new_days: [Date?],
) -> Bool {
  require after.size == before.size
    and old_days.size == before.size
    and new_days.size == before.size
  claim never panics

  is_true = named.all(it => {
    it.tasks > 0 and it.tasks == tasks_put_back(it.manager_id, before, after, old_days, new_days)
  })

  is_true and before.all(listed => {
    named.count(it => it.manager_id == listed.owner_id) == 1
      or tasks_put_back(listed.owner_id, before, after, old_days, new_days) == 0
  })
}

// How many of this manager's tasks finish later. That's none if any of them was edited, moved or
// released, since they were then a party to the change.
pub fn tasks_put_back(
  manager_id: Str,
  before: [Task],
  after: [Task],
  old_days: [Date?],
  new_days: [Date?],
) -> Int {
  require after.size == before.size
    and old_days.size == before.size
    and new_days.size == before.size
  claim never panics

  places = places_of(before)
  if places.any(at => before[at].owner_id == manager_id and after[at] != before[at]) { return 0 }
  places.count(at => {
    before[at].owner_id == manager_id
      and old_days[at] is some(was)
      and new_days[at] is some(now)
      and now > was
  })
}

// Each swap that was open still is, or has just got a record.
pub fn accounts_for_swaps(before: State, after: State, reader: Reader) -> Bool {
  still_open = after.lineup(reader).proposals
  before.lineup(reader).proposals.all(swap => {
    still_open.has(swap) or new_record(before, after, reader, swap.id)?.proposal == swap
  })
}

// Whether this change closed the swap in the way that its new record says.
pub fn is_true_record(
  before: State,
  after: State,
  reader: Reader,
  swap_id: Str,
  user_id: Str,
  now: Moment,
) -> Bool {
  ClosedSwap { proposal, outcome, closed_at } =
    new_record(before, after, reader, swap_id) else return false
  proposal.id == swap_id and closed_at == now and has_lineup(before, reader, was => {
    has_lineup(after, reader, saved => fairness.may_close(was, saved, user_id, proposal, outcome))
  })
}

pub fn has_new_acceptance(before: State, after: State, reader: Reader) -> Bool {
  before.lineup(reader).proposals
    .any(it => new_record(before, after, reader, it.id)?.outcome == :accepted)
}

// No task is added, edited, dragged or put on hold, no swap is proposed, and the task being worked
// on gets no new estimate.
pub fn asks_nothing_new(before: State, after: State, reader: Reader) -> Bool {
  (was, now) = (before.lineup(reader), after.lineup(reader))
  (fairness.fills_no_place(was, now) or has_new_acceptance(before, after, reader))
    and not adds_hold(was.tasks, now.tasks)
    and now.proposals.all(it => was.proposals.has(it))
    and (was.progress is none
      or now.progress is none
      or fairness.finishes_and_starts(was, now)
      or fairness.has_same_time(was.progress, now.progress))
}

pub fn lists_no_closed_swap(db: State, reader: Reader) -> Bool {
  not db.lineup(reader).proposals.any(it => db.closed_swaps.has((reader.owner, it.id)))
}

pub fn is_listed(db: State, reader: Reader, swap_id: Str) -> Bool {
  has_lineup(db, reader, lineup => lineup.proposals.any(it => it.id == swap_id))
}

// This doesn't copy the list, since it's asked once for each swap that a change closes.
fn has_lineup(db: State, reader: Reader, such_that: fn(Lineup) -> Bool) -> Bool {
  db.lineups.read(reader.owner, row => row.read(reader) is some(lineup) and such_that(lineup))
    else false
}

// The record that this change added for a swap. One that already had a record can't get another.
fn new_record(before: State, after: State, reader: Reader, swap_id: Str) -> ClosedSwap? {
  if before.closed_swaps.has((reader.owner, swap_id)) { return none }
  stored = try after.closed_swaps.get((reader.owner, swap_id))
  stored.read(reader)
}
