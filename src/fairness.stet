// What any change to a list has to respect. rules.stet asks these about each list that's saved.
// They judge only the list before and after, so they repeat what lineup.stet and trading.stet say
// and never call their rules. One slip there would otherwise get past both.
//
// They do share forecast.stet's sums with that code. That's safe because a slip there fails a
// proof: `local_time` and `minutes_left` claim to match finishing.stet, and `in_minutes` claims how
// it rounds. `places_of` has a claim too.
import ./forecast { in_minutes, local_time, minutes_left }
import ./lineup { Lineup, Progress, places_of }
import ./schedule { Schedule }
import ./trading { Outcome, Proposal, Spot }
import ./work { Task }

// Each kind of change claims this, so that the proof of the rules needn't look inside it.
pub fn is_fair(before: Lineup, after: Lineup, user_id: Str, is_assistant: Bool = false) -> Bool {
  keeps_task_worked_on(before, after, is_assistant)
    and starts_in_turn(before, after)
    and keeps_fixed_tasks(before, after)
    and holds_fairly(before, after, user_id, is_assistant)
    and keeps_others_in_place(before, after, user_id)
    and proposes_only_own(before, after, user_id)
    and closes_up_in_order(before, after)
    and (not is_assistant or fills_no_place(before, after))
}

// A task has been finished or withdrawn, and the list has closed up. Places can't be compared one
// for one then, so most checks leave such a change to `closes_up_in_order` and `loses_only`.
pub inline fn a_task_has_left(before: Lineup, after: Lineup) -> Bool {
  after.tasks.size < before.tasks.size
}

// Only the assistant starts a task, and it then stays as it is until they hold or finish it.
pub fn keeps_task_worked_on(before: Lineup, after: Lineup, is_assistant: Bool) -> Bool {
  if not is_assistant { return works_on_same_task(before, after) }
  (some(progress), some(worked_on)) = (before.progress, task_worked_on(before)) else return true
  if task_worked_on(after) == worked_on { return true }
  if not a_task_has_left(before, after) { return is_held_at(before, after, progress.place) }
  after.tasks == before.tasks.filter(it => it != worked_on)
}

// The same task is being worked on, if any is, and with the same time left. Its place may differ,
// since the list can close up.
pub fn works_on_same_task(before: Lineup, after: Lineup) -> Bool {
  has_same_time(before.progress, after.progress)
    and (task_worked_on(before) is none or task_worked_on(after) == task_worked_on(before))
}

pub fn has_same_time(before: Progress?, after: Progress?) -> Bool {
  (some(was), some(now)) = (before, after) else return before == after
  now == Progress { ..was, place: now.place }
}

pub fn task_worked_on(lineup: Lineup) -> Task? { lineup.tasks.get(try lineup.progress?.place) }

// The task being worked on has left the list, and another has been started in the same change.
pub fn finishes_and_starts(before: Lineup, after: Lineup) -> Bool {
  a_task_has_left(before, after)
    and after.progress is not none
    and task_worked_on(before) is some(worked_on)
    and task_worked_on(after) != worked_on
}

// It's being worked on, or was until a hold stopped that.
fn was_started(lineup: Lineup, place: Size) -> Bool {
  lineup.progress?.place == place or lineup.tasks.get(place)?.minutes_kept is not none
}

// A task is only started if it isn't on hold, and each one above it is.
pub fn starts_in_turn(before: Lineup, after: Lineup) -> Bool {
  progress = after.progress else return true
  if finishes_and_starts(before, after) { return is_first_not_held(after.tasks, progress.place) }
  if before.progress is not none { return true }
  after.tasks == before.tasks and is_first_not_held(before.tasks, progress.place)
}

fn is_first_not_held(tasks: [Task], place: Size) -> Bool {
  place < tasks.size and tasks[place].hold is none and tasks[..place].all(it => it.hold is not none)
}

// Unless a task has left, each that has been started or is on hold stays at its place. One that has
// been started isn't edited either.
pub fn keeps_fixed_tasks(before: Lineup, after: Lineup) -> Bool {
  if a_task_has_left(before, after) { return true }
  for place, was in before.tasks {
    now = after.tasks[place]
    if was_started(before, place) and not is_same_work(was, now) { return false }
    if was.hold is not none and now.id != was.id { return false }
  }

  true
}

// A task's hold, or the time that it keeps, only changes as the assistant puts it on hold, or as
// they or its manager release it.
pub fn holds_fairly(before: Lineup, after: Lineup, user_id: Str, is_assistant: Bool) -> Bool {
  if a_task_has_left(before, after) { return true }
  for place, now in after.tasks {
    was = before.tasks.get(place)
    if now.hold == was?.hold and now.minutes_kept == was?.minutes_kept { continue }
    is_held = is_assistant and is_held_at(before, after, place)
    is_released = (is_assistant or now.owner_id == user_id) and is_released_at(before, after, place)
    if not is_held and not is_released { return false }
  }

  true
}

// The current task has been put on hold, and any work on it has stopped.
fn is_held_at(before: Lineup, after: Lineup, place: Size) -> Bool {
  (some(was), some(now)) = (before.tasks.get(place), after.tasks.get(place)) else return false
  is_current_task = match before.progress {
    some(progress) => progress.place == place and now.minutes_kept is not none
    none => is_first_not_held(before.tasks, place) and now.minutes_kept == was.minutes_kept
  }

  is_current_task
    and was.hold is none
    and now.hold is not none
    and after.progress is none
    and changes_only(before.tasks, after.tasks, place)
}

// The task has come off hold, and any work goes on.
fn is_released_at(before: Lineup, after: Lineup, place: Size) -> Bool {
  (some(was), some(now)) = (before.tasks.get(place), after.tasks.get(place)) else return false
  now == Task { ..was, hold: none }
    and after.progress == before.progress
    and changes_only(before.tasks, after.tasks, place)
}

// Every task keeps its number, and only the one at `place` differs in its hold or its time.
fn changes_only(before: [Task], after: [Task], place: Size) -> Bool {
  has_same_work(before, after)
    and places_of(before).all(at => at == place or after[at] == before[at])
}

fn has_same_work(before: [Task], after: [Task]) -> Bool {
  after.size == before.size and places_of(before).all(at => is_same_work(before[at], after[at]))
}

// Whether a task is put on hold that belongs to someone who is `such_that`.
pub fn puts_on_hold(before: [Task], after: [Task], such_that: fn(Str) -> Bool) -> Bool {
  after.size == before.size and places_of(before).any(at => {
    before[at].hold is none and after[at].hold is not none and such_that(after[at].owner_id)
  })
}

// A task that's stopped keeps the time that it had left, and one that's started goes on from the
// time that it kept, or else from its estimate.
pub fn carries_time_over(before: Lineup, after: Lineup, schedule: Schedule, now: Moment) -> Bool {
  if finishes_and_starts(before, after) { return starts_from_its_time(after, schedule, now) }
  if a_task_has_left(before, after) { return true }
  match (before.progress, after.progress) {
    (some(progress), none) => {
      stopped = after.tasks.get(progress.place) else return false
      left = minutes_left(schedule, progress, local_time(schedule, now))
      stopped.minutes_kept == if left > 0 { left } else { 15 }
    }
    (none, some(_)) => starts_from_its_time(after, schedule, now)
    else => true
  }
}

fn starts_from_its_time(lineup: Lineup, schedule: Schedule, now: Moment) -> Bool {
  (some(progress), some(started)) = (lineup.progress, task_worked_on(lineup)) else return false
  minutes_left(schedule, progress, local_time(schedule, now))
    == (started.minutes_kept else in_minutes(started.details.hours))
}

// It's the same task, whatever has become of its hold and its time.
fn is_same_work(was: Task, now: Task) -> Bool {
  now.id == was.id and now.owner_id == was.owner_id and now.details == was.details
}

// New hours and days off only count from `now`, so the task being worked on has as much time left
// as it had. No task may change along with them, nor may work start or stop, since that could alter
// a task's time left too.
pub fn keeps_work_done(
  before: Lineup,
  after: Lineup,
  old_hours: Schedule,
  new_hours: Schedule,
  now: Moment,
) -> Bool {
  if after.tasks != before.tasks or after.progress?.place != before.progress?.place { return false }
  (some(was), some(saved)) = (before.progress, after.progress) else return true
  minutes_left(new_hours, saved, local_time(new_hours, now))
    == minutes_left(old_hours, was, local_time(old_hours, now))
}

// Unless a task has left, a place only changes if the user holds it before and after, or has
// accepted a swap for it.
pub fn keeps_others_in_place(before: Lineup, after: Lineup, user_id: Str) -> Bool {
  if a_task_has_left(before, after) { return true }
  for place in 0..after.tasks.size {
    if not is_fairly_filled(before, after, user_id, place) { return false }
  }

  true
}

fn is_fairly_filled(before: Lineup, after: Lineup, user_id: Str, place: Int) -> Bool {
  now = after.tasks.get(place) else return false
  was = before.tasks.get(place) else return now.owner_id == user_id
  is_same_work(was, now)
    or (was.owner_id == user_id and now.owner_id == user_id)
    or is_traded(before, after, user_id, place)
}

fn is_traded(before: Lineup, after: Lineup, user_id: Str, place: Int) -> Bool {
  before.proposals.any(it => {
    (place == it.falling.place or place == it.rising.place)
      and is_accepted(before, after, user_id, it)
  })
}

fn is_accepted(before: Lineup, after: Lineup, user_id: Str, swap: Proposal) -> Bool {
  (high, low) = (swap.falling.place, swap.rising.place)
  swap.falling.owner_id == user_id
    and is_current(swap, before)
    and after.tasks.get(high) == before.tasks.get(low)
    and after.tasks.get(low) == before.tasks.get(high)
}

// Whether a place has gone from one manager to another, other than by the list closing up.
pub fn changes_hands(before: Lineup, after: Lineup) -> Bool {
  if a_task_has_left(before, after) { return false }
  for place, was in before.tasks {
    if after.tasks[place].owner_id != was.owner_id { return true }
  }

  false
}

// Whether this user's change gives an open swap grounds to close with this outcome.
pub fn may_close(
  before: Lineup,
  after: Lineup,
  user_id: Str,
  swap: Proposal,
  outcome: Outcome,
) -> Bool {
  if not before.proposals.has(swap) { return false }
  match outcome {
    :accepted => is_accepted(before, after, user_id, swap)
    :declined(_) => swap.falling.owner_id == user_id and after.tasks == before.tasks
    :taken_back => swap.rising.owner_id == user_id and after.tasks == before.tasks
    :lapsed => not is_current(swap, after)
  }
}

// No task is added, edited or moved. `closes_up_in_order` sees to that if a task has left.
pub fn fills_no_place(before: Lineup, after: Lineup) -> Bool {
  a_task_has_left(before, after) or has_same_work(before.tasks, after.tasks)
}

// An open swap asks for a higher place, and both of its tasks are waiting where they were.
pub fn has_no_stale_swap(lineup: Lineup) -> Bool {
  lineup.proposals.all(it => is_current(it, lineup))
}

pub fn proposes_only_own(before: Lineup, after: Lineup, user_id: Str) -> Bool {
  after.proposals.all(it => it.rising.owner_id == user_id or before.proposals.has(it))
}

pub fn is_current(proposal: Proposal, lineup: Lineup) -> Bool {
  proposal.falling.place < proposal.rising.place
    and is_waiting_at(proposal.rising, lineup)
    and is_waiting_at(proposal.falling, lineup)
}

fn is_waiting_at(spot: Spot, lineup: Lineup) -> Bool {
  found = lineup.tasks.get(spot.place) else return false
  found.id == spot.task_id
    and found.owner_id == spot.owner_id
    and found.hold is none
    and not was_started(lineup, spot.place)
}

// When a task has left, the rest are unchanged and keep their order.
pub fn closes_up_in_order(before: Lineup, after: Lineup) -> Bool {
  not a_task_has_left(before, after)
    or after.tasks == before.tasks.filter(it => after.tasks.has(it))
}

// When tasks have left, each belongs to someone who `may_lose` it. The one being worked on is
// for `keeps_task_worked_on` to judge.
pub fn loses_only(before: Lineup, after: Lineup, may_lose: fn(Str) -> Bool) -> Bool {
  worked_on = task_worked_on(before)
  not a_task_has_left(before, after)
    or before.tasks.all(it => worked_on == it or after.tasks.has(it) or may_lose(it.owner_id))
}

// The manager has no task in the list, unless it's the one being worked on.
pub fn leaves_no_task_behind(lineup: Lineup, manager_id: Str) -> Bool {
  worked_on = task_worked_on(lineup)
  not lineup.tasks.any(it => it.owner_id == manager_id and worked_on != it)
}

pub fn has_each_task_once(lineup: Lineup) -> Bool {
  Set.of(lineup.tasks.map(it => copy it.id)).size == lineup.tasks.size
}
