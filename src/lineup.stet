// A queue's numbered list, and what managers and the assistant can do to it. In the code a place
// counts from 0, and people see it as a number that counts from 1.
import calls
import ./fairness { is_fair }
import ./finishing
import ./forecast
import ./schedule { Schedule }
import ./trading { Proposal }
import ./work { Details, Hold, Hours, Task }

// Each change saves the whole list, so it has to stay small.
pub const max_tasks = 200

// The task at `place` is being worked on. It was last said to need `hours_left`, and `minutes_used`
// of that had gone by the time `as_of`.
pub data Progress {
  started_at: Moment,
  hours_left: Hours,
  as_of: Moment,
  minutes_used: u32 = 0,
  place: Size = 0,
}

// `proposals` has the swaps that are waiting for an answer.
pub data Lineup {
  tasks: List<Task> = [],
  progress: Progress? = none,
  proposals: List<Proposal> = [],
}

pub fn places_of(tasks: [Task]) -> List<Size> {
  claim result.size == tasks.size and every i, place in result { place == i }

  List.filled_by(tasks.size, place => Size(place))
}

pub fn Lineup.worked_on(self) -> Task? { @tasks.get(try @progress?.place) }

pub fn Lineup.is_worked_on(self, place: Int) -> Bool {
  @progress is some(progress) and progress.place == place
}

pub fn Lineup.place_of(self, task_id: Str) -> Size {
  @tasks.find_where(it => it.id == task_id)
    else fail calls.invalid("That task is no longer in the queue.")
}

// It's being worked on, or was until a hold stopped that.
pub fn Lineup.was_started(self, place: Size) -> Bool {
  @is_worked_on(place) or @tasks.get(place)?.minutes_kept is not none
}

pub fn Lineup.is_on_hold(self, place: Size) -> Bool { @tasks.get(place)?.hold is not none }

// The task being worked on or, if there's none, the highest that isn't on hold.
pub fn Lineup.current_place(self) -> Size? {
  if @progress is some(progress) {
    progress.place
  } else {
    @tasks.find_where(it => it.hold is none)
  }
}

// The task that can be started as the one being worked on is finished. That's the nearest below
// that isn't on hold, unless a released task waits above, since that one's turn comes first.
pub fn Lineup.next_place(self) -> Size? {
  claim every place in 0..@tasks.size { (result == place) == is_next(self, place) }
  claim if result is some(place) { place < @tasks.size }

  progress = try @progress
  for place, listed in @tasks {
    if place == progress.place or listed.hold is not none { continue }
    return if place > progress.place { place } else { none }
  }

  none
}

// It's below the task being worked on and isn't on hold, and every other task above it is.
pub spec fn is_next(lineup: Lineup, place: Int) -> Bool {
  lineup.progress is some(progress)
    and progress.place < place < lineup.tasks.size
    and lineup.tasks[place].hold is none
    and every above in 0..place {
      above == progress.place or lineup.tasks[above].hold is not none
    }
}

pub fn Lineup.own_place(self, manager_id: Str, task_id: Str) -> Size {
  place = @place_of(task_id)
  if @tasks[place].owner_id != manager_id { fail calls.forbidden("That isn't your task.") }
  place
}

pub fn Lineup.editable_place(self, manager_id: Str, task_id: Str) -> Size {
  place = @own_place(manager_id, task_id)
  if @was_started(place) {
    fail calls.invalid("That task has been started, so it stays as it is.")
  }

  place
}

pub const held_in_place = "That task is on hold, so it can't move."

// A task is waiting, and so can move, if it has never been started and isn't on hold.
pub fn Lineup.may_move(self, manager_id: Str, place: Size) -> Bool {
  @tasks.get(place)?.owner_id == manager_id and not @was_started(place) and not @is_on_hold(place)
}

// The ids of a manager's waiting tasks.
pub fn Lineup.own_order(self, manager_id: Str) -> List<Text> {
  var ids = List<Text>()
  for place, listed in @tasks {
    if @may_move(manager_id, place) { ids.push(listed.id) }
  }

  ids
}

// ## What a manager does

pub fn Lineup.add(edit self, added: Task) {
  proved require added.hold is none and added.minutes_kept is none
  claim if succeeds { is_fair(old self, self, added.owner_id) }
  claim succeeds == (old @tasks.size < max_tasks)
  claim if succeeds { @tasks == old @tasks + [added] }

  if @tasks.size >= max_tasks {
    fail calls.invalid("The queue is full, at {max_tasks} tasks.")
  }

  @tasks.push(added)
}

pub fn Lineup.revise(edit self, manager_id: Str, task_id: Str, details: Details) {
  claim if succeeds { is_fair(old self, self, manager_id) }
  claim if succeeds {
    any at, was in old @tasks {
      was.id == task_id and @tasks == (old @tasks).with_item_at(at, Task { ..was, details })
    }
  }

  place = @editable_place(manager_id, task_id)
  @tasks[place].details = details
}

pub fn Lineup.withdraw(edit self, manager_id: Str, task_id: Str) -> Task {
  claim if succeeds { is_fair(old self, self, manager_id) }
  claim if succeeds { result.id == task_id and result.owner_id == manager_id }
  claim if succeeds {
    every was in old @tasks { @tasks.has(was) == (was != result) }
  }

  (withdrawn, worked_on) = (copy @tasks[@own_place(manager_id, task_id)], @worked_on())
  if worked_on == withdrawn {
    fail calls.invalid("That task has been started, and can't be withdrawn while it's worked on.")
  }

  @tasks.retain(it => it != withdrawn)
  @follow(worked_on)
  withdrawn
}

// For a manager who is leaving. A task of theirs that's being worked on is still finished.
pub fn Lineup.withdraw_all(edit self, manager_id: Str) {
  claim fairness.works_on_same_task(old self, self) and @proposals == old @proposals
  claim @tasks.size < old @tasks.size or @tasks == old @tasks
  claim fairness.closes_up_in_order(old self, self)

  // All of their other tasks go, and nobody else's.
  claim every was in old @tasks {
    @tasks.has(was) == (was.owner_id != manager_id or old @worked_on() == was)
  }

  worked_on = @worked_on()
  @tasks.retain(it => it.owner_id != manager_id or worked_on == it)
  @follow(worked_on)
}

// Keeps `progress` on the task being worked on, once the list has closed up.
fn Lineup.follow(edit self, worked_on: Task?) {
  (some(progress), some(listed)) = (@progress, worked_on) else return
  place = @tasks.find(listed) else panic("the task being worked on stays in the list")
  @progress = Progress { ..progress, place }
}

// Puts a manager's waiting tasks in the given order, in the places that they already hold.
pub fn Lineup.rearrange(edit self, manager_id: Str, order: [Text]) {
  claim if succeeds { is_fair(old self, self, manager_id) }
  claim is_permutation(@tasks, old @tasks)
  claim every i, was in old @tasks { @tasks[i].owner_id == was.owner_id }
  claim every i, was in old @tasks { was.owner_id == manager_id or @tasks[i] == was }
  claim @progress == old @progress and @worked_on() == old @worked_on()
  claim if succeeds { follows(self, old self, manager_id, order, @tasks.size) }

  var placed = 0
  for place in 0..@tasks.size {
    // Only the manager's waiting tasks move, and only among their places.
    invariant every i, was in old @tasks {
      if (old self).may_move(manager_id, i) { @may_move(manager_id, i) } else { @tasks[i] == was }
    }

    // Each of the manager's places so far has used up one id,
    invariant placed == held_above(old self, manager_id, place)

    // and has that id's task.
    invariant follows(self, old self, manager_id, order, place)

    if not @may_move(manager_id, place) { continue }
    task_id = order.get(placed) else fail outdated_order()
    from = @editable_place(manager_id, task_id)
    if @is_on_hold(from) { fail calls.invalid(held_in_place) }

    // An earlier place is already settled, so the order names this task twice.
    if from < place { fail outdated_order() }
    @tasks.swap(place, from)
    placed += 1
  }

  if placed != order.size { fail outdated_order() }
}

// Above the place `end`, the manager's first place has the first task in `order`, and so on.
spec fn follows(after: Lineup, before: Lineup, manager_id: Str, order: [Text], end: Size) -> Bool {
  every place in 0..end {
    if before.may_move(manager_id, place) {
      order.get(held_above(before, manager_id, place)) == after.tasks.get(place)?.id
    }
  }
}

spec fn held_above(lineup: Lineup, manager_id: Str, place: Size) -> Int {
  if place == 0 { return 0 }
  held_above(lineup, manager_id, place - 1)
    + if lineup.may_move(manager_id, place - 1) { 1 } else { 0 }
}

pub const order_has_changed =
  "Your tasks have changed since you saw them. Have a look, and try again."

fn outdated_order() -> calls.CallError { calls.invalid(order_has_changed) }

// ## What the assistant does
// Each of these names its task, so that a screen that's out of date can't act on another.

// A task that was started before goes on from the time that it kept.
pub fn Lineup.start(edit self, task_id: Str, now: Moment) -> Task {
  claim if succeeds { is_fair(old self, self, "", is_assistant: true) }
  claim @tasks == old @tasks
  claim succeeds
    == (old @progress is none and @tasks.first_where(it => it.hold is none)?.id == task_id)
  claim if succeeds {
    result.id == task_id
      and @worked_on() == result
      and @progress?.started_at == now
      and needs(self, finishing.work_at_rest(result), now)
  }

  if @worked_on() is some(worked_on) { fail already_working(worked_on) }

  place = @place_in_turn(task_id)
  minutes = forecast.minutes_at_rest(@tasks[place])

  // Hours can't say every number of minutes, so this rounds up and counts the excess as used.
  hours = minutes.ceil_div(60)
  @progress = Progress {
    started_at: now,
    hours_left: Hours.units(hours * 100),
    as_of: now,
    minutes_used: u32(hours * 60 - minutes),
    place,
  }

  @tasks[place]
}

// If the task is being worked on, that stops, and it keeps the time that it has left. Returns its
// place.
pub fn Lineup.hold(edit self, task_id: Str, hold: Hold, schedule: Schedule) -> Size {
  claim if succeeds { is_fair(old self, self, "", is_assistant: true) }
  claim if succeeds {
    @tasks.get(result) is some(held)
      and held.id == task_id
      and held.hold == hold
      and finishing.work_at_rest(held)
        == finishing.work_left(result, old self, schedule, hold.since)
  }

  claim if succeeds { @progress is none and @proposals == old @proposals }

  // Nobody is told that a hold put them back, so it must never leave more work ahead of a task.
  claim if succeeds {
    every other in 0..@tasks.size {
      finishing.work_through(other, self, schedule, hold.since)
          <= finishing.work_through(other, old self, schedule, hold.since)
        or other == result
    }
  }

  place = @place_in_turn(task_id)
  if @progress is some(progress) {
    @tasks[place].minutes_kept = forecast.minutes_to_go(schedule, progress, hold.since)
  }

  @tasks[place].hold = hold
  @progress = none
  place
}

// Fails unless this is the current task.
fn Lineup.place_in_turn(self, task_id: Str) -> Size {
  if @current_place() is some(place)
      and @tasks.get(place)?.id == task_id
      and not @is_on_hold(place) {
    return place
  }

  if @is_on_hold(@place_of(task_id)) { fail calls.invalid("That task is on hold.") }
  if @worked_on() is some(worked_on) { fail already_working(worked_on) }
  fail calls.invalid("That task isn't first in the queue now.")
}

fn already_working(worked_on: Task) -> calls.CallError {
  calls.invalid("You're already working on “{worked_on.details.title}”.")
}

pub fn Lineup.set_hours_left(edit self, task_id: Str, hours_left: Hours, now: Moment) {
  claim if succeeds {
    @worked_on()?.id == task_id and needs(self, forecast.in_minutes(hours_left), now)
  }

  @progress = Progress { ..@progress_of(task_id), hours_left, as_of: now, minutes_used: 0 }
}

// At this moment the task being worked on needs these minutes, whatever the assistant's week is.
spec fn needs(lineup: Lineup, minutes: Int, now: Moment) -> Bool {
  lineup.progress is some(progress)
    and every schedule: Schedule { finishing.unspent(progress, schedule, now) == minutes }
}

pub fn Lineup.finish(edit self, task_id: Str) -> Task {
  claim succeeds == ((old @worked_on())?.id == task_id)
  claim if succeeds { is_fair(old self, self, "", is_assistant: true) }
  claim if succeeds {
    old @worked_on() == result
      and @tasks == (old @tasks).filter(it => it != result)
      and @progress is none
  }

  done = copy @tasks[@progress_of(task_id).place]
  @progress = none
  @tasks.retain(it => it != done)
  done
}

// Returns the task that's finished, and the one that's started.
pub fn Lineup.finish_and_start(edit self, task_id: Str, next_id: Str, now: Moment) -> (Task, Task) {
  claim if succeeds { is_fair(old self, self, "", is_assistant: true) }
  claim if succeeds {
    is_finish_and_start(old self, self, task_id, next_id, now)
      and old @worked_on() == result.0
      and @worked_on() == result.1
  }

  next = @next_place().map(place => copy @tasks[place])
  done = @finish(task_id)
  if next?.id != next_id { fail calls.invalid(no_longer_next) }
  (done, @start(next_id, now))
}

// The one task has left the list, and no other has. The one that was next is being worked on from
// this moment, with the time that it needed.
pub spec fn is_finish_and_start(
  before: Lineup,
  after: Lineup,
  task_id: Str,
  next_id: Str,
  now: Moment,
) -> Bool {
  (some(done), some(started)) = (before.worked_on(), after.worked_on()) else return false
  done.id == task_id
    and after.tasks == before.tasks.filter(it => it != done)
    and started.id == next_id
    and (any place, was in before.tasks { is_next(before, place) and was.id == next_id })
    and after.progress?.started_at == now
    and needs(after, finishing.work_at_rest(started), now)
}

pub const no_longer_next =
  "The task that you chose to start is no longer next, so nothing was finished. Have another look."

pub fn Lineup.progress_of(self, task_id: Str) -> Progress {
  if @progress is some(progress) and @worked_on()?.id == task_id { return progress }
  fail calls.invalid("You aren't working on that task now.")
}

// ## What either may do

// `hold_id` is the hold that the user saw. They have to be the task's manager or the assistant.
pub fn Lineup.release(edit self, place: Size, hold_id: Str) {
  require place < @tasks.size
  spec was = old @tasks[place]
  claim succeeds == (was.hold?.id == hold_id)
  claim if succeeds {
    self
      == Lineup { ..old self, tasks: (old @tasks).with_item_at(place, Task { ..was, hold: none }) }
  }

  claim if succeeds {
    is_fair(old self, self, was.owner_id)
      and every id: Text { is_fair(old self, self, id, is_assistant: true) }
  }

  present = @tasks[place].hold else fail calls.invalid("That task isn't on hold.")
  if @is_worked_on(place) { panic("a hold stops work, and a task on hold isn't started") }
  if present.id != hold_id {
    fail calls.invalid("That task has been put on hold again since you saw it. Have another look.")
  }

  @tasks[place].hold = none
}
