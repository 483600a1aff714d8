// What any change to a list has to respect. `State.rules` asks these about each list that's saved.
// They judge only the list before and after, and don't share the code that changed it.
import ./forecast { local_time, minutes_left }
import ./lineup { Lineup }
import ./schedule { Schedule }
import ./trading { Outcome, Proposal, Spot }
import ./work { Task }

// Each kind of change claims this, so that the proof of the rules needn't look inside it.
pub fn is_fair(before: Lineup, after: Lineup, user_id: Str, is_assistant: Bool = false) -> Bool {
  keeps_started_task(before, after, is_assistant)
    and keeps_others_in_place(before, after, user_id)
    and proposes_only_own(before, after, user_id)
    and closes_up_in_order(before, after)
    and (not is_assistant or fills_no_place(before, after))
}

// Only the assistant starts a task, and it then stays as it is until they take it off the top.
pub fn keeps_started_task(before: Lineup, after: Lineup, is_assistant: Bool) -> Bool {
  if after.progress != before.progress and not is_assistant { return false }
  if before.progress is none or before.tasks.is_empty() { return true }
  if after.progress is none { return after.tasks == before.tasks[1..] }
  after.tasks.first() == before.tasks[0]
}

// New hours only count from `now`. The time before that was worked by the week as it was, apart
// from any day that's off before the change or after it.
pub fn keeps_work_done(
  before: Lineup,
  after: Lineup,
  old_hours: Schedule,
  new_hours: Schedule,
  now: Moment,
) -> Bool {
  (some(was), some(saved)) = (before.progress, after.progress) else return true
  worked = Schedule { week: old_hours.week, time_off: old_hours.time_off + new_hours.time_off }
  minutes_left(new_hours, saved, local_time(new_hours, now))
    == minutes_left(worked, was, local_time(worked, now))
}

// Unless the list gets shorter, a place only changes if the user holds it before and after, or
// has accepted a swap for it. A shorter list is for `closes_up_in_order` and `loses_only` to judge.
pub fn keeps_others_in_place(before: Lineup, after: Lineup, user_id: Str) -> Bool {
  if after.tasks.size < before.tasks.size { return true }
  for place in 0..after.tasks.size {
    if not is_fairly_filled(before, after, user_id, place) { return false }
  }

  true
}

fn is_fairly_filled(before: Lineup, after: Lineup, user_id: Str, place: Int) -> Bool {
  now = after.tasks.get(place) else return false
  was = before.tasks.get(place) else return now.owner_id == user_id
  now == was
    or (was.owner_id == user_id and now.owner_id == user_id)
    or is_traded(before, after, user_id, place)
}

fn is_traded(before: Lineup, after: Lineup, user_id: Str, place: Int) -> Bool {
  before.proposals.any(it => {
    (place == it.falling.place or place == it.rising.place)
      and is_accepted(before, after, user_id, it)
  })
}

fn is_accepted(before: Lineup, after: Lineup, user_id: Str, swap: Proposal) -> Bool {
  (high, low) = (swap.falling.place, swap.rising.place)
  swap.falling.owner_id == user_id
    and is_current(swap, before)
    and after.tasks.get(high) == before.tasks.get(low)
    and after.tasks.get(low) == before.tasks.get(high)
}

// Whether a place has gone from one manager to another, other than by the list closing up.
pub fn changes_hands(before: Lineup, after: Lineup) -> Bool {
  if after.tasks.size < before.tasks.size { return false }
  for place, was in before.tasks {
    if after.tasks[place].owner_id != was.owner_id { return true }
  }

  false
}

// Whether this user's change gives an open swap grounds to close with this outcome.
pub fn may_close(
  before: Lineup,
  after: Lineup,
  user_id: Str,
  swap: Proposal,
  outcome: Outcome,
) -> Bool {
  if not before.proposals.has(swap) { return false }
  match outcome {
    :accepted => is_accepted(before, after, user_id, swap)
    :declined(_) => swap.falling.owner_id == user_id and after.tasks == before.tasks
    :taken_back => swap.rising.owner_id == user_id and after.tasks == before.tasks
    :lapsed => not is_current(swap, after)
  }
}

// No task is added, edited or moved. `closes_up_in_order` sees to that if the list gets shorter.
pub fn fills_no_place(before: Lineup, after: Lineup) -> Bool {
  after.tasks == before.tasks or after.tasks.size < before.tasks.size
}

// An open swap asks for a higher place, and both of its tasks are waiting where they were.
pub fn has_no_stale_swap(lineup: Lineup) -> Bool {
  lineup.proposals.all(it => is_current(it, lineup))
}

pub fn proposes_only_own(before: Lineup, after: Lineup, user_id: Str) -> Bool {
  after.proposals.all(it => it.rising.owner_id == user_id or before.proposals.has(it))
}

pub fn is_current(proposal: Proposal, lineup: Lineup) -> Bool {
  proposal.falling.place < proposal.rising.place
    and is_waiting_at(proposal.rising, lineup)
    and is_waiting_at(proposal.falling, lineup)
}

fn is_waiting_at(spot: Spot, lineup: Lineup) -> Bool {
  found = lineup.tasks.get(spot.place) else return false
  found.id == spot.task_id
    and found.owner_id == spot.owner_id
    and (spot.place > 0 or lineup.progress is none)
}

// When the list gets shorter, the rest are unchanged and keep their order.
pub fn closes_up_in_order(before: Lineup, after: Lineup) -> Bool {
  after.tasks.size >= before.tasks.size
    or after.tasks == before.tasks[1..]
    or after.tasks == before.tasks.filter(it => after.tasks.has(it))
}

// When the list gets shorter, each waiting task that has gone belongs to someone who `may_lose` it.
pub fn loses_only(before: Lineup, after: Lineup, may_lose: fn(Str) -> Bool) -> Bool {
  after.tasks.size >= before.tasks.size
    or waiting_in(before).all(it => after.tasks.has(it) or may_lose(it.owner_id))
}

pub fn has_waiting_task(lineup: Lineup, manager_id: Str) -> Bool {
  started = if lineup.progress is none { none } else { lineup.tasks.first() }
  lineup.tasks.any(it => it.owner_id == manager_id and started != it)
}

fn waiting_in(lineup: Lineup) -> [Task] {
  if lineup.progress is none or lineup.tasks.is_empty() { lineup.tasks } else { lineup.tasks[1..] }
}

pub fn has_each_task_once(lineup: Lineup) -> Bool {
  Set.of(lineup.tasks.map(it => copy it.id)).size == lineup.tasks.size
}
