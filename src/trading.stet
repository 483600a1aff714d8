// How a manager gets a higher place: they propose a swap, and the place's holder answers.
import calls
import ./fairness { is_fair }
import ./lineup { Lineup, held_in_place }
import ./work { Note }

// A task, and where it was when a swap was proposed.
pub data Spot { place: Size, task_id: Text, owner_id: Text, title: Text }

// The proposer's task would rise, and the holder's would fall.
pub data Proposal { id: Text, rising: Spot, falling: Spot, reason: Note, made_at: Moment }

pub type Outcome = accepted | declined(reply: Note) | taken_back | lapsed
pub data ClosedSwap { proposal: Proposal, outcome: Outcome, closed_at: Moment }

pub fn Proposal.describe(self) -> Text {
  "swap “{@rising.title}” ({@rising.place + 1}) with “{@falling.title}” ({@falling.place + 1})"
}

fn Spot.new(lineup: Lineup, place: Size) -> Spot {
  held = lineup.tasks[place]
  Spot { place, task_id: held.id, owner_id: held.owner_id, title: held.details.title }
}

fn Spot.holds_in(self, lineup: Lineup) -> Bool {
  lineup.may_move(@owner_id, @place) and lineup.tasks[@place].id == @task_id
}

fn Proposal.stands_in(self, lineup: Lineup) -> Bool {
  @falling.place < @rising.place and @rising.holds_in(lineup) and @falling.holds_in(lineup)
}

// Returns why a manager can't offer the place `from` for the place `to`, or none if they can.
pub fn objection(lineup: Lineup, manager_id: Str, from: Size, to: Size) -> Str? {
  if not lineup.may_move(manager_id, from) {
    return "You can only offer a waiting task of your own."
  }

  if lineup.was_started(to) { return "That task has been started, so it can't move." }
  if lineup.is_on_hold(to) { return held_in_place }
  if to >= from { return "Your task is already ahead of that one." }
  if lineup.tasks[to].owner_id == manager_id {
    return "You hold both places, so just rearrange them."
  }

  if lineup.proposals.any(it => it.rising.place == from) {
    return "You've already asked for a swap for that task. Take that one back first."
  }

  none
}

pub fn places_to_offer(lineup: Lineup, manager_id: Str, to: Size) -> List<Size> {
  var places = List<Size>()
  for from in to..lineup.tasks.size {
    if objection(lineup, manager_id, from, to) is none { places.push(from) }
  }

  places
}

pub fn propose(
  edit lineup: Lineup,
  id: Str,
  manager_id: Str,
  from: Size,
  to: Size,
  reason: Note,
  now: Moment,
) -> Proposal {
  claim if succeeds { is_fair(old lineup, lineup, manager_id) }
  claim lineup.tasks == old lineup.tasks
  claim if succeeds {
    lineup.proposals == old lineup.proposals + [result]
      and result.rising.place == from
      and result.falling.place == to
      and every swap in old lineup.proposals { swap.rising.place != from }
  }

  if objection(lineup, manager_id, from, to) is some(why) { fail calls.invalid(why) }
  proposal = Proposal {
    id,
    rising: Spot(lineup, from),
    falling: Spot(lineup, to),
    reason,
    made_at: now,
  }

  lineup.proposals.push(proposal)
  proposal
}

pub fn accept(edit lineup: Lineup, manager_id: Str, id: Str) -> Proposal {
  claim if succeeds { is_fair(old lineup, lineup, manager_id) }
  claim is_permutation(lineup.tasks, old lineup.tasks)
  claim lineup.worked_on() == old lineup.worked_on()
  claim if fails { lineup.tasks == old lineup.tasks }
  claim if succeeds {
    result.id == id and fairness.may_close(old lineup, lineup, manager_id, result, :accepted)
  }

  claim if succeeds {
    every swap in old lineup.proposals { swap == result or lineup.proposals.has(swap) }
  }

  // It's the holder who accepts, and each task was still where it had been when they were asked.
  claim if succeeds {
    (old lineup.tasks)[result.falling.place].owner_id == manager_id
      and (old lineup.tasks)[result.falling.place].id == result.falling.task_id
      and (old lineup.tasks)[result.rising.place].id == result.rising.task_id
  }

  // Those two change places, and no other task moves.
  claim if succeeds {
    lineup.tasks[result.falling.place].id == result.rising.task_id
      and lineup.tasks[result.rising.place].id == result.falling.task_id
      and every i, was in old lineup.tasks {
        i == result.rising.place or i == result.falling.place or lineup.tasks[i] == was
      }
  }

  proposal = answer(edit lineup, manager_id, id)
  if not proposal.stands_in(lineup) { fail calls.invalid(has_lapsed) }
  lineup.tasks.swap(proposal.rising.place, proposal.falling.place)
  proposal
}

pub const has_lapsed = "That swap has lapsed, since one of its tasks has changed position, or been started or put on hold."

// Closes a proposal for its holder. By itself, this declines it.
pub fn answer(edit lineup: Lineup, manager_id: Str, id: Str) -> Proposal {
  claim if succeeds { is_fair(old lineup, lineup, manager_id) }
  claim if succeeds {
    result.id == id and is_permutation(lineup.proposals + [result], old lineup.proposals)
  }

  at = find(lineup, id)
  if lineup.proposals[at].falling.owner_id != manager_id {
    fail calls.forbidden("Only the manager who holds that place can answer.")
  }

  lineup.proposals.remove(at)
}

pub fn take_back(edit lineup: Lineup, manager_id: Str, id: Str) -> Proposal {
  claim if succeeds { is_fair(old lineup, lineup, manager_id) }
  claim if succeeds {
    result.id == id and is_permutation(lineup.proposals + [result], old lineup.proposals)
  }

  at = find(lineup, id)
  if lineup.proposals[at].rising.owner_id != manager_id {
    fail calls.forbidden("Only the manager who proposed a swap can take it back.")
  }

  lineup.proposals.remove(at)
}

fn find(lineup: Lineup, id: Str) -> Size {
  lineup.proposals.find_where(it => it.id == id) else fail calls.not_found("There's no such swap.")
}

// This follows every change, so a swap stays closed even if its task later moves back.
pub fn remove_lapsed(edit lineup: Lineup) -> List<Proposal> {
  claim fairness.has_no_stale_swap(lineup)
  claim identical(lineup, Lineup { ..old lineup, proposals: lineup.proposals })
  claim every kept in lineup.proposals { (old lineup.proposals).has(kept) }
  claim every swap in old lineup.proposals { lineup.proposals.has(swap) or result.has(swap) }
  claim every swap in result {
    (old lineup.proposals).has(swap) and not fairness.is_current(swap, lineup)
  }

  lapsed = lineup.proposals.filter(it => not it.stands_in(lineup))
  lineup.proposals = lineup.proposals.filter(it => it.stands_in(lineup))
  lapsed
}
