// The rules that every change has to keep, by topic. `State.rules` runs them all, and if one is
// broken, nothing is saved. fairness.stet and records.stet do most of the judging, and a rule that
// rests on one of their checks has its name.
//
// Each `keeps_rule` is also proved for every route, by the `proved require` after it. Four rules
// use `guard_rule`, and are only checked at run time. Each says why:
// - `sets_only_own_name`, under People
// - `has_each_task_once`, under Places
// - `stays_closed`, under Swaps
// - `names_those_put_back`, under History
import time
import server/private_rows { Reader, read_as }
import server/saved_state { Tx }
import ./access { part_of }
import ./allowance { changes_per_day }
import ./fairness
import ./lineup { Lineup }
import ./records
import ./roles { Role }
import ./state { State }

// Whether this `holds` of each list that has changed, given its queue's id, the list as it was, and
// the list as it is now.
inline fn all_lists(before: State, after: State, holds: fn(Text, Lineup, Lineup) -> Bool) -> Bool {
  after.lineups.all_changes(before.lineups, (id, was, now) => {
    (reader, empty) = (read_as(id), Lineup {})
    holds(id, was?.read(reader) else empty, now?.read(reader) else empty)
  })
}

// The same, for a check that's given the two states and reads the queue's rows for itself.
inline fn all_list_readers(before: State, after: State, holds: fn(Reader) -> Bool) -> Bool {
  after.lineups.all_changes(before.lineups, (id, _, _) => holds(read_as(id)))
}

// ## People: who may change what

pub fn about_people(before: State, after: State, edit tx: Tx) {
  // Only checked at run time: it's the starter's rule about accounts, kept as it came. No rule
  // about a queue rests on it.
  sets_only_own_name = after.names.all_changes(before.names, (id, _, _) => id == tx.user_id)
  tx.guard_rule(
    "only staff can set someone else's name",
    sets_only_own_name or tx.role >= Role.staff.rank(),
  )

  changes_only_own_queue = tx.keeps_rule(
    "only its assistant can change a queue's settings",
    after.queues.all_changes(before.queues, (_, was, now) => {
      now?.assistant_id == tx.user_id and (was is none or was?.assistant_id == tx.user_id)
    }),
  )
  proved require changes_only_own_queue

  only_assistant_admits = tx.keeps_rule(
    "only the assistant lets a manager in or removes one",
    after.managers.all_changes(before.managers, (key, _, now) => {
      part_of(before, key.0, tx.user_id) is :assistant
        or (key.1 == tx.user_id and now?.is_let_in != true)
    }),
  )
  proved require only_assistant_admits

  only_members_change_list = tx.keeps_rule(
    "only a queue's own people can change its list",
    after.lineups.all_changes(before.lineups, (id, _, now) => {
      now?.owner == id and part_of(before, id, tx.user_id) is :assistant | :manager
    }),
  )
  proved require only_members_change_list
}

// ## Places: how tasks join the list, move in it and leave it

pub fn about_places(before: State, after: State, edit tx: Tx) {
  keeps_others_in_place = tx.keeps_rule(
    "nobody moves an uninvolved manager's task",
    all_lists(before, after, (_, was, now) => fairness.keeps_others_in_place(was, now, tx.user_id)),
  )
  proved require keeps_others_in_place

  keeps_fixed_tasks = tx.keeps_rule(
    "a task that's been started or is on hold can't move",
    all_lists(before, after, (_, was, now) => fairness.keeps_fixed_tasks(was, now)),
  )
  proved require keeps_fixed_tasks

  fills_no_place = tx.keeps_rule(
    "only a manager adds, edits or moves a task",
    all_lists(before, after, (id, was, now) => {
      part_of(before, id, tx.user_id) is :manager or fairness.fills_no_place(was, now)
    }),
  )
  proved require fills_no_place

  closes_up_in_order = tx.keeps_rule(
    "when tasks leave, the others keep their order",
    all_lists(before, after, (_, was, now) => fairness.closes_up_in_order(was, now)),
  )
  proved require closes_up_in_order

  loses_only = tx.keeps_rule(
    "an unfinished task only goes by its manager's wish, or with them",
    all_lists(before, after, (id, was, now) => {
      fairness.loses_only(was, now, owner_id => {
        owner_id == tx.user_id
          or (part_of(before, id, owner_id) is :manager
            and part_of(after, id, owner_id) is not :manager)
      })
    }),
  )
  proved require loses_only

  leaves_no_task_behind = tx.keeps_rule(
    "a manager who goes leaves only a task being worked on",
    after.managers.all_changes(before.managers, ((id, manager_id), _, _) => {
      part_of(before, id, manager_id) is not :manager
        or part_of(after, id, manager_id) is :manager
        or fairness.leaves_no_task_behind(after.lineup(read_as(id)), manager_id)
    }),
  )
  proved require leaves_no_task_behind

  // Only checked at run time: it rests on each new id being unlike any other, which a proof doesn't
  // know.
  has_each_task_once = all_lists(before, after, (_, _, now) => fairness.has_each_task_once(now))
  tx.guard_rule("no task is listed twice", has_each_task_once)
}

// ## Work: starting, holding and releasing a task, and its time left

pub fn about_work(before: State, after: State, edit tx: Tx) {
  keeps_task_worked_on = tx.keeps_rule(
    "only the assistant starts or stops work",
    all_lists(before, after, (id, was, now) => {
      fairness.keeps_task_worked_on(was, now, part_of(before, id, tx.user_id) is :assistant)
    }),
  )
  proved require keeps_task_worked_on

  starts_in_turn = tx.keeps_rule(
    "a task is only started while those above are on hold",
    all_lists(before, after, (_, was, now) => fairness.starts_in_turn(was, now)),
  )
  proved require starts_in_turn

  holds_fairly = tx.keeps_rule(
    "the assistant holds a task, and they or its manager release it",
    all_lists(before, after, (id, was, now) => {
      fairness.holds_fairly(was, now, tx.user_id, part_of(before, id, tx.user_id) is :assistant)
    }),
  )
  proved require holds_fairly

  holds_no_leavers_task = tx.keeps_rule(
    "no task is put on hold once its manager has gone",
    all_lists(before, after, (id, was, now) => {
      not fairness.puts_on_hold(was.tasks, now.tasks, owner_id => {
        part_of(before, id, owner_id) is not :manager
      })
    }),
  )
  proved require holds_no_leavers_task

  carries_time_over = tx.keeps_rule(
    "a task goes on from the time that it had left",
    all_lists(before, after, (id, was, now) => {
      queue = before.queues.get(id) else return true
      fairness.carries_time_over(was, now, queue.schedule, tx.now)
    }),
  )
  proved require carries_time_over

  keeps_work_done = tx.keeps_rule(
    "new hours don't change the work that's been done",
    after.queues.all_changes(before.queues, (id, was, now) => {
      (some(old_queue), some(new_queue)) = (was, now) else return true
      reader = read_as(id)
      (old_list, new_list) = (before.lineup(reader), after.lineup(reader))
      fairness.keeps_work_done(old_list, new_list, old_queue.schedule, new_queue.schedule, tx.now)
    }),
  )
  proved require keeps_work_done
}

// ## Swaps: how one opens and closes

pub fn about_swaps(before: State, after: State, edit tx: Tx) {
  has_no_stale_swap = tx.keeps_rule(
    "a swap closes as soon as either task changes position",
    all_lists(before, after, (_, _, now) => fairness.has_no_stale_swap(now)),
  )
  proved require has_no_stale_swap

  proposes_only_own = tx.keeps_rule(
    "nobody proposes a swap in another's name",
    all_lists(before, after, (_, was, now) => fairness.proposes_only_own(was, now, tx.user_id)),
  )
  proved require proposes_only_own

  accounts_for_swaps = tx.keeps_rule(
    "a swap stays open until its outcome is recorded",
    all_list_readers(before, after, reader => records.accounts_for_swaps(before, after, reader)),
  )
  proved require accounts_for_swaps

  is_true_record = tx.keeps_rule(
    "a swap only closes if it's answered, taken back or has lapsed",
    after.closed_swaps.all_changes(before.closed_swaps, (key, _, _) => {
      records.is_true_record(before, after, read_as(key.0), key.1, tx.user_id, tx.now)
    }),
  )
  proved require is_true_record

  trades_only_if_accepted = tx.keeps_rule(
    "a place only changes hands as a swap closes as accepted",
    all_lists(before, after, (id, was, now) => {
      not fairness.changes_hands(was, now) or records.has_new_acceptance(before, after, read_as(id))
    }),
  )
  proved require trades_only_if_accepted

  // Only checked at run time: it rests on each new id being unlike any other, which a proof doesn't
  // know.
  stays_closed = all_list_readers(
    before,
    after,
    reader => records.lists_no_closed_swap(after, reader),
  )
    and after.closed_swaps.all_changes(before.closed_swaps, (key, _, _) => {
      not records.is_listed(after, read_as(key.0), key.1)
    })

  tx.guard_rule("a closed swap stays closed", stays_closed)
}

// ## History: the finished tasks and Activity

pub fn about_history(before: State, after: State, edit tx: Tx) {
  records_each_finish = tx.keeps_rule(
    "finishing a task adds one row to the history",
    all_lists(before, after, (id, was, now) => {
      records.just_finished(was, now) is none
        or after.finished.count_under(id) == before.finished.count_under(id) + 1
    }),
  )
  proved require records_each_finish

  records_only_finishes = tx.keeps_rule(
    "the history only gets the task that was just finished",
    after.finished.all_changes(before.finished, (key, _, now) => {
      reader = read_as(key.0)
      done = records.just_finished(before.lineup(reader), after.lineup(reader))
      now is some(stored)
        and stored.read(reader) is some(row)
        and done == row.task
        and row.at == tx.now
    }),
  )
  proved require records_only_finishes

  records_each_change = tx.keeps_rule(
    "each change to the tasks shows under Activity",
    all_lists(before, after, (id, was, now) => {
      not records.changes_work(was, now)
        or after.events.count_under(id) > before.events.count_under(id)
    }),
  )
  proved require records_each_change

  names_who_acted = tx.keeps_rule(
    "Activity says truly who acted, and when",
    after.events.all_changes(before.events, (key, _, now) => {
      stored = now else return false
      row = stored.read(read_as(key.0)) else return false
      row.actor_id == tx.user_id and row.at == tx.now
    }),
  )
  proved require names_who_acted

  may_put_back = tx.keeps_rule(
    "only an edit, a drag, a swap or a release puts anyone back",
    after.events.all_changes(before.events, (key, _, now) => {
      reader = read_as(key.0)
      stored = now else return false
      row = stored.read(reader) else return false
      row.put_back.size == 0 or records.may_put_back(before.lineup(reader), after.lineup(reader))
    }),
  )
  proved require may_put_back

  // Only checked at run time: `setbacks.announce` is proved to give what this asks for, but the
  // proof for every route runs out of search.
  names_those_put_back = after.events.all_changes(before.events, (key, _, now) => {
    reader = read_as(key.0)
    (old_list, new_list) = (before.lineup(reader), after.lineup(reader))
    if not records.may_put_back(old_list, new_list) { return true }
    (some(stored), some(queue)) = (now, after.queues.get(key.0)) else return false
    row = stored.read(reader) else return false
    records.names_those_put_back(row.put_back, old_list, new_list.tasks, queue.schedule, tx.now)
  })

  tx.guard_rule("Activity says truly who was put back", names_those_put_back)

  keeps_the_past = tx.keeps_rule(
    "what has happened is never rewritten",
    after.closed_swaps.all_old_rows(before.closed_swaps, _ => false)
      and after.finished.all_old_rows(before.finished, _ => false)
      and after.events.all_old_rows(before.events, _ => false),
  )
  proved require keeps_the_past
}

// ## The day's limit

pub fn about_the_limit(before: State, after: State, edit tx: Tx) {
  own_key = (copy tx.user_id, time.date(tx.now))
  counts_once = tx.keeps_rule(
    "a change counts once, for its maker, and within the day's limit",
    after.tallies.all_changes(before.tallies, (key, was, now) => {
      key == own_key and now is some(made) and made <= changes_per_day and (was else 0) == made - 1
    }),
  )
  proved require counts_once

  is_free = after.queues.all_changes(before.queues, (_, _, _) => false)
    and after.managers.all_changes(before.managers, (_, was, _) => was is not none)
    and all_list_readers(before, after, reader => records.asks_nothing_new(before, after, reader))

  counts_unless_free = tx.keeps_rule(
    "each change of a kind that counts is counted",
    is_free or after.tallies.get(own_key) != before.tallies.get(own_key),
  )
  proved require counts_unless_free
}
