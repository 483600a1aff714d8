// What the server saves, and the rules that it follows. Rows are held in memory, and each change is
// synced to a log on disk before the reply is sent.
import time { Date }
import server/members
import server/private_rows { Private, Reader }
import server/saved_state
import server/store
import ./roles { Role }
import ./access { part_of }
import ./allowance { changes_per_day }
import ./fairness
import ./lineup { Lineup }
import ./schedule { Schedule }
import ./trading { ClosedSwap }
import ./work { Task }
import ./records

// A form shows the message that follows each `where`.
pub type UserName = Text
  where not it.is_blank() and it.char_count() <= 100, "Enter a name of up to 100 characters."

pub type QueueName = Text
  where not it.is_blank() and it.char_count() <= 60, "Enter a name of up to 60 characters."

pub data Queue { name: QueueName, assistant_id: Text, schedule: Schedule }
pub data QueueIndexes { assistant: store.Index<Text> }

pub QueueIndexes is store.Indexes<Text, Queue> {
  fn add_keys(edit self, _id: Text, queue: Queue) { @assistant.add(queue.assistant_id) }
}

// Someone who has asked to join a queue. They get a color when they're let in.
pub data Manager { email: Text, is_let_in: Bool = false, color: Int = 0 }
pub data ManagerIndexes { user: store.Index<Text> }

pub ManagerIndexes is store.Indexes<InQueue, Manager> {
  fn add_keys(edit self, key: InQueue, _manager: Manager) { @user.add(key.1) }
}

pub data SwapIndexes { closing: store.Index<(Text, Moment)> }

pub SwapIndexes is store.Indexes<InQueue, Private<ClosedSwap>> {
  fn add_keys(edit self, key: InQueue, stored: Private<ClosedSwap>) {
    closed_at = stored.read_for_index(@closing).closed_at
    @closing.add((key.0, closed_at))
  }
}

pub data Finished { task: Task, at: Moment }

// A change gave this many of a manager's tasks a later finishing day.
pub data PutBack { manager_id: Text, tasks: Int }
pub data Event { actor_id: Text, text: Text, at: Moment, put_back: List<PutBack> = [] }

// A queue's id, and then the id of something in it.
pub type InQueue = (Text, Text)

pub type State {
  // By user id. Show these to others, and not email addresses.
  pub names: store.Table<Text, UserName> = store.Table(),
  pub queues: store.Table<Text, Queue, store.InMemory, QueueIndexes> = store.Table(),
  pub managers: store.Table<InQueue, Manager, store.InMemory, ManagerIndexes> = store.Table(),

  // How many counted changes each account has made, by its id and the day in UTC. Each day has its
  // own row, so that setting the clock back can't begin a day again.
  pub tallies: store.Table<(Text, Date), Int> = store.Table(),

  // Each private row belongs to its queue.
  pub lineups: store.Table<Text, Private<Lineup>> = store.Table(),
  pub closed_swaps: store.Table<InQueue, Private<ClosedSwap>, store.InMemory, SwapIndexes> =
    store.Table(),
  pub finished: store.Table<InQueue, Private<Finished>> = store.Table(),
  pub events: store.Table<InQueue, Private<Event>> = store.Table(),
}

pub State is store.Tables

// A queue has no row in `lineups` until its list is first changed.
pub fn lineup_in(row: Private<Lineup>?, reader: Reader) -> Lineup {
  stored = row else return Lineup {}
  stored.read(reader) else Lineup {}
}

// The list of the queue that `reader` is for.
pub fn State.lineup(self, reader: Reader) -> Lineup {
  lineup_in(@lineups.get(reader.owner), reader)
}

pub const database = saved_state.Database<State>.new()

// Users sign in with an email address that they've shown is theirs. Their session is in a cookie.
pub const store_options: saved_state.Options = saved_state.Options {
  members: members.Options {
    token_transport: :cookie,
    names: :confirmed_emails,
    // So that an admin who leaves can be removed by another. Any admin can then demote or disable
    // the rest, so say that in your README.
    top_role: Role.admin.rank(),
  },
}

pub State is saved_state.Stored {
  keeps_members = true
  keeps_jobs = true
  staff_role = Role.staff.rank()  // The lowest rank for an export that takes `Staff`.

  // This runs after every change, whichever mutation, job or sign-up made it. If a rule is broken,
  // nothing is saved.
  fn rules(before: State, after: State, edit tx: saved_state.Tx) {
    State { names, queues, managers, tallies, lineups, closed_swaps, finished, events } = after

    only_own_name = names.all_changes(before.names, (member_id, _, _) => member_id == tx.user_id)
    tx.guard_rule(
      "only staff can set someone else's name",
      only_own_name or tx.role >= Role.staff.rank(),
    )

    only_own_queue = queues.all_changes(before.queues, (_, was, now) => {
      now?.assistant_id == tx.user_id and (was is none or was?.assistant_id == tx.user_id)
    })

    kept_queues = tx.keeps_rule("only its assistant can change a queue's settings", only_own_queue)
    proved require kept_queues

    work_stays_done = queues.all_changes(before.queues, (id, was, now) => {
      (some(old_queue), some(new_queue)) = (was, now) else return true
      reader = private_rows.read_as(id)
      (old_list, new_list) = (before.lineup(reader), after.lineup(reader))
      fairness.keeps_work_done(old_list, new_list, old_queue.schedule, new_queue.schedule, tx.now)
    })

    kept_work = tx.keeps_rule("new hours don't change the work that's been done", work_stays_done)
    proved require kept_work

    only_invited = managers.all_changes(before.managers, (key, _, now) => {
      part_of(before, key.0, tx.user_id) is :assistant
        or (key.1 == tx.user_id and now?.is_let_in != true)
    })

    kept_team = tx.keeps_rule("only the assistant lets a manager in or removes one", only_invited)
    proved require kept_team

    only_members = lineups.all_changes(before.lineups, (id, _, now) => {
      now?.owner == id and part_of(before, id, tx.user_id) is :assistant | :manager
    })

    kept_members = tx.keeps_rule("only a queue's own people can change its list", only_members)
    proved require kept_members

    started_stays = lineups.all_changes(before.lineups, (id, was, now) => {
      (reader, is_assistant) =
        (private_rows.read_as(id), part_of(before, id, tx.user_id) is :assistant)
      fairness.keeps_task_worked_on(lineup_in(was, reader), lineup_in(now, reader), is_assistant)
    })

    kept_started = tx.keeps_rule("only the assistant starts or stops work", started_stays)
    proved require kept_started

    in_turn = lineups.all_changes(before.lineups, (id, was, now) => {
      reader = private_rows.read_as(id)
      fairness.starts_in_turn(lineup_in(was, reader), lineup_in(now, reader))
    })

    kept_turns = tx.keeps_rule("a task is only started while those above are on hold", in_turn)
    proved require kept_turns

    fixed_stay = lineups.all_changes(before.lineups, (id, was, now) => {
      reader = private_rows.read_as(id)
      fairness.keeps_fixed_tasks(lineup_in(was, reader), lineup_in(now, reader))
    })

    kept_fixed = tx.keeps_rule("a task that's been started or is on hold can't move", fixed_stay)
    proved require kept_fixed

    fair_holds = lineups.all_changes(before.lineups, (id, was, now) => {
      (reader, is_assistant) =
        (private_rows.read_as(id), part_of(before, id, tx.user_id) is :assistant)
      fairness.holds_fairly(
        lineup_in(was, reader),
        lineup_in(now, reader),
        tx.user_id,
        is_assistant,
      )
    })

    kept_holds =
      tx.keeps_rule("the assistant holds a task, and they or its manager release it", fair_holds)
    proved require kept_holds

    none_stranded = lineups.all_changes(before.lineups, (id, was, now) => {
      reader = private_rows.read_as(id)
      not fairness.puts_on_hold(
        lineup_in(was, reader).tasks,
        lineup_in(now, reader).tasks,
        owner_id => { part_of(before, id, owner_id) is not :manager },
      )
    })

    kept_owners = tx.keeps_rule("no task is put on hold once its manager has gone", none_stranded)
    proved require kept_owners

    time_carries = lineups.all_changes(before.lineups, (id, was, now) => {
      reader = private_rows.read_as(id)
      queue = before.queues.get(id) else return true
      fairness.carries_time_over(
        lineup_in(was, reader),
        lineup_in(now, reader),
        queue.schedule,
        tx.now,
      )
    })

    kept_time = tx.keeps_rule("a task goes on from the time that it had left", time_carries)
    proved require kept_time

    others_stay = lineups.all_changes(before.lineups, (id, was, now) => {
      reader = private_rows.read_as(id)
      fairness.keeps_others_in_place(lineup_in(was, reader), lineup_in(now, reader), tx.user_id)
    })

    kept_others = tx.keeps_rule("nobody moves an uninvolved manager's task", others_stay)
    proved require kept_others

    only_managers = lineups.all_changes(before.lineups, (id, was, now) => {
      reader = private_rows.read_as(id)
      part_of(before, id, tx.user_id) is :manager
        or fairness.fills_no_place(lineup_in(was, reader), lineup_in(now, reader))
    })

    kept_places = tx.keeps_rule("only a manager adds, edits or moves a task", only_managers)
    proved require kept_places

    closes_up = lineups.all_changes(before.lineups, (id, was, now) => {
      reader = private_rows.read_as(id)
      fairness.closes_up_in_order(lineup_in(was, reader), lineup_in(now, reader))
    })

    kept_order = tx.keeps_rule("when tasks leave, the others keep their order", closes_up)
    proved require kept_order

    none_lost = lineups.all_changes(before.lineups, (id, was, now) => {
      reader = private_rows.read_as(id)
      fairness.loses_only(lineup_in(was, reader), lineup_in(now, reader), owner_id => {
        owner_id == tx.user_id
          or (part_of(before, id, owner_id) is :manager
            and part_of(after, id, owner_id) is not :manager)
      })
    })

    kept_tasks =
      tx.keeps_rule("an unfinished task only goes by its manager's wish, or with them", none_lost)
    proved require kept_tasks

    none_left_behind = managers.all_changes(before.managers, ((id, manager_id), _, _) => {
      part_of(before, id, manager_id) is not :manager
        or part_of(after, id, manager_id) is :manager
        or not fairness.has_task_not_worked_on(after.lineup(private_rows.read_as(id)), manager_id)
    })

    kept_leavers =
      tx.keeps_rule("a manager who goes leaves only a task being worked on", none_left_behind)
    proved require kept_leavers

    none_stale = lineups.all_changes(before.lineups, (id, _, now) => {
      fairness.has_no_stale_swap(lineup_in(now, private_rows.read_as(id)))
    })

    kept_fresh = tx.keeps_rule("a swap closes as soon as either task changes position", none_stale)
    proved require kept_fresh

    own_swaps = lineups.all_changes(before.lineups, (id, was, now) => {
      reader = private_rows.read_as(id)
      fairness.proposes_only_own(lineup_in(was, reader), lineup_in(now, reader), tx.user_id)
    })

    kept_proposers = tx.keeps_rule("nobody proposes a swap in another's name", own_swaps)
    proved require kept_proposers

    none_dropped = lineups.all_changes(before.lineups, (id, _, _) => {
      records.accounts_for_swaps(before, after, private_rows.read_as(id))
    })

    kept_swaps = tx.keeps_rule("a swap stays open until its outcome is recorded", none_dropped)
    proved require kept_swaps

    true_outcomes = closed_swaps.all_changes(before.closed_swaps, (key, _, _) => {
      records.is_true_record(before, after, private_rows.read_as(key.0), key.1, tx.user_id, tx.now)
    })

    kept_outcomes =
      tx.keeps_rule("a swap only closes if it's answered, taken back or has lapsed", true_outcomes)
    proved require kept_outcomes

    trades_recorded = lineups.all_changes(before.lineups, (id, was, now) => {
      reader = private_rows.read_as(id)
      not fairness.changes_hands(lineup_in(was, reader), lineup_in(now, reader))
        or records.has_new_acceptance(before, after, reader)
    })

    kept_trades =
      tx.keeps_rule("a place only changes hands as a swap closes as accepted", trades_recorded)
    proved require kept_trades

    all_in_history = lineups.all_changes(before.lineups, (id, was, now) => {
      reader = private_rows.read_as(id)
      records.just_finished(lineup_in(was, reader), lineup_in(now, reader)) is none
        or finished.count_under(id) == before.finished.count_under(id) + 1
    })

    kept_history = tx.keeps_rule("finishing a task adds one row to the history", all_in_history)
    proved require kept_history

    only_finished = finished.all_changes(before.finished, (key, _, now) => {
      reader = private_rows.read_as(key.0)
      done = records.just_finished(before.lineup(reader), after.lineup(reader))
      now is some(stored)
        and stored.read(reader) is some(row)
        and done == row.task
        and row.at == tx.now
    })

    kept_finished =
      tx.keeps_rule("the history only gets the task that was just finished", only_finished)
    proved require kept_finished

    all_in_activity = lineups.all_changes(before.lineups, (id, was, now) => {
      reader = private_rows.read_as(id)
      not records.changes_work(lineup_in(was, reader), lineup_in(now, reader))
        or events.count_under(id) > before.events.count_under(id)
    })

    kept_activity = tx.keeps_rule("each change to the tasks shows under Activity", all_in_activity)
    proved require kept_activity

    own_activity = events.all_changes(before.events, (key, _, now) => {
      stored = now else return false
      row = stored.read(private_rows.read_as(key.0)) else return false
      row.actor_id == tx.user_id and row.at == tx.now
    })

    kept_actors = tx.keeps_rule("Activity says truly who acted, and when", own_activity)
    proved require kept_actors

    only_edits_delay = events.all_changes(before.events, (key, _, now) => {
      reader = private_rows.read_as(key.0)
      stored = now else return false
      row = stored.read(reader) else return false
      row.put_back.size == 0 or records.may_put_back(before.lineup(reader), after.lineup(reader))
    })

    kept_causes =
      tx.keeps_rule("only an edit, a drag, a swap or a release puts anyone back", only_edits_delay)
    proved require kept_causes

    // `setbacks.announce` is proved to give what this asks for, but the search runs out for the
    // rest.
    true_delays = events.all_changes(before.events, (key, _, now) => {
      reader = private_rows.read_as(key.0)
      (old_list, new_list) = (before.lineup(reader), after.lineup(reader))
      if not records.may_put_back(old_list, new_list) { return true }
      (some(stored), some(queue)) = (now, queues.get(key.0)) else return false
      row = stored.read(reader) else return false
      records.names_those_put_back(row.put_back, old_list, new_list.tasks, queue.schedule, tx.now)
    })

    tx.guard_rule("Activity says truly who was put back", true_delays)

    past_is_fixed = closed_swaps.all_old_rows(before.closed_swaps, _ => false)
      and finished.all_old_rows(before.finished, _ => false)
      and events.all_old_rows(before.events, _ => false)
    kept_past = tx.keeps_rule("what has happened is never rewritten", past_is_fixed)
    proved require kept_past

    own_key = (copy tx.user_id, time.date(tx.now))
    true_tallies = tallies.all_changes(before.tallies, (key, was, now) => {
      key == own_key and now is some(made) and made <= changes_per_day and (was else 0) == made - 1
    })

    kept_tallies =
      tx.keeps_rule("a change counts once, for its maker, and within the day's limit", true_tallies)
    proved require kept_tallies

    is_free = queues.all_changes(before.queues, (_, _, _) => false)
      and managers.all_changes(before.managers, (_, was, _) => was is not none)
      and lineups.all_changes(before.lineups, (id, _, _) => {
        records.asks_nothing_new(before, after, private_rows.read_as(id))
      })

    is_counted = tallies.get(own_key) != before.tallies.get(own_key)
    kept_count =
      tx.keeps_rule("each change of a kind that counts is counted", is_free or is_counted)
    proved require kept_count

    // These two rest on each new id being unlike any other, which a proof doesn't know.
    stays_closed = lineups.all_changes(before.lineups, (id, _, _) => {
      records.lists_no_closed_swap(after, private_rows.read_as(id))
    })

    leaves_list = closed_swaps.all_changes(before.closed_swaps, (key, _, _) => {
      not records.is_listed(after, private_rows.read_as(key.0), key.1)
    })

    tx.guard_rule("a closed swap stays closed", stays_closed and leaves_list)

    no_repeats = lineups.all_changes(before.lineups, (id, _, now) => {
      fairness.has_each_task_once(lineup_in(now, private_rows.read_as(id)))
    })

    tx.guard_rule("no task is listed twice", no_repeats)
  }
}
