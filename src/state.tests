// These tests break each rule in rules.stet on purpose. The mutations never do, so nothing else
// would notice if a rule were weakened or removed.
import ./lineup { Progress, lineup_of, task_named }
import ./schedule { TimeOff, nine_to_five }
import ./trading { Outcome, Proposal, asking }
import ./work

// Sam has a queue, with the managers "a", "b" and "c".
pub fn sample_state() -> State {
  var db = State {}
  db.queues.insert("q", Queue {
    name: "Office",
    assistant_id: "sam",
    schedule: nine_to_five("UTC"),
  })

  for id in ["a", "b", "c"] {
    db.managers.insert(("q", id), Manager { email: "", is_let_in: true })
  }

  db
}

// This adds a line under Activity, so that the lack of one isn't what gets a change refused.
fn passes(before: State, user_id: Str, role: Int = 0, make_edit: fn(edit State)) -> Bool {
  passes_unlisted(before, user_id, role, db => {
    make_edit(edit db)
    put_event(edit db, user_id, Moment.epoch())
  })
}

fn put_event(edit db: State, actor_id: Str, at: Moment, put_back: List<PutBack> = []) {
  db.events.insert(("q", "new"), Private("q", Event { actor_id, text: "acted", at, put_back }))
}

// This counts the change, for the same reason.
fn passes_unlisted(before: State, user_id: Str, role: Int = 0, make_edit: fn(edit State)) -> Bool {
  passes_uncounted(before, user_id, role, db => {
    make_edit(edit db)
    db.tallies.put((user_id, time.date(Moment.epoch())), 1)
  })
}

fn passes_uncounted(before: State, user_id: Str, role: Int = 0, make_edit: fn(edit State)) -> Bool {
  var after = copy before, tx = saved_state.fake_tx(user_id, Moment.epoch(), role)
  make_edit(edit after)
  saved_state.run_rules(before, after, edit tx)
  tx.broken_rule is none
}

fn is_allowed(user_id: Str, role: Int = 0, make_edit: fn(edit State)) -> Bool {
  passes(sample_state(), user_id, role, make_edit)
}

fn put_lineup(edit db: State, lineup: Lineup) { db.lineups.put("q", Private("q", lineup)) }

fn state_with(lineup: Lineup) -> State {
  var db = sample_state()
  put_lineup(edit db, lineup)
  db
}

fn may_change(user_id: Str, was: Lineup, now: Lineup) -> Bool {
  passes(state_with(was), user_id, db => put_lineup(edit db, now))
}

// The user changes the list as the manager "a" goes.
fn may_change_as_a_goes(user_id: Str, was: Lineup, now: Lineup) -> Bool {
  passes(state_with(was), user_id, db => {
    db.managers.remove(("q", "a"))
    put_lineup(edit db, now)
  })
}

// The user changes the list, and adds the tasks in `recording` to the history.
fn may_finish(user_id: Str, was: Lineup, now: Lineup, recording: Str = "") -> Bool {
  passes(state_with(was), user_id, db => {
    put_lineup(edit db, now)
    for i, done in lineup_of(recording).tasks {
      db.finished.insert(("q", "{i}"), Private("q", Finished { task: done, at: Moment.epoch() }))
    }
  })
}

// The user changes the list, and records that its one swap had this outcome.
fn may_close(user_id: Str, was: Lineup, now: Lineup, outcome: Outcome) -> Bool {
  passes(state_with(was), user_id, db => {
    put_lineup(edit db, now)
    put_record(edit db, was.proposals[0], outcome)
  })
}

fn put_record(edit db: State, proposal: Proposal, outcome: Outcome) {
  closed = ClosedSwap { proposal, outcome, closed_at: Moment.epoch() }
  db.closed_swaps.put(("q", proposal.id), Private("q", closed))
}

// The task at `place` is being worked on.
fn working(ids: Str, place: Size = 0) -> Lineup {
  progress = Progress { started_at: Moment.epoch(), hours_left: 1, as_of: Moment.epoch(), place }
  Lineup { ..lineup_of(ids), progress }
}

test "only staff can set someone else's name" {
  expect is_allowed("ann", current => current.names.put("ann", "Ann"))
  expect not is_allowed("bo", current => current.names.put("ann", "Ann"))
  expect is_allowed("bo", Role.staff.rank(), current => current.names.put("ann", "Ann"))
}

test "only its assistant can change a queue's settings" {
  renamed = Queue { name: "Desk", assistant_id: "sam", schedule: nine_to_five("UTC") }
  expect is_allowed("sam", db => db.queues.put("q", renamed))
  expect not is_allowed("ann", db => db.queues.put("q", renamed))

  taken_over = Queue { ..renamed, assistant_id: "ann" }
  expect not is_allowed(each("ann", "sam"), db => db.queues.put("q", taken_over))
  expect not is_allowed("sam", db => db.queues.remove("q"))
}

test "only the assistant lets a manager in or removes one" {
  (asking, let_in) = (Manager { email: "" }, Manager { email: "", is_let_in: true })
  expect is_allowed("d", db => db.managers.put(("q", "d"), asking))
  expect is_allowed("sam", db => db.managers.put(("q", "d"), let_in))
  expect not is_allowed(each("d", "a"), db => db.managers.put(("q", "d"), let_in))
  expect is_allowed(each("sam", "a"), db => db.managers.remove(("q", "a")))
  expect not is_allowed("b", db => db.managers.remove(("q", "a")))
}

test "only a queue's own people can change its list" {
  expect may_change("c", lineup_of("a1"), lineup_of("a1 c1"))
  expect not may_change("d", lineup_of("a1"), lineup_of("a1 d1"))
  expect not may_change("d", lineup_of("a1 d1"), lineup_of("a1"))
  expect not is_allowed("a", db => db.lineups.put("q", Private("other", lineup_of("b1"))))
}

test "only the assistant starts or stops work, and the task being worked on can't move" {
  expect may_change("sam", lineup_of("a1 a2"), working("a1 a2"))
  expect not may_change("a", lineup_of("a1 a2"), working("a1 a2"))
  expect may_finish("sam", working("a1 a2"), lineup_of("a2"), recording: "a1")
  expect not may_finish("a", working("a1 a2"), lineup_of("a2"), recording: "a1")
  expect not may_change(each("a", "sam"), working("a1 a2"), working(each("a2 a1", "a2")))
  expect not may_finish("sam", working("a1 a2"), lineup_of("a1 a2"), recording: each("", "a1"))
}

test "a task is only started while those above it are on hold" {
  (ids, place) = ("a1? b1~ c1? a2", Size(each(0..5)))
  expect may_change("sam", lineup_of(ids), working(ids, place)) == (place == 1)
  expect not may_change(each("sam", "a"), working(ids, 1), working(ids, 3))
}

test "only the assistant holds a task, and only the current one" {
  (was, user_id) = (lineup_of("a1? b1 a2"), each("sam", "a", "b"))
  expect may_change(user_id, was, lineup_of("a1? b1? a2")) == (user_id == "sam")
  expect not may_change(user_id, was, lineup_of(each("a1? b1 a2?", "a1? b1? a2?", "a1? a2 b1?")))
  expect not may_change("a", was, lineup_of("a1? b1 a2 {each("a3?", "a3~")}"))

  var reworded = copy was
  reworded.tasks[0].hold = work.Hold { id: "h", reason: "Other", since: Moment.epoch() }
  expect not may_change(user_id, was, reworded)
}

test "only the assistant or its manager releases a task, and nothing else changes with it" {
  (was, user_id) = (working("a1~? b1 a2? a3 a4", 1), each("sam", "a", "b"))
  expect may_change(user_id, was, working("a1~ b1 a2? a3 a4", 1)) == (user_id != "b")
  expect not may_change(user_id, was, working(each("a1 b1 a2? a3 a4", "a1~ b1 a2? a4 a3"), 1))
  expect not may_change(
    user_id,
    was,
    each(working("a1~ b1 a2? a3 a4"), lineup_of("a1~ b1 a2? a3 a4")),
  )
}

test "holding the task being worked on stops it, and it doesn't go into the history" {
  (was, now) = (working("a1 b1", 1), lineup_of("a1 b1~?"))
  expect may_change("sam", was, now) and not may_finish("sam", was, now, recording: "b1")
  expect not may_change("sam", was, lineup_of(each("a1 b1?", "a1 b1~", "a1? b1", "a1? b1~?")))
  expect not may_change("sam", was, working(each("a1 b1~?", "a1? b1"), 1))
}

test "no task is put on hold once its manager has gone" {
  expect not may_change("sam", working("d1"), lineup_of("d1~?"))
}

test "a task goes on from the time that it had left" {
  var stopped = lineup_of("a1~?"), released = lineup_of("a1~")
  kept = each(59, 60, 61)
  stopped.tasks[0].minutes_kept = kept
  released.tasks[0].minutes_kept = kept
  expect may_change("sam", working("a1"), stopped) == (kept == 60)
  expect may_change("sam", released, Lineup { ..working("a1"), tasks: released.tasks })
    == (kept == 60)
  expect not may_change(each("a", "sam"), lineup_of("a1~"), lineup_of("a1"))
}

test "no drag or swap moves a task that has been started or is on hold" {
  fixed = each("a1?", "a1~", "a1~?")
  was = lineup_of("a2 {fixed} a3")
  expect may_change("a", was, lineup_of("a3 {fixed} a2"))
  expect not may_change("a", was, lineup_of("{fixed} a2 a3"))
  expect not may_change("a", working("a2 a1 a3", 1), working("a1 a2 a3", each(0, 1)))

  open = Lineup { ..asking("a1 b1", 1, 0), tasks: lineup_of("{fixed} b1").tasks }
  expect not may_close("a", open, lineup_of("b1 {fixed}"), :accepted)
}

test "a task that has ever been started isn't edited" {
  name = each("a1?", "a1~", "a1~?")
  expect may_change("a", lineup_of(name), with_hours(lineup_of(name), 0, 2)) == (name == "a1?")
}

test "work stays on its task as the list closes up, and only that task is finished" {
  was = working("a1~? b1 c1", 1)
  expect may_change("a", was, working("b1 c1")) and not may_change("a", was, working("b1 c1", 1))
  expect not may_change("b", was, each(working("a1~? c1", 1), lineup_of("a1~? c1")))
  expect may_finish("sam", was, lineup_of("a1~? c1"), recording: "b1")
  expect not may_finish("sam", was, lineup_of("b1 c1"), recording: each("a1~?", "b1"))
  expect not may_change(each("sam", "b"), was, working("b1 c1"))
  expect not may_change_as_a_goes("sam", was, was)
}

test "new hours or days off don't change the work that's been done" {
  // The task was started a day ago, so eight hours have gone into it, and not four or none.
  var lineup = working("a1"), queue = sample_state().queues.get("q") else never
  progress = Progress {
    started_at: Moment.epoch() - 24h,
    hours_left: 20,
    as_of: Moment.epoch() - 24h,
  }

  lineup.progress = progress
  if each(true, false) {
    queue.schedule.week.ends_at.hour = 13
  } else {
    off = TimeOff { first: time.date(progress.as_of), last: time.date(Moment.epoch()) }
    queue.schedule.time_off.push(off)
  }

  expect not passes(state_with(lineup), "sam", db => db.queues.put("q", queue))

  minutes_used: u32 = each(0, 240, 480)
  expect (minutes_used == 480) == passes(state_with(lineup), "sam", db => {
    db.queues.put("q", queue)
    put_lineup(edit db, Lineup {
      ..lineup,
      progress: Progress { ..progress, as_of: Moment.epoch(), minutes_used },
    })
  })
}

test "new hours come with no other change that could alter a task's time left" {
  var queue = sample_state().queues.get("q") else never
  queue.schedule.week.ends_at.hour = 13
  (was, now) = each((working("a1"), lineup_of("a1~?")), (lineup_of("a1"), working("a1")))
  expect may_change("sam", was, now)
  expect not passes(state_with(was), "sam", db => {
    db.queues.put("q", queue)
    put_lineup(edit db, now)
  })
}

test "a finished task reaches the history, once, and nothing else does" {
  (was, now) = (working("a1 a2"), lineup_of("a2"))
  expect not may_finish("sam", was, now, recording: each("", "a2", "a1 a1", "a1 a2"))
  expect not may_finish("sam", was, was, recording: "a1")
  expect not may_finish("a", lineup_of("a1 a2"), now, recording: "a1")

  // The row has to be readable in its queue, and can't be dated to another time.
  (owner, at) = each(("other", Moment.epoch()), ("q", Moment.epoch() + 24h))
  expect not passes(state_with(was), "sam", db => {
    put_lineup(edit db, now)
    db.finished.insert(("q", "1"), Private(owner, Finished { task: was.tasks[0], at }))
  })
}

test "as the assistant finishes a task, they may start the one whose turn it then is" {
  (user_id, place) = (each("sam", "b"), Size(each(0..5)))
  (was, now) = (working("a1? b1 c1? a2~ c2", 1), working("a1? c1? a2~ c2", place))
  expect may_finish(user_id, was, now, recording: "b1") == (user_id == "sam" and place == 2)
  expect not may_finish(user_id, was, now, recording: each("", "a2~", "b1 b1", "b1 a2~"))
}

test "finishing a task is no way to start one below a released task" {
  expect not may_finish("sam", working("a1 b1 c1", 1), working("a1 c1", 1), recording: "b1")
}

test "nothing else changes as one task is finished and the next is started" {
  was = working("a1 b1 c1")
  expect may_finish("sam", was, working("b1 c1"), recording: "a1")
  now = each(
    working("c1"),
    working("c1 b1"),
    working("b1 c1?"),
    working("b1? c1", 1),
    with_hours(working("b1 c1"), 1, 2),
  )

  expect not may_finish("sam", was, now, recording: each("a1", "a1 b1"))
}

test "a task that's started as another is finished goes on from the time that it kept" {
  var was = working("a1 b1~"), now = working("b1~")
  kept = each(59, 60, 61)
  was.tasks[1].minutes_kept = kept
  now.tasks[0].minutes_kept = kept
  expect may_finish("sam", was, now, recording: "a1") == (kept == 60)
}

test "nobody moves an uninvolved manager's task" {
  was = lineup_of("a1 b1 a2")
  expect may_change("a", was, lineup_of("a2 b1 a1"))
  expect not may_change(each("b", "sam"), was, lineup_of("a2 b1 a1"))
  expect not may_change("a", was, lineup_of(each("a1 a2 b1", "a3 a1 b1 a2", "a1 b1 a2 b2")))
}

test "the assistant can't add, edit or move a task, even in their own name" {
  own = Task { ..task_named("s1"), owner_id: "sam" }
  (other, others) = (Task { ..own, id: "s2" }, lineup_of("a1 b1"))
  expect not may_change("sam", others, Lineup { tasks: others.tasks + [copy own] })
  expect not may_change("sam", Lineup {}, Lineup { tasks: [copy own] })
  expect not may_change("sam", Lineup { tasks: [copy own] }, Lineup { tasks: [copy other] })
  expect not may_change("sam", Lineup { tasks: [own, other] }, Lineup { tasks: [other, own] })
}

test "when tasks leave, the others keep their order" {
  was = lineup_of("a1 b1 a2")
  expect may_change("a", was, lineup_of("b1 a2"))
  expect not may_change("a", was, lineup_of(each("a2 b1", "a1 a2")))
}

test "an unfinished task only goes by its manager's wish, or with them" {
  was = lineup_of("a1 b1 a2")
  expect not may_change(each("sam", "c"), was, lineup_of(each("b1 a2", "a1 a2", "b1", "")))
  expect may_change_as_a_goes(each("sam", "a"), was, lineup_of("b1"))
  expect not may_change_as_a_goes(each("sam", "a"), was, Lineup {})
  expect not may_change("sam", working("a1 b1 a2"), working("a1 a2"))
}

test "a manager who goes leaves only a task being worked on" {
  (was, user_id) = (lineup_of("a1 b1 a2"), each("sam", "a"))
  expect not may_change_as_a_goes(user_id, was, lineup_of(each("a1 b1 a2", "a1 b1", "b1 a2")))
  expect may_change_as_a_goes(user_id, working("a1 b1 a2"), working("a1 b1"))
}

test "no task is listed twice" {
  expect not may_change("a", lineup_of("a1 a2"), lineup_of("a1 a1"))
}

test "a place only changes hands when its holder accepts, and as was proposed" {
  was = asking("a1 c1 b1 b2", 2, 0)
  expect may_close("a", was, lineup_of("b1 c1 a1 b2"), :accepted)

  outcome = each(Outcome.accepted, :lapsed)
  expect not may_close(each("b", "c", "sam"), was, lineup_of("b1 c1 a1 b2"), outcome)
  expect not may_close(
    "a",
    was,
    lineup_of(each("b1 a1 c1 b2", "b2 c1 b1 a1", "b1 b2 a1 c1")),
    outcome,
  )

  stale = Lineup { ..was, tasks: lineup_of("a1 c1 b2 b1").tasks }
  expect not may_close("a", stale, lineup_of("b2 c1 a1 b1"), outcome)
}

test "a swap closes as soon as either task changes position" {
  was = asking("a1 a2 b1", 2, 0)
  expect may_close("a", was, lineup_of("a2 a1 b1"), :lapsed)
  expect not may_change("a", was, Lineup { ..lineup_of("a2 a1 b1"), proposals: was.proposals })
  expect not may_change("sam", was, Lineup { ..working("a1 a2 b1"), proposals: was.proposals })
}

test "a swap asks for a higher place" {
  var now = asking("a1 b1", 1, 0)
  upward = copy now.proposals[0]
  now.proposals[0] = Proposal { ..upward, rising: upward.falling, falling: upward.rising }
  expect not may_change("a", lineup_of("a1 b1"), now)
}

test "a swap stays open, as it was proposed, until its outcome is recorded" {
  was = asking("a1 a2 b1", 2, 0)
  expect not may_change(each("a", "b", "c", "sam"), was, lineup_of("a1 a2 b1"))
  expect not may_change("a", was, lineup_of(each("a2 a1 b1", "b1 a2 a1")))
  expect not may_change("b", was, asking("a1 a2 b1", 2, 1))
}

test "a swap only closes if it's answered, taken back or has lapsed" {
  (was, same, user_id) =
    (asking("a1 a2 b1", 2, 0), lineup_of("a1 a2 b1"), each("a", "b", "c", "sam"))
  expect may_close(user_id, was, same, :declined("No.")) == (user_id == "a")
  expect may_close(user_id, was, same, :taken_back) == (user_id == "b")
  expect not may_close(user_id, was, same, each(:accepted, :lapsed))
  expect not may_close("a", was, lineup_of("b1 a2 a1"), each(:declined("No."), :lapsed))
}

test "a closed swap stays closed" {
  (open, closed) = (asking("a1 b1", 1, 0), lineup_of("a1 b1"))
  expect not may_close("b", open, open, :taken_back)

  var before = state_with(closed)
  put_record(edit before, open.proposals[0], each(:lapsed, :declined(""), :taken_back, :accepted))
  expect not passes(before, "b", db => put_lineup(edit db, open))
}

test "a closed swap couldn't be accepted even if it were still listed" {
  open = asking("a1 b1", 1, 0)
  var before = state_with(open)
  put_record(edit before, open.proposals[0], :lapsed)
  is_rewritten = each(true, false)
  expect not passes(before, "a", db => {
    put_lineup(edit db, lineup_of("b1 a1"))
    if is_rewritten { put_record(edit db, open.proposals[0], :accepted) }
  })
}

test "a swap's record can't be made up, misfiled or misdated" {
  (was, now) = (asking("a1 b1", 1, 0), lineup_of("a1 b1"))
  expect not passes(state_with(now), "b", db => put_record(edit db, was.proposals[0], :taken_back))

  (swap_id, closed_at) = each(("other", Moment.epoch()), ("p", Moment.epoch() + 24h))
  closed = ClosedSwap { proposal: was.proposals[0], outcome: :taken_back, closed_at }
  expect not passes(state_with(was), "b", db => {
    put_lineup(edit db, now)
    put_record(edit db, was.proposals[0], :taken_back)
    db.closed_swaps.put(("q", swap_id), Private("q", closed))
  })
}

test "nobody proposes a swap in another's name" {
  expect may_change("b", lineup_of("a1 b1"), asking("a1 b1", 1, 0))
  expect not may_change(each("a", "sam"), lineup_of("a1 b1"), asking("a1 b1", 1, 0))
}

test "each change to the tasks shows under Activity, with who really made it and when" {
  before = state_with(lineup_of("a1 a2"))
  (user_id, now) = each(("a", lineup_of("a2 a1")), ("sam", working("a1 a2")))
  expect not passes_unlisted(before, user_id, db => put_lineup(edit db, now))

  (actor_id, at) = (each("a", "b", "sam"), Moment.epoch() + each(0h, 24h))
  is_true = actor_id == user_id and at == Moment.epoch()
  expect is_true == passes_unlisted(before, user_id, db => {
    put_lineup(edit db, now)
    put_event(edit db, actor_id, at)
  })
}

// The user changes the list, and the line for that names these managers.
fn may_name(user_id: Str, was: Lineup, now: Lineup, named: [(Text, Int)]) -> Bool {
  put_back = named.map(((manager_id, tasks)) => PutBack { manager_id, tasks })
  passes_unlisted(state_with(was), user_id, db => {
    put_lineup(edit db, now)
    put_event(edit db, user_id, Moment.epoch(), put_back)
    if was.proposals.first() is some(swap) { put_record(edit db, swap, :accepted) }
  })
}

fn with_hours(take lineup: Lineup, place: Size, hours: work.Hours) -> Lineup {
  lineup.tasks[place].details.hours = hours
  lineup
}

test "Activity names just those whom an edit puts back, with how many of their tasks" {
  was = lineup_of("c1 a1 b1 a2 b2 c2")
  now = with_hours(was, 1, 8)
  expect may_name("a", was, now, [("b", 2), ("c", 1)])

  untrue: List<(Text, Int)> = each(
    [],
    [("b", 2)],
    [("b", 2), ("c", 2)],
    [("b", 1), ("b", 1), ("c", 1)],
    [("b", 2), ("b", 2), ("c", 1)],
    [("a", 2), ("b", 2), ("c", 1)],
    [("b", 2), ("c", 1), ("d", 0)],
  )

  expect not may_name("a", was, now, untrue)
}

test "Activity names no party to a swap, and no delay that didn't happen" {
  was = with_hours(asking("a1 c1 a2 b1", 3, 0), 3, 8)
  now = with_hours(lineup_of("b1 c1 a2 a1"), 0, 8)
  expect may_name("a", was, now, [("c", 1)])
  expect not may_name("a", was, now, [])
  expect not may_name("a", was, now, [("c", 1), ("a", each(1, 2))])

  harmless = each(with_hours(now, 0, 1), lineup_of("c1 a2 a1"), now)
  expect may_name("b", now, harmless, []) and not may_name("b", now, harmless, [("c", 1)])
}

test "Activity names those whom a release puts back, but not its manager, and nobody for a hold" {
  (held, free) =
    (with_hours(lineup_of("a1? a2 b1 c1?"), 0, 8), with_hours(lineup_of("a1 a2 b1 c1?"), 0, 8))
  expect may_name(each("sam", "a"), held, free, [("b", 1)])
  untrue: List<(Text, Int)> = each([], [("a", 1), ("b", 1)], [("b", 1), ("c", 1)])
  expect not may_name("sam", held, free, untrue)
  expect may_name("sam", free, held, []) and not may_name("sam", free, held, [("b", 1)])
}

test "what has happened is never rewritten" {
  var before = sample_state()
  key: InQueue = ("q", "1")
  (at, lineup) = (Moment.epoch(), asking("a1 b1", 1, 0))
  closed = ClosedSwap { proposal: lineup.proposals[0], outcome: :lapsed, closed_at: at }
  before.closed_swaps.insert(key, Private("q", closed))
  before.finished.insert(key, Private("q", Finished { task: lineup.tasks[0], at }))
  before.events.insert(key, Private("q", Event { actor_id: "a", text: "left", at }))

  expect not passes(before, "sam", db => db.closed_swaps.remove(key))
  expect not passes(before, "sam", db => db.finished.remove(key))
  expect not passes(before, "sam", db => db.events.remove(key))

  reworded = Event { actor_id: "a", text: "stayed", at }
  expect not passes(before, "a", db => db.events.put(key, Private("q", reworded)))
}

test "a change counts once, for its maker, and within the day's limit" {
  (today, yesterday) = (time.date(Moment.epoch()), time.date(Moment.epoch() - 24h))
  made = each(1, 999, 1_000)
  var before = sample_state()
  for key in [("a", today), ("b", today), ("a", yesterday)] { before.tallies.put(key, made) }

  expect passes_uncounted(before, "a", db => db.tallies.put(("a", today), made + 1))
    == (made < 1_000)
  expect not passes_uncounted(before, "a", db => db.tallies.put(("a", today), made + each(-1, 2)))
  expect not passes_uncounted(before, "a", db => db.tallies.remove(("a", today)))
  expect not passes_uncounted(before, "a", db => db.tallies.put(("b", today), made + 1))
  expect not passes_uncounted(before, "a", db => db.tallies.put(("a", yesterday), made + 1))
}

// The change is allowed, but only if it's counted.
fn has_to_count(before: State, user_id: Str, make_edit: fn(edit State)) -> Bool {
  passes(before, user_id, make_edit) and not passes_uncounted(before, user_id, db => {
    make_edit(edit db)
    put_event(edit db, user_id, Moment.epoch())
  })
}

test "making a queue, changing its hours and asking to join are counted" {
  queue = Queue { name: "Office", assistant_id: "sam", schedule: nine_to_five("Asia/Tokyo") }
  id = each("q", "another")
  expect has_to_count(sample_state(), "sam", db => db.queues.put(id, queue))
  expect has_to_count(sample_state(), "d", db => db.managers.put(("q", "d"), Manager { email: "" }))
}

test "adding, editing, rearranging, proposing, holding and saying how much is left are counted" {
  was = lineup_of("b1 a1 a2")
  now = each(
    lineup_of("b1 a1 a2 a3"),
    with_hours(was, 1, 2),
    lineup_of("b1 a2 a1"),
    asking("b1 a1 a2", 1, 0),
  )
  expect has_to_count(state_with(was), "a", db => put_lineup(edit db, now))
  expect has_to_count(state_with(was), "sam", db => put_lineup(edit db, lineup_of("b1? a1 a2")))

  progress = Progress { started_at: Moment.epoch(), hours_left: 2, as_of: Moment.epoch() }
  expect has_to_count(state_with(working("a1")), "sam", db => {
    put_lineup(edit db, Lineup { ..working("a1"), progress })
  })
}
