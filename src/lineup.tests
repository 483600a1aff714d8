import ./work { Hold }

// A task's id begins with its manager's, so "a2" is a task of the manager "a". "a2?" is that task
// on hold, and "a2~" is it once it has been started and has kept an hour.
pub fn task_named(name: Str) -> Task {
  Task {
    id: name.replace("?", "").replace("~", ""),
    owner_id: name.first_bytes(1),
    details: Details { title: "Work", hours: 1 },
    hold: if name.has('?') { hold_named("h") } else { none },
    minutes_kept: if name.has('~') { 60 } else { none },
  }
}

pub fn lineup_of(ids: Str) -> Lineup { Lineup { tasks: ids_in(ids).map(id => task_named(id)) } }

pub fn hold_named(id: Str) -> Hold { Hold { id, reason: "Waiting", since: Moment.epoch() } }

pub fn ids_in(text: Str) -> List<Text> { text.words().list().map(word => Text(word)) }

pub fn order_of(lineup: Lineup) -> Text { lineup.tasks.map(it => copy it.id).join(" ") }

test "a manager's tasks take the order that they ask for, in the places that they hold" {
  var lineup = lineup_of("a1 b1 a2 c1 b2 a3")
  lineup.rearrange("a", ids_in("a3 a1 a2"))
  expect order_of(lineup) == "a3 b1 a1 c1 b2 a2"
}

test "any shuffle of your own tasks is obeyed" (rows: List<(Bool, u8)>) {
  var lineup = Lineup {}, ranked = List<(u8, Text)>()
  for i, (is_mine, rank) in rows {
    id = if is_mine { "a{i}" } else { "b{i}" }
    lineup.tasks.push(task_named(id))
    if is_mine { ranked.push((rank, id)) }
  }

  order = ranked.sorted().map(((_, id)) => copy id)
  lineup.rearrange("a", order)
  expect lineup.tasks.filter(it => it.owner_id == "a").map(it => copy it.id) == order
}

test "an order has to name each of your waiting tasks once, and no others" {
  var lineup = lineup_of("a1 b1 a2")
  order = ids_in(each("", "a2", "a2 a2", "a2 b1", "a2 a9", "a2 a1 a1", "a2 a1 b1"))
  expect lineup.rearrange("a", order) fails _
}

test "the task being worked on can't be moved, edited or withdrawn, but those behind it can" {
  var lineup = lineup_of("a1 a2 b1 a3")
  _ = lineup.start("a1", Moment.epoch())
  expect lineup.withdraw("a", "a1") fails e and e.message.contains("has been started")
  expect lineup.revise("a", "a1", Details { title: "More", hours: 9 }) fails _

  lineup.rearrange("a", ids_in("a3 a2"))
  expect order_of(lineup) == "a1 a3 b1 a2"
  expect lineup.rearrange("a", ids_in("a2 a1 a3")) fails e
    and e.message.contains("has been started")
}

test "a withdrawn task gives up its place, and only its manager can withdraw it" {
  var lineup = lineup_of("a1 b1 a2")
  expect lineup.withdraw("b", "a1") fails e and e.kind is :forbidden
  _ = lineup.withdraw("a", "a1")
  expect order_of(lineup) == "b1 a2"
}

test "only the highest task that isn't on hold can be started" {
  var lineup = lineup_of("a1? b1~? c1 a2")
  expect lineup.start(each("a1", "b1"), Moment.epoch()) fails e
    and e.message == "That task is on hold."
  expect lineup.start("a2", Moment.epoch()) fails _
  _ = lineup.start("c1", Moment.epoch())
  expect lineup.finish(each("a1", "b1")) fails _
  expect lineup.finish("c1").id == "c1" and order_of(lineup) == "a1 b1 a2"
}

test "the next task is the nearest below that isn't on hold, unless a released one waits above" {
  (ids, place, next): (Str, Size, Size?) = each(
    ("a1 b1 c1", 0, 1),
    ("a1", 0, none),
    ("a1 b1? c1~?", 0, none),
    ("a1? b1 c1? a2~ b2", 1, 3),
    ("a1~ b1", 1, none),
    ("a1 b1? c1 a2", 2, none),
  )

  var lineup = lineup_of(ids)
  expect lineup.next_place() is none
  lineup.progress = Progress {
    started_at: Moment.epoch(),
    hours_left: 1,
    as_of: Moment.epoch(),
    place,
  }

  expect lineup.next_place() == next
}

test "a drag passes over a task that's on hold or was ever started, and can't take it along" {
  var lineup = lineup_of("a1 {each("a2?", "a2~", "a2~?")} a3")
  lineup.rearrange("a", ids_in("a3 a1"))
  expect order_of(lineup) == "a3 a2 a1"
  expect lineup.rearrange("a", ids_in(each("a2 a3 a1", "a2 a3", "a3 a2"))) fails _
}

test "a task on hold can be edited only if it was never started, and stays on hold" {
  var lineup = lineup_of("a1? a2~? a3~")
  more = Details { title: "More", hours: 9 }
  lineup.revise("a", "a1", more)
  expect lineup.tasks[0] == Task { ..task_named("a1?"), details: more }
  expect lineup.revise("a", each("a2", "a3"), more) fails _
}

test "work stays on its task as those above it leave" {
  var lineup = lineup_of("a1~? b1? c1? b2 b3")
  _ = lineup.start("b2", Moment.epoch())
  _ = lineup.withdraw("a", "a1")
  expect lineup.worked_on()?.id == "b2"
  lineup.withdraw_all("b")
  expect order_of(lineup) == "c1 b2" and lineup.worked_on()?.id == "b2"
}
