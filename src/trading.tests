import ./lineup { ids_in, lineup_of, order_of }

// The holder of the place `from` has asked for the place `to`, in a proposal whose id is "p".
pub fn asking(ids: Str, from: Size, to: Size) -> Lineup {
  var lineup = lineup_of(ids)
  proposer = copy lineup.tasks[from].owner_id
  _ = propose(edit lineup, "p", proposer, from, to, "", Moment.epoch())
  lineup
}

test "only its holder can accept a swap, and only once" {
  var lineup = asking("a1 c1 b1 a2", 2, 0)
  expect accept(edit lineup, each("b", "c"), "p") fails e and e.kind is :forbidden
  _ = accept(edit lineup, "a", "p")
  expect order_of(lineup) == "b1 c1 a1 a2"
  expect accept(edit lineup, "a", "p") fails _
}

test "a swap offers your own task for someone else's higher, waiting one" {
  var lineup = lineup_of("a1 b1 a2 b2 c1")
  _ = lineup.start("a1", Moment.epoch())
  (from, to) = (each(0..6), each(0..6))
  expect (objection(lineup, "b", from, to) is none) == ((from, to) == (3, 2))
}

test "a task is offered in one swap at a time" {
  expect objection(asking("a1 c1 b1", 2, 0), "b", 2, 1) is not none
}

test "a swap is refused once either task has moved" {
  var lineup = asking("a1 a2 b1 b2", 2, 0)
  (manager, order) = each(("a", "a2 a1"), ("b", "b2 b1"))
  lineup.rearrange(manager, ids_in(order))
  expect accept(edit lineup, "a", "p") fails e and e.message == has_lapsed
}

test "a swap outlasts changes that leave both tasks in place, and lapses when they move up" {
  var lineup = asking("c1 a1 c2 b1 c3", 3, 1)
  lineup.rearrange("c", ids_in("c3 c1 c2"))
  _ = lineup.withdraw("c", "c2")
  _ = lineup.start("c3", Moment.epoch())
  expect remove_lapsed(edit lineup).is_empty()

  _ = lineup.finish("c3")
  expect remove_lapsed(edit lineup).size == 1 and lineup.proposals.is_empty()
}

test "a swap passes over a task that's on hold or was ever started, and can't be for one" {
  var lineup = asking("a1 {each("a2?", "a2~")} b1 b2? b3~", 2, 0)
  _ = accept(edit lineup, "a", "p")
  expect order_of(lineup) == "b1 a2 a1 b2 b3"
  expect objection(lineup, "b", each(3, 4), 2) is not none
  expect objection(lineup_of("{each("a1?", "a1~")} b1"), "b", 1, 0) is not none
}
