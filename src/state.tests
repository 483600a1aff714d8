// These tests break each rule in `State.rules` on purpose. The mutations never do, so nothing else
// would notice if a rule were weakened or removed.

// Returns whether the rules let `user_id` make this edit, starting from a State in which Sam has
// a queue, with the managers "a" and "b".
fn is_allowed(user_id: Str, role: Int = 0, make_edit: fn(edit State)) -> Bool {
  var before = State {}
  before.queues.insert("q", Queue { name: "Office", assistant_id: "sam" })
  for id in ["a", "b"] {
    before.managers.insert(("q", id), Manager { email: "", is_let_in: true })
  }

  var after = copy before, tx = saved_state.fake_tx(user_id, Moment.epoch(), role)
  make_edit(edit after)
  saved_state.run_rules(before, after, edit tx)
  tx.broken_rule is none  // It's an Error, whose text() is the rule's message, or else its name.
}

test "only staff can set someone else's name" {
  expect is_allowed("ann", current => current.names.put("ann", "Ann"))
  expect not is_allowed("bo", current => current.names.put("ann", "Ann"))
  expect is_allowed("bo", Role.staff.rank(), current => current.names.put("ann", "Ann"))
}

test "only its assistant can change a queue's settings" {
  renamed = Queue { name: "Desk", assistant_id: "sam" }
  expect is_allowed("sam", db => db.queues.put("q", renamed))
  expect not is_allowed("ann", db => db.queues.put("q", renamed))

  taken_over = Queue { ..renamed, assistant_id: "ann" }
  expect not is_allowed(each("ann", "sam"), db => db.queues.put("q", taken_over))
  expect not is_allowed("sam", db => db.queues.remove("q"))
}

test "only the assistant lets a manager in or removes one" {
  (asking, let_in) = (Manager { email: "" }, Manager { email: "", is_let_in: true })
  expect is_allowed("d", db => db.managers.put(("q", "d"), asking))
  expect is_allowed("sam", db => db.managers.put(("q", "d"), let_in))
  expect not is_allowed(each("d", "a"), db => db.managers.put(("q", "d"), let_in))
  expect is_allowed(each("sam", "a"), db => db.managers.remove(("q", "a")))
  expect not is_allowed("b", db => db.managers.remove(("q", "a")))
}
