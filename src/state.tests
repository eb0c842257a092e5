// These tests break each rule in `State.rules` on purpose. The routes never do, so nothing else
// would notice if a rule were weakened or removed.

// Returns whether the rules let `user_id` make this edit, starting from Ann's workshop "w".
fn is_allowed(user_id: Str, make_edit: fn(edit State)) -> Bool {
  var before = State {}
  add_workshop(edit before, "w", "ann")
  var after = copy before, tx = saved_state.fake_tx(user_id, Moment.epoch())
  make_edit(edit after)
  saved_state.run_rules(before, after, edit tx)
  tx.broken_rule is none
}

fn add_workshop(edit state: State, id: Str, founder: Str) {
  state.workshops.put(id, Private(id, Workshop { name: "Solo", founder }))
}

test "a row belongs to the workshop in its key" {
  workshop = Workshop { name: "Solo", founder: "ann" }
  expect not is_allowed("ann", state => state.workshops.put("w", Private("other", workshop)))
}

test "a member founds at most 20 workshops" {
  expect is_allowed("ann", state => for i in 1..20 { add_workshop(edit state, "{i}", "ann") })
  expect not is_allowed("ann", state => for i in 1..21 { add_workshop(edit state, "{i}", "ann") })
}
