// These tests break each rule in `State.rules` on purpose. The mutations never do, so nothing else
// would notice if a rule were weakened or removed. The same works for a rule that you add.

// Returns whether the rules let `user_id` make this edit.
fn is_allowed(user_id: Str, role: Int = 0, make_edit: fn(edit State)) -> Bool {
  before = State {}
  var after = copy before, tx = saved_state.fake_tx(user_id, Moment.epoch(), role)
  make_edit(edit after)
  saved_state.run_rules(before, after, edit tx)
  tx.broken_rule is none  // It's an Error, whose text() is the rule's message, or else its name.
}

test "only a coordinator can set someone else's name" {
  expect is_allowed("ann", current => current.names.put("ann", "Ann"))
  expect not is_allowed("bo", current => current.names.put("ann", "Ann"))
  expect is_allowed("bo", Role.coordinator.rank(), current => current.names.put("ann", "Ann"))
}

test "only a coordinator changes a village" {
  village = Village { name: "Tera", district: "Tillabéri", language: "Zarma" }
  expect is_allowed(
    "ann",
    Role.coordinator.rank(),
    current => current.villages.put("tera", village),
  )
  expect not is_allowed("bo", current => current.villages.put("tera", village))
}

test "only a coordinator assigns agents" {
  key: (Text, Text) = ("tera", "awa")
  expect is_allowed(
    "ann",
    Role.coordinator.rank(),
    current => current.assignments.put(key, Assignment {}),
  )
  expect not is_allowed(
    "awa",
    Role.agent.rank(),
    current => current.assignments.put(key, Assignment {}),
  )
}
