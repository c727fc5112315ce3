// These tests break each rule in `State.rules` on purpose. The mutations never do, so nothing else
// would notice if a rule were weakened or removed.

// Ann and Amy are altos, and Tom is a tenor. Dee directs.
fn sample_state() -> State {
  var sample = State {}
  for id in ["ann", "amy"] { sample.seats.put(id, :alto) }
  sample.seats.put("tom", :tenor)
  sample
}

// Returns the name of the rule that stops this edit, or none if it's allowed.
fn broken_rule(user_id: Str, make_edit: fn(edit State)) -> Text? {
  before = sample_state()
  role: Role = if user_id == "dee" { :director } else { :singer }
  var after = copy before, tx = saved_state.fake_tx(user_id, Moment.epoch(), role.rank())
  make_edit(edit after)
  saved_state.run_rules(before, after, edit tx)
  tx.broken_rule.map(rule => "{rule.text()}")
}

test "only a director can set someone else's name" {
  expect broken_rule(each("ann", "dee"), db => db.names.put("ann", "Ann")) is none
  expect broken_rule("tom", db => db.names.put("ann", "Ann"))
    == "only a director can set someone else's name"
}

test "only a director decides who is in which section" {
  rule = "only a director decides who is in which section"
  expect broken_rule("dee", db => db.seats.put("ann", :bass)) is none
  expect broken_rule("ann", db => db.seats.put("ann", :bass)) == rule
  expect broken_rule("mal", db => db.seats.put("mal", :bass)) == rule
  expect broken_rule("ann", db => db.seats.remove("tom")) == rule
}
