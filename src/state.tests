// These tests break each rule in `State.rules` on purpose. The routes never do, so nothing else
// would notice if a rule were weakened or removed.

const noon = Moment.from_seconds(1_800_000_000)

fn town() -> State {
  var state = State {}
  state.neighborhoods.insert("hill", Neighborhood { name: "Hill" })
  state
}

// Returns the rule that `user_id` breaks by making this edit, or "" if the edit is allowed.
fn broken_rule(before: State, user_id: Str, make_edit: fn(edit State)) -> Text {
  role = if user_id == "control" { control_role } else { 0 }
  var after = copy before, tx = saved_state.fake_tx(user_id, noon, role)
  make_edit(edit after)
  saved_state.run_rules(before, after, edit tx)
  if tx.broken_rule is some(rule) { "{rule.text()}" } else { "" }
}

test "only the control room sets things up" {
  rule = "only the control room sets things up"
  vlei = Neighborhood { name: "Vlei" }
  expect broken_rule(town(), "control", state => state.neighborhoods.put("vlei", vlei)) == ""
  expect broken_rule(town(), "sipho", state => state.neighborhoods.put("vlei", vlei)) == rule
}
