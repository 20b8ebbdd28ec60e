// These tests break the store's rule on purpose, which no request does.

// Returns whether the rule allows this edit to a State that has one meeting.
fn is_allowed(make_edit: fn(edit State)) -> Bool {
  var before = State.new()
  _ = before.open("june", ["ann"])

  var after = copy before, tx = saved_state.fake_tx("", Moment.epoch())
  make_edit(edit after)
  saved_state.run_rules(before, after, edit tx)
  tx.broken_rule is none
}

test "an entry can be added, but not changed or removed" {
  expect is_allowed(state => state.minutes.put(("may", 1), :opened(["bob"])))
  expect not is_allowed(state => state.minutes.put(("june", 1), :opened(["bob"])))
  expect not is_allowed(state => state.minutes.remove(("june", 1)))
}
