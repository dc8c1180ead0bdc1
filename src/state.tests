// These tests break the rule in `State.rules` on purpose, which the requests never do.

// Returns whether the rules allow this edit of a State that has version 2.
fn is_allowed(make_edit: fn(edit State) fails Refusal) -> Bool {
  var before = State.new()
  before.publish(Release(2, "green"), "green")

  var after = copy before, tx = saved_state.fake_tx("", Moment.epoch())
  make_edit(edit after)
  saved_state.run_rules(before, after, edit tx)
  tx.broken_rule is none
}

test "the file changes only along with a higher version" {
  expect is_allowed(state => state.publish(Release(3, "amber"), "amber"))
  expect not is_allowed(state => state.pieces.put(0, Piece { bytes: "amber".bytes }))
  expect not is_allowed(state => { state.release = Release(2, "amber") })
  expect not is_allowed(state => { state.release = Release(1, "green") })
}
