// These tests break the rules in `State.rules` on purpose, which the requests never do.
import ./samples { calling, receipt, sample_network, second }

// Returns whether the rules allow this edit of a State that has version 2.
fn is_allowed<E>(make_edit: fn(edit State) fails E) -> Bool {
  var before = State.new()
  before.publish(Release(2, "green"), "green")

  var after = copy before, tx = saved_state.fake_tx("", Moment.epoch())
  tx.skip_proof()
  make_edit(edit after)
  saved_state.run_rules(before, after, edit tx)
  tx.broken_rule is none
}

test "the file changes only along with a higher version" {
  expect is_allowed(state => state.publish(Release(3, "amber"), "amber"))
  expect not is_allowed(state => state.pieces.put(0, Piece { bytes: "amber".bytes }))
  expect not is_allowed(state => state.earlier.put(earlier_key, state.earlier_after("amber")))
  expect not is_allowed(state => { state.release = Release(2, "amber") })
  expect not is_allowed(state => { state.release = Release(1, "green") })
}

// A receipt that shows r1 at the depot, with the only piece of that version.
fn at_depot(at: Int, version: Int, has_left: Bool = false) -> Receipt {
  var made = receipt("r1", "depot", at, [0], has_left: has_left)
  made.holding.version = version
  made
}

fn State.hear(edit self, heard: Receipt) {
  expect @accept_receipt(sample_network(), heard, 0s, none)
}

test "no bus is ahead of the published version" {
  expect is_allowed(state => state.hear(Receipt { ..at_depot(0, 2), running: 2 }))
  expect not is_allowed(state => state.hear(Receipt { ..at_depot(0, 2), running: 3 }))
  expect not is_allowed(state => state.hear(at_depot(0, 3)))
}

// Gives r1 a permission as if that were the time and the published version.
fn State.permit(edit self, at: Int, version: Version) {
  release = Release(version, "green")
  caller = calling("depot", second(at))
  request = SwitchRequest { bus: "r1", version, digest: release.digest }
  @hear(at_depot(at, version))
  var bus = @traffic.bus("r1")
  bus.allow_switch(sample_network(), release, caller, request, second(at))
  @traffic.put(sample_network(), :bus("r1", bus))
}

test "only a complete bus that's in range gets a permission" {
  expect is_allowed(state => state.permit(-30, 2))
  expect not is_allowed(state => state.permit(-31, 2))
  expect not is_allowed(state => state.permit(0, 1))
  for later in [at_depot(0, 2, has_left: true), at_depot(0, 1)] {
    expect not is_allowed(state => {
      state.permit(-1, 2)
      state.hear(later)
    })
  }
}

test "a bus loses its permission only along with all that it has reported" {
  var before = State.new()
  before.publish(Release(2, "green"), "green")
  before.permit(-1, 2)

  var after = copy before, tx = saved_state.fake_tx("", Moment.epoch())
  tx.skip_proof()
  after.forget(sample_network(), "r1", second(-1))
  has_receipt = each(false, true)
  if has_receipt { after.hear(at_depot(-1, 2)) }
  saved_state.run_rules(before, after, edit tx)
  expect (tx.broken_rule is not none) == has_receipt
}
