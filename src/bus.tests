import ./samples { receipt, sample_release }

test "the newest receipt says what's outstanding, even if the bus has lost pieces" {
  var bus = Bus.new()
  expect bus.outstanding(sample_release(4)).list() == [0, 1, 2, 3]
  expect bus.accept(receipt("r1", "a", 100, [0, 2]), 0s, none)
  expect bus.outstanding(sample_release(4)).list() == [1, 3]
  expect bus.accept(receipt("r1", "b", 200, [3]), 0s, none)
  expect bus.outstanding(sample_release(4)).list() == [0, 1, 2]
}

test "a repeated or overtaken receipt changes nothing" {
  var bus = Bus.new()
  expect bus.accept(receipt("r1", "b", 200, [0, 1], has_left: false), 0s, none)
  expect bus.accept(receipt("r1", "b", 200, [0, 1]), 0s, none)
  expect not bus.accept(receipt("r1", "b", 200, [0, 1]), 0s, none)
  expect not bus.accept(receipt("r1", "b", 200, [0], has_left: false), 0s, none)
  expect not bus.accept(receipt("r1", "a", 100, [0]), 0s, none)
  expect bus.outstanding(sample_release(4)).list() == [2, 3]
}

test "pieces of one version don't count toward the next" {
  var bus = Bus.new()
  expect bus.accept(receipt("r1", "a", 100, [0, 1]), 0s, none)
  expect bus.outstanding(Release { ..sample_release(2), version: 2 }).list() == [0, 1]
}

test "a receipt that's sent again over a slower link is still a repeat" {
  var bus = Bus.new()
  expect bus.accept(receipt("r1", "a", 100, [0], has_left: false), 0s, none)
  expect bus.accept(receipt("r1", "a", 101, [0, 1]), 0s, none)
  expect not bus.accept(receipt("r1", "a", 100, [0], has_left: false), 9s, none)
  expect not bus.accept(receipt("r1", "a", 101, [0, 1]), 9s, none)
}
