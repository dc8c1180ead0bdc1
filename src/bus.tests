import ./rollout { Earlier }
import ./samples { calling, receipt, sample_network, sample_release, sample_rollout, second }

fn Bus.hear(edit self, heard: Receipt, lag: Duration = 0s) -> Bool {
  @accept(sample_network(), sample_release(4), heard, lag, none)
}

test "the newest receipt says what's outstanding, even if the bus has lost pieces" {
  var bus = Bus.new()
  expect bus.outstanding(sample_rollout(4)).list() == [0, 1, 2, 3]
  expect bus.hear(receipt("r1", "a", 100, [0, 2]))
  expect bus.outstanding(sample_rollout(4)).list() == [1, 3]
  expect bus.hear(receipt("r1", "b", 200, [3]))
  expect bus.outstanding(sample_rollout(4)).list() == [0, 1, 2]
}

test "a repeated or overtaken receipt changes nothing" {
  var bus = Bus.new()
  expect bus.hear(receipt("r1", "b", 200, [0, 1], has_left: false))
  expect bus.hear(receipt("r1", "b", 200, [0, 1]))
  expect not bus.hear(receipt("r1", "b", 200, [0, 1]))
  expect not bus.hear(receipt("r1", "b", 200, [0], has_left: false))
  expect not bus.hear(receipt("r1", "a", 100, [0]))
  expect bus.outstanding(sample_rollout(4)).list() == [2, 3]
}

test "pieces of one version count toward the next only if they're listed and shared" {
  var bus = Bus.new()
  expect bus.hear(receipt("r1", "a", 100, [0, 1]))
  release = Release { ..sample_release(3), version: 2 }
  expect bus.outstanding(Rollout { release }).list() == [0, 1, 2]

  earlier = Earlier { version: 1, digests: Frozen.of([]), shared: BitSet.of([1, 2]) }
  expect bus.outstanding(Rollout { release, earlier: [earlier] }).list() == [0, 2]
}

test "a receipt that's sent again over a slower link is still a repeat" {
  var bus = Bus.new()
  expect bus.hear(receipt("r1", "a", 100, [0], has_left: false))
  expect bus.hear(receipt("r1", "a", 101, [0, 1]))
  expect not bus.hear(receipt("r1", "a", 100, [0], has_left: false), lag: 9s)
  expect not bus.hear(receipt("r1", "a", 101, [0, 1]), lag: 9s)
}

// A slow clock looks just like datagrams that were held up.
test "a terminal whose clock is slow has that much less time to ask" {
  slow_by = each(0, 25, 30)
  var bus = Bus.new()
  expect bus.hear(receipt("r1", "depot", 0, [0], has_left: false), lag: 1s * slow_by)
  expect bus.ask_at(30, slow_by) succeeds
  expect bus.ask_at(31, slow_by) fails Refusal.not_here
}

fn Bus.ask_at(edit self, now: Int, slow_by: Int) {
  caller = calling("depot", second(now), fast_by: -1s * slow_by)
  request = SwitchRequest { bus: "r1", version: 1, digest: sample_release(1).digest }
  @allow_switch(sample_network(), sample_release(1), caller, request, second(now))
}

// An earlier build's row, in which the depot heard r1 with the only piece at second 100, by a clock
// that's 2 seconds slow.
fn saved_row() -> BusV1 {
  heard = receipt("r1", "depot", 100, [0], has_left: false)
  BusV1 { confirmed: heard.holding, contact: heard.contact, lag: 2s, was_whole: true }
}

test "a row that an earlier build saved keeps its receipt, its permission and its `forget`" {
  row = BusV1 { ..saved_row(), stop: 3, running: 4, may_switch_to: 5, forgotten_at: second(6) }
  bus = Bus.upgrade(row)
  expect bus.confirmed == row.confirmed and bus.newest?.contact == row.contact
  expect bus.newest?.lag == 2s and bus.stop == 3 and bus.running == 4 and bus.may_switch_to == 5
  expect bus.forgotten_at == second(6) and bus.holdups == Holdups { newest_was_whole: true }
}

test "a row that an earlier build saved keeps all that holds up a switch" {
  row = saved_row()
  wait = Wait { unit: "a", began: second(90), dated: second(90) }
  later = Heard { contact: receipt("r1", "a", 103, []).contact, lag: 0s }
  expect refusal_from(row) is none
  expect refusal_from(BusV1 { ..row, latest_wait: wait }) == :heard_elsewhere
  expect refusal_from(BusV1 { ..row, heard_elsewhere: second(90) }) == :heard_elsewhere
  expect refusal_from(BusV1 { ..row, doubted: row.contact }) == :not_here
  expect refusal_from(BusV1 { ..row, forgotten: later }) == :not_here
}

fn refusal_from(row: BusV1) -> Refusal? {
  var bus = Bus.upgrade(row)
  bus.ask_at(105, 2) catch Refusal(refusal) { return refusal }

  none
}
