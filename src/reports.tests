// These tests follow one bus, r1, around the ring, with a file of 40 pieces. The other buses
// already have it all.
import ./samples {
  calling, published_state, receipt, sample_network, sample_rollout, second, send_report,
}
import ./status { Place }

fn span(from: Size, to: Size) -> List<Size> { List.filled_by(to - from, i => from + i) }

// Returns the stock that the unit is assigned. The times are true ones, and the unit's clock adds
// `fast_by` to them.
fn State.report(
  edit self,
  unit: Str,
  at: Int,
  slots: Size,
  receipts: List<Receipt> = [],
  fast_by: Duration = 0s,
) -> List<Size> {
  dated = receipts.map(made => Receipt {
    ..made,
    contact: Contact { ..made.contact, at: made.contact.at + fast_by },
  })

  caller = calling(unit, second(at), fast_by)
  outcome = send_report(edit self, sample_network(), caller, dated, slots * piece_size)
  expect outcome.verdicts.all(verdict => verdict is :accepted)
  outcome.stock.pieces.list()
}

fn State.outstanding(self, bus: Str) -> List<Size> {
  @traffic.bus(bus).outstanding(sample_rollout(40)).list()
}

// The bus leaves the depot at second 0, with nothing. It's due at a from 100 to 110, and at b
// at 210.
fn after_leaving_depot() -> State {
  var state = published_state(40)
  _ = state.report("depot", 0, 0, [
    receipt("r1", "depot", 0, []),
    receipt("r2", "depot", 0, span(0, 40)),
    receipt("s1", "depot", 0, span(0, 40)),
  ])
  state
}

test "each unit is stocked with what the bus will still lack when it gets there" {
  var state = after_leaving_depot()
  expect state.report("a", 1, 4) == span(0, 4)
  expect state.report("b", 2, 15) == span(4, 19)

  // The bus will only have time for ten of b's pieces.
  expect state.report("c", 3, 4) == span(14, 18)
  expect state.outstanding("r1") == span(0, 40)
}

test "what a bus didn't collect moves to the next unit" {
  var state = after_leaving_depot()
  expect state.report("a", 1, 4) == span(0, 4)
  expect state.report("b", 2, 4) == span(4, 8)
  _ = state.report("a", 111, 4, [receipt("r1", "a", 110, [0, 2])])
  expect state.report("b", 112, 4) == [1, 3, 4, 5]
}

test "when no receipt comes, the pieces stay outstanding and move to the next unit" {
  var state = after_leaving_depot()
  expect state.report("a", 1, 4) == span(0, 4)
  expect state.report("b", 170, 4) == span(4, 8)
  expect state.report("b", 171, 4) == span(0, 4)
  expect state.outstanding("r1") == span(0, 40)
}

test "a unit that has gone silent isn't counted on" {
  var state = after_leaving_depot()
  expect state.report("c", 1, 4) == span(0, 4)
  expect state.report("depot", 301, 4) == span(4, 8)
  expect state.report("depot", 302, 4) == span(0, 4)
}

test "after a small change, a bus is planned for just the pieces that it lacks" {
  var state = after_leaving_depot()
  _ = state.report("depot", 1, 0, [receipt("r1", "depot", 1, span(0, 38))])
  expect state.report("a", 2, 4) == [38, 39]

  var contents = List.filled(40 * piece_size, u8(0))
  contents[5 * piece_size] = 1
  state.publish(Release(2, contents), contents)

  // a isn't counted on until it has heard of the new version.
  expect state.report("b", 3, 2) == [5, 38]
  expect state.report("a", 4, 4) == [5, 38, 39]
  expect state.will_finish(4)?.unit == "a"
}

test "a receipt from off the route still confirms pieces" {
  var state = after_leaving_depot()
  expect state.report("end", 50, 4, [receipt("r1", "end", 50, span(0, 6))]) == []
  expect state.report("c", 51, 4) == span(6, 10)
}

test "less is expected of a junction where buses stop only briefly" {
  var state = after_leaving_depot()
  _ = state.report("a", 1, 10, [receipt("r2", "a", 1, span(0, 40), stopped: 3s)])
  expect state.report("b", 2, 4) == span(3, 7)
}

test "less is expected of a junction that buses miss" {
  var state = after_leaving_depot()
  _ = state.report("b", 220, 0, [receipt("r2", "b", 220, span(0, 40))])
  _ = state.report("depot", 440, 0, [receipt("r1", "depot", 440, [])])

  // Both buses have now missed a.
  expect state.report("a", 441, 4) == span(0, 4)
  expect state.report("b", 442, 4) == span(0, 4)
}

test "a forgotten bus's stopping times and misses stay, and its next receipt adds no miss" {
  var state = after_leaving_depot()
  _ = state.report("b", 213, 0, [receipt("r1", "b", 213, [], stopped: 3s)])
  state.forget(sample_network(), "r1", second(214))
  _ = state.report("depot", 440, 0, [receipt("r1", "depot", 440, [])])

  expect state.traffic.history(("ring", 1, "a")).contact_chance() == 0.0
  expect state.traffic.history(("ring", 2, "b")).usual_stop() == 3s
  expect state.traffic.history(("ring", 3, "c")).contact_chance() == 1.0
}

// Both routes' laps take 440 seconds.
test "a bus that's unheard for a whole lap adds no miss, wherever it was and is next heard" {
  (bus, route) = each(("r1", "ring"), ("s1", "shuttle"))
  (from, to, has_left) = (units[each(0..5)], units[each(0..5)], each(false, true))
  var before = after_leaving_depot()
  _ = before.report(from, 10, 0, [receipt(bus, from, 10, [], has_left: has_left)])
  for unheard in 440..1_000 by 40 {
    // It's then in range for 10 seconds, and is heard as it arrives and as it leaves, or only once.
    arrives = 10 + unheard
    here = receipt(bus, to, arrives, [], stopped: 0s, has_left: false)
    left = receipt(bus, to, arrives + 10, [])
    for receipts in [[here, left][..], [left][..]] {
      var state = copy before
      _ = state.report(to, arrives + 10, 0, receipts)
      expect state.traffic.legs_of(sample_network(), route).all(leg => leg.contact_chance == 1.0)
    }
  }
}

// Of the last 16 buses to pass a, this many missed it, and the others stopped for this long.
fn State.observe_a(edit self, misses: Int, stopped: Duration) {
  for i in 0..16 {
    @add_passage(
      sample_network(),
      ("ring", 1, "a"),
      if i < misses { :missed } else { :stopped(stopped) },
    )
  }
}

fn State.will_finish(self, now: Int) -> Place? {
  status.of_bus(self, sample_network(), "r1", second(now)).will_finish
}

test "a junction that nearly every bus misses isn't counted on, however much it could send" {
  var state = after_leaving_depot()
  state.observe_a(15, 640s)
  expect state.report("a", 1, 40) == span(0, 40)
  expect state.report("b", 2, 10) == span(3, 13)
  expect state.will_finish(2)?.unit == "b"

  // A bus that's in range hasn't missed it.
  _ = state.report("a", 101, 40, [receipt("r1", "a", 101, [], stopped: 1s, has_left: false)])
  expect state.will_finish(101) == Place { unit: "a", at: second(101) }
}

test "one miss doesn't write off a junction that sends each bus one piece" {
  var state = after_leaving_depot()
  state.observe_a(1, 1s)
  _ = state.report("a", 1, 4)
  expect state.will_finish(1)?.unit == "a"
}

test "the nearest bus is stocked with all that it has time for, unless every bus has missed" {
  var state = after_leaving_depot()
  misses = each(0..=16)
  state.observe_a(misses, 10s)
  _ = state.report("depot", 2, 0, [
    receipt("r1", "depot", 1, span(0, 10)),
    receipt("r2", "depot", 2, span(10, 40)),
  ])
  expect state.report("a", 3, 10) == if misses < 16 { span(10, 20) } else { span(0, 10) }
}

type Misses = Int where 0 <= it < 16
type Seconds = Int where 1 <= it <= 600
type Slots = Int where 1 <= it < 40

test "plans and predictions count on a junction as often as buses make contact with it" (
  misses: Misses,
  seconds: Seconds,
  slots: Slots,
) {
  var state = after_leaving_depot()
  state.observe_a(misses, 1s * seconds)
  _ = state.report("a", 1, slots)
  share = F64(16 - misses) / 16.0
  per_contact = min(Int(seconds), Int(slots))

  // No other unit has any space yet. The lap that's predicted is out by less than two contacts.
  finish = state.will_finish(1) else panic("a delivers something")
  laps = (finish.at.seconds() - 100) / (430 + seconds) + 1
  expect (F64(laps) * share - F64(40.ceil_div(per_contact))).abs() < 2.0

  // The next unit starts where the average bus would have got to.
  expect (F64(state.report("b", 2, 1)[0]) - F64(per_contact) * share).abs() <= 0.5
}

const units = ["depot", "a", "b", "c", "end"]

type UnitNumber = Int where 0 <= it < 5
type ClockError = Int where -30 <= it <= 30
type Pause = Int where 1 <= it <= 240

// After a pause, a unit hears r1 or s1, which has no pieces.
data Passing { pause: Pause, unit: UnitNumber, is_shuttle: Bool }

// Every unit reports after each passing. Returns each stock, with the prediction for r1 by then.
fn plans_for(passings: [Passing], errors: [ClockError; 5]) -> List<(List<Size>, Place?)> {
  var state = after_leaving_depot(), now = 30, plans = List<(List<Size>, Place?)>()
  for passing in passings {
    now += passing.pause
    bus = if passing.is_shuttle { "s1" } else { "r1" }
    for number, unit in units {
      heard: List<Receipt> = if number == passing.unit { [receipt(bus, unit, now, [])] } else { [] }
      stock = state.report(unit, now, 4, heard, 1s * errors[number])
      plans.push((stock, state.will_finish(now)))
    }
  }

  plans
}

test "wrong clocks change no stock and no prediction" (
  passings: List<Passing>,
  errors: [ClockError; 5],
) {
  expect plans_for(passings, errors) == plans_for(passings, [0; 5])
}
