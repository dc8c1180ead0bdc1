import ./samples { receipt, second }

fn shuttle() -> List<Leg> {
  ["depot", "a", "end", "a"].map(unit => Leg {
    unit,
    travel: 100s,
    stopping: 20s,
    bytes_per_second: piece_size,
  })
}

fn contact(unit: Str, at: Int, has_left: Bool = true) -> Contact {
  receipt("s1", unit, at, [], has_left: has_left).contact
}

fn left_depot() -> Position { Position { stop: 0, contact: contact("depot", 0) } }

test "a visit is expected until it's a minute overdue" {
  expect next_visit(shuttle(), left_depot(), second(180))
    == Visit { stop: 1, arrives: second(100), stays: 20s }
  expect next_visit(shuttle(), left_depot(), second(181))
    == Visit { stop: 2, arrives: second(220), stays: 20s }
}

test "a bus that has missed a whole lap could be anywhere" {
  expect next_visit(shuttle(), left_depot(), second(540))?.stop == 0
  expect next_visit(shuttle(), left_depot(), second(541)) is none
}

test "a bus that's still in range has the rest of its stop to come" {
  waiting = Position { stop: 2, contact: contact("end", 50, has_left: false) }
  expect next_visit(shuttle(), waiting, second(50))
    == Visit { stop: 2, arrives: second(50), stays: 10s }
}

test "the time tells which way a bus is passing a unit" {
  expect locate(shuttle(), left_depot(), contact("a", 130)) == 1
  expect locate(shuttle(), left_depot(), contact("a", 340)) == 3
  inbound = Position { stop: 3, contact: contact("a", 340, has_left: false) }
  expect locate(shuttle(), inbound, contact("a", 345)) == 3
  expect locate(shuttle(), none, contact("end", 0)) == 2
  expect locate(shuttle(), left_depot(), contact("b", 100)) is none
}

test "the stops between two contacts were missed, if the bus took about the usual time" {
  expect missed_stops(shuttle(), left_depot(), Position { stop: 3, contact: contact("a", 400) })
    == [1, 2]
  expect missed_stops(shuttle(), left_depot(), Position { stop: 1, contact: contact("a", 120) })
    == []
  expect missed_stops(shuttle(), left_depot(), Position { stop: 3, contact: contact("a", 100) })
    == []
  expect missed_stops(shuttle(), left_depot(), Position { stop: 3, contact: contact("a", 9_000) })
    == []
}

test "a bus that's held up at a junction hasn't turned back" {
  held_up = Contact { ..contact("a", 250), stopped: 150s }
  expect locate(shuttle(), left_depot(), held_up) == 1
}

test "a miss is counted just before a terminal where buses wait a long time" {
  var legs = shuttle()
  legs[0].stopping = 10m
  left_end = Position { stop: 2, contact: contact("end", 0) }
  arrived = Position { stop: 0, contact: contact("depot", 230, has_left: false) }
  expect missed_stops(legs, left_end, arrived) == [3]
}

type Junction = Int where 0 <= it < 3
type Seconds = Int where 1 <= it <= 1_800
data DrawnLeg { junction: Junction, travel: Seconds, stopping: Seconds }

fn DrawnLeg.leg(self) -> Leg {
  Leg {
    unit: "u{@junction}",
    travel: 1s * @travel,
    stopping: 1s * @stopping,
    bytes_per_second: piece_size,
  }
}

test "a bus that arrives on time is placed there, with its misses, however long it stays" (
  from: DrawnLeg,
  skipped: List<DrawnLeg>,
  to: DrawnLeg,
  rest: List<DrawnLeg>,
  stopped: Seconds,
  has_left: Bool,
) {
  legs = ([from] + skipped + [to] + rest).map(drawn => drawn.leg())
  stop = skipped.size + 1
  arrives = skipped.sum(drawn => drawn.travel + drawn.stopping) + to.travel
  set_off = Position { stop: 0, contact: contact(legs[0].unit, 0) }
  heard = Contact { ..contact(legs[stop].unit, arrives + stopped, has_left), stopped: 1s * stopped }

  expect locate(legs, set_off, heard) == stop
  expect missed_stops(legs, set_off, Position { stop, contact: heard })
    == List.filled_by(skipped.size, i => i + 1)
}
