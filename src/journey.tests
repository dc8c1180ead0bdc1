import ./samples { receipt, second }

fn shuttle() -> List<Leg> {
  ["depot", "a", "end", "a"].map(unit => Leg {
    unit,
    travel: 100s,
    stopping: 20s,
    bytes_per_second: piece_size,
  })
}

fn contact(unit: Str, at: Int, has_left: Bool = true) -> Contact {
  receipt("s1", unit, at, [], has_left: has_left).contact
}

fn left_depot() -> Position { Position { stop: 0, contact: contact("depot", 0) } }

test "a visit is expected until it's a minute overdue" {
  expect next_visit(shuttle(), left_depot(), second(180))
    == Visit { stop: 1, arrives: second(100), stays: 20s }
  expect next_visit(shuttle(), left_depot(), second(181))
    == Visit { stop: 2, arrives: second(220), stays: 20s }
}

test "a bus that has missed a whole lap could be anywhere" {
  expect next_visit(shuttle(), left_depot(), second(540))?.stop == 0
  expect next_visit(shuttle(), left_depot(), second(541)) is none
}

test "a bus that's still in range has the rest of its stop to come" {
  waiting = Position { stop: 2, contact: contact("end", 50, has_left: false) }
  expect next_visit(shuttle(), waiting, second(50))
    == Visit { stop: 2, arrives: second(50), stays: 10s }
}

test "the time tells which way a bus is passing a unit" {
  expect locate(shuttle(), left_depot(), contact("a", 130)) == 1
  expect locate(shuttle(), left_depot(), contact("a", 340)) == 3
  inbound = Position { stop: 3, contact: contact("a", 340, has_left: false) }
  expect locate(shuttle(), inbound, contact("a", 345)) == 3
  expect locate(shuttle(), none, contact("end", 0)) == 2
  expect locate(shuttle(), left_depot(), contact("b", 100)) is none
}

test "the stops between two contacts were missed, if the bus took about the usual time" {
  expect missed_stops(shuttle(), left_depot(), Position { stop: 3, contact: contact("a", 400) })
    == [1, 2]
  expect missed_stops(shuttle(), left_depot(), Position { stop: 1, contact: contact("a", 120) })
    == []
  expect missed_stops(shuttle(), left_depot(), Position { stop: 3, contact: contact("a", 100) })
    == []
  expect missed_stops(shuttle(), left_depot(), Position { stop: 3, contact: contact("a", 9_000) })
    == []
}

test "a bus that's held up at a junction hasn't turned back" {
  held_up = Contact { ..contact("a", 250), stopped: 150s }
  expect locate(shuttle(), left_depot(), held_up) == 1
}

test "a miss is counted just before a terminal where buses wait a long time" {
  var legs = shuttle()
  legs[0].stopping = 10m
  left_end = Position { stop: 2, contact: contact("end", 0) }
  arrived = Position { stop: 0, contact: contact("depot", 230, has_left: false) }
  expect missed_stops(legs, left_end, arrived) == [3]
}
