import ./release { piece_size }
import ./samples { second }

fn ring() -> List<Leg> {
  ["depot", "a", "b"].map(unit => Leg {
    unit,
    travel: 100s,
    stopping: 10s,
    bytes_per_second: piece_size,
  })
}

// A lap takes 330 seconds, and delivers 4 pieces at a and 10 at b.
const services = [Service { can_switch: true }, Service { slots: 4 }, Service { slots: 99 }]

fn visit(stop: Size, arrives: Int) -> Visit { Visit { stop, arrives: second(arrives), stays: 10s } }

test "a stop delivers no more than its unit can store, or than the bus has time for" {
  expect finishing_visit(ring(), services, visit(1, 0), 4) == visit(1, 0)
  expect finishing_visit(ring(), services, visit(1, 0), 5) == visit(2, 110)
  expect finishing_visit(ring(), services, visit(1, 0), 14) == visit(2, 110)
  expect finishing_visit(ring(), services, visit(1, 0), 15) == visit(1, 330)
  expect finishing_visit(ring(), services, visit(1, 0), 1_400) == visit(2, 99 * 330 + 110)
}

test "a bus that's just leaving the only useful unit finishes on its next lap" {
  only_a = [Service {}, Service { slots: 4 }, Service {}]
  expect finishing_visit(ring(), only_a, Visit { ..visit(1, 0), stays: 0s }, 1) == visit(1, 320)
}

test "a bus switches at the next terminal" {
  expect switching_visit(ring(), services, visit(1, 0)) == visit(0, 220)
  expect switching_visit(ring(), services, visit(0, 0)) == visit(0, 0)
}

test "nothing is predicted on a route whose units are all silent" {
  expect finishing_visit(ring(), [Service {}; 3], visit(1, 0), 1) is none
  expect switching_visit(ring(), [Service {}; 3], visit(1, 0)) is none
}
