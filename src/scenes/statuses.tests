// What the operator is told about a bus and the fleet.
import json
import server/scenarios { start, wait, write_file }
import ../main {
  ask_to_switch, call, fleet, four_pieces, hear, here, left, report, seconds_to, status_of,
  time_now, with_rollout, with_server,
}
import ../network { NetworkFile }
import ../samples { one_line, ring_and_shuttle, two_bays }
import ../status { BusStatus, FleetStatus, Place }

with scenarios

// ## Counts

test "a status needs a known bus and a published file" {
  with_server(() => {
    expect call("operator", "status r1") == "error no_release"
    expect call("operator", "status r9") == "error unknown_bus"
  })
}

test "the fleet's status counts the buses at each stage" {
  with_rollout(() => {
    _ = report("depot", [here("r1", "ff"), here("r2", "ff")])
    _ = ask_to_switch("depot", "r2")
    _ = report("depot", [left("r2", "ff", running: 1)])
    expect call("operator", "status")
      == `{"version":1,"collecting":1,"complete":1,"switched":1,"outstanding":8}`
    expect status_of("r1").will_finish is none and status_of("r1").will_switch?.unit == "depot"
    expect status_of("r2").will_switch is none
  })
}

test "the fleet's total covers every bus in the network, at any stage, and no other" {
  with_rollout(() => {
    _ = report("depot", [here("r1", "ff"), here("r2", "f")])
    _ = ask_to_switch("depot", "r1")
    _ = report("depot", [left("r1", "fe", running: 1)])
    expect fleet() is FleetStatus { switched: 1, outstanding: 13, .. }

    write_file("network.json", json.encode(ring_and_shuttle(["r1", "r3"])))
    start([])
    expect fleet().outstanding == 17
  })
}

// ## Predictions

test "a missed contact moves the predicted finish down the route" {
  with_rollout(() => {
    for unit in ["a", "b", "c"] { _ = report(unit) }

    expect status_of("r1").will_finish is none
    set_off = time_now()
    _ = report("depot", [left("r1", "0", at: set_off, seconds: 10)])
    expect status_of("r1").will_finish == Place { unit: "b", at: set_off + 210s }
    expect status_of("r1").will_switch == Place { unit: "depot", at: set_off + 430s }

    wait(3m)
    expect status_of("r1").will_finish == Place { unit: "c", at: set_off + 320s }
    expect status_of("r1").outstanding == 8
  })
}

test "a contact has its full minute, though one unit's clock is slow and another's is fast" {
  with_rollout(() => {
    set_off = Clock.now() - 29s
    _ = hear("depot", left("r1", "0", at: set_off, seconds: 10), stamp: set_off)
    expect report("a").starts_with("stock 1 116188 f\n")

    // The bus was due to leave a five seconds ago.
    wait(115s)
    expect report("b", stamp: Clock.now() + 29s) == "stock 1 116188 0f\nreceipts"
  })
}

fn four_stops() -> NetworkFile { one_line(junctions: ["c1", "c2", "c3"], buses: ["A", "B"]) }

// A leaves portal, and is next heard leaving c3 this much later, as B leaves portal. Gives the
// scenario that time. A lap takes 2,440 seconds, and only c1 and c2 have any room.
fn after_unheard_drive(took: Duration, scenario: fn(Moment)) {
  with_rollout(four_stops(), four_pieces(), () => {
    for unit in ["c1", "c2"] { _ = report(unit) }

    now = time_now()
    for (unit, bus, at) in [("portal", "A", now - took), ("c3", "A", now), ("portal", "B", now)] {
      expect hear(unit, left(bus, "0", at: at, seconds: 10)) == "accepted"
    }

    scenario(now)
  })
}

test "a bus that was parked for over a lap doesn't write off the junctions that it then passed" {
  after_unheard_drive(each(2_600s, 3_000s, 3_600s), now => {
    expect status_of("B").will_finish == Place { unit: "c1", at: now + 600s }
    expect status_of("B").will_switch == Place { unit: "portal", at: now + 2_430s }
  })
}

test "a bus that passed junctions unheard in the usual time writes them off" {
  after_unheard_drive(1_830s, _ => {
    expect status_of("B") is BusStatus { will_finish: none, will_switch: none, .. }
  })
}

test "a bus that took over twice the usual time adds no miss, even within a lap" {
  (took, is_missed) = each((2_435s, false), (2_425s, true))
  with_rollout(four_stops(), four_pieces(), () => {
    _ = report("c1")
    _ = report("c3", slots: 0)

    now = time_now()
    for (unit, bus, at) in [("portal", "A", now - took), ("c2", "A", now), ("portal", "B", now)] {
      expect hear(unit, left(bus, "0", at: at, seconds: 10)) == "accepted"
    }

    status = status_of("B")
    if is_missed {
      expect status.will_finish is none and status.will_switch is none
    } else {
      expect status.will_finish == Place { unit: "c1", at: now + 600s }
      expect status.will_switch == Place { unit: "portal", at: now + 2_430s }
    }
  })
}

test "`last_seen` goes by the unit's clock, and predictions by the server's" {
  with_rollout(one_line(), four_pieces(), () => {
    _ = report("calle")
    now = time_now()
    slow = now - 20s
    expect hear("portal", left("A", "0", at: slow, seconds: 10), stamp: slow) == "accepted"

    status = status_of("A")
    expect status.last_seen == Place { unit: "portal", at: slow }
    expect seconds_to(status.will_finish, now) == ("calle", 600)
    expect seconds_to(status.will_switch, now) == ("portal", 1_210)
  })
}

// ## Predictions during a wait

test "a switch is predicted for the end of the wait" {
  with_rollout(two_bays(), () => {
    now = time_now()
    expect hear("calle-170", left("r1", "ff", at: now - 12s)) == "accepted"
    expect hear("bay-a", here("r1", "ff", at: now)) == "accepted"
    expect ask_to_switch("bay-a", "r1") == "error heard_elsewhere"
    expect seconds_to(status_of("r1").will_switch, now) == ("bay-a", 18)
  })
}

test "a bus that will reach its terminal during a wait is predicted to switch when that ends" {
  with_rollout(two_bays(), () => {
    now = time_now()
    _ = report("bay-a")
    expect hear("calle-170", left("r1", "ff", at: now)) == "accepted"
    expect seconds_to(status_of("r1").will_switch, now) == ("bay-a", 30)
  })
}

test "a prediction doesn't wait for its own terminal's `left`, or for the other bay's `here`" {
  with_rollout(two_bays(), () => {
    now = time_now()
    expect hear("bay-a", left("r1", "ff", at: now - 10s)) == "accepted"
    expect hear("bay-b", here("r1", "ff", at: now - 5s)) == "accepted"
    expect seconds_to(status_of("r1").will_switch, now) == ("bay-b", 20)
    expect hear("bay-a", here("r1", "ff", at: now)) == "accepted"
    expect seconds_to(status_of("r1").will_switch, now) == ("bay-a", 0)
    expect ask_to_switch("bay-a", "r1") == "switch r1 1"
  })
}
