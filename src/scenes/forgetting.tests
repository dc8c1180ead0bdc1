// Forgetting a bus whose computer was replaced.
import random
import tasks
import server/scenarios { power_loss, start, wait }
import ../main {
  ask_to_switch, call, fleet, forget, four_pieces, hear, here, left, preview_file, publish_file,
  receipt, report, seconds_to, status_of, time_now, with_rollout, with_server,
}
import ../samples { one_line, two_bays }
import ../status { BusStatus, FleetStatus }

with scenarios

test "the operator can forget any bus that's on a route, even before the first publication" {
  with_server(one_line(), () => {
    forget("A")
    expect call("operator", "forget Z") == "error unknown_bus"
    expect call("operator", "forget") == "error malformed"
    expect call("operator", "forget A B") == "error malformed"
    expect call("portal", "forget A") == "error malformed"

    publish_file(1, four_pieces())
    expect hear("portal", here("A", "f")) == "accepted"
    expect ask_to_switch("portal", "A", four_pieces()) == "switch A 1"
  })
}

// Starts a server whose two buses, A and B, have both switched to the four pieces of version 1.
fn with_switched_buses(scenario: fn()) {
  with_rollout(one_line(buses: ["A", "B"]), four_pieces(), () => {
    for bus in ["A", "B"] {
      expect hear("portal", here(bus, "f")) == "accepted"
      expect ask_to_switch("portal", bus, four_pieces()) == "switch {bus} 1"
      expect hear("portal", here(bus, "f", running: 1)) == "accepted"
    }

    expect fleet() == FleetStatus { version: 1, switched: 2, outstanding: 0 }
    expect report("calle", slots: 8) == "stock 1 65536 0\nreceipts"
    scenario()
  })
}

test "a forgotten bus is blank and is stocked for, and stays blank after a power cut" {
  blank = `{"route":"line","stage":"collecting","running":0,"may_switch_to":0,"outstanding":4}`
  with_switched_buses(() => {
    other = call("operator", "status B")
    forget("A")
    expect call("operator", "status A") == blank and call("operator", "status B") == other
    expect fleet() == FleetStatus { version: 1, collecting: 1, switched: 1, outstanding: 4 }
    expect report("calle", slots: 8) == "stock 1 65536 f\nreceipts"

    power_loss()
    start([])
    expect call("operator", "status A") == blank
    forget("A")
  })
}

test "a forgotten bus collects the file again, and needs a new permission to count as switched" {
  with_switched_buses(() => {
    for _ in 0..each(1, 2) { forget("A") }

    wait(1m)
    expect hear("portal", here("A", "c")) == "accepted"
    expect status_of("A").outstanding == 2 and status_of("A").last_seen?.unit == "portal"
    expect report("calle", slots: 8) == "stock 1 65536 3\nreceipts"

    expect hear("portal", here("A", "f", running: 1)) == "accepted"
    expect status_of("A") is BusStatus { stage: :complete, may_switch_to: 0, .. }
    expect ask_to_switch("portal", "A", four_pieces()) == "switch A 1"
    expect status_of("A").stage is :switched
  })
}

test "a forgotten bus loses its shared pieces too, in the fleet's total and in a preview" {
  with_switched_buses(() => {
    var contents = four_pieces()
    contents[0] = 'x'
    publish_file(2, contents)
    expect fleet().outstanding == 2
    forget("B")
    expect fleet().outstanding == 5
    expect preview_file(contents) == "preview 4 0 5"
  })
}

test "a `forget` that races a switch and a report leaves no permission, and spares other buses" {
  with_rollout(() => {
    _ = report("depot", [here("r1", "ff")])
    (_, reply, _) = simulate(only: [], () => {
      tasks.all(
        () => forget("r1"),
        () => ask_to_switch("depot", "r1"),
        () => report("a", [left("r1", "c"), left("r2", "f")]),
      )
    })

    expect reply == "switch r1 1" or reply == "error not_here"
    expect status_of("r1") is BusStatus { may_switch_to: 0, outstanding: 6 | 8, .. }
    expect status_of("r2").outstanding == 4
  })
}

// ## Receipts from before

test "only a possible receipt from after a `forget` counts, and a repeat forgets that too" {
  with_rollout(() => {
    older = left("r1", "c")
    wait(1m)
    _ = report("depot")
    _ = report("a", [left("r1", "ff")])
    forget("r1")
    expect report("a", [left("r1", "ff8"), left("r2", "f")]).ends_with("impossible accepted")
    expect status_of("r1").outstanding == 8

    expect report("a", [older, left("r1", "c")]).ends_with("receipts late accepted")
    expect status_of("r1").outstanding == 6
    forget("r1")
    expect status_of("r1") == BusStatus {
      route: "ring",
      stage: :collecting,
      running: 0,
      may_switch_to: 0,
      outstanding: 8,
      last_seen: none,
    }
  })
}

test "a receipt from before a `forget` is late and confirms nothing, even after a restart" {
  with_rollout(one_line(), four_pieces(), () => {
    now = Clock.now()
    day_old = left("A", "f", at: now - 24h, seconds: 10)
    expect report("calle", [day_old]).ends_with("receipts accepted")
    forget("A")
    start([])
    for heard in [day_old, left("A", "f", at: now - 10m, seconds: 10)] {
      expect report("calle", [heard]) == "stock 1 65536 f\nreceipts late"
      expect status_of("A") is BusStatus { outstanding: 4, last_seen: none, .. }
    }

    wait(1s)
    expect report("calle", [left("A", "c", at: now + 1s, seconds: 10)])
      .ends_with("receipts accepted")
    expect status_of("A").outstanding == 2
  })
}

test "a bus has the pieces of its newest receipt since it was forgotten, whatever the clocks say" {
  var rng = random.new(each(0..4))
  clocks = ["portal", "calle"].map(unit => (unit, 1s * rng.between(-25, 25)))
  with_rollout(one_line(), four_pieces(), () => {
    var newest = Moment.epoch(), outstanding = 4
    for _ in 0..60 {
      wait(10s)
      now = Clock.now()
      if rng.chance(0.1) { start([]) }
      if rng.chance(0.3) {
        forget("A")
        (newest, outstanding) = (now, 4)
      } else {
        // It's kept clear of a tie, which the time that a report takes to arrive would decide.
        made = now - 1s * rng.below(25) - 500ms
        if -200ms < made - newest < 200ms { continue }

        (unit, fast_by) = clocks[rng.below(2)]
        kind = if rng.chance(0.5) { "left" } else { "here" }
        lacking = rng.below(4)
        heard = receipt(kind, "A", ["f", "e", "c", "8"][lacking], at: made + fast_by)
        verdict = hear(unit, heard, stamp: Clock.now() + fast_by)
        expect verdict == if made > newest { "accepted" } else { "late" }
        if made > newest { (newest, outstanding) = (made, lacking) }
      }

      expect status_of("A").outstanding == outstanding
    }
  })
}

// ## Switches

// A report that takes this long to arrive makes its receipt look that much newer.
fn hear_slowly(unit: Str, heard: Str, delay: Duration) -> Text {
  stamp = Clock.now()
  wait(delay)
  hear(unit, heard, stamp)
}

test "a held-up `here` can't switch a forgotten bus that had left or lost pieces" {
  (unit, kind, hex) =
    each(("depot", "left", "ff"), ("a", "here", "ff"), ("depot", "here", "0"), ("end", "here", "0"))
  with_rollout(() => {
    made = Clock.now()
    held_up = here("r1", "ff")
    wait(5s)
    _ = report(unit, [receipt(kind, "r1", hex)])
    for round in 0..2 {
      forget("r1")
      start([])
      expect report("depot", [held_up]).ends_with("receipts late")
      expect ask_to_switch("depot", "r1") == "error not_here"

      expect hear_slowly("depot", held_up, Clock.now() - made) == "accepted"

      // The depot's own clock shows that it's no newer than a forgotten receipt from the depot.
      is_outdated = unit == "depot" or round == 1
      expect ask_to_switch("depot", "r1")
        == if is_outdated { "error not_here" } else { "error heard_elsewhere" }
    }

    _ = report("depot", [here("r1", "ff")])
    expect ask_to_switch("depot", "r1")
      == if unit == "depot" { "switch r1 1" } else { "error heard_elsewhere" }
  })
}

test "a repeat of the old computer's last receipt can't switch a forgotten bus" {
  with_rollout(two_bays(), () => {
    now = time_now()
    expect hear("bay-a", here("r1", "ff", at: now)) == "accepted"
    forget("r1")
    expect ask_to_switch("bay-a", "r1") == "error not_here"
    expect hear("bay-a", here("r1", "ff", at: now)) == "late"
    expect ask_to_switch("bay-a", "r1") == "error not_here"
    expect hear_slowly("bay-a", here("r1", "ff", at: now), 1s) == "accepted"
    expect ask_to_switch("bay-a", "r1") == "error not_here"
  })
}

test "a receipt that's late only because of a `forget` still starts its wait" {
  (unit, kind, hex) =
    each(("bay-b", "left", "ff"), ("bay-b", "here", "0"), ("calle-170", "here", "ff"))
  with_rollout(two_bays(), () => {
    now = time_now()
    forget("r1")
    expect report(unit, [receipt(kind, "r1", hex, at: now - 10s)]).ends_with("receipts late")
    expect hear("bay-a", here("r1", "ff")) == "accepted"
    expect ask_to_switch("bay-a", "r1") == "error heard_elsewhere"
    expect seconds_to(status_of("r1").will_switch, now) == ("bay-a", 20)
  })
}

test "a wait outlasts a `forget`, since a fast clock and a slow link can make a `here` look fresh" {
  with_rollout(() => {
    arrived = Clock.now() + 25s
    wait(20s)
    passed = Clock.now()
    _ = report("a", [left("r1", "ff", at: passed)])
    forget("r1")
    wait(5s)
    expect hear("depot", here("r1", "ff", at: arrived), stamp: arrived) == "accepted"
    expect ask_to_switch("depot", "r1", stamp: arrived + 1s) == "error heard_elsewhere"
    expect seconds_to(status_of("r1").will_switch, passed) == ("depot", 30)

    wait(26s)
    _ = report("depot", [here("r1", "ff")])
    expect ask_to_switch("depot", "r1") == "switch r1 1"
  })
}
