// The waits and doubts that hold up a switch.
import tasks
import server/scenarios { power_loss, start, wait }
import ../main {
  ask_to_switch, forget, four_pieces, hear, here, left, publish_file, report, status_of, time_now,
  with_rollout,
}
import ../network { NetworkFile }
import ../samples { one_line, two_bays }

with scenarios

// ## A bus that has driven on

// To the server, this terminal looks like one with a true clock and a fast link.
test "a fast clock and a slow link together can't switch a bus that has driven on" {
  is_junction_first = each(true, false)
  with_rollout(() => {
    arrived = Clock.now() + 25s
    wait(20s)
    passed = Clock.now()
    if is_junction_first { _ = report("a", [left("r1", "ff", at: passed)]) }
    wait(5s)
    _ = hear("depot", here("r1", "ff", at: arrived), stamp: arrived)
    if not is_junction_first { _ = report("a", [left("r1", "ff", at: passed)]) }

    power_loss()
    start([])
    expect ask_to_switch("depot", "r1", stamp: arrived + 1s) == "error heard_elsewhere"
  })
}

test "a bus that has just come from another unit may switch 30 seconds after it left" {
  with_rollout(() => {
    _ = report("c", [left("r1", "ff")])
    wait(29s)
    _ = report("depot", [here("r1", "ff")])
    expect ask_to_switch("depot", "r1") == "error heard_elsewhere"
    wait(1s)
    _ = report("depot", [here("r1", "ff")])
    expect ask_to_switch("depot", "r1") == "switch r1 1"
  })
}

// ## A terminal with two bays

test "a bus that's parked between two bays may switch at the one that heard it last" {
  with_rollout(two_bays(), () => {
    now = time_now()
    for turn in reverse 0..=12 {
      bay = if turn % 2 == 0 { "bay-a" } else { "bay-b" }
      expect hear(bay, here("r1", "ff", at: now - 10s * turn)) == "accepted"
    }

    expect ask_to_switch("bay-b", "r1") == "error not_here"
    expect ask_to_switch("bay-a", "r1") == "switch r1 1"
  })
}

test "when both bays report a bus at once, the one that heard it last may switch it" {
  with_rollout(two_bays(), () => {
    now = time_now()
    simulate(only: [], () => {
      _ = tasks.all(
        () => report("bay-a", [here("r1", "ff", at: now)]),
        () => report("bay-b", [here("r1", "ff", at: now - 20s)]),
      )
    })

    expect ask_to_switch("bay-b", "r1") == "error not_here"
    expect ask_to_switch("bay-a", "r1") == "switch r1 1"
  })
}

test "a bus that has just left the other bay has to wait" {
  with_rollout(two_bays(), () => {
    now = time_now()
    expect hear("bay-b", left("r1", "ff", at: now - 10s)) == "accepted"
    expect hear("bay-a", here("r1", "ff", at: now)) == "accepted"
    expect ask_to_switch("bay-a", "r1") == "error heard_elsewhere"
  })
}

test "the other bay doesn't cut short the wait that a junction started" {
  with_rollout(two_bays(), () => {
    now = time_now()
    expect hear("calle-170", here("r1", "ff", at: now - 20s)) == "accepted"
    expect hear("bay-b", here("r1", "ff", at: now - 10s)) == "accepted"
    expect hear("bay-a", here("r1", "ff", at: now)) == "accepted"
    expect ask_to_switch("bay-a", "r1") == "error heard_elsewhere"
  })
}

test "held-up reports from both bays can't switch a bus that one has reported as gone" {
  with_rollout(two_bays(), () => {
    now = time_now()
    expect hear("bay-a", left("r1", "ff", at: now - 20s), stamp: now - 20s) == "accepted"
    wait(2s)
    expect hear("bay-b", here("r1", "ff", at: now - 21s), stamp: now - 21s) == "accepted"
    wait(4s)
    expect hear("bay-a", here("r1", "ff", at: now - 22s), stamp: now - 19s) == "accepted"
    expect ask_to_switch("bay-a", "r1") == "error heard_elsewhere"
  })
}

test "a receipt that a junction sends again over a slower link doesn't lengthen the wait" {
  with_rollout(two_bays(), () => {
    now = time_now()
    expect hear("calle-170", left("r1", "ff", at: now)) == "accepted"
    wait(31s)
    expect hear("calle-170", left("r1", "ff", at: now), stamp: now + 2s) == "late"
    expect hear("bay-a", here("r1", "ff")) == "accepted"
    expect ask_to_switch("bay-a", "r1") == "switch r1 1"
  })
}

test "a terminal whose `left` was late can't switch the bus until a new `here` is accepted" {
  with_rollout(two_bays(), () => {
    now = time_now()
    expect hear("bay-a", here("r1", "ff", at: now)) == "accepted"
    before = status_of("r1")
    expect report("bay-a", [left("r1", "f", at: now - 8s)]).ends_with("receipts late")
    expect ask_to_switch("bay-a", "r1") == "error not_here"
    expect status_of("r1").outstanding == 0 and status_of("r1").last_seen == before.last_seen

    power_loss()
    start([])
    expect ask_to_switch("bay-a", "r1") == "error not_here"
    expect hear("bay-a", here("r1", "ff", at: now)) == "late"
    expect ask_to_switch("bay-a", "r1") == "error not_here"
    expect hear("bay-a", here("r1", "ff")) == "accepted"
    expect ask_to_switch("bay-a", "r1") == "switch r1 1"
  })
}

test "the `here` from before a late `left` isn't new, even if a repeat of it is accepted" {
  with_rollout(two_bays(), () => {
    now = time_now()
    expect hear("bay-a", here("r1", "ff", at: now)) == "accepted"
    expect hear("bay-a", left("r1", "ff", at: now - 8s)) == "late"
    wait(2s)
    expect hear("bay-b", here("r1", "ff", at: now + 2s)) == "accepted"
    wait(5s)
    expect hear("bay-a", here("r1", "ff", at: now), stamp: now + 1s) == "accepted"
    expect ask_to_switch("bay-a", "r1") == "error not_here"
  })
}

// ## A bus that has lost its pieces

// A's route is bay1, calle, and the terminal bay2 is beside bay1.
fn bay_beside() -> NetworkFile { one_line(terminals: ["bay1", "bay2"]) }

fn wait_until(time: Moment) { wait(time - Clock.now()) }

test "a held-up `here` can't switch a bus that another terminal has since heard with no pieces" {
  is_forgotten = each(false, true)
  with_rollout(bay_beside(), four_pieces(), () => {
    now = time_now()
    wait_until(now + 1s)
    expect hear("bay2", here("A", "0", at: now + 1s), stamp: now + 1s) == "accepted"
    wait_until(now + 1500ms)
    if is_forgotten { forget("A") }
    wait_until(now + 2s)
    expect hear("bay1", here("A", "f", at: now), stamp: now) == "accepted"
    expect ask_to_switch("bay1", "A", four_pieces()) == "error heard_elsewhere"
    expect status_of("A").will_switch is some(place) and place.at >= now + 31s

    start([])
    expect ask_to_switch("bay1", "A", four_pieces()) == "error heard_elsewhere"
    wait_until(now + 33s)
    expect hear("bay1", here("A", "f", at: now + 33s), stamp: now + 33s) == "accepted"
    expect ask_to_switch("bay1", "A", four_pieces()) == "switch A 1"
  })
}

test "a held-up `here` can switch a bus that another terminal has since heard with every piece" {
  with_rollout(bay_beside(), four_pieces(), () => {
    now = time_now()
    wait_until(now + 1s)
    expect hear("bay2", here("A", "f", at: now + 1s), stamp: now + 1s) == "accepted"
    wait_until(now + 2s)
    expect hear("bay1", here("A", "f", at: now), stamp: now) == "accepted"
    expect ask_to_switch("bay1", "A", four_pieces()) == "switch A 1"
  })
}

test "a terminal doesn't wait for its own `here` that lacked a piece" {
  with_rollout(bay_beside(), four_pieces(), () => {
    now = time_now()
    expect hear("bay1", here("A", "e", at: now), stamp: now) == "accepted"
    wait_until(now + 1s)
    expect hear("bay1", here("A", "f", at: now + 1s), stamp: now + 1s) == "accepted"
    expect ask_to_switch("bay1", "A", four_pieces()) == "switch A 1"
  })
}

test "whether a `here` starts a wait goes by the version that's current when it arrives" {
  is_published_first = each(false, true)
  with_rollout(bay_beside(), four_pieces(), () => {
    now = time_now()
    if not is_published_first {
      expect hear("bay2", here("A", "f", at: now), stamp: now) == "accepted"
    }

    publish_file(2, four_pieces())
    if is_published_first {
      expect hear("bay2", here("A", "f", at: now), stamp: now) == "accepted"
    }

    expect report("bay1", [here("A", "f", seconds: 5, version: 2)]).ends_with("receipts accepted")
    expect ask_to_switch("bay1", "A", four_pieces(), version: 2)
      == if is_published_first { "error heard_elsewhere" } else { "switch A 2" }
  })
}

test "a late `left` puts a `here` in doubt even if that lacked a piece" {
  with_rollout(bay_beside(), four_pieces(), () => {
    now = time_now()
    expect hear("bay1", here("A", "e", at: now), stamp: now) == "accepted"
    expect report("bay1", [left("A", "e", at: now - 8s, seconds: 5)]).ends_with("receipts late")
    expect ask_to_switch("bay1", "A", four_pieces()) == "error not_here"
  })
}

// ## Restarts

test "all that holds up a switch outlasts a kill" {
  buses = ["A", "B", "C", "D"]
  with_rollout(one_line(buses: buses), four_pieces(), () => {
    now = Clock.now()
    old_receipt = left("C", "f", at: now - 600s)
    expect report("portal", [here("A", "f"), left("A", "f", at: now - 8s)])
      .ends_with("receipts accepted late")
    expect report("calle", [left("B", "f", at: now - 5s), old_receipt])
      .ends_with("receipts accepted accepted")
    expect report("portal", [here("B", "f"), here("D", "f")])
      .ends_with("receipts accepted accepted")
    forget("C")
    before = buses.map(bus => status_of(bus))

    start([])
    for i, bus in buses {
      after = status_of(bus)
      expect after.stage == before[i].stage and after.outstanding == before[i].outstanding
      expect after.last_seen == before[i].last_seen
    }

    expect ask_to_switch("portal", "A", four_pieces()) == "error not_here"
    expect ask_to_switch("portal", "B", four_pieces()) == "error heard_elsewhere"
    expect ask_to_switch("portal", "D", four_pieces()) == "switch D 1"
    expect report("calle", [old_receipt]).ends_with("receipts late")
  })
}
