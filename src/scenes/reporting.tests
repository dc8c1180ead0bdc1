// A unit's report: its receipts, and the stock that it gets.
import json
import tasks
import server/scenarios { power_loss, start, write_file }
import ../main {
  call, call_at, four_pieces, here, left, report, status_of, with_rollout, with_server,
}
import ../release { piece_size }
import ../samples { one_line, ring_and_shuttle }

with scenarios

// ## Receipts

test "a receipt confirms pieces, and survives a power cut" {
  with_rollout(() => {
    expect status_of("r1").outstanding == 8
    heard = left("r1", "e")
    expect report("a", [heard]).ends_with("receipts accepted")

    power_loss()
    start([])
    expect status_of("r1").outstanding == 5 and status_of("r1").last_seen?.unit == "a"
    expect status_of("r2").outstanding == 8
    expect report("a", [heard]).ends_with("receipts late")
  })
}

test "a bad receipt confirms nothing, and doesn't hold up the others" {
  with_rollout(() => {
    reply = report("a", [
      left("stranger", "f"),
      left("r1", "ff8"),
      left("r1", "f", version: 2),
      left("r1", "f", at: Clock.now() + 1m),
      left("r2", "f"),
    ])
    expect reply.ends_with("receipts unknown_bus impossible impossible impossible accepted")
    expect status_of("r1").outstanding == 8 and status_of("r2").outstanding == 4
  })
}

test "a receipt can't be running a version that hasn't been published" {
  with_server(() => {
    expect report("a", [left("r1", "0", running: 1, version: 0)]).ends_with("receipts impossible")
    _ = call("operator", "publish 1 timings")
    expect status_of("r1").stage is :collecting and status_of("r1").running == 0
    expect report("a", [left("r1", "ff", running: 2)]).ends_with("receipts impossible")
  })
}

test "a receipt with extreme times doesn't upset later plans" {
  with_rollout(() => {
    forever_ago = left("r1", "8", at: Moment.epoch(), seconds: 1 << 56)
    parked = here("r2", "8", seconds: 1 << 56)
    expect report("a", [forever_ago, parked]).ends_with("receipts accepted accepted")
    expect report("b", [left("r1", "c")]).ends_with("receipts accepted")
    expect status_of("r1").will_finish is not none and status_of("r2").will_finish is not none
  })
}

test "a report may have 32 receipts" {
  with_rollout(one_line(), four_pieces(), () => {
    first = Clock.now() - 60s
    receipts = List.filled_by(32, i => left("A", "c", at: first + 1s * i))
    expect report("calle", receipts).ends_with("\nreceipts{" accepted".repeat(32)}")
    expect status_of("A").outstanding == 2
  })
}

test "a report that can't be read changes nothing" {
  with_rollout(() => {
    expect report("a", [left("r1", "f"), "left r2"]) == "error malformed"
    expect report("a", List.filled(33, left("r1", "f"))) == "error malformed"
    expect call("a", "report -1 0 0 0") == "error malformed"
    expect status_of("r1").outstanding == 8
  })
}

test "when two units report the same bus at once, the newer receipt wins" {
  with_rollout(() => {
    now = Clock.now()
    simulate(only: [], () => {
      _ = tasks.all(
        () => report("a", [left("r1", "c", at: now - 100s)]),
        () => report("b", [left("r1", "f", at: now)]),
      )
    })

    expect status_of("r1").outstanding == 4
  })
}

// ## Stocking

test "a unit is assigned as many whole pieces as its free and used space hold" {
  with_rollout(() => {
    expect call("b", "report {piece_size - 1} 0 0 0") == "stock 1 116188 0\nreceipts"
    expect call("b", "report {3 * piece_size - 1} 0 0 0") == "stock 1 116188 c\nreceipts"
    expect call("b", "report {piece_size} {2 * piece_size} 1 c") == "stock 1 116188 e\nreceipts"
    expect call("b", "report 0 {piece_size} 1 2") == "stock 1 116188 2\nreceipts"
    expect call("b", "report {1 << 56} {1 << 56} 0 0") == "stock 1 116188 ff\nreceipts"
  })
}

test "a unit drops the pieces that all of its buses have, until there's a new version" {
  with_server(() => {
    expect report("b") == "stock 0 0 0\nreceipts"
    _ = call("operator", "publish 1 timings")
    expect report("b", [left("r1", "ff"), left("r2", "fd")]).starts_with("stock 1 116188 02\n")
    _ = call("operator", "publish 2 small")
    expect report("b") == "stock 2 5 8\nreceipts"
  })
}

test "a unit is stocked for the buses that an edit of the network has put on its route" {
  with_rollout(() => {
    expect report("b", [left("r1", "ff"), left("r2", "fd")]).starts_with("stock 1 116188 02\n")
    write_file("network.json", json.encode(ring_and_shuttle(["r1", "r3"])))
    start([])
    expect report("b") == "stock 1 116188 f\nreceipts"
  })
}

test "a report that was repeated or overtaken is refused, even after a restart" {
  with_rollout(() => {
    now = Clock.now()
    expect call_at(now, "b", "report 0 0 0 0").starts_with("stock ")
    start([])
    expect call_at(now, "b", "report 0 0 0 0") == "error stale"
    expect call_at(now - 1s, "b", "report 99999 0 0 0") == "error stale"
  })
}
