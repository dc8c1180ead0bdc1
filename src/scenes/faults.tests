// Crashes, power cuts and bad disks, and starting and stopping.
import json
import tasks
import server/scenarios { checkpoint, run_command, send_sigterm, set_disk_fault, wait, write_file }
import ../main {
  arguments, ask_to_switch, call, fetch, here, left, report, same, status_of, timing_file,
  with_rollout, with_server,
}
import ../samples { ring_and_shuttle }

with scenarios

// This runs many times, with a crash, a power cut or a bad disk at each step in turn.
test "whatever fails, a receipt or a switch that was acknowledged is kept" {
  with_rollout(() => {
    (stocked, switched) = simulate(() => {
      (report("depot", [here("r1", "ff"), here("r2", "f")]), ask_to_switch("depot", "r1"))
    })

    outstanding = (status_of("r1").outstanding, status_of("r2").outstanding)
    expect outstanding == (0, 4) or (outstanding == (8, 8) and not stocked.starts_with("stock"))
    if switched == "switch r1 1" { expect status_of("r1").may_switch_to == 1 }
  })
}

test "whatever fails, a unit is stocked by the receipts that were saved, and no others" {
  with_rollout(() => {
    _ = report("b", [left("r1", "ff"), left("r2", "f")])
    reply = simulate(() => report("b", [left("r2", "fd")]))

    // Otherwise a report that's still on its way could take effect between the two requests.
    if reply.is_empty() { wait(1m) }

    hex = if status_of("r2").outstanding == 1 { "02" } else { "0f" }
    expect report("c") == "stock 1 116188 {hex}\nreceipts"
  })
}

test "whatever fails, a bus is forgotten whole or not at all, and stays so once that's acknowledged" {
  with_rollout(() => {
    blank = status_of("r1")
    _ = report("depot", [here("r1", "ff", running: 1), here("r2", "f")])
    expect ask_to_switch("depot", "r1") == "switch r1 1"
    before = status_of("r1")

    reply = simulate(() => call("operator", "forget r1"))
    after = status_of("r1")
    expect after == blank or (after == before and reply != "forgotten r1")
    expect status_of("r2").outstanding == 4
  })
}

fn expect_one_whole_version(publish: fn() -> Text) {
  with_rollout(() => {
    _ = report("a")
    reply = publish()

    // Otherwise a request that's still on its way could take effect between the two fetches.
    if reply.is_empty() { wait(1m) }

    is_new = fetch("a", 2, 0) == "chunk 2 0\ngreen"
    is_old = fetch("a", 1, 0) == concat(["chunk 1 0\n", timing_file()[..1_024]])
    expect is_new != is_old
    expect if is_new { same(1, 2) == "0" } else { same(1, 1) == "ff" }
    if reply.starts_with("published") { expect is_new }
  })
}

test "whatever fails, a new version replaces the old one whole or not at all" {
  expect_one_whole_version(() => simulate(() => call("operator", "publish 2 small")))
}

test "a publication that arrives after its caller has given up leaves one whole version" {
  faults = "late(datagram, 1), order(3241001066)"
  expect_one_whole_version(
    () => simulate(replay: faults, () => call("operator", "publish 2 small"))
  )
}

// ## Starting and stopping

test "the server doesn't start on a network that couldn't work, and says why" {
  with_server(() => {
    send_sigterm()
    var network = ring_and_shuttle()
    for terminal in ["depot", "end"] { network.units[terminal].is_terminal = false }

    write_file("network.json", json.encode(network))
    result = run_command(arguments)
    expect result.exit_code == 2 and result.stderr.contains("has no terminal")
  })
}

test "SIGTERM stops the server cleanly, after it answers a report that has begun" {
  with_rollout(() => {
    since = checkpoint()
    set_disk_fault(:slow(500ms))
    (reply, _) = tasks.all(
      () => report("a", [left("r1", "f")]),
      () => {
        wait(100ms)
        send_sigterm()
      },
    )
    expect reply.ends_with("receipts accepted")
    expect since.exit_codes() == [0]
  })
}
