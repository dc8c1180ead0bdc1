// Which buses may switch, where, and with what.
import tasks
import server/scenarios { wait }
import ../main {
  ask_to_switch, call, four_pieces, hear, here, left, publish_file, report, status_of, with_rollout,
  with_server,
}
import ../samples { one_line }
import ../status { BusStatus }

with scenarios

test "a bus with the whole file may switch at a terminal, and nowhere else" {
  with_rollout(() => {
    _ = report("c", [here("r1", "ff")])
    expect ask_to_switch("c", "r1") == "error not_terminal"
    expect ask_to_switch("depot", "r1") == "error not_here"
    expect ask_to_switch("depot", "r9") == "error unknown_bus"
    expect status_of("r1").may_switch_to == 0

    wait(100s)
    _ = report("depot", [here("r1", "ff")])
    expect ask_to_switch("end", "r1") == "error not_here"
    expect ask_to_switch("depot", "r1") == "switch r1 1"
    expect status_of("r1").may_switch_to == 1 and status_of("r1").running == 0

    _ = report("depot", [left("r1", "ff", seconds: 9, running: 1)])
    expect status_of("r1").running == 1
    expect ask_to_switch("depot", "r1") == "error not_here"
  })
}

test "a bus that hasn't been heard for a while isn't taken to be at the terminal" {
  with_rollout(() => {
    _ = report("depot", [here("r1", "ff")])
    wait(31s)
    expect ask_to_switch("depot", "r1") == "error not_here"
  })
}

test "a switch that was held up can't use a receipt that has expired since" {
  fast_by = each(0s, 29s)
  with_rollout(() => {
    heard = Clock.now() + fast_by
    expect hear("depot", here("r1", "ff", at: heard), stamp: heard) == "accepted"
    wait(58s)
    expect ask_to_switch("depot", "r1", stamp: heard + 29s) == "error not_here"
  })
}

test "a receipt is no fresher because its report was held up too" {
  with_rollout(() => {
    sent = Clock.now() - 29s
    expect hear("depot", here("r1", "ff", at: sent - 29s), stamp: sent) == "accepted"
    expect ask_to_switch("depot", "r1", stamp: sent) == "error not_here"
  })
}

test "a terminal whose clock is fast or slow can still switch a bus" {
  fast_by = each(-29s, 29s)
  with_rollout(() => {
    heard = Clock.now() + fast_by
    _ = hear("depot", here("r1", "ff", at: heard), stamp: heard)
    expect ask_to_switch("depot", "r1", stamp: Clock.now() + fast_by) == "switch r1 1"
  })
}

test "the next junction's receipt is the newer one, whichever clock is wrong" {
  (depot_fast_by, junction_fast_by) = each((25s, 0s), (0s, -25s), (29s, -29s))
  with_rollout(() => {
    arrived = Clock.now() + depot_fast_by
    _ = hear("depot", here("r1", "ff", at: arrived), stamp: arrived)
    wait(20s)
    passed = Clock.now() + junction_fast_by
    expect hear("a", left("r1", "ff", at: passed), stamp: passed) == "accepted"
    expect ask_to_switch("depot", "r1", stamp: Clock.now() + depot_fast_by) == "error not_here"
    expect status_of("r1").last_seen?.unit == "a" and status_of("r1").may_switch_to == 0
  })
}

test "a bus may not switch to a file that's incomplete, corrupt or replaced" {
  with_rollout(() => {
    _ = report("depot", [here("r1", "fe"), here("r2", "ff")])
    expect ask_to_switch("depot", "r1") == "error incomplete"
    expect ask_to_switch("depot", "r2", "other") == "error corrupt"

    _ = call("operator", "publish 2 timings")
    expect ask_to_switch("depot", "r2") == "error wrong_version"
    expect ask_to_switch("depot", "r2", version: 2) == "error incomplete"
  })
}

test "a switch that's wrong in several ways gets the first reason" {
  with_server(one_line(), () => {
    expect ask_to_switch("calle", "Z", "other") == "error unknown_bus"
    expect ask_to_switch("calle", "A", "other") == "error no_release"

    publish_file(1, four_pieces())
    expect ask_to_switch("calle", "A", "other", version: 2) == "error not_terminal"
    expect ask_to_switch("portal", "A", "other", version: 2) == "error not_here"

    expect hear("portal", here("A", "e")) == "accepted"
    expect ask_to_switch("portal", "A", "other", version: 2) == "error wrong_version"
    expect ask_to_switch("portal", "A", "other") == "error incomplete"
  })
}

test "a bus that runs the new version without permission isn't counted as switched" {
  with_rollout(() => {
    expect report("depot", [here("r1", "f", running: 1)]).ends_with("receipts accepted")
    expect status_of("r1") is BusStatus { stage: :collecting, running: 1, may_switch_to: 0, .. }
    _ = report("depot", [here("r1", "ff", seconds: 8, running: 1)])
    expect status_of("r1").stage is :complete
    expect ask_to_switch("depot", "r1") == "switch r1 1"
    expect status_of("r1").stage is :switched
  })
}

test "a switch that races a new version is either allowed first or refused" {
  with_rollout(() => {
    _ = report("depot", [here("r1", "ff")])
    (reply, _) = simulate(only: [], () => {
      tasks.all(() => ask_to_switch("depot", "r1"), () => call("operator", "publish 2 small"))
    })

    outcome = (reply, status_of("r1").may_switch_to)
    expect outcome == ("switch r1 1", 1) or outcome == ("error wrong_version", 0)
  })
}
