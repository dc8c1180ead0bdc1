// What buses and units keep when a new version leaves pieces as they were.
import server/scenarios { power_loss, start }
import ../main {
  ask_to_switch, call, fleet, hear, here, left, preview_file, publish_file, report, same, status_of,
  timing_file, with_rollout, with_server,
}
import ../release { piece_size }
import ../samples { lettered, one_line }
import ../status { FleetStatus }

with scenarios

// ## Shared pieces

test "`same` is refused as a fetch is" {
  with_server(() => {
    expect call("a", "same 0 1") == "error report_first"
    _ = report("a")
    expect call("a", "same 0 1") == "error no_release"
    publish_file(2, "green")
    expect call("a", "same 2 2") == "same 2 2 8"
    expect call("a", "same 2 1") == "error wrong_version"
    expect call("a", "same 2 3") == "error wrong_version"
    expect call("a", "same 2 0") == "error malformed"
    expect call("operator", "same 2 2") == "error malformed"
  })
}

test "a piece is shared if it has the same number, length and bytes, whatever came in between" {
  with_server(() => {
    _ = report("a")
    publish_file(1, lettered("abcd"))
    publish_file(2, lettered("bbcd").first_items(4 * piece_size - 1))
    expect same(1, 2) == "6"
    publish_file(4, lettered("a"))
    expect same(1, 4) == "8" and same(2, 4) == "0"
    publish_file(5, lettered("abcde"))

    power_loss()
    start([])
    expect [0, 1, 2, 3, 4, 5, 6].map(from => same(from, 5)) == ["0", "f", "6", "0", "8", "f8", "0"]
  })
}

test "a version is remembered until there are nine more, not counting repeats or refusals" {
  with_server(() => {
    _ = report("a")
    for number in 1..=9 { publish_file(10 * number, "green") }

    publish_file(90, "green")
    expect call("operator", "publish 90 timings") == "error version_used"
    expect call("operator", "publish 85 small") == "error version_used"
    expect call("operator", "publish 100 absent") == "error no_such_file"
    expect same(10, 90) == "8"

    publish_file(100, "green")
    expect same(10, 100) == "0" and same(20, 100) == "8"
  })
}

test "a bus keeps the shared pieces that it lists, until a newer receipt drops them" {
  with_server(() => {
    publish_file(1, lettered("abcd"))
    _ = report("a", [left("r1", "e")])
    publish_file(2, lettered("axcd"))
    expect status_of("r1").outstanding == 2

    // This receipt lists pieces that version 1 never had, and is running a version it doesn't list.
    expect report("a", [left("r2", "ff"), left("s1", "0", running: 2)])
      .ends_with("receipts accepted accepted")
    expect status_of("r2").outstanding == 1 and status_of("s1").outstanding == 4
    expect report("b") == "stock 2 65536 5\nreceipts"

    _ = report("b", [left("r1", "0")])
    expect status_of("r1").outstanding == 4
  })
}

test "a bus that's complete by shared pieces has to take them over before it can switch" {
  with_rollout(() => {
    _ = report("depot", [here("r1", "ff")])
    publish_file(2, timing_file())
    status = status_of("r1")
    expect status.stage is :complete and status.will_finish is none
    expect status.will_switch?.unit == "depot"

    expect ask_to_switch("depot", "r1", version: 2) == "error incomplete"
    _ = report("depot", [here("r1", "ff", version: 2)])
    expect ask_to_switch("depot", "r1", version: 2) == "switch r1 2"
  })
}

test "a unit keeps the shared pieces that it holds, as far as they fit" {
  with_server(() => {
    publish_file(1, lettered("abcd"))
    publish_file(3, lettered("abcz"))
    expect call("b", "report 0 {piece_size} 1 2") == "stock 3 65536 2\nreceipts"
    expect call("b", "report 0 {2 * piece_size} 1 3") == "stock 3 65536 a\nreceipts"
    expect call("b", "report 0 {piece_size} 1 6") == "stock 3 65536 4\nreceipts"
    for other in [0, 2, 4] {
      expect call("b", "report 0 {piece_size} {other} 2") == "stock 3 65536 8\nreceipts"
    }
  })
}

// ## Small changes

// Starts a server on which A has all four pieces of version 1, B has the first two, and C has never
// been heard.
fn with_first_version(scenario: fn()) {
  with_rollout(one_line(buses: ["A", "B", "C"]), lettered("abcd"), () => {
    expect hear("portal", here("A", "f")) == "accepted"
    expect hear("portal", here("B", "c")) == "accepted"
    scenario()
  })
}

test "a change to one piece costs each bus only that piece, as its preview says" {
  with_first_version(() => {
    expect preview_file(lettered("axcd")) == "preview 4 1 8"
    expect fleet() is FleetStatus { version: 1, outstanding: 6, .. }
    publish_file(2, lettered("axcd"))
    expect fleet().outstanding == 8
    expect ["A", "B", "C"].map(bus => status_of(bus).outstanding) == [1, 3, 4]
  })
}

test "a unit that has reported is told which pieces are shared, even after a restart" {
  with_first_version(() => {
    publish_file(2, lettered("axcd"))
    expect call("calle", "same 1 2") == "error report_first"
    _ = report("calle")
    start([])
    expect call("calle", "same 1 2") == "same 1 2 b"
    expect call("calle", "same 2 2") == "same 2 2 f"
    expect call("calle", "same 0 2") == "same 0 2 0"
    expect call("calle", "same 1 1") == "error wrong_version"
  })
}

test "after a change, a unit is stocked by the buses' newest receipts, of either version" {
  with_first_version(() => {
    publish_file(2, lettered("axcd"))
    expect hear("portal", here("C", "f")) == "accepted"
    expect status_of("C").outstanding == 1
    expect hear("portal", here("B", "0", version: 2)) == "accepted"
    expect status_of("B").outstanding == 4
    expect hear("portal", here("B", "f", version: 2)) == "accepted"
    expect status_of("B").outstanding == 0
    expect report("calle", slots: 8) == "stock 2 65536 4\nreceipts"
  })
}

test "a bus that still has a file that's published again switches once it lists the new version" {
  with_first_version(() => {
    _ = report("calle")
    publish_file(2, lettered("axcd"))
    expect hear("portal", here("B", "f", version: 2)) == "accepted"
    expect hear("portal", here("C", "f")) == "accepted"

    expect preview_file(lettered("abcd")) == "preview 4 1 1"
    publish_file(4, lettered("abcd"))
    expect [1, 2, 3].map(from => same(from, 4, "calle")) == ["f", "b", "0"]
    expect status_of("A").stage is :complete and status_of("B").outstanding == 1

    expect hear("portal", here("A", "f")) == "accepted"
    expect ask_to_switch("portal", "A", lettered("abcd"), version: 4) == "error incomplete"
    expect hear("portal", here("A", "f", version: 4)) == "accepted"
    expect ask_to_switch("portal", "A", lettered("abcd"), version: 4) == "switch A 4"
  })
}

test "a unit with room for one piece keeps the shared one that it holds, if the buses lack it" {
  with_first_version(() => {
    for bus in ["A", "B", "C"] { expect hear("portal", here(bus, "0")) == "accepted" }

    publish_file(2, lettered("abcz"))
    expect call("calle", "report 0 16384 1 2") == "stock 2 65536 2\nreceipts"
  })
}

test "a piece isn't shared once its length has changed, or it has moved" {
  with_rollout(one_line(), lettered("abcz"), () => {
    _ = report("calle")
    for (version, contents, shared) in [
      (2, lettered("abc") + "z".repeat(100).bytes, "e"),
      (3, lettered("abc") + "z".repeat(200).bytes, "e"),
      (4, lettered("abc") + "z".repeat(200).bytes, "f"),
      (5, lettered("zabc"), "0"),
    ] {
      publish_file(version, contents)
      expect same(version - 1, version, "calle") == shared
    }
  })
}

test "a bus starts from nothing once its version is no longer remembered, as a preview warns" {
  with_first_version(() => {
    _ = report("calle")
    publish_file(2, lettered("axcd"))
    for version in 4..=9 { publish_file(version, lettered("zabc")) }

    for _ in 0..2 { publish_file(10, lettered("abcd")) }

    expect same(1, 10, "calle") == "f"
    for (bus, version) in [("A", 1), ("B", 2), ("C", 10)] {
      expect hear("portal", here(bus, "f", version: version)) == "accepted"
    }

    expect fleet().outstanding == 1
    expect preview_file(lettered("abcd")) == "preview 4 0 5"
    publish_file(11, lettered("abcd"))
    expect same(1, 11, "calle") == "0" and same(2, 11, "calle") == "b"
    expect fleet().outstanding == 5
  })
}

test "a change to one byte of the largest file sends only that piece" {
  set_time_limit(120s)
  with_first_version(() => {
    expect call("operator", "preview absent") == "error no_such_file"
    expect preview_file([]) == "error bad_file_size"

    var contents = List.filled(32 << 20, u8(0))
    publish_file(2, contents)
    for bus in ["A", "B", "C"] {
      expect hear("portal", here(bus, "f".repeat(512), version: 2)) == "accepted"
    }

    contents[0] = 1
    expect preview_file(contents) == "preview 2048 1 3"
    publish_file(3, contents)
    expect report("calle", slots: 8) == "stock 3 33554432 8\nreceipts"
  })
}
