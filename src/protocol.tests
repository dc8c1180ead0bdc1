// A thorough run also tries these samples with damage, to look for panics.
import bitset { BitSet }
import ./samples { receipt }

test "a report is read with its receipts" {
  parsed =
    parse_unit_request("a", "report 70000 16384 1 2\nleft r1 5000 12 0 1 c\nhere r2 6000 3 0 1 0\n")
  expect parsed == :report(Report {
    space: Space { free: 70_000, used: 16_384 },
    holding: Holding { version: 1, pieces: BitSet.of([2]) },
    receipts: [
      receipt("r1", "a", 5, [0, 1], stopped: 12s),
      receipt("r2", "a", 6, [], stopped: 3s, has_left: false),
    ],
  })
}

expect parse_unit_request("a", "fetch 3 2048") == :fetch(3, 2_048)
expect parse_unit_request("a", "same 0 3") == :same(0, 3)

expect parse_unit_request("a", "switch r1 3 {"07".repeat(32)}")
  == :switch(SwitchRequest { bus: "r1", version: 3, digest: [7; 32] })

expect parse_operator_request("publish 3 timings") == :publish(3, "timings")
expect parse_operator_request("preview timings") == :preview("timings")
expect parse_operator_request("forget r1") == :forget("r1")

test "a unit's request that's incomplete, out of range or has an extra line isn't read" {
  body = each(
    "",
    "report 1 1 1",
    "report 99999999999999999999 0 0 0",
    "report 0 0 0 0\ngone r1 5000 12 0 1 c",
    "report 0 0 0 0\nleft r1 999999999999999999 12 0 1 c",
    "fetch 3 2048\nfetch 3 0",
    "same 1 0",
    "same -1 3",
    "same 1 3\nsame 2 3",
    "switch r1 3 07",
  )
  expect parse_unit_request("a", body) is none
}
