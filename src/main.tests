// These tests run the real main on a simulated network, disk and clock.
import codec
import json
import random
import sha256
import server/scenarios {
  checkpoint, move_clock, power_loss, run_command, send_sigterm, set_disk_fault, start, wait,
  udp_connect_to, write_bytes, write_file,
}
import ./quota
import ./release { piece_size }
import ./samples { lettered, one_line, ring_and_shuttle, two_bays }
import ./status { BusStatus, FleetStatus, Place }

with scenarios

const secret = "a secret for the tests"
const arguments = "serve --listen 127.0.0.1:8090 --network network.json --inbox inbox --data data"

// The file has eight pieces, and the last one is short.
fn timing_file() -> List<u8> { List.filled_by(7 * piece_size + 1_500, i => u8(i % 251)) }

fn four_pieces() -> List<u8> { lettered("abcd") }

fn digest_of(contents: [u8]) -> Text { codec.hex(sha256.sha256(contents)) }

fn with_server(network: NetworkFile = ring_and_shuttle(), scenario: fn()) {
  scenarios.run(
    main,
    settings: ["JUNCTIONS_SECRET={secret}"] + arguments.words().list(),
    files: [
      ("network.json", json.encode(network)),
      ("inbox/timings", timing_file()),
      ("inbox/small", "green"),
      ("outside", "x"),
    ],
    scenario,
  )
}

fn key_of(caller: Str) -> Key { sha256.hmac_bytes(secret, caller) }

// Returns the datagram that comes back, which is empty if none does.
fn send(caller: Str, datagram: [u8]) -> List<u8> {
  udp_connect_to(caller, 8090)
  write_bytes(caller, datagram, 2s).bytes()
}

// Returns the reply's body, which is empty if there was no reply.
fn call_at(stamp: Moment, caller: Str, body: Str) -> List<u8> {
  request = envelope.seal_request(key_of(caller), caller, stamp, body)
  var reply = send(caller, request)

  // A delayed reply to an earlier request has that one's stamp.
  while reply.split(' ').get(1) is some(echoed) and echoed != "{stamp.ms()}" {
    reply = send(caller, [])
  }

  if reply.is_empty() { return [] }
  envelope.open_reply(key_of(caller), request, reply) else panic("the reply isn't signed")
}

// Starts a server on which this file has been published as version 1.
fn with_rollout(
  network: NetworkFile = ring_and_shuttle(),
  file: List<u8> = timing_file(),
  scenario: fn(),
) {
  with_server(network, () => {
    write_file("inbox/timings", file)
    expect call("operator", "publish 1 timings").starts_with("published 1 ")
    scenario()
  })
}

// The server's time, in the whole milliseconds that a datagram gives.
fn time_now() -> Moment { Clock.now().round_down(1ms) }

fn call(caller: Str, body: Str, stamp: Moment? = none) -> Text {
  call_at(stamp else Clock.now(), caller, body).utf8_lossy()
}

// Sends one datagram many times at once, and returns the replies.
fn send_copies(count: Size, caller: Str, body: Str) -> List<Text> {
  datagram = envelope.seal_request(key_of(caller), caller, Clock.now(), body)
  tasks.map_index(count, i => send("copier-{i}", datagram).utf8_lossy())
}

// ## The operator's requests

fn publish_file(version: Int, contents: [u8]) {
  wait(1s)  // for the operator's quota
  write_file("inbox/next", contents)
  expect call("operator", "publish {version} next").starts_with("published {version} ")
}

fn preview_file(contents: [u8]) -> Text {
  wait(1s)  // for the operator's quota
  write_file("inbox/next", contents)
  call("operator", "preview next")
}

fn forget(bus: Str) { expect call("operator", "forget {bus}") == "forgotten {bus}" }

fn fleet() -> FleetStatus {
  json.try_decode<FleetStatus>(call("operator", "status")) else panic("that isn't a status")
}

fn status_of(bus: Str) -> BusStatus {
  json.try_decode<BusStatus>(call("operator", "status {bus}")) else panic("that isn't a status")
}

// Returns the predicted unit, and how many seconds after that time, to the nearest one.
fn seconds_to(prediction: Place?, since: Moment) -> (Text, Int) {
  place = prediction else panic("there's no prediction")
  (place.unit, (place.at - since + 500ms).seconds())
}

// ## A unit's requests
// A `stamp` that isn't the server's time stands for a clock that's wrong, or a datagram that was
// held up.

// Writes a line of a report. Its kind is `here` or `left`, and it's dated now unless `at` is given.
fn receipt(
  kind: Str,
  bus: Str,
  hex: Str,
  at: Moment? = none,
  seconds: Int = 4,
  running: Int = 0,
  version: Int = 1,
) -> Text {
  "{kind} {bus} {(at else Clock.now()).ms()} {seconds} {running} {version} {hex}"
}

fn here(
  bus: Str,
  hex: Str,
  at: Moment? = none,
  seconds: Int = 4,
  running: Int = 0,
  version: Int = 1,
) -> Text {
  receipt("here", bus, hex, at, seconds, running, version)
}

fn left(
  bus: Str,
  hex: Str,
  at: Moment? = none,
  seconds: Int = 4,
  running: Int = 0,
  version: Int = 1,
) -> Text {
  receipt("left", bus, hex, at, seconds, running, version)
}

// Sends a report from an empty unit that has room for this many pieces.
fn report(unit: Str, receipts: [Text] = [], slots: Int = 4, stamp: Moment? = none) -> Text {
  call(unit, "report {slots * piece_size} 0 0 0\n{receipts.join("\n")}", stamp)
}

// Returns the verdict on a report's one receipt. The unit has no room, so plans don't count on it.
fn hear(unit: Str, heard: Str, stamp: Moment? = none) -> Text {
  report(unit, [heard], slots: 0, stamp).cut_text("\nreceipts ").1 else panic("it was refused")
}

// `file` is what the bus has put together.
fn ask_to_switch(
  unit: Str,
  bus: Str,
  file: [u8] = timing_file(),
  version: Int = 1,
  stamp: Moment? = none,
) -> Text {
  call(unit, "switch {bus} {version} {digest_of(file)}", stamp)
}

fn fetch(unit: Str, version: Int, offset: Int) -> List<u8> {
  call_at(Clock.now(), unit, "fetch {version} {offset}")
}

// Returns the pieces that a unit is told the two versions share.
fn same(from: Int, to: Int, unit: Str = "a") -> Text {
  call(unit, "same {from} {to}").trim_prefix("same {from} {to} ")
}

// ## Callers

test "a datagram without its caller's signature gets no reply, and does nothing" {
  with_server(() => {
    signed = envelope.seal_request(key_of("operator"), "operator", Clock.now(), "publish 7 small")
    forged = envelope.seal_request(key_of("a"), "operator", Clock.now(), "publish 7 small")
    expect send("stranger", forged).is_empty()
    expect send("stranger", signed.replace("publish 7", "publish 8")).is_empty()
    expect send("stranger", signed[1..]).is_empty()
    expect send("stranger", [0xff, ' ', 0, ' ']).is_empty()
    expect call("operator", "publish 1 small").starts_with("published 1 ")
  })
}

test "a reply is good only for its own request, and isn't a request itself" {
  with_server(() => {
    key = key_of("operator")
    now = Clock.now()
    reply = send("operator", envelope.seal_request(key, "operator", now, "publish 1 small"))
    other = envelope.seal_request(key, "operator", now, "publish 2 small")
    expect not reply.is_empty() and envelope.open_reply(key, other, reply) is none
    expect send("stranger", reply).is_empty()
  })
}

test "a datagram of 8,192 bytes is answered, and a larger one isn't" {
  with_rollout(one_line(), four_pieces(), () => {
    for (size, answer) in [(8_192, "stock 1 65536 0\nreceipts"), (8_193, "")] {
      now = Clock.now()
      header = envelope.seal_request(key_of("calle"), "calle", now, "")
      expect call_at(now, "calle", "report 0 0 0 0".pad_end(size - header.size)) == answer
    }
  })
}

test "a request that's stamped long ago or far ahead is refused" {
  with_server(() => {
    for offset in [-31s, 31s] {
      expect call_at(Clock.now() + offset, "operator", "publish 1 small") == "error bad_clock"
    }
  })
}

test "a new secret shuts out the old keys, and changes nothing in a reply but its tag" {
  new_secret = each("one secret of some length", "quite another secret, which is longer")
  with_server(() => {
    start(["JUNCTIONS_SECRET={new_secret}"])
    expect call("operator", "status") == ""
    for (caller, body, answer) in [
      ("operator", "status", "error no_release"),
      ("operator", "publish 1 small", "published 1 5 {digest_of("green")}"),
      (
        "operator",
        "status",
        `{"version":1,"collecting":3,"complete":0,"switched":0,"outstanding":3}`,
      ),
      ("retired-unit", "fetch 1 0", "error forbidden"),
      ("depot", "report 0 0 0 0\n{here("r1", "8")}", "stock 1 5 0\nreceipts accepted"),
      ("depot", "fetch 1 0", "chunk 1 0\ngreen"),
      ("depot", "switch r1 1 {digest_of("green")}", "switch r1 1"),
    ] {
      key = sha256.hmac_bytes(new_secret, caller)
      stamp = Clock.now()
      request = envelope.seal_request(key, caller, stamp, body)
      tag = sha256.hmac_bytes(key, "{request.first_bytes(64)} {stamp.ms()} {answer}")
      expect send(caller, request) == "{codec.hex(tag)} {stamp.ms()} {answer}"
    }
  })
}

test "the commands `key` and `ask` reach the server" {
  with_server(() => {
    key = run_command("key operator").stdout.trim()
    ask = "JUNCTIONS_KEY={key} ask --server 127.0.0.1:8090"
    expect run_command("{ask} operator 'publish 1 small'").stdout
      == "published 1 5 {digest_of("green")}\n"
    expect run_command("{ask} operator dance").exit_code == 1
    expect run_command("{ask} a dance").stderr.contains("no reply")
    expect run_command("JUNCTIONS_SECRET=short key operator").exit_code == 2
  })
}

// ## Publishing

test "a version's contents never change, and versions only go up" {
  with_server(() => {
    published = "published 2 116188 {digest_of(timing_file())}"
    expect call("operator", "publish 2 timings") == published
    expect call("operator", "publish 2 timings") == published

    power_loss()
    start([])
    expect call("operator", "publish 2 small") == "error version_used"
    expect call("operator", "publish 1 small") == "error version_used"
    expect call("operator", "publish 3 small") == "published 3 5 {digest_of("green")}"
  })
}

test "only a file in the inbox that has something in it can be published" {
  with_server(() => {
    write_file("inbox/empty", "")
    expect call("operator", "publish 1 empty") == "error bad_file_size"
    expect call("operator", "publish 1 absent") == "error no_such_file"
    expect call("operator", "publish 1 ../outside") == "error no_such_file"
    expect call("operator", "publish 0 small") == "error malformed"
  })
}

test "a folder can't be published" {
  with_rollout(() => {
    write_file("inbox/monday/timings", "amber")
    expect call("operator", "publish 2 monday") == "error no_such_file"
    expect call("operator", "status").starts_with(`{"version":1,`)
  })
}

test "a name is published if it's a file's, and any other gets `no_such_file`" {
  parts = ["monday", "small", "absent", "..", "x".repeat(300)]
  with_server(() => {
    write_file("inbox/monday/small", "green")
    for name in parts.map(part => "{part}") + parts.flat_map(a => parts.map(b => "{a}/{b}")) {
      wait(1s)  // for the operator's quota
      reply = call("operator", "publish 1 {name}")
      if name == "small" or name == "monday/small" {
        expect reply.starts_with("published 1 5 ")
      } else {
        expect reply == "error no_such_file"
      }
    }
  })
}

test "only the operator can publish" {
  with_server(() => {
    expect call("a", "publish 1 small") == "error malformed"
    expect call("retired-unit", "publish 1 small") == "error forbidden"
  })
}

test "a version that can't be saved isn't published" {
  with_server(() => {
    set_disk_fault(:full)
    expect call("operator", "publish 2 timings") == "error unavailable"
    set_disk_fault(:ok)
    expect call("operator", "publish 1 small").starts_with("published 1 ")
  })
}

// ## Receipts

test "a receipt confirms pieces, and survives a power cut" {
  with_rollout(() => {
    expect status_of("r1").outstanding == 8
    heard = left("r1", "e")
    expect report("a", [heard]).ends_with("receipts accepted")

    power_loss()
    start([])
    expect status_of("r1").outstanding == 5 and status_of("r1").last_seen?.unit == "a"
    expect status_of("r2").outstanding == 8
    expect report("a", [heard]).ends_with("receipts late")
  })
}

test "a bad receipt confirms nothing, and doesn't hold up the others" {
  with_rollout(() => {
    reply = report("a", [
      left("stranger", "f"),
      left("r1", "ff8"),
      left("r1", "f", version: 2),
      left("r1", "f", at: Clock.now() + 1m),
      left("r2", "f"),
    ])
    expect reply.ends_with("receipts unknown_bus impossible impossible impossible accepted")
    expect status_of("r1").outstanding == 8 and status_of("r2").outstanding == 4
  })
}

test "a receipt can't be running a version that hasn't been published" {
  with_server(() => {
    expect report("a", [left("r1", "0", running: 1, version: 0)]).ends_with("receipts impossible")
    _ = call("operator", "publish 1 timings")
    expect status_of("r1").stage is :collecting and status_of("r1").running == 0
    expect report("a", [left("r1", "ff", running: 2)]).ends_with("receipts impossible")
  })
}

test "a receipt with extreme times doesn't upset later plans" {
  with_rollout(() => {
    forever_ago = left("r1", "8", at: Moment.epoch(), seconds: 1 << 56)
    parked = here("r2", "8", seconds: 1 << 56)
    expect report("a", [forever_ago, parked]).ends_with("receipts accepted accepted")
    expect report("b", [left("r1", "c")]).ends_with("receipts accepted")
    expect status_of("r1").will_finish is not none and status_of("r2").will_finish is not none
  })
}

test "a report may have 32 receipts" {
  with_rollout(one_line(), four_pieces(), () => {
    first = Clock.now() - 60s
    receipts = List.filled_by(32, i => left("A", "c", at: first + 1s * i))
    expect report("calle", receipts).ends_with("\nreceipts{" accepted".repeat(32)}")
    expect status_of("A").outstanding == 2
  })
}

test "a report that can't be read changes nothing" {
  with_rollout(() => {
    expect report("a", [left("r1", "f"), "left r2"]) == "error malformed"
    expect report("a", List.filled(33, left("r1", "f"))) == "error malformed"
    expect call("a", "report -1 0 0 0") == "error malformed"
    expect status_of("r1").outstanding == 8
  })
}

test "a status needs a known bus and a published file" {
  with_server(() => {
    expect call("operator", "status r1") == "error no_release"
    expect call("operator", "status r9") == "error unknown_bus"
  })
}

test "when two units report the same bus at once, the newer receipt wins" {
  with_rollout(() => {
    now = Clock.now()
    simulate(only: [], () => {
      _ = tasks.all(
        () => report("a", [left("r1", "c", at: now - 100s)]),
        () => report("b", [left("r1", "f", at: now)]),
      )
    })

    expect status_of("r1").outstanding == 4
  })
}

// ## Stocking

test "a unit is assigned as many whole pieces as its free and used space hold" {
  with_rollout(() => {
    expect call("b", "report {piece_size - 1} 0 0 0") == "stock 1 116188 0\nreceipts"
    expect call("b", "report {3 * piece_size - 1} 0 0 0") == "stock 1 116188 c\nreceipts"
    expect call("b", "report {piece_size} {2 * piece_size} 1 c") == "stock 1 116188 e\nreceipts"
    expect call("b", "report 0 {piece_size} 1 2") == "stock 1 116188 2\nreceipts"
    expect call("b", "report {1 << 56} {1 << 56} 0 0") == "stock 1 116188 ff\nreceipts"
  })
}

test "a unit drops the pieces that all of its buses have, until there's a new version" {
  with_server(() => {
    expect report("b") == "stock 0 0 0\nreceipts"
    _ = call("operator", "publish 1 timings")
    expect report("b", [left("r1", "ff"), left("r2", "fd")]).starts_with("stock 1 116188 02\n")
    _ = call("operator", "publish 2 small")
    expect report("b") == "stock 2 5 8\nreceipts"
  })
}

test "a unit is stocked for the buses that an edit of the network has put on its route" {
  with_rollout(() => {
    expect report("b", [left("r1", "ff"), left("r2", "fd")]).starts_with("stock 1 116188 02\n")
    write_file("network.json", json.encode(ring_and_shuttle(["r1", "r3"])))
    start([])
    expect report("b") == "stock 1 116188 f\nreceipts"
  })
}

test "a report that was repeated or overtaken is refused, even after a restart" {
  with_rollout(() => {
    now = Clock.now()
    expect call_at(now, "b", "report 0 0 0 0").starts_with("stock ")
    start([])
    expect call_at(now, "b", "report 0 0 0 0") == "error stale"
    expect call_at(now - 1s, "b", "report 99999 0 0 0") == "error stale"
  })
}

// ## Fetching

test "a unit fetches what was published, even if the inbox's file has changed since" {
  with_rollout(() => {
    _ = report("a")
    write_file("inbox/timings", "edited")
    start([])
    contents = timing_file()
    for offset in [0, piece_size - 1_024, piece_size, 7 * piece_size + 1_024] {
      expect fetch("a", 1, offset)
        == concat(["chunk 1 {offset}\n", contents[offset..].first_items(1_024)])
    }
  })
}

test "a unit can fetch only chunks of the current version, once it has reported" {
  with_rollout(() => {
    expect fetch("a", 1, 0) == "error report_first"
    _ = report("a")
    expect fetch("a", 1, 1) == "error malformed"
    expect fetch("a", 1, 7 * piece_size + 2_048) == "error malformed"

    _ = call("operator", "publish 2 small")
    expect fetch("a", 1, 0) == "error wrong_version"
    expect fetch("a", 2, 0) == "chunk 2 0\ngreen"
  })
}

// ## Shared pieces

test "`same` is refused as a fetch is" {
  with_server(() => {
    expect call("a", "same 0 1") == "error report_first"
    _ = report("a")
    expect call("a", "same 0 1") == "error no_release"
    publish_file(2, "green")
    expect call("a", "same 2 2") == "same 2 2 8"
    expect call("a", "same 2 1") == "error wrong_version"
    expect call("a", "same 2 3") == "error wrong_version"
    expect call("a", "same 2 0") == "error malformed"
    expect call("operator", "same 2 2") == "error malformed"
  })
}

test "a piece is shared if it has the same number, length and bytes, whatever came in between" {
  with_server(() => {
    _ = report("a")
    publish_file(1, lettered("abcd"))
    publish_file(2, lettered("bbcd").first_items(4 * piece_size - 1))
    expect same(1, 2) == "6"
    publish_file(4, lettered("a"))
    expect same(1, 4) == "8" and same(2, 4) == "0"
    publish_file(5, lettered("abcde"))

    power_loss()
    start([])
    expect [0, 1, 2, 3, 4, 5, 6].map(from => same(from, 5)) == ["0", "f", "6", "0", "8", "f8", "0"]
  })
}

test "a version is remembered until there are nine more, not counting repeats or refusals" {
  with_server(() => {
    _ = report("a")
    for number in 1..=9 { publish_file(10 * number, "green") }

    publish_file(90, "green")
    expect call("operator", "publish 90 timings") == "error version_used"
    expect call("operator", "publish 85 small") == "error version_used"
    expect call("operator", "publish 100 absent") == "error no_such_file"
    expect same(10, 90) == "8"

    publish_file(100, "green")
    expect same(10, 100) == "0" and same(20, 100) == "8"
  })
}

test "a bus keeps the shared pieces that it lists, until a newer receipt drops them" {
  with_server(() => {
    publish_file(1, lettered("abcd"))
    _ = report("a", [left("r1", "e")])
    publish_file(2, lettered("axcd"))
    expect status_of("r1").outstanding == 2

    // This receipt lists pieces that version 1 never had, and is running a version it doesn't list.
    expect report("a", [left("r2", "ff"), left("s1", "0", running: 2)])
      .ends_with("receipts accepted accepted")
    expect status_of("r2").outstanding == 1 and status_of("s1").outstanding == 4
    expect report("b") == "stock 2 65536 5\nreceipts"

    _ = report("b", [left("r1", "0")])
    expect status_of("r1").outstanding == 4
  })
}

test "a bus that's complete by shared pieces has to take them over before it can switch" {
  with_rollout(() => {
    _ = report("depot", [here("r1", "ff")])
    publish_file(2, timing_file())
    status = status_of("r1")
    expect status.stage is :complete and status.will_finish is none
    expect status.will_switch?.unit == "depot"

    expect ask_to_switch("depot", "r1", version: 2) == "error incomplete"
    _ = report("depot", [here("r1", "ff", version: 2)])
    expect ask_to_switch("depot", "r1", version: 2) == "switch r1 2"
  })
}

test "a unit keeps the shared pieces that it holds, as far as they fit" {
  with_server(() => {
    publish_file(1, lettered("abcd"))
    publish_file(3, lettered("abcz"))
    expect call("b", "report 0 {piece_size} 1 2") == "stock 3 65536 2\nreceipts"
    expect call("b", "report 0 {2 * piece_size} 1 3") == "stock 3 65536 a\nreceipts"
    expect call("b", "report 0 {piece_size} 1 6") == "stock 3 65536 4\nreceipts"
    for other in [0, 2, 4] {
      expect call("b", "report 0 {piece_size} {other} 2") == "stock 3 65536 8\nreceipts"
    }
  })
}

// ## Previews

test "before the first publication, every piece has changed and every bus lacks it" {
  with_server(() => {
    _ = report("a", [left("r1", "ff", version: 0)])
    expect call("operator", "preview timings") == "preview 8 8 24"
    expect call("operator", "status") == "error no_release"
  })
}

test "a preview counts the pieces of its own file, and needs no room on the disk" {
  with_server(() => {
    publish_file(1, lettered("abcd"))
    _ = report("a", [left("r1", "f")])
    write_file("inbox/shorter", lettered("ab"))
    write_file("inbox/longer", lettered("xbcdef"))
    before = fleet()

    set_disk_fault(:full, optional: true)  // Nothing should run into it.
    expect call("operator", "preview shorter") == "preview 2 0 4"
    expect call("operator", "preview longer") == "preview 6 3 15"
    expect fleet() == before
  })
}

test "a preview refuses a file as `publish` does, and only the operator can ask for one" {
  with_server(() => {
    write_file("inbox/monday/timings", "amber")
    for name in ["absent", "../outside", "monday"] {
      expect call("operator", "preview {name}") == "error no_such_file"
    }

    expect preview_file([]) == "error bad_file_size"
    expect call("a", "preview small") == "error malformed"
  })
}

test "previews spend the quota for publications" {
  with_server(() => {
    for _ in 0..8 { expect call("operator", "preview small") == "preview 1 1 3" }

    expect call("operator", "preview small") == "error too_fast"
    expect call("operator", "publish 1 small") == "error too_fast"
  })
}

test "a preview that races a publication and a receipt sees each whole or not at all" {
  with_rollout(() => {
    _ = report("a", [left("r1", "ff")])
    (cost, _, _) = simulate(only: [], () => {
      tasks.all(
        () => send_copies(1, "operator", "preview timings")[0],  // from a socket of its own
        () => call("operator", "publish 2 small"),
        () => report("b", [left("r2", "f")]),
      )
    })

    expect ["0 16", "0 12", "8 16", "8 12"].any(rest => cost.ends_with(" preview 8 {rest}"))
    expect call("operator", "preview timings") == "preview 8 8 12"
  })
}

// ## Small changes

fn three_buses() -> NetworkFile { one_line(buses: ["A", "B", "C"]) }

// Starts a server on which A has all four pieces of version 1, B has the first two, and C has never
// been heard.
fn with_first_version(scenario: fn()) {
  with_rollout(three_buses(), lettered("abcd"), () => {
    expect hear("portal", here("A", "f")) == "accepted"
    expect hear("portal", here("B", "c")) == "accepted"
    scenario()
  })
}

test "a change to one piece costs each bus only that piece, as its preview says" {
  with_first_version(() => {
    expect preview_file(lettered("axcd")) == "preview 4 1 8"
    expect fleet() is FleetStatus { version: 1, outstanding: 6, .. }
    publish_file(2, lettered("axcd"))
    expect fleet().outstanding == 8
    expect ["A", "B", "C"].map(bus => status_of(bus).outstanding) == [1, 3, 4]
  })
}

test "a unit that has reported is told which pieces are shared, even after a restart" {
  with_first_version(() => {
    publish_file(2, lettered("axcd"))
    expect call("calle", "same 1 2") == "error report_first"
    _ = report("calle")
    start([])
    expect call("calle", "same 1 2") == "same 1 2 b"
    expect call("calle", "same 2 2") == "same 2 2 f"
    expect call("calle", "same 0 2") == "same 0 2 0"
    expect call("calle", "same 1 1") == "error wrong_version"
  })
}

test "after a change, a unit is stocked by the buses' newest receipts, of either version" {
  with_first_version(() => {
    publish_file(2, lettered("axcd"))
    expect hear("portal", here("C", "f")) == "accepted"
    expect status_of("C").outstanding == 1
    expect hear("portal", here("B", "0", version: 2)) == "accepted"
    expect status_of("B").outstanding == 4
    expect hear("portal", here("B", "f", version: 2)) == "accepted"
    expect status_of("B").outstanding == 0
    expect report("calle", slots: 8) == "stock 2 65536 4\nreceipts"
  })
}

test "a bus that still has a file that's published again switches once it lists the new version" {
  with_first_version(() => {
    _ = report("calle")
    publish_file(2, lettered("axcd"))
    expect hear("portal", here("B", "f", version: 2)) == "accepted"
    expect hear("portal", here("C", "f")) == "accepted"

    expect preview_file(lettered("abcd")) == "preview 4 1 1"
    publish_file(4, lettered("abcd"))
    expect [1, 2, 3].map(from => same(from, 4, "calle")) == ["f", "b", "0"]
    expect status_of("A").stage is :complete and status_of("B").outstanding == 1

    expect hear("portal", here("A", "f")) == "accepted"
    expect ask_to_switch("portal", "A", lettered("abcd"), version: 4) == "error incomplete"
    expect hear("portal", here("A", "f", version: 4)) == "accepted"
    expect ask_to_switch("portal", "A", lettered("abcd"), version: 4) == "switch A 4"
  })
}

test "a unit with room for one piece keeps the shared one that it holds, if the buses lack it" {
  with_first_version(() => {
    for bus in ["A", "B", "C"] { expect hear("portal", here(bus, "0")) == "accepted" }

    publish_file(2, lettered("abcz"))
    expect call("calle", "report 0 16384 1 2") == "stock 2 65536 2\nreceipts"
  })
}

test "a piece isn't shared once its length has changed, or it has moved" {
  with_rollout(one_line(), lettered("abcz"), () => {
    _ = report("calle")
    for (version, contents, shared) in [
      (2, lettered("abc") + "z".repeat(100).bytes, "e"),
      (3, lettered("abc") + "z".repeat(200).bytes, "e"),
      (4, lettered("abc") + "z".repeat(200).bytes, "f"),
      (5, lettered("zabc"), "0"),
    ] {
      publish_file(version, contents)
      expect same(version - 1, version, "calle") == shared
    }
  })
}

test "a bus starts from nothing once its version is no longer remembered, as a preview warns" {
  with_first_version(() => {
    _ = report("calle")
    publish_file(2, lettered("axcd"))
    for version in 4..=9 { publish_file(version, lettered("zabc")) }

    for _ in 0..2 { publish_file(10, lettered("abcd")) }

    expect same(1, 10, "calle") == "f"
    for (bus, version) in [("A", 1), ("B", 2), ("C", 10)] {
      expect hear("portal", here(bus, "f", version: version)) == "accepted"
    }

    expect fleet().outstanding == 1
    expect preview_file(lettered("abcd")) == "preview 4 0 5"
    publish_file(11, lettered("abcd"))
    expect same(1, 11, "calle") == "0" and same(2, 11, "calle") == "b"
    expect fleet().outstanding == 5
  })
}

test "a change to one byte of the largest file sends only that piece" {
  set_time_limit(120s)
  with_first_version(() => {
    expect call("operator", "preview absent") == "error no_such_file"
    expect preview_file([]) == "error bad_file_size"

    var contents = List.filled(32 << 20, u8(0))
    publish_file(2, contents)
    for bus in ["A", "B", "C"] {
      expect hear("portal", here(bus, "f".repeat(512), version: 2)) == "accepted"
    }

    contents[0] = 1
    expect preview_file(contents) == "preview 2048 1 3"
    publish_file(3, contents)
    expect report("calle", slots: 8) == "stock 3 33554432 8\nreceipts"
  })
}

// ## Switching

test "a bus with the whole file may switch at a terminal, and nowhere else" {
  with_rollout(() => {
    _ = report("c", [here("r1", "ff")])
    expect ask_to_switch("c", "r1") == "error not_terminal"
    expect ask_to_switch("depot", "r1") == "error not_here"
    expect ask_to_switch("depot", "r9") == "error unknown_bus"
    expect status_of("r1").may_switch_to == 0

    wait(100s)
    _ = report("depot", [here("r1", "ff")])
    expect ask_to_switch("end", "r1") == "error not_here"
    expect ask_to_switch("depot", "r1") == "switch r1 1"
    expect status_of("r1").may_switch_to == 1 and status_of("r1").running == 0

    _ = report("depot", [left("r1", "ff", seconds: 9, running: 1)])
    expect status_of("r1").running == 1
    expect ask_to_switch("depot", "r1") == "error not_here"
  })
}

test "a bus that hasn't been heard for a while isn't taken to be at the terminal" {
  with_rollout(() => {
    _ = report("depot", [here("r1", "ff")])
    wait(31s)
    expect ask_to_switch("depot", "r1") == "error not_here"
  })
}

test "a switch that was held up can't use a receipt that has expired since" {
  fast_by = each(0s, 29s)
  with_rollout(() => {
    heard = Clock.now() + fast_by
    expect hear("depot", here("r1", "ff", at: heard), stamp: heard) == "accepted"
    wait(58s)
    expect ask_to_switch("depot", "r1", stamp: heard + 29s) == "error not_here"
  })
}

test "a receipt is no fresher because its report was held up too" {
  with_rollout(() => {
    sent = Clock.now() - 29s
    expect hear("depot", here("r1", "ff", at: sent - 29s), stamp: sent) == "accepted"
    expect ask_to_switch("depot", "r1", stamp: sent) == "error not_here"
  })
}

test "a terminal whose clock is fast or slow can still switch a bus" {
  fast_by = each(-29s, 29s)
  with_rollout(() => {
    heard = Clock.now() + fast_by
    _ = hear("depot", here("r1", "ff", at: heard), stamp: heard)
    expect ask_to_switch("depot", "r1", stamp: Clock.now() + fast_by) == "switch r1 1"
  })
}

test "the next junction's receipt is the newer one, whichever clock is wrong" {
  (depot_fast_by, junction_fast_by) = each((25s, 0s), (0s, -25s), (29s, -29s))
  with_rollout(() => {
    arrived = Clock.now() + depot_fast_by
    _ = hear("depot", here("r1", "ff", at: arrived), stamp: arrived)
    wait(20s)
    passed = Clock.now() + junction_fast_by
    expect hear("a", left("r1", "ff", at: passed), stamp: passed) == "accepted"
    expect ask_to_switch("depot", "r1", stamp: Clock.now() + depot_fast_by) == "error not_here"
    expect status_of("r1").last_seen?.unit == "a" and status_of("r1").may_switch_to == 0
  })
}

// To the server, this terminal looks like one with a true clock and a fast link.
test "a fast clock and a slow link together can't switch a bus that has driven on" {
  is_junction_first = each(true, false)
  with_rollout(() => {
    arrived = Clock.now() + 25s
    wait(20s)
    passed = Clock.now()
    if is_junction_first { _ = report("a", [left("r1", "ff", at: passed)]) }
    wait(5s)
    _ = hear("depot", here("r1", "ff", at: arrived), stamp: arrived)
    if not is_junction_first { _ = report("a", [left("r1", "ff", at: passed)]) }

    power_loss()
    start([])
    expect ask_to_switch("depot", "r1", stamp: arrived + 1s) == "error heard_elsewhere"
  })
}

test "a bus that has just come from another unit may switch 30 seconds after it left" {
  with_rollout(() => {
    _ = report("c", [left("r1", "ff")])
    wait(29s)
    _ = report("depot", [here("r1", "ff")])
    expect ask_to_switch("depot", "r1") == "error heard_elsewhere"
    wait(1s)
    _ = report("depot", [here("r1", "ff")])
    expect ask_to_switch("depot", "r1") == "switch r1 1"
  })
}

test "a bus may not switch to a file that's incomplete, corrupt or replaced" {
  with_rollout(() => {
    _ = report("depot", [here("r1", "fe"), here("r2", "ff")])
    expect ask_to_switch("depot", "r1") == "error incomplete"
    expect ask_to_switch("depot", "r2", "other") == "error corrupt"

    _ = call("operator", "publish 2 timings")
    expect ask_to_switch("depot", "r2") == "error wrong_version"
    expect ask_to_switch("depot", "r2", version: 2) == "error incomplete"
  })
}

test "a switch that's wrong in several ways gets the first reason" {
  with_server(one_line(), () => {
    expect ask_to_switch("calle", "Z", "other") == "error unknown_bus"
    expect ask_to_switch("calle", "A", "other") == "error no_release"

    publish_file(1, four_pieces())
    expect ask_to_switch("calle", "A", "other", version: 2) == "error not_terminal"
    expect ask_to_switch("portal", "A", "other", version: 2) == "error not_here"

    expect hear("portal", here("A", "e")) == "accepted"
    expect ask_to_switch("portal", "A", "other", version: 2) == "error wrong_version"
    expect ask_to_switch("portal", "A", "other") == "error incomplete"
  })
}

test "a bus that runs the new version without permission isn't counted as switched" {
  with_rollout(() => {
    expect report("depot", [here("r1", "f", running: 1)]).ends_with("receipts accepted")
    expect status_of("r1") is BusStatus { stage: :collecting, running: 1, may_switch_to: 0, .. }
    _ = report("depot", [here("r1", "ff", seconds: 8, running: 1)])
    expect status_of("r1").stage is :complete
    expect ask_to_switch("depot", "r1") == "switch r1 1"
    expect status_of("r1").stage is :switched
  })
}

test "a switch that races a new version is either allowed first or refused" {
  with_rollout(() => {
    _ = report("depot", [here("r1", "ff")])
    (reply, _) = simulate(only: [], () => {
      tasks.all(() => ask_to_switch("depot", "r1"), () => call("operator", "publish 2 small"))
    })

    outcome = (reply, status_of("r1").may_switch_to)
    expect outcome == ("switch r1 1", 1) or outcome == ("error wrong_version", 0)
  })
}

// ## A terminal with two bays

test "a bus that's parked between two bays may switch at the one that heard it last" {
  with_rollout(two_bays(), () => {
    now = time_now()
    for turn in reverse 0..=12 {
      bay = if turn % 2 == 0 { "bay-a" } else { "bay-b" }
      expect hear(bay, here("r1", "ff", at: now - 10s * turn)) == "accepted"
    }

    expect ask_to_switch("bay-b", "r1") == "error not_here"
    expect ask_to_switch("bay-a", "r1") == "switch r1 1"
  })
}

test "when both bays report a bus at once, the one that heard it last may switch it" {
  with_rollout(two_bays(), () => {
    now = time_now()
    simulate(only: [], () => {
      _ = tasks.all(
        () => report("bay-a", [here("r1", "ff", at: now)]),
        () => report("bay-b", [here("r1", "ff", at: now - 20s)]),
      )
    })

    expect ask_to_switch("bay-b", "r1") == "error not_here"
    expect ask_to_switch("bay-a", "r1") == "switch r1 1"
  })
}

test "a bus that has just left the other bay has to wait" {
  with_rollout(two_bays(), () => {
    now = time_now()
    expect hear("bay-b", left("r1", "ff", at: now - 10s)) == "accepted"
    expect hear("bay-a", here("r1", "ff", at: now)) == "accepted"
    expect ask_to_switch("bay-a", "r1") == "error heard_elsewhere"
  })
}

test "the other bay doesn't cut short the wait that a junction started" {
  with_rollout(two_bays(), () => {
    now = time_now()
    expect hear("calle-170", here("r1", "ff", at: now - 20s)) == "accepted"
    expect hear("bay-b", here("r1", "ff", at: now - 10s)) == "accepted"
    expect hear("bay-a", here("r1", "ff", at: now)) == "accepted"
    expect ask_to_switch("bay-a", "r1") == "error heard_elsewhere"
  })
}

test "held-up reports from both bays can't switch a bus that one has reported as gone" {
  with_rollout(two_bays(), () => {
    now = time_now()
    expect hear("bay-a", left("r1", "ff", at: now - 20s), stamp: now - 20s) == "accepted"
    wait(2s)
    expect hear("bay-b", here("r1", "ff", at: now - 21s), stamp: now - 21s) == "accepted"
    wait(4s)
    expect hear("bay-a", here("r1", "ff", at: now - 22s), stamp: now - 19s) == "accepted"
    expect ask_to_switch("bay-a", "r1") == "error heard_elsewhere"
  })
}

test "a receipt that a junction sends again over a slower link doesn't lengthen the wait" {
  with_rollout(two_bays(), () => {
    now = time_now()
    expect hear("calle-170", left("r1", "ff", at: now)) == "accepted"
    wait(31s)
    expect hear("calle-170", left("r1", "ff", at: now), stamp: now + 2s) == "late"
    expect hear("bay-a", here("r1", "ff")) == "accepted"
    expect ask_to_switch("bay-a", "r1") == "switch r1 1"
  })
}

test "a terminal whose `left` was late can't switch the bus until a new `here` is accepted" {
  with_rollout(two_bays(), () => {
    now = time_now()
    expect hear("bay-a", here("r1", "ff", at: now)) == "accepted"
    before = status_of("r1")
    expect report("bay-a", [left("r1", "f", at: now - 8s)]).ends_with("receipts late")
    expect ask_to_switch("bay-a", "r1") == "error not_here"
    expect status_of("r1").outstanding == 0 and status_of("r1").last_seen == before.last_seen

    power_loss()
    start([])
    expect ask_to_switch("bay-a", "r1") == "error not_here"
    expect hear("bay-a", here("r1", "ff", at: now)) == "late"
    expect ask_to_switch("bay-a", "r1") == "error not_here"
    expect hear("bay-a", here("r1", "ff")) == "accepted"
    expect ask_to_switch("bay-a", "r1") == "switch r1 1"
  })
}

test "the `here` from before a late `left` isn't new, even if a repeat of it is accepted" {
  with_rollout(two_bays(), () => {
    now = time_now()
    expect hear("bay-a", here("r1", "ff", at: now)) == "accepted"
    expect hear("bay-a", left("r1", "ff", at: now - 8s)) == "late"
    wait(2s)
    expect hear("bay-b", here("r1", "ff", at: now + 2s)) == "accepted"
    wait(5s)
    expect hear("bay-a", here("r1", "ff", at: now), stamp: now + 1s) == "accepted"
    expect ask_to_switch("bay-a", "r1") == "error not_here"
  })
}

// ## A bus that has lost its pieces

// A's route is bay1, calle, and the terminal bay2 is beside bay1.
fn bay_beside() -> NetworkFile { one_line(terminals: ["bay1", "bay2"]) }

fn wait_until(time: Moment) { wait(time - Clock.now()) }

test "a held-up `here` can't switch a bus that another terminal has since heard with no pieces" {
  is_forgotten = each(false, true)
  with_rollout(bay_beside(), four_pieces(), () => {
    now = time_now()
    wait_until(now + 1s)
    expect hear("bay2", here("A", "0", at: now + 1s), stamp: now + 1s) == "accepted"
    wait_until(now + 1500ms)
    if is_forgotten { forget("A") }
    wait_until(now + 2s)
    expect hear("bay1", here("A", "f", at: now), stamp: now) == "accepted"
    expect ask_to_switch("bay1", "A", four_pieces()) == "error heard_elsewhere"
    expect status_of("A").will_switch is some(place) and place.at >= now + 31s

    start([])
    expect ask_to_switch("bay1", "A", four_pieces()) == "error heard_elsewhere"
    wait_until(now + 33s)
    expect hear("bay1", here("A", "f", at: now + 33s), stamp: now + 33s) == "accepted"
    expect ask_to_switch("bay1", "A", four_pieces()) == "switch A 1"
  })
}

test "a held-up `here` can switch a bus that another terminal has since heard with every piece" {
  with_rollout(bay_beside(), four_pieces(), () => {
    now = time_now()
    wait_until(now + 1s)
    expect hear("bay2", here("A", "f", at: now + 1s), stamp: now + 1s) == "accepted"
    wait_until(now + 2s)
    expect hear("bay1", here("A", "f", at: now), stamp: now) == "accepted"
    expect ask_to_switch("bay1", "A", four_pieces()) == "switch A 1"
  })
}

test "a terminal doesn't wait for its own `here` that lacked a piece" {
  with_rollout(bay_beside(), four_pieces(), () => {
    now = time_now()
    expect hear("bay1", here("A", "e", at: now), stamp: now) == "accepted"
    wait_until(now + 1s)
    expect hear("bay1", here("A", "f", at: now + 1s), stamp: now + 1s) == "accepted"
    expect ask_to_switch("bay1", "A", four_pieces()) == "switch A 1"
  })
}

test "whether a `here` starts a wait goes by the version that's current when it arrives" {
  is_published_first = each(false, true)
  with_rollout(bay_beside(), four_pieces(), () => {
    now = time_now()
    if not is_published_first {
      expect hear("bay2", here("A", "f", at: now), stamp: now) == "accepted"
    }

    publish_file(2, four_pieces())
    if is_published_first {
      expect hear("bay2", here("A", "f", at: now), stamp: now) == "accepted"
    }

    expect report("bay1", [here("A", "f", seconds: 5, version: 2)]).ends_with("receipts accepted")
    expect ask_to_switch("bay1", "A", four_pieces(), version: 2)
      == if is_published_first { "error heard_elsewhere" } else { "switch A 2" }
  })
}

test "a late `left` puts a `here` in doubt even if that lacked a piece" {
  with_rollout(bay_beside(), four_pieces(), () => {
    now = time_now()
    expect hear("bay1", here("A", "e", at: now), stamp: now) == "accepted"
    expect report("bay1", [left("A", "e", at: now - 8s, seconds: 5)]).ends_with("receipts late")
    expect ask_to_switch("bay1", "A", four_pieces()) == "error not_here"
  })
}

test "all that holds up a switch outlasts a kill" {
  buses = ["A", "B", "C", "D"]
  with_rollout(one_line(buses: buses), four_pieces(), () => {
    now = Clock.now()
    old_receipt = left("C", "f", at: now - 600s)
    expect report("portal", [here("A", "f"), left("A", "f", at: now - 8s)])
      .ends_with("receipts accepted late")
    expect report("calle", [left("B", "f", at: now - 5s), old_receipt])
      .ends_with("receipts accepted accepted")
    expect report("portal", [here("B", "f"), here("D", "f")])
      .ends_with("receipts accepted accepted")
    forget("C")
    before = buses.map(bus => status_of(bus))

    start([])
    for i, bus in buses {
      after = status_of(bus)
      expect after.stage == before[i].stage and after.outstanding == before[i].outstanding
      expect after.last_seen == before[i].last_seen
    }

    expect ask_to_switch("portal", "A", four_pieces()) == "error not_here"
    expect ask_to_switch("portal", "B", four_pieces()) == "error heard_elsewhere"
    expect ask_to_switch("portal", "D", four_pieces()) == "switch D 1"
    expect report("calle", [old_receipt]).ends_with("receipts late")
  })
}

// ## Predictions

test "a missed contact moves the predicted finish down the route" {
  with_rollout(() => {
    for unit in ["a", "b", "c"] { _ = report(unit) }

    expect status_of("r1").will_finish is none
    set_off = time_now()
    _ = report("depot", [left("r1", "0", at: set_off, seconds: 10)])
    expect status_of("r1").will_finish == Place { unit: "b", at: set_off + 210s }
    expect status_of("r1").will_switch == Place { unit: "depot", at: set_off + 430s }

    wait(3m)
    expect status_of("r1").will_finish == Place { unit: "c", at: set_off + 320s }
    expect status_of("r1").outstanding == 8
  })
}

test "a contact has its full minute, though one unit's clock is slow and another's is fast" {
  with_rollout(() => {
    set_off = Clock.now() - 29s
    _ = hear("depot", left("r1", "0", at: set_off, seconds: 10), stamp: set_off)
    expect report("a").starts_with("stock 1 116188 f\n")

    // The bus was due to leave a five seconds ago.
    wait(115s)
    expect report("b", stamp: Clock.now() + 29s) == "stock 1 116188 0f\nreceipts"
  })
}

fn four_stops() -> NetworkFile { one_line(junctions: ["c1", "c2", "c3"], buses: ["A", "B"]) }

// A leaves portal, and is next heard leaving c3 this much later, as B leaves portal. Gives the
// scenario that time. A lap takes 2,440 seconds, and only c1 and c2 have any room.
fn after_unheard_drive(took: Duration, scenario: fn(Moment)) {
  with_rollout(four_stops(), four_pieces(), () => {
    for unit in ["c1", "c2"] { _ = report(unit) }

    now = time_now()
    for (unit, bus, at) in [("portal", "A", now - took), ("c3", "A", now), ("portal", "B", now)] {
      expect hear(unit, left(bus, "0", at: at, seconds: 10)) == "accepted"
    }

    scenario(now)
  })
}

test "a bus that was parked for over a lap doesn't write off the junctions that it then passed" {
  after_unheard_drive(each(2_600s, 3_000s, 3_600s), now => {
    expect status_of("B").will_finish == Place { unit: "c1", at: now + 600s }
    expect status_of("B").will_switch == Place { unit: "portal", at: now + 2_430s }
  })
}

test "a bus that passed junctions unheard in the usual time writes them off" {
  after_unheard_drive(1_830s, _ => {
    expect status_of("B") is BusStatus { will_finish: none, will_switch: none, .. }
  })
}

test "a bus that took over twice the usual time adds no miss, even within a lap" {
  (took, is_missed) = each((2_435s, false), (2_425s, true))
  with_rollout(four_stops(), four_pieces(), () => {
    _ = report("c1")
    _ = report("c3", slots: 0)

    now = time_now()
    for (unit, bus, at) in [("portal", "A", now - took), ("c2", "A", now), ("portal", "B", now)] {
      expect hear(unit, left(bus, "0", at: at, seconds: 10)) == "accepted"
    }

    status = status_of("B")
    if is_missed {
      expect status.will_finish is none and status.will_switch is none
    } else {
      expect status.will_finish == Place { unit: "c1", at: now + 600s }
      expect status.will_switch == Place { unit: "portal", at: now + 2_430s }
    }
  })
}

test "`last_seen` goes by the unit's clock, and predictions by the server's" {
  with_rollout(one_line(), four_pieces(), () => {
    _ = report("calle")
    now = time_now()
    slow = now - 20s
    expect hear("portal", left("A", "0", at: slow, seconds: 10), stamp: slow) == "accepted"

    status = status_of("A")
    expect status.last_seen == Place { unit: "portal", at: slow }
    expect seconds_to(status.will_finish, now) == ("calle", 600)
    expect seconds_to(status.will_switch, now) == ("portal", 1_210)
  })
}

test "a switch is predicted for the end of the wait" {
  with_rollout(two_bays(), () => {
    now = time_now()
    expect hear("calle-170", left("r1", "ff", at: now - 12s)) == "accepted"
    expect hear("bay-a", here("r1", "ff", at: now)) == "accepted"
    expect ask_to_switch("bay-a", "r1") == "error heard_elsewhere"
    expect seconds_to(status_of("r1").will_switch, now) == ("bay-a", 18)
  })
}

test "a bus that will reach its terminal during a wait is predicted to switch when that ends" {
  with_rollout(two_bays(), () => {
    now = time_now()
    _ = report("bay-a")
    expect hear("calle-170", left("r1", "ff", at: now)) == "accepted"
    expect seconds_to(status_of("r1").will_switch, now) == ("bay-a", 30)
  })
}

test "a prediction doesn't wait for its own terminal's `left`, or for the other bay's `here`" {
  with_rollout(two_bays(), () => {
    now = time_now()
    expect hear("bay-a", left("r1", "ff", at: now - 10s)) == "accepted"
    expect hear("bay-b", here("r1", "ff", at: now - 5s)) == "accepted"
    expect seconds_to(status_of("r1").will_switch, now) == ("bay-b", 20)
    expect hear("bay-a", here("r1", "ff", at: now)) == "accepted"
    expect seconds_to(status_of("r1").will_switch, now) == ("bay-a", 0)
    expect ask_to_switch("bay-a", "r1") == "switch r1 1"
  })
}

test "the fleet's status counts the buses at each stage" {
  with_rollout(() => {
    _ = report("depot", [here("r1", "ff"), here("r2", "ff")])
    _ = ask_to_switch("depot", "r2")
    _ = report("depot", [left("r2", "ff", running: 1)])
    expect call("operator", "status")
      == `{"version":1,"collecting":1,"complete":1,"switched":1,"outstanding":8}`
    expect status_of("r1").will_finish is none and status_of("r1").will_switch?.unit == "depot"
    expect status_of("r2").will_switch is none
  })
}

test "the fleet's total covers every bus in the network, at any stage, and no other" {
  with_rollout(() => {
    _ = report("depot", [here("r1", "ff"), here("r2", "f")])
    _ = ask_to_switch("depot", "r1")
    _ = report("depot", [left("r1", "fe", running: 1)])
    expect fleet() is FleetStatus { switched: 1, outstanding: 13, .. }

    write_file("network.json", json.encode(ring_and_shuttle(["r1", "r3"])))
    start([])
    expect fleet().outstanding == 17
  })
}

// ## Forgetting a bus

test "the operator can forget any bus that's on a route, even before the first publication" {
  with_server(one_line(), () => {
    forget("A")
    expect call("operator", "forget Z") == "error unknown_bus"
    expect call("operator", "forget") == "error malformed"
    expect call("operator", "forget A B") == "error malformed"
    expect call("portal", "forget A") == "error malformed"

    publish_file(1, four_pieces())
    expect hear("portal", here("A", "f")) == "accepted"
    expect ask_to_switch("portal", "A", four_pieces()) == "switch A 1"
  })
}

// Starts a server whose two buses, A and B, have both switched to the four pieces of version 1.
fn with_switched_buses(scenario: fn()) {
  with_rollout(one_line(buses: ["A", "B"]), four_pieces(), () => {
    for bus in ["A", "B"] {
      expect hear("portal", here(bus, "f")) == "accepted"
      expect ask_to_switch("portal", bus, four_pieces()) == "switch {bus} 1"
      expect hear("portal", here(bus, "f", running: 1)) == "accepted"
    }

    expect fleet() == FleetStatus { version: 1, switched: 2, outstanding: 0 }
    expect report("calle", slots: 8) == "stock 1 65536 0\nreceipts"
    scenario()
  })
}

test "a forgotten bus is blank and is stocked for, and stays blank after a power cut" {
  blank = `{"route":"line","stage":"collecting","running":0,"may_switch_to":0,"outstanding":4}`
  with_switched_buses(() => {
    other = call("operator", "status B")
    forget("A")
    expect call("operator", "status A") == blank and call("operator", "status B") == other
    expect fleet() == FleetStatus { version: 1, collecting: 1, switched: 1, outstanding: 4 }
    expect report("calle", slots: 8) == "stock 1 65536 f\nreceipts"

    power_loss()
    start([])
    expect call("operator", "status A") == blank
    forget("A")
  })
}

test "a forgotten bus collects the file again, and needs a new permission to count as switched" {
  with_switched_buses(() => {
    for _ in 0..each(1, 2) { forget("A") }

    wait(1m)
    expect hear("portal", here("A", "c")) == "accepted"
    expect status_of("A").outstanding == 2 and status_of("A").last_seen?.unit == "portal"
    expect report("calle", slots: 8) == "stock 1 65536 3\nreceipts"

    expect hear("portal", here("A", "f", running: 1)) == "accepted"
    expect status_of("A") is BusStatus { stage: :complete, may_switch_to: 0, .. }
    expect ask_to_switch("portal", "A", four_pieces()) == "switch A 1"
    expect status_of("A").stage is :switched
  })
}

test "a forgotten bus loses its shared pieces too, in the fleet's total and in a preview" {
  with_switched_buses(() => {
    var contents = four_pieces()
    contents[0] = 'x'
    publish_file(2, contents)
    expect fleet().outstanding == 2
    forget("B")
    expect fleet().outstanding == 5
    expect preview_file(contents) == "preview 4 0 5"
  })
}

test "forgetting spends the quota for publications" {
  with_server(() => {
    for _ in 0..8 { forget("r1") }

    expect call("operator", "forget r1") == "error too_fast"
    expect call("operator", "publish 1 small") == "error too_fast"
  })
}

test "only a possible receipt from after a `forget` counts, and a repeat forgets that too" {
  with_rollout(() => {
    older = left("r1", "c")
    wait(1m)
    _ = report("depot")
    _ = report("a", [left("r1", "ff")])
    forget("r1")
    expect report("a", [left("r1", "ff8"), left("r2", "f")]).ends_with("impossible accepted")
    expect status_of("r1").outstanding == 8

    expect report("a", [older, left("r1", "c")]).ends_with("receipts late accepted")
    expect status_of("r1").outstanding == 6
    forget("r1")
    expect status_of("r1") == BusStatus {
      route: "ring",
      stage: :collecting,
      running: 0,
      may_switch_to: 0,
      outstanding: 8,
      last_seen: none,
    }
  })
}

// A report that takes this long to arrive makes its receipt look that much newer.
fn hear_slowly(unit: Str, heard: Str, delay: Duration) -> Text {
  stamp = Clock.now()
  wait(delay)
  hear(unit, heard, stamp)
}

test "a held-up `here` can't switch a forgotten bus that had left or lost pieces" {
  (unit, kind, hex) =
    each(("depot", "left", "ff"), ("a", "here", "ff"), ("depot", "here", "0"), ("end", "here", "0"))
  with_rollout(() => {
    made = Clock.now()
    held_up = here("r1", "ff")
    wait(5s)
    _ = report(unit, [receipt(kind, "r1", hex)])
    for round in 0..2 {
      forget("r1")
      start([])
      expect report("depot", [held_up]).ends_with("receipts late")
      expect ask_to_switch("depot", "r1") == "error not_here"

      expect hear_slowly("depot", held_up, Clock.now() - made) == "accepted"

      // The depot's own clock shows that it's no newer than a forgotten receipt from the depot.
      is_outdated = unit == "depot" or round == 1
      expect ask_to_switch("depot", "r1")
        == if is_outdated { "error not_here" } else { "error heard_elsewhere" }
    }

    _ = report("depot", [here("r1", "ff")])
    expect ask_to_switch("depot", "r1")
      == if unit == "depot" { "switch r1 1" } else { "error heard_elsewhere" }
  })
}

test "a repeat of the old computer's last receipt can't switch a forgotten bus" {
  with_rollout(two_bays(), () => {
    now = time_now()
    expect hear("bay-a", here("r1", "ff", at: now)) == "accepted"
    forget("r1")
    expect ask_to_switch("bay-a", "r1") == "error not_here"
    expect hear("bay-a", here("r1", "ff", at: now)) == "late"
    expect ask_to_switch("bay-a", "r1") == "error not_here"
    expect hear_slowly("bay-a", here("r1", "ff", at: now), 1s) == "accepted"
    expect ask_to_switch("bay-a", "r1") == "error not_here"
  })
}

test "a receipt that's late only because of a `forget` still starts its wait" {
  (unit, kind, hex) =
    each(("bay-b", "left", "ff"), ("bay-b", "here", "0"), ("calle-170", "here", "ff"))
  with_rollout(two_bays(), () => {
    now = time_now()
    forget("r1")
    expect report(unit, [receipt(kind, "r1", hex, at: now - 10s)]).ends_with("receipts late")
    expect hear("bay-a", here("r1", "ff")) == "accepted"
    expect ask_to_switch("bay-a", "r1") == "error heard_elsewhere"
    expect seconds_to(status_of("r1").will_switch, now) == ("bay-a", 20)
  })
}

test "a wait outlasts a `forget`, since a fast clock and a slow link can make a `here` look fresh" {
  with_rollout(() => {
    arrived = Clock.now() + 25s
    wait(20s)
    passed = Clock.now()
    _ = report("a", [left("r1", "ff", at: passed)])
    forget("r1")
    wait(5s)
    expect hear("depot", here("r1", "ff", at: arrived), stamp: arrived) == "accepted"
    expect ask_to_switch("depot", "r1", stamp: arrived + 1s) == "error heard_elsewhere"
    expect seconds_to(status_of("r1").will_switch, passed) == ("depot", 30)

    wait(26s)
    _ = report("depot", [here("r1", "ff")])
    expect ask_to_switch("depot", "r1") == "switch r1 1"
  })
}

test "a `forget` that races a switch and a report leaves no permission, and spares other buses" {
  with_rollout(() => {
    _ = report("depot", [here("r1", "ff")])
    (_, reply, _) = simulate(only: [], () => {
      tasks.all(
        () => forget("r1"),
        () => ask_to_switch("depot", "r1"),
        () => report("a", [left("r1", "c"), left("r2", "f")]),
      )
    })

    expect reply == "switch r1 1" or reply == "error not_here"
    expect status_of("r1") is BusStatus { may_switch_to: 0, outstanding: 6 | 8, .. }
    expect status_of("r2").outstanding == 4
  })
}

test "a receipt from before a `forget` is late and confirms nothing, even after a restart" {
  with_rollout(one_line(), four_pieces(), () => {
    now = Clock.now()
    day_old = left("A", "f", at: now - 24h, seconds: 10)
    expect report("calle", [day_old]).ends_with("receipts accepted")
    forget("A")
    start([])
    for heard in [day_old, left("A", "f", at: now - 10m, seconds: 10)] {
      expect report("calle", [heard]) == "stock 1 65536 f\nreceipts late"
      expect status_of("A") is BusStatus { outstanding: 4, last_seen: none, .. }
    }

    wait(1s)
    expect report("calle", [left("A", "c", at: now + 1s, seconds: 10)])
      .ends_with("receipts accepted")
    expect status_of("A").outstanding == 2
  })
}

test "a bus has the pieces of its newest receipt since it was forgotten, whatever the clocks say" {
  var rng = random.new(each(0..4))
  clocks = ["portal", "calle"].map(unit => (unit, 1s * rng.between(-25, 25)))
  with_rollout(one_line(), four_pieces(), () => {
    var newest = Moment.epoch(), outstanding = 4
    for _ in 0..60 {
      wait(10s)
      now = Clock.now()
      if rng.chance(0.1) { start([]) }
      if rng.chance(0.3) {
        forget("A")
        (newest, outstanding) = (now, 4)
      } else {
        // It's kept clear of a tie, which the time that a report takes to arrive would decide.
        made = now - 1s * rng.below(25) - 500ms
        if -200ms < made - newest < 200ms { continue }

        (unit, fast_by) = clocks[rng.below(2)]
        kind = if rng.chance(0.5) { "left" } else { "here" }
        lacking = rng.below(4)
        heard = receipt(kind, "A", ["f", "e", "c", "8"][lacking], at: made + fast_by)
        verdict = hear(unit, heard, stamp: Clock.now() + fast_by)
        expect verdict == if made > newest { "accepted" } else { "late" }
        if made > newest { (newest, outstanding) = (made, lacking) }
      }

      expect status_of("A").outstanding == outstanding
    }
  })
}

// ## Copies of the operator's datagrams

fn from_operator(body: Str, fast_by: Duration = 0s) -> Text {
  envelope.seal_request(key_of("operator"), "operator", Clock.now() + fast_by, body)
}

test "a copy of a refused `publish` doesn't publish a file that's half written" {
  with_rollout(one_line(), four_pieces(), () => {
    datagram = from_operator("publish 2 g")
    expect send("operator", datagram).ends_with(" error no_such_file")
    contents = lettered("wxyz")
    write_file("inbox/g", contents[..20_000])
    _ = send("stranger", datagram)
    expect fleet().version == 1

    write_file("inbox/g", contents)
    expect call("operator", "publish 2 g") == "published 2 65536 {digest_of(contents)}"
  })
}

test "a copy of a `forget` doesn't wipe what the bus has gained since" {
  with_rollout(one_line(), four_pieces(), () => {
    datagram = from_operator("forget A")
    expect send("operator", datagram).ends_with(" forgotten A")
    wait(1s)
    expect hear("portal", here("A", "f")) == "accepted"
    expect ask_to_switch("portal", "A", four_pieces()) == "switch A 1"
    expect hear("portal", here("A", "f", running: 1)) == "accepted"
    _ = send("stranger", datagram)
    expect status_of("A").stage is :switched

    forget("A")
    expect status_of("A") is BusStatus { stage: :collecting, outstanding: 4, .. }
  })
}

// Stands for a server that's so busy that the quotas have forgotten each request by the next.
type Swamped {}

Swamped is quota.SeenTags {
  fn add(self, _tag: Int) -> Bool { true }
}

// What's in the way when a datagram first arrives.
type Obstacle = nothing | missing_file | fast_clock | spent_quota | full_disk

// Returns the datagram and its reply. By then, the obstacle has gone or soon will.
fn send_first(body: Str, obstacle: Obstacle) -> (Text, List<u8>) {
  if obstacle is not :missing_file { write_file("inbox/g", lettered("wx")) }
  if obstacle is :spent_quota {
    for _ in 0..10 { _ = call("operator", "preview small") }
  }

  if obstacle is :full_disk { set_disk_fault(:full, optional: true) }
  datagram = from_operator(body, fast_by: if obstacle is :fast_clock { 1h } else { 0s })
  reply = send("operator", datagram)
  set_disk_fault(:ok)
  write_file("inbox/g", lettered("wxyz"))
  (datagram, reply)
}

test "a copy of an operator's datagram changes nothing, however and whenever it was first answered"
    with quota.SeenTags = Swamped {} {
  body = each("publish 2 g", "forget A", "preview g", "status")
  obstacle = each(Obstacle.all)
  with_rollout(one_line(), four_pieces(), () => {
    (datagram, first_reply) = send_first(body, obstacle)

    // The last of these sets the server's clock back, so that the first stamp is good again.
    for pause in [2s, 40s, 1h - 1m, -1h] {
      if pause > 0s { wait(pause) } else { move_clock(pause) }
      _ = report("calle", [here("A", "c", version: fleet().version)], slots: 0)
      before = fleet()
      reply = send("stranger", datagram)
      expect fleet() == before
      if body.starts_with("publish") or body.starts_with("forget") {
        expect reply.is_empty() or reply == first_reply
      }
    }
  })
}

// ## Faults and floods

// This runs many times, with a crash, a power cut or a bad disk at each step in turn.
test "whatever fails, a receipt or a switch that was acknowledged is kept" {
  with_rollout(() => {
    (stocked, switched) = simulate(() => {
      (report("depot", [here("r1", "ff"), here("r2", "f")]), ask_to_switch("depot", "r1"))
    })

    outstanding = (status_of("r1").outstanding, status_of("r2").outstanding)
    expect outstanding == (0, 4) or (outstanding == (8, 8) and not stocked.starts_with("stock"))
    if switched == "switch r1 1" { expect status_of("r1").may_switch_to == 1 }
  })
}

test "whatever fails, a unit is stocked by the receipts that were saved, and no others" {
  with_rollout(() => {
    _ = report("b", [left("r1", "ff"), left("r2", "f")])
    reply = simulate(() => report("b", [left("r2", "fd")]))

    // Otherwise a report that's still on its way could take effect between the two requests.
    if reply.is_empty() { wait(1m) }

    hex = if status_of("r2").outstanding == 1 { "02" } else { "0f" }
    expect report("c") == "stock 1 116188 {hex}\nreceipts"
  })
}

test "whatever fails, a bus is forgotten whole or not at all, and stays so once that's acknowledged" {
  with_rollout(() => {
    blank = status_of("r1")
    _ = report("depot", [here("r1", "ff", running: 1), here("r2", "f")])
    expect ask_to_switch("depot", "r1") == "switch r1 1"
    before = status_of("r1")

    reply = simulate(() => call("operator", "forget r1"))
    after = status_of("r1")
    expect after == blank or (after == before and reply != "forgotten r1")
    expect status_of("r2").outstanding == 4
  })
}

fn expect_one_whole_version(publish: fn() -> Text) {
  with_rollout(() => {
    _ = report("a")
    reply = publish()

    // Otherwise a request that's still on its way could take effect between the two fetches.
    if reply.is_empty() { wait(1m) }

    is_new = fetch("a", 2, 0) == "chunk 2 0\ngreen"
    is_old = fetch("a", 1, 0) == concat(["chunk 1 0\n", timing_file()[..1_024]])
    expect is_new != is_old
    expect if is_new { same(1, 2) == "0" } else { same(1, 1) == "ff" }
    if reply.starts_with("published") { expect is_new }
  })
}

test "whatever fails, a new version replaces the old one whole or not at all" {
  expect_one_whole_version(() => simulate(() => call("operator", "publish 2 small")))
}

test "a publication that arrives after its caller has given up leaves one whole version" {
  faults = "late(datagram, 1), order(3241001066)"
  expect_one_whole_version(
    () => simulate(replay: faults, () => call("operator", "publish 2 small"))
  )
}

test "a unit that floods the server is slowed down, and the others aren't" {
  with_rollout(() => {
    flood = List.filled_by(150, i => {
      envelope.seal_request(key_of("a"), "a", Clock.now() + 1ms * i, "report 0 0 0 0")
    })

    replies = tasks.map_index(flood.size, i => send("a-{i}", flood[i]).utf8_lossy())
    expect replies.any(reply => reply.ends_with("error too_fast"))
    expect report("b").starts_with("stock ")

    wait(1s)
    expect report("a").starts_with("stock ")
  })
}

test "copies of a switch or a report can't use up the unit's quota" {
  digest = digest_of(timing_file())
  body = each("report 0 0 0 0", "switch r1 1 {digest}", "switch r2 1 {digest}")
  with_rollout(() => {
    _ = report("depot", [here("r1", "ff")])
    set_disk_fault(:slow(50ms))  // The copies arrive before the first has been saved.
    replies = send_copies(300, "depot", body)
    expect replies.any(reply => reply.ends_with("error too_fast"))

    // Nearly all of its burst of 100 is left.
    own = tasks.map_index(90, i => {
      request = "switch stranger-{i} 1 {digest}"
      send("depot-{i}", envelope.seal_request(key_of("depot"), "depot", Clock.now(), request))
    })

    expect own.all(reply => reply.ends_with("error unknown_bus"))
    expect report("depot").starts_with("stock ")
  })
}

test "copies of a publication can't hold up the next one" {
  with_server(() => {
    replies = send_copies(30, "operator", "publish 1 small")
    expect replies.count(reply => reply.contains(" published 1 ")) == 1
    expect replies.count(reply => reply.is_empty()) == 29
    expect call("operator", "publish 2 timings").starts_with("published 2 ")
  })
}

test "copies of a preview can't hold up a publication" {
  with_server(() => {
    replies = send_copies(30, "operator", "preview small")
    expect replies.any(reply => reply.ends_with("error too_fast"))
    expect call("operator", "publish 2 timings").starts_with("published 2 ")
  })
}

test "copies of a status or a fetch aren't answered without limit" {
  (caller, body) =
    each(("operator", "status"), ("operator", "status r1"), ("a", "fetch 1 0"), ("a", "same 1 1"))
  with_rollout(() => {
    _ = report("a")
    answer = call(caller, body)

    // These are the original, and a burst of 100 copies.
    expect send_copies(300, caller, body).count(reply => reply.ends_with(answer)) == 101
    expect call(caller, body) == answer
  })
}

test "both copies of a switch that the network duplicated get the answer" {
  with_rollout(() => {
    _ = report("depot", [here("r1", "ff")])
    replies = send_copies(2, "depot", "switch r1 1 {digest_of(timing_file())}")
    expect replies.all(reply => reply.ends_with(" switch r1 1"))
  })
}

// ## Starting and stopping

test "the server doesn't start on a network that couldn't work, and says why" {
  with_server(() => {
    send_sigterm()
    var network = ring_and_shuttle()
    for terminal in ["depot", "end"] { network.units[terminal].is_terminal = false }

    write_file("network.json", json.encode(network))
    result = run_command(arguments)
    expect result.exit_code == 2 and result.stderr.contains("has no terminal")
  })
}

test "SIGTERM stops the server cleanly, after it answers a report that has begun" {
  with_rollout(() => {
    since = checkpoint()
    set_disk_fault(:slow(500ms))
    (reply, _) = tasks.all(
      () => report("a", [left("r1", "f")]),
      () => {
        wait(100ms)
        send_sigterm()
      },
    )
    expect reply.ends_with("receipts accepted")
    expect since.exit_codes() == [0]
  })
}
