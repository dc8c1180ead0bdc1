// Helpers for the tests in scenes/, which run the real main on a simulated network, disk and clock.
import json
import sha256
import server/scenarios { wait, udp_connect_to, write_bytes, write_file }
import ./release { piece_size }
import ./samples { lettered, ring_and_shuttle }
import ./status { BusStatus, FleetStatus, Place }

const secret = "a secret for the tests"

pub const arguments =
  "serve --listen 127.0.0.1:8090 --network network.json --inbox inbox --data data"

// The file has eight pieces, and the last one is short.
pub fn timing_file() -> List<u8> { List.filled_by(7 * piece_size + 1_500, i => u8(i % 251)) }

pub fn four_pieces() -> List<u8> { lettered("abcd") }

pub fn digest_of(contents: [u8]) -> Text { codec.hex(sha256.sha256(contents)) }

// ## Datagrams

pub fn key_of(caller: Str) -> Key { sha256.hmac_bytes(secret, caller) }

// Returns the datagram that comes back, which is empty if none does.
pub fn send(caller: Str, datagram: [u8]) -> List<u8> {
  udp_connect_to(caller, 8090)
  write_bytes(caller, datagram, 2s).bytes()
}

// Returns the reply's body, which is empty if there was no reply.
pub fn call_at(stamp: Moment, caller: Str, body: Str) -> List<u8> {
  request = envelope.seal_request(key_of(caller), caller, stamp, body)
  var reply = send(caller, request)

  // A delayed reply to an earlier request has that one's stamp.
  while reply.split(' ').get(1) is some(echoed) and echoed != "{stamp.ms()}" {
    reply = send(caller, [])
  }

  if reply.is_empty() { return [] }
  envelope.open_reply(key_of(caller), request, reply) else panic("the reply isn't signed")
}

// The server's time, in the whole milliseconds that a datagram gives.
pub fn time_now() -> Moment { Clock.now().round_down(1ms) }

pub fn call(caller: Str, body: Str, stamp: Moment? = none) -> Text {
  call_at(stamp else Clock.now(), caller, body).utf8_lossy()
}

// Sends one datagram many times at once, and returns the replies.
pub fn send_copies(count: Size, caller: Str, body: Str) -> List<Text> {
  datagram = envelope.seal_request(key_of(caller), caller, Clock.now(), body)
  tasks.map_index(count, i => send("copier-{i}", datagram).utf8_lossy())
}

// ## Starting a scene

pub fn with_server(network: NetworkFile = ring_and_shuttle(), scenario: fn()) {
  scenarios.run(
    main,
    settings: ["JUNCTIONS_SECRET={secret}"] + arguments.words().list(),
    files: [
      ("network.json", json.encode(network)),
      ("inbox/timings", timing_file()),
      ("inbox/small", "green"),
      ("outside", "x"),
    ],
    scenario,
  )
}

// Starts a server on which this file has been published as version 1.
pub fn with_rollout(
  network: NetworkFile = ring_and_shuttle(),
  file: List<u8> = timing_file(),
  scenario: fn(),
) {
  with_server(network, () => {
    write_file("inbox/timings", file)
    expect call("operator", "publish 1 timings").starts_with("published 1 ")
    scenario()
  })
}

// ## The operator's requests

pub fn publish_file(version: Int, contents: [u8]) {
  wait(1s)  // for the operator's quota
  write_file("inbox/next", contents)
  expect call("operator", "publish {version} next").starts_with("published {version} ")
}

pub fn preview_file(contents: [u8]) -> Text {
  wait(1s)  // for the operator's quota
  write_file("inbox/next", contents)
  call("operator", "preview next")
}

pub fn forget(bus: Str) { expect call("operator", "forget {bus}") == "forgotten {bus}" }

pub fn fleet() -> FleetStatus {
  json.try_decode<FleetStatus>(call("operator", "status")) else panic("that isn't a status")
}

pub fn status_of(bus: Str) -> BusStatus {
  json.try_decode<BusStatus>(call("operator", "status {bus}")) else panic("that isn't a status")
}

// Returns the predicted unit, and how many seconds after that time, to the nearest one.
pub fn seconds_to(prediction: Place?, since: Moment) -> (Text, Int) {
  place = prediction else panic("there's no prediction")
  (place.unit, (place.at - since + 500ms).seconds())
}

// ## A unit's requests
// A `stamp` that isn't the server's time stands for a clock that's wrong, or a datagram that was
// held up.

// Writes a line of a report. Its kind is `here` or `left`, and it's dated now unless `at` is given.
pub fn receipt(
  kind: Str,
  bus: Str,
  hex: Str,
  at: Moment? = none,
  seconds: Int = 4,
  running: Int = 0,
  version: Int = 1,
) -> Text {
  "{kind} {bus} {(at else Clock.now()).ms()} {seconds} {running} {version} {hex}"
}

pub fn here(
  bus: Str,
  hex: Str,
  at: Moment? = none,
  seconds: Int = 4,
  running: Int = 0,
  version: Int = 1,
) -> Text {
  receipt("here", bus, hex, at, seconds, running, version)
}

pub fn left(
  bus: Str,
  hex: Str,
  at: Moment? = none,
  seconds: Int = 4,
  running: Int = 0,
  version: Int = 1,
) -> Text {
  receipt("left", bus, hex, at, seconds, running, version)
}

// Sends a report from an empty unit that has room for this many pieces.
pub fn report(unit: Str, receipts: [Text] = [], slots: Int = 4, stamp: Moment? = none) -> Text {
  call(unit, "report {slots * piece_size} 0 0 0\n{receipts.join("\n")}", stamp)
}

// Returns the verdict on a report's one receipt. The unit has no room, so plans don't count on it.
pub fn hear(unit: Str, heard: Str, stamp: Moment? = none) -> Text {
  report(unit, [heard], slots: 0, stamp).cut_text("\nreceipts ").1 else panic("it was refused")
}

// `file` is what the bus has put together.
pub fn ask_to_switch(
  unit: Str,
  bus: Str,
  file: [u8] = timing_file(),
  version: Int = 1,
  stamp: Moment? = none,
) -> Text {
  call(unit, "switch {bus} {version} {digest_of(file)}", stamp)
}

pub fn fetch(unit: Str, version: Int, offset: Int) -> List<u8> {
  call_at(Clock.now(), unit, "fetch {version} {offset}")
}

// Returns the pieces that a unit is told the two versions share.
pub fn same(from: Int, to: Int, unit: Str = "a") -> Text {
  call(unit, "same {from} {to}").trim_prefix("same {from} {to} ")
}
