// The networks, files and reports that tests share.
import bitset { BitSet }
import ./bus { Receipt }
import ./contact { Contact }
import ./network { Network, NetworkFile, Radio, Route, Stop }
import ./pieces { Holding }
import ./protocol { Report }
import ./release { piece_size, Release }
import ./reports { Outcome }
import ./rollout { Rollout }
import ./state { State }
import ./unit { Caller, Space }

// ## Networks

fn radios(terminals: [Str], junctions: [Str], bytes_per_second: Int) -> Map<Text, Radio> {
  var units = Map<Text, Radio>()
  for unit in terminals { units[unit] = Radio { bytes_per_second, is_terminal: true } }

  for unit in junctions { units[unit] = Radio { bytes_per_second } }

  units
}

fn route(units: [Str], travel_seconds: Int, buses: [Str]) -> Route {
  Route {
    stops: units.map(unit => Stop { unit, travel_seconds }),
    buses: buses.map(bus => "{bus}"),
  }
}

// The network that most tests use. Every radio passes one piece a second.
pub fn ring_and_shuttle(ring_buses: [Str] = ["r1", "r2"]) -> NetworkFile {
  var routes = Map<Text, Route>()
  routes["ring"] = route(["depot", "a", "b", "c"], 100, ring_buses)
  routes["shuttle"] = route(["depot", "a", "end", "a"], 100, ["s1"])
  NetworkFile { units: radios(["depot", "end"], ["a", "b", "c"], piece_size), routes }
}

pub fn sample_network() -> Network { Network(ring_and_shuttle()) }

// A terminal that has a radio at each of two bays, and then a junction. Its one bus is r1.
pub fn two_bays() -> NetworkFile {
  stops: List<Stop> = [
    Stop { unit: "bay-a", travel_seconds: 10 },
    Stop { unit: "bay-b", travel_seconds: 10 },
    Stop { unit: "calle-170", travel_seconds: 600 },
  ]

  var routes = Map<Text, Route>()
  routes["portal"] = Route { stops, buses: ["r1"] }
  NetworkFile { units: radios(["bay-a", "bay-b"], ["calle-170"], piece_size), routes }
}

// One route, from the first of the terminals through the junctions. Every drive takes 600 seconds,
// and every radio passes eight pieces a second.
pub fn one_line(
  terminals: [Str] = ["portal"],
  junctions: [Str] = ["calle"],
  buses: [Str] = ["A"],
) -> NetworkFile {
  var routes = Map<Text, Route>()
  routes["line"] = route([terminals[0]] + junctions, 600, buses)
  NetworkFile { units: radios(terminals, junctions, 8 * piece_size), routes }
}

// ## Files

pub fn sample_release(piece_count: Int) -> Release {
  Release { version: 1, size: piece_count * piece_size, digest: [7; 32] }
}

pub fn sample_rollout(piece_count: Int) -> Rollout {
  Rollout { release: sample_release(piece_count) }
}

// Version 1 is `sample_release`, and all of its bytes are 0.
pub fn published_state(piece_count: Int) -> State {
  var state = State.new()
  state.publish(sample_release(piece_count), List.filled(piece_count * piece_size, u8(0)))
  state
}

// Returns a file that has a whole piece for each letter, which is filled with that letter.
pub fn lettered(letters: Str) -> List<u8> {
  letters.bytes.flat_map(letter => List.filled(piece_size, letter))
}

// ## Reports

pub fn second(number: Int) -> Moment { Moment.from_seconds(number) }

pub fn receipt(
  bus: Str,
  unit: Str,
  at: Int,
  pieces: [Size],
  stopped: Duration = 10s,
  has_left: Bool = true,
) -> Receipt {
  Receipt {
    bus,
    contact: Contact { unit, at: second(at), stopped, has_left },
    running: 0,
    holding: Holding { version: 1, pieces: BitSet.of(pieces) },
  }
}

// A request that arrives at once, from a unit whose clock adds `fast_by` to the true time.
pub fn calling(unit: Str, now: Moment, fast_by: Duration = 0s) -> Caller {
  Caller { unit, address: "", stamp: now + fast_by, received: now }
}

pub fn send_report(
  edit state: State,
  network: Network,
  caller: Caller,
  receipts: [Receipt],
  free: Size = 0,
  holding: Holding = Holding {},
) -> Outcome {
  report = Report { space: Space { free, used: 0 }, holding, receipts }
  reports.take_report(edit state, network, caller, report)
}
