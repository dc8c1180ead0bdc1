// Checks each stock against a plain model that follows every bus a piece at a time, so that making
// plans faster can't change them.
import bitset { BitSet }
import random
import ./journey { Leg }
import ./network { Network, NetworkFile, Radio, Route, Stop }
import ./pieces { Holding }
import ./planning
import ./release { piece_size, Release, version_of }
import ./samples { calling, receipt, second, send_report }
import ./state { State }

// A set of this many pieces takes several words, and only part of the last.
const piece_count = 200

const unit_count = 6
const routes = ["r", "s", "t"]

data World { rng: random.Rng, network: Network, state: State, now: Moment = second(10_000) }

// ## The model

data Want { arrives: Moment?, appetite: Int, will_lack: List<Size>, outstanding: List<Size> }

fn World.legs(self, route: Str) -> List<Leg> {
  stops = @network.route(route).stops
  List.filled_by(stops.size, number => {
    stop = stops[number]
    history = @state.traffic.history((route, number, stop.unit))
    Leg {
      unit: stop.unit,
      travel: 1s * stop.travel_seconds,
      stopping: history.usual_stop(),
      bytes_per_second: @network.radio(stop.unit).bytes_per_second,
      contact_chance: history.contact_chance(),
    }
  })
}

fn World.counted_on(self, name: Str) -> BitSet {
  unit = @state.unit(name) else return BitSet.new()
  is_current = unit.stock.version == @state.current_release().version
  if is_current and @now - unit.stamp <= 5m { unit.stock.pieces } else { BitSet.new() }
}

fn World.want(self, name: Str, legs: [Leg], unit: Str) -> Want {
  bus = @state.traffic.bus(name)
  outstanding = bus.outstanding(@state.current_rollout()).list()
  var visit = planning.next_visit_of(bus, legs, @now) else {
    leg = legs.first_where(leg => leg.unit == unit) else panic("the unit is on the route")
    appetite = if leg.contact_chance == 0.0 { 0 } else { leg.appetite(leg.stopping) }
    return Want { arrives: none, appetite, will_lack: outstanding, outstanding }
  }

  var will_lack = copy outstanding
  while legs[visit.stop].unit != unit {
    stock = @counted_on(legs[visit.stop].unit)
    offered = will_lack.filter(piece => stock.has(piece))
    sent = offered.first_items(legs[visit.stop].appetite(visit.stays))
    count = (F64(sent.size) * visit.contact_chance).round().to_int() else panic("it's a number")
    collected = Set.of(sent.first_items(count))
    will_lack.retain(piece => not collected.has(piece))
    visit = visit.next(legs)
  }

  appetite = if visit.contact_chance == 0.0 { 0 } else { legs[visit.stop].appetite(visit.stays) }
  Want { arrives: visit.arrives, appetite, will_lack, outstanding }
}

fn World.expected_stock(self, unit: Str, slots: Size, holding: Holding) -> List<Size> {
  var wants = List<Want>(), lacked_by = List.filled(piece_count, 0)
  for route in @network.routes_through(unit) {
    for bus in @network.route(route).buses { wants.push(@want(bus, @legs(route), unit)) }
  }

  for piece in wants.flat_map(want => want.will_lack) { lacked_by[piece] += 1 }

  held = @state.current_rollout().counted_pieces(holding)
  var ranked = Set<Size>()
  for want in wants.sorted_by(want => (want.arrives is none, want.arrives else second(0))) {
    var has = want.will_lack.count(piece => ranked.has(piece))
    for piece in by_preference(want.will_lack, held, lacked_by) {
      if has < want.appetite and ranked.add(piece) { has += 1 }
    }
  }

  ranked.extend(by_preference(wants.flat_map(want => want.will_lack), held, lacked_by))
  ranked.extend(by_preference(wants.flat_map(want => want.outstanding), held, lacked_by))
  ranked.keys().first_items(slots).sorted()
}

fn by_preference(pieces: [Size], held: BitSet, lacked_by: [Int]) -> List<Size> {
  Set.of(pieces).keys().sorted_by(piece => (not held.has(piece), -lacked_by[piece], piece))
}

// ## Steps

// A route may pass a unit more than once.
fn draw_network(edit rng: random.Rng) -> Network {
  var file = NetworkFile { units: Map(), routes: Map() }
  for unit in 0..unit_count {
    bytes_per_second = rng.between(1, 8 * piece_size)
    file.units["u{unit}"] = Radio { bytes_per_second, is_terminal: unit == 0 }
  }

  for route in routes {
    var stops: List<Stop> = [Stop { unit: "u0", travel_seconds: 60 }]
    for _ in 0..rng.below(12) {
      stops.push(Stop { unit: "u{rng.below(unit_count)}", travel_seconds: rng.between(20, 90) })
    }

    file.routes[route] = Route { stops, buses: List.filled_by(3, i => "{route}-{i}") }
  }

  Network(file)
}

fn World.publish(edit self) {
  var contents = List.filled(piece_count * piece_size, u8(0))
  for _ in 0..20 { contents[@rng.below(contents.size)] = 1 }

  @state.publish(Release(version_of(@state.release) + 1, contents), contents)
}

fn World.draw_bus(edit self) -> Text { "{routes[@rng.below(routes.size)]}-{@rng.below(3)}" }

fn World.forget(edit self) {
  bus = @draw_bus()
  @state.forget(@network, bus, @now)
}

fn World.draw_holding(edit self) -> Holding {
  version = @state.current_release().version - if @rng.chance(0.2) { 1 } else { 0 }
  var holding = Holding { version }
  share = [0.0, 0.1, 0.5, 0.95, 1.0][@rng.below(5)]
  for piece in 0..piece_count {
    if @rng.chance(share) { holding.pieces.add(piece) }
  }

  holding
}

fn World.report(edit self) {
  @now += 1s * @rng.between(1, 30)
  unit = "u{@rng.below(unit_count)}"
  bus = @draw_bus()
  var heard = receipt(bus, unit, @now.seconds(), [], 1s * @rng.below(30), @rng.chance(0.8))
  heard.holding = @draw_holding()

  slots = Size(@rng.below(piece_count / 2))
  holding = @draw_holding()
  caller = calling(unit, @now)
  outcome = send_report(edit @state, @network, caller, [heard], slots * piece_size, holding)
  expect outcome.stock.pieces.list() == @expected_stock(unit, slots, holding)
}

test "each stock is what following every bus a piece at a time calls for" {
  var rng = random.new(each(0..6))
  network = draw_network(edit rng)
  var world = World { rng, network, state: State.new() }
  world.publish()
  for step in 1..=150 {
    if step == 60 { world.publish() }
    if step % 10 == 0 { world.forget() }
    world.report()
  }
}
