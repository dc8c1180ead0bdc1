// Drives a small fleet a second at a time, with uneven traffic, missed contacts, lost datagrams,
// slow downloads and units whose space changes. The rules are checked against what really happened,
// which is kept here in plain sets.
import bitset { BitSet }
import random
import ./bus { Receipt, SwitchRequest }
import ./contact { Contact }
import ./network { Network, NetworkFile, Radio, Route, Stop }
import ./pieces { Holding }
import ./release { piece_size }
import ./samples { calling, published_state, sample_release, sample_rollout, second, send_report }
import ./state { State }
import ./status
import ./unit { Caller }

const piece_count = 120
const travel_seconds = 90
const report_interval = 15

// The routes share u2 and u3, and the second one goes out and back.
const routes: List<List<Int>> = [[0, 1, 2, 3, 4, 5], [6, 2, 3, 7, 3, 2]]
const terminals = [0, 6]
const usual_stop_seconds = [20, 4, 12, 8, 16, 6, 20, 10]
const buses_per_route = 3

data RealUnit {
  slots: Int = 16,
  fast_by: Duration = 0s,  // how wrong its clock is
  assigned: List<Int> = [],
  held: Set<Int> = Set(),
  unsent: List<Receipt> = [],
}

data RealBus {
  name: Text,
  route: List<Int>,
  stop: Int,
  arrives: Int,
  leaves: Int,
  held: Set<Int> = Set(),
  receipted: Int = 0,  // how many pieces its best receipt that reached the server had
  finished: Int? = none,
  has_switched: Bool = false,
}

data World {
  rng: random.Rng,
  network: Network,
  state: State,
  units: List<RealUnit>,
  buses: List<RealBus>,
  now: Int = 0,
  obeys_server: Bool,  // If not, each unit keeps a random choice of pieces.
}

fn new_world(seed: Int, obeys_server: Bool = true) -> World {
  var file = NetworkFile { units: Map(), routes: Map() }, buses = List<RealBus>()
  for unit in 0..usual_stop_seconds.size {
    file.units["u{unit}"] = Radio { bytes_per_second: piece_size, is_terminal: terminals.has(unit) }
  }

  for number, route in routes {
    names = List.filled_by(buses_per_route, i => "bus-{number}-{i}")
    file.routes["route-{number}"] = Route {
      stops: route.map(unit => Stop { unit: "u{unit}", travel_seconds }),
      buses: names,
    }

    for i, name in names {
      buses.push(RealBus { name, route, stop: 0, arrives: 30 + 200 * i, leaves: 50 + 200 * i })
    }
  }

  World {
    rng: random.new(seed),
    network: Network(file),
    state: published_state(piece_count),
    units: List.filled(usual_stop_seconds.size, RealUnit {}),
    buses,
    obeys_server,
  }
}

fn holding(pieces: Set<Int>) -> Holding {
  Holding { version: 1, pieces: BitSet.of(pieces.map(piece => Size(piece))) }
}

fn World.caller(self, unit: Int) -> Caller {
  calling("u{unit}", second(@now), @units[unit].fast_by)
}

fn World.report(edit self, number: Int) {
  if @rng.chance(0.1) { return }  // The request is lost.
  if @rng.chance(0.02) { @units[number].slots = @rng.between(8, 24) }
  unit = copy @units[number]
  free = unit.slots * piece_size + @rng.below(piece_size)
  outcome =
    send_report(edit @state, @network, @caller(number), unit.unsent, free, holding(unit.held))
  stock = outcome.stock.pieces.list()
  expect stock.size <= unit.slots
  for receipt in unit.unsent {
    edit bus = @buses.first_where(bus => bus.name == receipt.bus) else panic("it's in the fleet")
    bus.receipted = max(bus.receipted, receipt.holding.pieces.count())
  }

  if @rng.chance(0.1) { return }  // The reply is lost, so the receipts are sent again.
  assigned = if @obeys_server {
    stock.map(piece => Int(piece))
  } else {
    @rng.sample(List.filled_by(piece_count, i => Int(i)), unit.slots)
  }

  @units[number].unsent.clear()
  @units[number].held.retain(piece => assigned.has(piece))
  @units[number].assigned = assigned
}

// A unit downloads two pieces a second.
fn RealUnit.download(edit self) {
  for piece in @assigned.filter(piece => not @held.has(piece)).first_items(2) { @held.add(piece) }
}

fn World.add_receipt(edit self, bus: RealBus, has_left: Bool) {
  unit = bus.route[bus.stop]
  contact = Contact {
    unit: "u{unit}",
    at: @caller(unit).stamp,
    stopped: 1s * (@now - bus.arrives),
    has_left,
  }

  @units[unit].unsent.retain(older => older.bus != bus.name)
  @units[unit].unsent.push(Receipt {
    bus: bus.name,
    contact,
    running: 0,
    holding: holding(bus.held),
  })
}

// Every unit asks for every bus that it hears, to give the server more chances of a wrong answer.
fn World.ask_to_switch(edit self, edit bus: RealBus) {
  unit = bus.route[bus.stop]
  request = SwitchRequest { bus: bus.name, version: 1, digest: sample_release(piece_count).digest }
  @state.allow_switch(@network, @caller(unit), request, second(@now)) catch _ { return }
  expect terminals.has(unit) and bus.held.size == piece_count
  bus.has_switched = true
}

fn World.drive_on(edit self, edit bus: RealBus) {
  bus.stop = (bus.stop + 1) % bus.route.size
  bus.arrives = @now + travel_seconds + @rng.between(-20, 30)
  usual = usual_stop_seconds[bus.route[bus.stop]]
  bus.leaves = bus.arrives + @rng.between(usual / 2, usual * 3 / 2)
}

// A bus that's in range collects one piece a second.
fn World.move_bus(edit self, edit bus: RealBus) {
  // It makes no contact.
  if @now == bus.arrives and @rng.chance(0.15) { return @drive_on(edit bus) }
  if @now <= bus.arrives { return }

  if @units[bus.route[bus.stop]].held.difference(bus.held).keys().min() is some(piece) {
    bus.held.add(piece)
  }

  if bus.held.size == piece_count and bus.finished is none { bus.finished = @now }
  @add_receipt(bus, has_left: @now == bus.leaves)
  if @now == bus.leaves { @drive_on(edit bus) } else { @ask_to_switch(edit bus) }
}

fn World.tick(edit self) {
  @now += 1
  for i in 0..@buses.size {
    var bus = @buses[i]
    @move_bus(edit bus)
    @buses[i] = bus
  }

  for unit in 0..@units.size {
    @units[unit].download()
    if (@now + unit) % report_interval == 0 { @report(unit) }
  }

  for bus in @buses {
    outstanding = @state.traffic.bus(bus.name).outstanding(sample_rollout(piece_count))
    expect outstanding.count() == piece_count - bus.receipted
    expect outstanding.complement(piece_count).list().all(piece => bus.held.has(piece))
  }
}

fn World.run_until(edit self, is_done: fn(RealBus) -> Bool) {
  while not @buses.all(is_done) {
    expect @now < 12 * 3_600
    @tick()
  }
}

fn World.mean_finish(self) -> Int {
  @buses.sum(bus => bus.finished else panic("it has finished")) / @buses.size
}

test "every bus gets the file and switches, and no rule is broken on the way" {
  var world = new_world(each(0..8))
  world.run_until(bus => bus.has_switched)
}

test "every bus still switches when the units' clocks are up to 29 seconds out" {
  var world = new_world(each(0..4))
  for unit in 0..world.units.size { world.units[unit].fast_by = 29s * (world.rng.below(3) - 1) }

  world.run_until(bus => bus.has_switched)
}

test "planned stock gets the file out far sooner than random stock" {
  seed = each(0..2)
  var planned = new_world(seed), unplanned = new_world(seed, obeys_server: false)
  planned.run_until(bus => bus.finished is not none)
  unplanned.run_until(bus => bus.finished is not none)
  expect planned.mean_finish() * 2 < unplanned.mean_finish()
}

test "a prediction that's made early in the rollout is about right" {
  var errors = List<Int>()
  for seed in 0..8 {
    var world = new_world(seed)
    while world.now < 700 { world.tick() }

    predictions = world.buses.map(
      bus => status.of_bus(world.state, world.network, bus.name, second(world.now)).will_finish
    )
    world.run_until(bus => bus.finished is not none)
    for i, bus in world.buses {
      predicted = predictions[i] else panic("every bus has been seen")
      errors.push((bus.finished else panic("it has finished")) - predicted.at.seconds())
    }
  }

  // A lap takes about 700 seconds, and these buses had one or two still to go.
  sizes = errors.map(error => error.abs()).sorted()
  expect sizes[sizes.size / 2] <= 180 and sizes.all(size => size < 700)
}
