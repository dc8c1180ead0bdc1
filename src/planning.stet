// Works out what buses are expected to collect. Expectations are never saved. They're made afresh
// from the latest receipts, so one that goes wrong leaves nothing to undo.
import bitset { BitSet }
import ./bus { Bus }
import ./journey { Leg, Position, Visit }
import ./network { Network }
import ./ranking { Demand }
import ./release { piece_size, Release }
import ./state { State }

const usual_stop = 10s

// A unit that hasn't reported for this long isn't counted on.
const max_silence = 5m

// What a bus can get at one stop.
data Supply { bytes_per_second: Int, stock: BitSet }

// Returns how many pieces a bus can collect in that time.
fn Supply.appetite(self, stays: Duration) -> Size {
  @bytes_per_second * stays.ms() / 1_000 / piece_size
}

pub fn legs_of(network: Network, route: Str) -> List<Leg> {
  network.route(route).stops.map(stop => {
    Leg {
      unit: stop.unit,
      travel: Duration.from_seconds(stop.travel_seconds),
      stopping: usual_stop,
    }
  })
}

// Returns none if the bus wasn't last seen on this route, which may have been edited since then.
pub fn position_of(bus: Bus, legs: [Leg]) -> Position? {
  position = Position { stop: try bus.stop, contact: try bus.contact }
  if legs.get(position.stop)?.unit == position.contact.unit { position } else { none }
}

fn supplies_of(
  state: State,
  network: Network,
  release: Release,
  route: Str,
  now: Moment,
) -> List<Supply> {
  network.route(route).stops.map(stop => {
    var supply = Supply {
      bytes_per_second: network.radio(stop.unit).bytes_per_second,
      stock: BitSet.new(),
    }

    if state.unit(stop.unit) is some(unit) and now - unit.stamp <= max_silence {
      supply.stock = unit.stock.pieces_of(release)
    }

    supply
  })
}

// Returns a demand for each bus that passes the unit and has pieces outstanding.
pub fn demands_at(
  state: State,
  network: Network,
  release: Release,
  unit: Str,
  now: Moment,
) -> List<Demand> {
  var demands = List<Demand>()
  for route in network.routes_through(unit) {
    legs = legs_of(network, route)
    supplies = supplies_of(state, network, release, route, now)
    for name in network.route(route).buses {
      bus = state.bus(name)
      outstanding = bus.outstanding(release)
      if outstanding.is_empty() { continue }
      demands.push(match next_visit_of(bus, legs, now) {
        some(visit) => demand_on_arrival(legs, supplies, visit, outstanding, unit)
        none => demand_from_anywhere(legs, supplies, outstanding, unit)
      })
    }
  }

  demands
}

fn next_visit_of(bus: Bus, legs: [Leg], now: Moment) -> Visit? {
  journey.next_visit(legs, try position_of(bus, legs), now)
}

// Follows a bus to the unit, which has to be on its route.
fn demand_on_arrival(
  legs: [Leg],
  supplies: [Supply],
  first: Visit,
  outstanding: BitSet,
  unit: Str,
) -> Demand {
  var visit = first, will_lack = copy outstanding
  while legs[visit.stop].unit != unit {
    collect(edit will_lack, supplies[visit.stop], visit.stays)
    visit = visit.next(legs)
  }

  Demand {
    arrives: visit.arrives,
    appetite: supplies[visit.stop].appetite(visit.stays),
    will_lack,
    outstanding,
  }
}

fn demand_from_anywhere(legs: [Leg], supplies: [Supply], outstanding: BitSet, unit: Str) -> Demand {
  stop = legs.find_where(leg => leg.unit == unit) else panic("the unit is on the route")
  Demand {
    arrives: none,
    appetite: supplies[stop].appetite(legs[stop].stopping),
    will_lack: outstanding,
    outstanding,
  }
}

// A unit sends a bus the pieces that it lacks in ascending order, until time runs out.
fn collect(edit lacking: BitSet, supply: Supply, stays: Duration) {
  var offered = copy supply.stock, room = supply.appetite(stays)
  offered.retain_all(lacking)
  for piece in offered.iter() {
    if room == 0 { break }
    lacking.remove(piece)
    room -= 1
  }
}
