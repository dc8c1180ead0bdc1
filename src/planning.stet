// Works out what buses are expected to collect. Expectations are never saved. They're made afresh
// from the latest receipts, so one that goes wrong leaves nothing to undo.
import bitset { BitSet }
import ./bus { Bus }
import ./journey { Leg, Position, Visit }
import ./network { Network }
import ./ranking { Demand }
import ./rollout { Rollout }
import ./state { State }
import ./unit { Unit }

// A unit that hasn't reported for this long isn't counted on.
const max_silence = 5m

pub fn legs_of(state: State, network: Network, route: Str) -> List<Leg> {
  var legs = List<Leg>()
  for number, stop in network.route(route).stops {
    history = state.history((route, number, stop.unit))
    legs.push(Leg {
      unit: stop.unit,
      travel: Duration.from_seconds(stop.travel_seconds),
      stopping: history.usual_stop(),
      bytes_per_second: network.radio(stop.unit).bytes_per_second,
      contact_chance: history.contact_chance(),
    })
  }

  legs
}

// Returns none if the bus wasn't last seen on this route, which may have been edited since then.
pub fn position_of(bus: Bus, legs: [Leg]) -> Position? {
  position = Position { stop: try bus.stop, contact: (try bus.contact).by_server_clock(bus.lag) }
  if legs.get(position.stop)?.unit == position.contact.unit { position } else { none }
}

pub fn live_unit(state: State, name: Str, now: Moment) -> Unit? {
  unit = try state.unit(name)
  if now - unit.stamp <= max_silence { unit } else { none }
}

// Returns a demand for each bus that passes the unit and has pieces outstanding.
pub fn demands_at(
  state: State,
  network: Network,
  rollout: Rollout,
  unit: Str,
  now: Moment,
) -> List<Demand> {
  var demands = List<Demand>()
  for route in network.routes_through(unit) {
    legs = legs_of(state, network, route)

    // A unit whose stock is of an earlier version hasn't heard of this one yet.
    stocks = legs.map(
      leg => live_unit(state, leg.unit, now)?.stock.pieces_of(rollout.release) else BitSet.new()
    )
    for name in network.route(route).buses {
      bus = state.bus(name)
      outstanding = bus.outstanding(rollout)
      if outstanding.is_empty() { continue }
      demands.push(match next_visit_of(bus, legs, now) {
        some(visit) => demand_on_arrival(legs, stocks, visit, outstanding, unit)
        none => demand_from_anywhere(legs, outstanding, unit)
      })
    }
  }

  demands
}

pub fn next_visit_of(bus: Bus, legs: [Leg], now: Moment) -> Visit? {
  journey.next_visit(legs, try position_of(bus, legs), now)
}

// Follows a bus to the unit, which has to be on its route.
fn demand_on_arrival(
  legs: [Leg],
  stocks: [BitSet],
  first: Visit,
  outstanding: BitSet,
  unit: Str,
) -> Demand {
  var visit = first, will_lack = copy outstanding
  while legs[visit.stop].unit != unit {
    collect(edit will_lack, stocks[visit.stop], legs[visit.stop], visit)
    visit = visit.next(legs)
  }

  Demand {
    arrives: visit.arrives,
    appetite: space_for(legs[visit.stop].appetite(visit.stays), visit.contact_chance),
    will_lack,
    outstanding,
  }
}

fn demand_from_anywhere(legs: [Leg], outstanding: BitSet, unit: Str) -> Demand {
  leg = legs.first_where(leg => leg.unit == unit) else panic("the unit is on the route")
  Demand {
    arrives: none,
    appetite: space_for(leg.appetite(leg.stopping), leg.contact_chance),
    will_lack: outstanding,
    outstanding,
  }
}

// A route whose buses all miss a unit mustn't take its space from the other routes.
fn space_for(appetite: Size, contact_chance: F64) -> Size {
  if contact_chance > 0.0 { appetite } else { 0 }
}

// A unit sends a bus the pieces that it lacks in ascending order, until time runs out. Only a
// share of those is counted on if some buses miss it.
fn collect(edit lacking: BitSet, stock: BitSet, leg: Leg, visit: Visit) {
  var offered = copy stock
  offered.retain_all(lacking)
  expected = F64(min(offered.count(), leg.appetite(visit.stays))) * visit.contact_chance
  var room = expected.round().to_int() else panic("a chance is from 0 to 1")
  for piece in offered.iter() {
    if room == 0 { break }
    lacking.remove(piece)
    room -= 1
  }
}
