// Works out what buses are expected to collect. Expectations are never saved. They're made afresh
// from the latest receipts, so one that goes wrong leaves nothing to undo.
import bitset { BitSet }
import ./bus { Bus }
import ./journey { Leg, Position, Visit }
import ./ranking { Demand }
import ./rollout { Rollout }
import ./state { State }
import ./traffic { RouteCopy }
import ./unit { Unit }

// A unit that hasn't reported for this long isn't counted on.
const max_silence = 5m

// Returns none if the bus wasn't last seen on this route, which may have been edited since then.
pub fn position_of(bus: Bus, legs: [Leg]) -> Position? {
  position = Position { stop: try bus.stop, contact: (try bus.newest).by_server_clock() }
  if legs.get(position.stop)?.unit == position.contact.unit { position } else { none }
}

pub fn is_live(unit: Unit, now: Moment) -> Bool { now - unit.stamp <= max_silence }

// A unit whose stock is of an earlier version hasn't heard of this one yet.
fn stock_at(state: State, rollout: Rollout, name: Str, now: Moment) -> BitSet {
  state.read_unit(name, unit => {
    if is_live(unit, now) { unit.stock.pieces_listed_under(rollout.release) } else { BitSet.new() }
  }) else BitSet.new()
}

// Returns a demand for each bus that has pieces outstanding, on these routes through the unit.
pub fn demands_at(
  state: State,
  routes: [Frozen<RouteCopy>],
  rollout: Rollout,
  unit: Str,
  now: Moment,
) -> List<Demand> {
  var demands = List<Demand>()
  for route in routes {
    legs = route.legs
    stocks = legs.map(leg => stock_at(state, rollout, leg.unit, now))
    for bus in route.buses {
      outstanding = bus.outstanding(rollout)
      if outstanding.is_empty() { continue }
      demands.push(match next_visit_of(bus, legs, now) {
        some(visit) => demand_on_arrival(legs, stocks, visit, outstanding, unit)
        none => demand_from_anywhere(legs, outstanding, unit)
      })
    }
  }

  demands
}

pub fn next_visit_of(bus: Bus, legs: [Leg], now: Moment) -> Visit? {
  journey.next_visit(legs, try position_of(bus, legs), now)
}

// Follows a bus to the unit, which has to be on its route.
simd fn demand_on_arrival(
  legs: [Leg],
  stocks: [BitSet],
  first: Visit,
  outstanding: BitSet,
  unit: Str,
) -> Demand {
  var visit = first, lacking = copy outstanding.key()
  while legs[visit.stop].unit != unit {
    collect(edit lacking, stocks[visit.stop].key(), legs[visit.stop], visit)
    visit = visit.next(legs)
  }

  Demand {
    arrives: visit.arrives,
    appetite: space_for(legs[visit.stop].appetite(visit.stays), visit.contact_chance),
    will_lack: BitSet.of_words(lacking),
    outstanding,
  }
}

fn demand_from_anywhere(legs: [Leg], outstanding: BitSet, unit: Str) -> Demand {
  leg = legs.first_where(leg => leg.unit == unit) else panic("the unit is on the route")
  Demand {
    arrives: none,
    appetite: space_for(leg.appetite(leg.stopping), leg.contact_chance),
    will_lack: outstanding,
    outstanding,
  }
}

// A route whose buses all miss a unit mustn't take its space from the other routes.
fn space_for(appetite: Size, contact_chance: F64) -> Size {
  if contact_chance > 0.0 { appetite } else { 0 }
}

// A unit sends a bus the pieces that it lacks in ascending order, until time runs out. Only a
// share of those is counted on if some buses miss it. This runs for each stop ahead of each
// bus, so it works on the sets' words, 64 pieces at a time.
inline fn collect(edit lacking: [u64], stock: [u64], leg: Leg, visit: Visit) {
  words = min(lacking.size, stock.size)  // A set leaves off the words after its last piece.
  var offered = 0
  for i in 0..words { offered += (stock[i] & lacking[i]).count_ones() }

  expected = F64(min(offered, leg.appetite(visit.stays))) * visit.contact_chance
  var room = expected.round().to_int() else panic("a chance is from 0 to 1")
  if room == offered {  // This is the usual case, and can be vectorized.
    for i in 0..words { lacking[i] &= ~stock[i] }

    return
  }

  for i in 0..words {
    var unsent = stock[i] & lacking[i]
    if unsent.count_ones() >= room {
      for _ in 0..room { unsent &= unsent - 1 }  // Each pass sends the lowest piece.

      lacking[i] = (lacking[i] & ~stock[i]) | unsent
      return
    }

    room -= unsent.count_ones()
    lacking[i] &= ~stock[i]
  }
}
