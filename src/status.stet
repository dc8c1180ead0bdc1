// What the operator is told about the rollout.
import json { Json }
import ./bus { Bus }
import ./forecast { Service }
import ./journey { Leg, Visit }
import ./network { Network }
import ./planning
import ./refusal { Refusal }
import ./release { Release, version_of }
import ./rollout { Rollout }
import ./state { State }

pub type Stage = collecting | complete | switched

fn stage_of(bus: Bus, rollout: Rollout) -> Stage {
  // A bus's word alone doesn't count as a switch, and nor does a permission that it hasn't used.
  claim (result is :switched)
    == (bus.running == rollout.release.version and bus.may_switch_to == rollout.release.version)
  claim if result is :complete {
    every piece in 0..rollout.release.piece_count() { bus.has_counted(rollout, piece) }
  }

  version = rollout.release.version
  if bus.running == version and bus.may_switch_to == version { return :switched }
  if bus.outstanding(rollout).is_empty() { :complete } else { :collecting }
}

// How many buses are at each stage, and how many pieces they have outstanding in all.
pub data FleetStatus {
  version: Int,
  collecting: Int = 0,
  complete: Int = 0,
  switched: Int = 0,
  outstanding: Int,
}

pub FleetStatus is Json

pub fn of_fleet(state: State, network: Network) -> FleetStatus {
  rollout = state.current_rollout()
  var status = FleetStatus {
    version: rollout.release.version,
    outstanding: total_outstanding(state, network, rollout),
  }

  for name, _ in network.route_of_bus {
    match stage_of(state.traffic.bus(name), rollout) {
      :collecting => status.collecting += 1
      :complete => status.complete += 1
      :switched => status.switched += 1
    }
  }

  status
}

fn total_outstanding(state: State, network: Network, rollout: Rollout) -> Int {
  network.route_of_bus.keys().sum(name => state.traffic.bus(name).outstanding(rollout).count())
}

// What a publication would cost, in pieces.
pub data Preview { count: Size, changed: Int, outstanding: Int }

pub fn preview(state: State, network: Network, contents: [u8]) -> Preview {
  // No bus is ahead of the current version, so any higher one would give the same answer.
  current = version_of(state.release)
  rollout = Rollout {
    release: Release(current + 1, contents),
    earlier: state.earlier_after(contents),
  }

  count = rollout.release.piece_count()
  Preview {
    count,
    changed: count - rollout.shared_by(current).count(),
    outstanding: total_outstanding(state, network, rollout),
  }
}

pub data Place { unit: Text, at: Moment }

pub data BusStatus {
  route: Text,
  stage: Stage,
  running: Int,
  may_switch_to: Int,
  outstanding: Int,  // how many pieces
  last_seen: Place?,
  will_finish: Place? = none,
  will_switch: Place? = none,
}

pub BusStatus is Json

pub fn of_bus(state: State, network: Network, name: Str, now: Moment) -> BusStatus {
  // **No switch is predicted for a time that's inside a wait that has already started.**
  spec saved = state.saved_bus(name)
  claim if succeeds
      and result.will_switch is some(place)
      and saved.holdups.wait_began(network, saved.newest, place.unit) is some(began) {
    place.at >= began + 30s
  }

  route = network.route_of_bus.get(name) else fail Refusal.unknown_bus
  rollout = state.current_rollout()
  bus = state.traffic.bus(name)
  var status = BusStatus {
    route,
    stage: stage_of(bus, rollout),
    running: bus.running,
    may_switch_to: bus.may_switch_to,
    outstanding: bus.outstanding(rollout).count(),
    last_seen: bus.newest.map(heard => Place { unit: heard.contact.unit, at: heard.contact.at }),
  }

  if status.stage is :switched { return status }

  legs = state.traffic.legs_of(network, route)
  services = legs.map(leg => service_at(state, network, leg.unit, now))
  var visit = planning.next_visit_of(bus, legs, now) else return status
  if status.stage is :collecting {
    visit = forecast.finishing_visit(legs, services, visit, status.outstanding) else return status
    status.will_finish = place_of(legs, visit, now)
  }

  visit = forecast.switching_visit(legs, services, visit) else return status
  status.will_switch = after_wait(state, network, bus, place_of(legs, visit, now))
  status
}

// A terminal needs a receipt that's dated after the wait, in whole milliseconds. If its clock is
// slow, that takes it longer.
fn after_wait(state: State, network: Network, bus: Bus, place: Place) -> Place {
  ends = bus.holdups.wait_ends(network, bus.newest, place.unit) else return place
  terminal = state.unit(place.unit) else panic("a terminal that's counted on has reported")
  ends_there = ends + max(terminal.lag, 0s)
  Place { ..place, at: max(place.at, ends_there.round_down(1ms) + 1ms) }
}

fn service_at(state: State, network: Network, name: Str, now: Moment) -> Service {
  unit = state.unit(name) else return Service {}
  if not planning.is_live(unit, now) { return Service {} }
  Service { slots: unit.space.slots(), can_switch: network.radio(name).is_terminal }
}

// A bus that's overdue is expected at any moment.
fn place_of(legs: [Leg], visit: Visit, now: Moment) -> Place {
  Place { unit: legs[visit.stop].unit, at: max(visit.arrives, now) }
}
