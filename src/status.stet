// What the operator is told about the rollout.
import json { Json }
import ./network { Network }
import ./refusal { Refusal }
import ./state { State }

pub data Place { unit: Text, at: Moment }

pub data BusStatus {
  route: Text,
  running: Int,
  may_switch_to: Int,
  outstanding: Int,  // how many pieces
  last_seen: Place?,
}

pub BusStatus is Json

pub fn of_bus(state: State, network: Network, name: Str) -> BusStatus {
  route = network.route_of_bus.get(name) else fail Refusal.unknown_bus
  bus = state.bus(name)
  BusStatus {
    route,
    running: bus.running,
    may_switch_to: bus.may_switch_to,
    outstanding: bus.outstanding(state.current_release()).count(),
    last_seen: bus.contact.map(contact => Place { unit: contact.unit, at: contact.at }),
  }
}
