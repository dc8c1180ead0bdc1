// Works out what the buses that pass a unit will want from it.
import ./network { Network }
import ./ranking { Demand }
import ./release { piece_size, Release }
import ./state { State }

const usual_stop_seconds = 10

pub fn demands_at(state: State, network: Network, release: Release, unit: Str) -> List<Demand> {
  appetite = network.radio(unit).bytes_per_second * usual_stop_seconds / piece_size
  var demands = List<Demand>()
  for _, route in network.routes {
    if not route.stops.any(stop => stop.unit == unit) { continue }
    for name in route.buses {
      outstanding = state.bus(name).outstanding(release)
      demands.push(Demand { arrives: none, appetite, will_lack: outstanding, outstanding })
    }
  }

  demands
}
