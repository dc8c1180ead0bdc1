// The roadside units, the routes and the buses on them, as the operator's file describes them.
import json { Json }

// The one caller that isn't a unit.
pub const operator = "operator"

const name_bytes = ascii_set_where(c => c is 'a'..='z' | 'A'..='Z' | '0'..='9' | '-' | '_' | '.')

type BytesPerSecond = Int where 1 <= it <= 1_000_000_000
type TravelSeconds = Int where 1 <= it <= 86_400

pub data Radio { bytes_per_second: BytesPerSecond, is_terminal: Bool = false }

// `travel_seconds` is the drive from the stop before.
pub data Stop { unit: Text, travel_seconds: TravelSeconds }

// A route is a loop, so its first stop follows its last. It may pass a unit more than once.
pub data Route { stops: List<Stop>, buses: List<Text> } where stops.size > 0, "must have a stop"

pub data NetworkFile { units: Map<Text, Radio>, routes: Map<Text, Route> }
pub NetworkFile is Json

pub type Problem =
  | bad_name(Text)
  | unknown_unit(route: Text, unit: Text)
  | no_terminal(route: Text)
  | repeated_bus(Text)

Problem is Shown {
  fn text(self) -> LogLine {
    match self {
      :bad_name(name) => "{name} can't be used as a name"
      :unknown_unit(route, unit) => "route {route} passes {unit}, which isn't a unit"
      :no_terminal(route) => "route {route} has no terminal, so its buses could never switch"
      :repeated_bus(bus) => "bus {bus} is listed twice"
    }
  }
}

pub type Network {
  pub readonly units: Map<Text, Radio>,
  routes: Map<Text, Route>,
  pub readonly route_of_bus: Map<Text, Text>,
  routes_of_unit: Map<Text, List<Text>>,
}

pub fn Network.new(take file: NetworkFile) -> Network {
  for unit, _ in file.units {
    if not is_name(unit) or unit == operator { fail Problem.bad_name(unit) }
  }

  var route_of_bus = Map<Text, Text>(), routes_of_unit = Map<Text, List<Text>>()
  for name, route in file.routes {
    check_route(file.units, name, route)
    for stop in route.stops {
      routes_of_unit.get_or_insert(stop.unit, []).push_unique(name)
    }

    for bus in route.buses {
      if not is_name(bus) { fail Problem.bad_name(bus) }
      if route_of_bus.has(bus) { fail Problem.repeated_bus(bus) }
      route_of_bus[bus] = name
    }
  }

  Network { units: file.units, routes: file.routes, route_of_bus, routes_of_unit }
}

pub fn Network.radio(self, unit: Str) -> Radio {
  @units.get(unit) else panic("the unit is in the network")
}

pub fn Network.route(self, name: Str) -> read Route {
  @routes.get(name) else panic("the route is in the network")
}

pub fn Network.routes_through(self, unit: Str) -> List<Text> { @routes_of_unit.get(unit) else [] }

// A name is one word of a datagram.
fn is_name(text: Str) -> Bool {
  1 <= text.size <= 48 and text.bytes.all(c => name_bytes.has(c))
}

fn check_route(units: Map<Text, Radio>, name: Str, route: Route) {
  if not is_name(name) { fail Problem.bad_name(name) }
  var has_terminal = false
  for stop in route.stops {
    radio = units.get(stop.unit) else fail Problem.unknown_unit(name, stop.unit)
    if radio.is_terminal { has_terminal = true }
  }

  if not has_terminal { fail Problem.no_terminal(name) }
}
