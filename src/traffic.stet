// The saved rows of buses and stops, and an unsaved copy of each route's.
//
// A report plans with over a thousand of these rows, and changes only a few, so plans read the
// copies. A copy can't be out of date:
// - It's made from nothing but its own route's rows, and the network.
// - `put` is the only way to write a row, and it drops the copy of that row's route.
// - The network changes only at a restart, which empties the copies.
// - The copies are part of the state, so a change that fails takes back what it did to them too.
import server/store
import ./bus { Bus }
import ./history { History }
import ./journey { Leg }
import ./network { Network }

// A stop's route, its number on the route, and its unit. With the unit in it, a stop that an edit
// of the route has moved starts afresh.
pub type StopKey = (Text, Int, Text)

pub type Row = bus(name: Text, Bus) | history(StopKey, History)

// A route's stops and buses, in the network's order.
pub data RouteCopy { legs: List<Leg>, buses: List<Bus> }

pub type Traffic {
  pub readonly buses: store.Table<Text, Bus> = store.Table(),
  pub readonly histories: store.Table<StopKey, History> = store.Table(),
  copies: store.Table<Text, Frozen<RouteCopy>, store.Unsaved> = store.Table(),
}

pub Traffic is store.Tables

pub fn Traffic.new() -> Traffic { Traffic {} }

pub fn Traffic.put(edit self, network: Network, take row: Row) {
  if row.route(network) is some(route) { @copies.remove(route) }
  match take row {
    :bus(name, bus) => @buses.put(name, bus)
    :history(stop, history) => @histories.put(stop, history)
  }
}

fn Row.route(self, network: Network) -> Text? {
  match self {
    :bus(name, _) => network.route_of_bus.get(name)
    :history(stop, _) => stop.0
  }
}

// Makes the copy if there's none, and keeps it for the next plan.
pub fn Traffic.copy_of(edit self, network: Network, route: Str) -> Frozen<RouteCopy> {
  if @copies.get(route) is some(kept) { return kept }

  made = Frozen.of(RouteCopy {
    legs: @legs_of(network, route),
    buses: network.route(route).buses.map(name => @bus(name)),
  })

  @copies.put(route, made)
  made
}

// ## The rows themselves
// Whatever is about one bus reads these, since making a copy reads every bus on the route. A
// receipt would drop that copy straight away, and a status only reads the state, so it couldn't
// keep one.

// A bus has no row until it's first heard or forgotten.
pub fn Traffic.bus(self, name: Str) -> Bus { @buses.get(name) else Bus.new() }

pub fn Traffic.history(self, stop: StopKey) -> History { @histories.get(stop) else History.new() }

pub fn Traffic.legs_of(self, network: Network, route: Str) -> List<Leg> {
  var legs = List<Leg>()
  for number, stop in network.route(route).stops {
    history = @history((route, number, stop.unit))
    legs.push(Leg {
      unit: stop.unit,
      travel: Duration.from_seconds(stop.travel_seconds),
      stopping: history.usual_stop(),
      bytes_per_second: network.radio(stop.unit).bytes_per_second,
      contact_chance: history.contact_chance(),
    })
  }

  legs
}
