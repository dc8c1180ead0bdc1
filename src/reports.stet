// What a unit's report does to the saved state.
import ./bus { Receipt }
import ./contact { Contact, Heard }
import ./journey { Leg, Position }
import ./network { Network }
import ./pieces { Holding }
import ./planning
import ./protocol { Report }
import ./ranking
import ./refusal { Refusal }
import ./release { piece_size, Release, version_of }
import ./state { State }
import ./unit { Caller, Unit }

// What became of a receipt. Whichever it is, the unit needn't send that receipt again.
pub type Verdict =
  | accepted
  | late  // The server already has this receipt or a newer one, or has forgotten the bus since.
  | unknown_bus
  | impossible  // It's from the future, or names a version or a piece that wasn't published.

pub data Outcome { stock: Holding, file_size: Size, verdicts: List<Verdict> }

// A delayed report would have the unit stocked for space that it may no longer have.
pub fn check_not_stale(state: State, caller: Caller) {
  if state.unit(caller.unit) is some(unit) and caller.stamp <= unit.stamp { fail Refusal.stale }
}

// Takes the receipts, and then restocks the unit in the light of them.
pub fn take_report(edit state: State, network: Network, caller: Caller, report: Report) -> Outcome {
  // **What the unit is told to hold fits in the space that it has just reported.**
  claim if succeeds {
    result.stock.pieces.list().size * piece_size <= report.space.free + report.space.used
  }

  // That's also the stock that's saved, which other units' plans rely on.
  claim if succeeds {
    any State.put_unit(_, name, saved) returned _ {
      name == caller.unit and identical(saved.stock, result.stock)
    }
  }

  // Only a stale report is refused.
  claim fails == ((old state).unit(caller.unit) is some(last) and caller.stamp <= last.stamp)

  // **No receipt is dropped, and no bus changes except by an accepted receipt of its own.**
  claim if succeeds {
    has_taken(old state, state, network, caller, report.receipts, result.verdicts)
  }

  claim every bus: Text {
    identical(state.saved_bus(bus), (old state).saved_bus(bus))
      or (succeeds and any receipt in report.receipts { receipt.bus == bus })
  }

  // **Whatever was planned or expected, only a receipt that names a piece can confirm it.**
  claim every bus: Text, version: Int, piece: Int {
    if state.has_confirmed(bus, version, piece) {
      (old state).has_confirmed(bus, version, piece)
        or any receipt in report.receipts { receipt.confirms(bus, version, piece) }
    }
  }

  // **No report allows a bus to switch.**
  claim every bus: Text {
    state.saved_bus(bus).may_switch_to == (old state).saved_bus(bus).may_switch_to
  }

  check_not_stale(state, caller)

  var verdicts = List<Verdict>()
  for done, receipt in report.receipts {
    invariant has_taken(old state, state, network, caller, report.receipts[..done], verdicts)

    verdicts.push(take_receipt(edit state, network, caller, receipt))
  }

  wanted = wanted_pieces(edit state, network, caller, report)
  unit = Unit(caller, report.space, version_of(state.release), wanted)
  state.put_unit(caller.unit, unit)
  Outcome { stock: unit.stock, file_size: state.release?.size else 0, verdicts }
}

fn wanted_pieces(
  edit state: State,
  network: Network,
  caller: Caller,
  report: Report,
) -> List<Size> {
  rollout = state.rollout() else return []
  routes = state.routes_through(network, caller.unit)
  ranking.rank(
    planning.demands_at(state, routes, rollout, caller.unit, caller.received),
    rollout.counted_pieces(report.holding),
    report.space.slots(),
  )
}

fn take_receipt(edit state: State, network: Network, caller: Caller, receipt: Receipt) -> Verdict {
  claim result
    == verdict_on(record_of(old state, receipt.bus), network, old state.release, caller, receipt)
  claim every bus: Text {
    identical(
      record_of(state, bus),
      if bus == receipt.bus and result is :accepted {
        record_from(record_of(old state, bus), caller, receipt)
      } else {
        record_of(old state, bus)
      },
    )
  }

  // A late receipt can stop a switch, so the proof in clocks.stet needs those to be passed on too.
  spec lag = caller.received - caller.stamp
  claim if result is :accepted | :late {
    any State.accept_receipt(_, taken_in, taken, taken_lag, _) returned _ {
      identical(taken_in, network) and identical(taken, receipt) and taken_lag == lag
    }
  }

  route = network.route_of_bus.get(receipt.bus) else return :unknown_bus
  if not receipt.is_possible(state.release, caller.stamp) { return :impossible }

  legs = state.traffic.legs_of(network, route)
  previous = planning.position_of(state.traffic.bus(receipt.bus), legs)
  contact = Heard { contact: receipt.contact, lag: caller.lag() }.by_server_clock()
  stop = journey.locate(legs, previous, contact)
  if not state.accept_receipt(network, receipt, caller.lag(), stop) { return :late }
  if stop is some(number) {
    record_passages(edit state, network, route, legs, previous, Position { stop: number, contact })
  }

  :accepted
}

fn record_passages(
  edit state: State,
  network: Network,
  route: Str,
  legs: [Leg],
  previous: Position?,
  latest: Position,
) {
  if previous is some(from) {
    for stop in journey.missed_stops(legs, from, latest) {
      state.add_passage(network, (route, stop, legs[stop].unit), :missed)
    }
  }

  // How long a bus stops isn't known until it leaves.
  if latest.contact.has_left {
    stop = (route, latest.stop, latest.contact.unit)
    state.add_passage(network, stop, :stopped(latest.contact.stopped))
  }
}

// ## What a report has to do with its receipts
// The claims use these. They state the rules apart from the code, so don't merge the two.

// What the server believes about a bus.
spec data Record { newest: Heard?, confirmed: Holding, running: Int, forgotten_at: Moment? }

spec fn record_of(state: State, name: Text) -> Record {
  bus = state.saved_bus(name)
  Record {
    newest: bus.newest,
    confirmed: bus.confirmed,
    running: bus.running,
    forgotten_at: bus.forgotten_at,
  }
}

spec fn record_from(before: Record, caller: Caller, receipt: Receipt) -> Record {
  Record {
    ..before,
    newest: Heard { contact: receipt.contact, lag: caller.received - caller.stamp },
    confirmed: receipt.holding,
    running: receipt.running,
  }
}

spec fn is_newer(record: Record, caller: Caller, contact: Contact) -> Bool {
  by_server = contact.at + (caller.received - caller.stamp)
  if record.forgotten_at is some(time) and by_server < time { return false }

  Heard { contact: last, lag: last_lag } = record.newest else return true
  (at, last_at) = if contact.unit == last.unit {
    (contact.at, last.at)
  } else {
    (by_server, last.at + last_lag)
  }

  at > last_at or (at == last_at and contact.has_left and not last.has_left)
}

spec fn verdict_on(
  record: Record,
  network: Network,
  release: Release?,
  caller: Caller,
  receipt: Receipt,
) -> Verdict {
  if not network.route_of_bus.has(receipt.bus) { return :unknown_bus }
  if not receipt.is_possible(release, caller.stamp) { return :impossible }
  if is_newer(record, caller, receipt.contact) { :accepted } else { :late }
}

spec fn record_after(
  before: State,
  network: Network,
  caller: Caller,
  receipts: [Receipt],
  bus: Text,
) -> Record {
  last = receipts.last() else return record_of(before, bus)
  record = record_after(before, network, caller, receipts[..receipts.size - 1], bus)
  is_accepted = verdict_on(record, network, before.release, caller, last) is :accepted
  if last.bus == bus and is_accepted { record_from(record, caller, last) } else { record }
}

// Each receipt got its verdict in turn, and each bus is as its last accepted receipt says.
spec fn has_taken(
  before: State,
  after: State,
  network: Network,
  caller: Caller,
  receipts: [Receipt],
  verdicts: [Verdict],
) -> Bool {
  verdicts.size == receipts.size
    and every i, receipt in receipts {
      record = record_after(before, network, caller, receipts[..i], receipt.bus)
      verdicts[i] == verdict_on(record, network, before.release, caller, receipt)
    }
    and every bus: Text {
      identical(record_of(after, bus), record_after(before, network, caller, receipts, bus))
    }
}
