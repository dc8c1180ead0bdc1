// What a unit's report does to the saved state.
import ./bus { Receipt }
import ./journey { Leg, Position }
import ./network { Network }
import ./pieces { Holding }
import ./planning
import ./protocol { Report }
import ./ranking
import ./refusal { Refusal }
import ./release { piece_size }
import ./state { State }
import ./unit { Caller, Unit }

// What became of a receipt. Whichever it is, the unit needn't send that receipt again.
pub type Verdict =
  | accepted
  | late  // The server already has this receipt, or a newer one from the same bus.
  | unknown_bus
  | impossible  // It's from the future, or names a version or a piece that wasn't published.

pub data Outcome { stock: Holding, file_size: Size, verdicts: List<Verdict> }

// A delayed report would have the unit stocked for space that it may no longer have.
pub fn check_not_stale(state: State, caller: Caller) {
  if state.unit(caller.unit) is some(unit) and caller.stamp <= unit.stamp { fail Refusal.stale }
}

// Takes the receipts, and then restocks the unit in the light of them.
pub fn take_report(edit state: State, network: Network, caller: Caller, report: Report) -> Outcome {
  // **What the unit is told to hold fits in the space that it has just reported.**
  claim if succeeds {
    result.stock.pieces.list().size * piece_size <= report.space.free + report.space.used
  }

  // **Whatever was planned or expected, only a receipt that names a piece can confirm it.**
  claim every bus: Text, version: Int, piece: Int {
    if state.has_confirmed(bus, version, piece) {
      (old state).has_confirmed(bus, version, piece)
        or any receipt in report.receipts { receipt.confirms(bus, version, piece) }
    }
  }

  // **No report allows a bus to switch.**
  claim every bus: Text {
    state.saved_bus(bus).may_switch_to == (old state).saved_bus(bus).may_switch_to
  }

  check_not_stale(state, caller)

  var verdicts = List<Verdict>()
  for receipt in report.receipts {
    verdicts.push(take_receipt(edit state, network, caller, receipt))
  }

  wanted = wanted_pieces(state, network, caller, report.holding)
  unit = Unit(caller, report.space, state.release?.version else 0, wanted)
  state.put_unit(caller.unit, unit)
  Outcome { stock: unit.stock, file_size: state.release?.size else 0, verdicts }
}

fn wanted_pieces(state: State, network: Network, caller: Caller, held: Holding) -> List<Size> {
  release = state.release else return []
  ranking.rank(
    planning.demands_at(state, network, release, caller.unit, caller.stamp),
    held.pieces_of(release),
  )
}

fn take_receipt(edit state: State, network: Network, caller: Caller, receipt: Receipt) -> Verdict {
  route = network.route_of_bus.get(receipt.bus) else return :unknown_bus
  if not receipt.is_possible(state.release, caller.stamp) { return :impossible }

  legs = planning.legs_of(state, network, route)
  previous = planning.position_of(state.bus(receipt.bus), legs)
  stop = journey.locate(legs, previous, receipt.contact)
  if not state.accept_receipt(receipt, caller.lag(), stop) { return :late }
  if stop is some(number) {
    record_passages(edit state, route, legs, previous, Position {
      stop: number,
      contact: receipt.contact,
    })
  }

  :accepted
}

fn record_passages(
  edit state: State,
  route: Str,
  legs: [Leg],
  previous: Position?,
  latest: Position,
) {
  if previous is some(from) {
    for stop in journey.missed_stops(legs, from, latest) {
      state.add_passage((route, stop, legs[stop].unit), :missed)
    }
  }

  // How long a bus stops isn't known until it leaves.
  if latest.contact.has_left {
    state.add_passage((route, latest.stop, latest.contact.unit), :stopped(latest.contact.stopped))
  }
}
