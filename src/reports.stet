// What a unit's report does to the saved state.
import ./bus { Receipt }
import ./network { Network }
import ./protocol { Report }
import ./state { State }

// What became of a receipt. Whichever it is, the unit needn't send that receipt again.
pub type Verdict =
  | accepted
  | late  // The server already has this receipt, or a newer one from the same bus.
  | unknown_bus
  | impossible  // It's from the future, or names a version or a piece that wasn't published.

// One bad receipt doesn't hold up the others.
pub fn take_report(
  edit state: State,
  network: Network,
  report: Report,
  stamp: Moment,
) -> List<Verdict> {
  var verdicts = List<Verdict>()
  for receipt in report.receipts {
    verdicts.push(take_receipt(edit state, network, receipt, stamp))
  }

  verdicts
}

fn take_receipt(edit state: State, network: Network, receipt: Receipt, stamp: Moment) -> Verdict {
  if not network.route_of_bus.has(receipt.bus) { return :unknown_bus }

  // A receipt from the future would make every true one look late.
  if receipt.contact.at > stamp or not receipt.holding.is_possible(state.release) {
    return :impossible
  }

  if state.accept_receipt(receipt) { :accepted } else { :late }
}
