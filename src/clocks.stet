// Proves that wrong clocks and slow links can't get a bus switched after it has been heard leaving,
// away from a terminal, or lacking a piece. Nothing here runs. It knows when each receipt was
// really made, which the server never does. Each proof holds however often the bus is forgotten
// along the way.
import ./bus { Bus, Receipt, SwitchRequest }
import ./contact { Contact }
import ./network { Network }
import ./refusal { Refusal }
import ./release { Release }
import ./state { State }
import ./unit { Caller }

// A receipt as it reaches the server, and when it was really made, by the server's clock.
pub data Sighting {
  receipt: Receipt,
  lag: Duration,
  stop: Size?,
  made: Moment,
  then_forgotten: Moment?,  // when the operator forgets the bus, if that's before its next receipt
}

// No clock is over 30 seconds fast, no report arrives before it's sent, and no clock jumps.
// Reports may take any time, come in any order, and be repeated or lost.
spec fn is_realistic(sightings: [Sighting]) -> Bool {
  every one in sightings {
    one.receipt.contact.at - one.made <= 30s
      and one.made <= one.receipt.contact.at + one.lag
      and every other in sightings {
        if one.receipt.contact.unit == other.receipt.contact.unit and one.made < other.made {
          one.receipt.contact.at < other.receipt.contact.at
        }
      }
  }
}

spec fn is_in_range_of_terminal(network: Network, contact: Contact) -> Bool {
  network.units.get(contact.unit)?.is_terminal == true and not contact.has_left
}

// It shows the bus in range of a terminal, holding the whole of that version.
spec fn is_ready(network: Network, release: Release?, receipt: Receipt) -> Bool {
  is_in_range_of_terminal(network, receipt.contact)
    and release is some(current)
    and receipt.holding.version == current.version
    and every piece in 0..current.piece_count() { receipt.holding.pieces.has(piece) }
}

// The bus's row still has the wait that this receipt started, or a later one.
spec fn keeps_wait(bus: Bus, network: Network, one: Sighting) -> Bool {
  contact = one.receipt.contact
  (bus.newest?.contact is some(newest)
      and not (is_in_range_of_terminal(network, newest) and bus.holdups.newest_was_whole)
      and newest.unit == contact.unit
      and newest.at >= contact.at)
    or (bus.holdups.latest_wait is some(wait)
      and wait.unit == contact.unit
      and wait.dated >= contact.at
      and wait.began >= one.made)
    or (bus.holdups.runner_up_began is some(began) and began >= one.made)
}

// **If a bus is allowed to switch, then of all the receipts that the server has taken for it, the
// one that was really made last shows it in range of some terminal, with every piece.** Only such a
// `here` can have been made after the caller's.
pub fn switch_after(
  edit state: State,
  sightings: [Sighting],
  network: Network,
  caller: Caller,
  request: SwitchRequest,
  now: Moment,
) {
  require state.traffic.bus(request.bus).newest is none

  claim if succeeds and is_realistic(sightings) {
    any last in sightings {
      last.receipt.bus == request.bus
        and last.receipt.contact.unit == caller.unit
        and is_ready(network, state.release, last.receipt)
        and every other in sightings {
          contact = other.receipt.contact
          if other.receipt.bus == request.bus
              and not is_ready(network, state.release, other.receipt) {
            other.made <= last.made
              and (contact.unit == caller.unit or last.receipt.contact.at - other.made > 30s)
          }
        }
    }
  }

  spec var newest = -1
  for done, sighting in sightings {
    invariant if state.saved_bus(request.bus).newest is some(heard) {
      0 <= newest < done
        and sightings[newest].receipt.bus == request.bus
        and heard.contact == sightings[newest].receipt.contact
        and heard.lag == sightings[newest].lag
        and identical(state.saved_bus(request.bus).confirmed, sightings[newest].receipt.holding)
    }

    invariant every i in 0..done {
      if is_realistic(sightings) and sightings[i].receipt.bus == request.bus {
        is_ready(network, state.release, sightings[i].receipt)
          or keeps_wait(state.saved_bus(request.bus), network, sightings[i])
      }
    }

    is_newest = state.accept_receipt(network, sighting.receipt, sighting.lag, sighting.stop)
    if is_newest and sighting.receipt.bus == request.bus {
      spec newest = done
    }

    if sighting.then_forgotten is some(time) { state.forget(network, sighting.receipt.bus, time) }
  }

  state.allow_switch(network, caller, request, now)
}

// **Terminals that only report a bus as `here`, with every piece, never make each other wait to
// switch it,** whatever their clocks say.
pub fn switch_while_parked(
  sightings: [Sighting],
  network: Network,
  release: Release,
  caller: Caller,
  request: SwitchRequest,
  now: Moment,
) {
  claim if every one in sightings { is_ready(network, release, one.receipt) } {
    never fails Refusal.heard_elsewhere
  }

  var bus = Bus.new()
  for sighting in sightings {
    invariant if every one in sightings { is_ready(network, release, one.receipt) } {
      bus.holdups.latest_wait is none
        and bus.holdups.runner_up_began is none
        and if bus.newest?.contact is some(contact) {
          is_in_range_of_terminal(network, contact) and bus.holdups.newest_was_whole
        }
    }

    _ = bus.accept(network, release, sighting.receipt, sighting.lag, sighting.stop)
    if sighting.then_forgotten is some(time) { bus.forget(network, time) }
  }

  bus.allow_switch(network, release, caller, request, now)
}

// **A terminal can't switch a bus that it has reported as gone, until another `here` of its own is
// accepted.** This holds whatever the verdict on its `left` was, and however its clock jumps.
pub fn switch_after_leaving(
  edit bus: Bus,
  left: Sighting,
  later: [Sighting],
  network: Network,
  release: Release,
  caller: Caller,
  request: SwitchRequest,
  now: Moment,
) {
  require left.receipt.contact.unit == caller.unit and left.receipt.contact.has_left

  claim if succeeds {
    any Bus.accept(_, _, _, receipt, _, _) returned true {
      receipt.contact.unit == caller.unit and not receipt.contact.has_left
    }
  }

  _ = bus.accept(network, release, left.receipt, left.lag, left.stop)
  if left.then_forgotten is some(time) { bus.forget(network, time) }
  for sighting in later {
    invariant if bus.newest?.contact is some(contact)
        and contact.unit == caller.unit
        and is_in_range_of_terminal(network, contact)
        and bus.holdups.doubted != contact {
      any Bus.accept(_, _, _, receipt, _, _) returned true {
        receipt.contact.unit == caller.unit and not receipt.contact.has_left
      }
    }

    _ = bus.accept(network, release, sighting.receipt, sighting.lag, sighting.stop)
    if sighting.then_forgotten is some(time) { bus.forget(network, time) }
  }

  bus.allow_switch(network, release, caller, request, now)
}
