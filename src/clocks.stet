// Proves that wrong clocks and slow links can't get a bus switched after it has been heard
// elsewhere. Nothing here runs. It knows when each receipt was really made, which the server
// never does.
import ./bus { Bus, Contact, Receipt, SwitchRequest }
import ./network { Network }
import ./refusal { Refusal }
import ./release { Release }
import ./state { State }
import ./unit { Caller }

// A receipt as it reaches the server, and when it was really made, by the server's clock.
pub data Sighting { receipt: Receipt, lag: Duration, stop: Size?, made: Moment }

// No clock is over 30 seconds fast, no report arrives before it's sent, and no clock jumps.
// Reports may take any time, come in any order, and be repeated or lost.
spec fn is_realistic(sightings: [Sighting]) -> Bool {
  every one in sightings {
    one.receipt.contact.at - one.made <= 30s
      and one.made <= one.receipt.contact.at + one.lag
      and every other in sightings {
        if one.receipt.contact.unit == other.receipt.contact.unit and one.made < other.made {
          one.receipt.contact.at < other.receipt.contact.at
        }
      }
  }
}

// **If a bus is allowed to switch, then of all the receipts that the server has taken for it, the
// one that was really made last shows it in range of that terminal.**
pub fn switch_after(
  edit state: State,
  sightings: [Sighting],
  network: Network,
  caller: Caller,
  request: SwitchRequest,
  now: Moment,
) {
  require state.bus(request.bus).contact is none

  claim if succeeds and is_realistic(sightings) {
    any last in sightings {
      last.receipt.bus == request.bus
        and last.receipt.contact.unit == caller.unit
        and not last.receipt.contact.has_left
        and every other in sightings {
          if other.receipt.bus == request.bus { other.made <= last.made }
        }
    }
  }

  spec var newest = -1
  for done, sighting in sightings {
    invariant if newest < 0 {
      state.saved_bus(request.bus).contact is none
    } else {
      newest < done
        and sightings[newest].receipt.bus == request.bus
        and state.saved_bus(request.bus).contact == sightings[newest].receipt.contact
        and state.saved_bus(request.bus).lag == sightings[newest].lag
    }

    invariant every i in 0..done {
      if is_realistic(sightings) and sightings[i].receipt.bus == request.bus {
        newest >= 0
          and (sightings[i].made <= sightings[newest].made
            or (state.saved_bus(request.bus).heard_elsewhere is some(heard)
              and sightings[i].made <= heard))
      }
    }

    is_newest = state.accept_receipt(sighting.receipt, sighting.lag, sighting.stop)
    if is_newest and sighting.receipt.bus == request.bus {
      spec newest = done
    }
  }

  state.allow_switch(network, caller, request, now)
}

spec fn is_in_range_of_terminal(network: Network, contact: Contact) -> Bool {
  network.units.get(contact.unit)?.is_terminal == true and not contact.has_left
}

// **Terminals that only report a bus as `here` never make each other wait to switch it,** whatever
// their clocks say.
pub fn switch_while_parked(
  sightings: [Sighting],
  network: Network,
  release: Release,
  caller: Caller,
  request: SwitchRequest,
  now: Moment,
) {
  claim if every one in sightings { is_in_range_of_terminal(network, one.receipt.contact) } {
    not fails Refusal.heard_elsewhere
  }

  var bus = Bus.new()
  for sighting in sightings { _ = bus.accept(sighting.receipt, sighting.lag, sighting.stop) }

  bus.allow_switch(network, release, caller, request, now)
}
