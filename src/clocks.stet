// Proves that wrong clocks and slow links can't get a bus switched after it has been heard
// elsewhere. Nothing here runs. It knows when each receipt was really made, which the server
// never does.
import ./bus { Bus, Receipt, SwitchRequest }
import ./network { Network }
import ./release { Release }
import ./unit { Caller }

// A receipt as it reaches the server, and when it was really made, by the server's clock.
pub data Sighting { receipt: Receipt, lag: Duration, stop: Size?, made: Moment }

// No clock is over 30 seconds fast, no report arrives before it's sent, and no clock jumps.
// Reports may take any time, come in any order, and be repeated or lost.
spec fn is_realistic(sightings: [Sighting]) -> Bool {
  every one in sightings {
    one.receipt.contact.at - one.made <= 30s
      and one.made <= one.receipt.contact.at + one.lag
      and every other in sightings {
        if one.receipt.contact.unit == other.receipt.contact.unit and one.made < other.made {
          one.receipt.contact.at < other.receipt.contact.at
        }
      }
  }
}

// **If a bus is allowed to switch, then of all the receipts that the server has taken for it, the
// one that was really made last shows it in range of that terminal.**
pub fn switch_after(
  sightings: [Sighting],
  network: Network,
  release: Release,
  caller: Caller,
  request: SwitchRequest,
  now: Moment,
) {
  claim if succeeds and is_realistic(sightings) {
    any last in sightings {
      last.receipt.contact.unit == caller.unit
        and not last.receipt.contact.has_left
        and every other in sightings { other.made <= last.made }
    }
  }

  var bus = Bus.new()
  spec var newest = 0
  for done, sighting in sightings {
    invariant if done == 0 {
      bus.contact is none
    } else {
      0 <= newest < done
        and bus.contact == sightings[newest].receipt.contact
        and bus.lag == sightings[newest].lag
    }

    invariant if is_realistic(sightings) {
      every i in 0..done {
        sightings[i].made <= sightings[newest].made
          or (bus.heard_elsewhere is some(heard) and sightings[i].made <= heard)
      }
    }

    if bus.accept(sighting.receipt, sighting.lag, sighting.stop) {
      spec newest = done
    }
  }

  bus.allow_switch(network, release, caller, request, now)
}
