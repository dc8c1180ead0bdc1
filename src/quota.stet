// Keeps a caller that's stuck in a loop, or a stranger who copies its datagrams, from crowding out
// other requests.
import server/rate
import ./envelope { Envelope }
import ./refusal { Refusal }
import ./unit { max_clock_error }

pub const unit_writes = rate.Rate { name: "unit writes", n: 10, burst: 100 }
pub const publications = rate.Rate { name: "publications", n: 1, burst: 8 }

// This remembers each request's tag for as long as its stamp could be accepted.
const originals = rate.Rate { name: "originals", n: 1, per: max_clock_error * 2 + 1s }

// A caller pays for each request once. Anyone can copy a datagram, so copies have a quota of their
// own. They aren't simply refused, since the refusal could overtake the original's reply.
pub fn spend(quota: rate.Rate, request: Envelope) {
  // This comes first, so that a caller can't fill the memory of tags.
  charge = rate.try_charge(quota, request.caller, 1) else fail Refusal.too_fast
  if rate.spend(originals, request.tag, 1) { return rate.commit(take charge) }

  rate.refund(quota, take charge)
  if not rate.spend(quota, "copies of {request.caller}", 1) { fail Refusal.too_fast }
}
