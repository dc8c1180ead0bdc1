// Keeps a caller that's stuck in a loop, or a stranger who copies its datagrams, from crowding out
// other requests.
import server/rate { Rate }
import ./copies { Seen, short_tag }
import ./envelope { Envelope }
import ./refusal { Refusal }

// How often a caller may make one kind of request, and how often copies of those are answered.
pub type Quota { own: Rate?, copies: Rate? }

const write_rate = Rate { name: "unit writes", n: 10, burst: 100 }
pub const unit_writes = Quota { own: write_rate, copies: write_rate }

const publication_rate = Rate { name: "publications", n: 1, burst: 8 }
pub const previews = Quota { own: publication_rate, copies: publication_rate }

// A copy of an order has been dropped before it gets this far.
pub const orders = Quota { own: publication_rate, copies: none }

// A unit may fetch as fast as its link allows, and the operator may ask about every bus in turn.
pub const reads = Quota { own: none, copies: Rate { name: "reads", n: 10, burst: 100 } }

// A caller pays for each request once. Anyone can copy a datagram, so copies have a quota of their
// own. They aren't simply refused, since the refusal could overtake the original's reply.
pub fn spend(quota: Quota, request: Envelope) {
  is_allowed = if quota.copies is some(copies) and not Seen.add_recent(short_tag(request)) {
    rate.spend(copies, "copies of {request.caller}", 1)
  } else {
    quota.own.map(own => rate.spend(own, request.caller, 1)) else true
  }

  if not is_allowed { fail Refusal.too_fast }
}
