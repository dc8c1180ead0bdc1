// Keeps a caller that's stuck in a loop, or a stranger who copies its datagrams, from crowding out
// other requests.
import server/rate { Rate }
import ./envelope { Envelope }
import ./refusal { Refusal }

// How often a caller may make one kind of request, and how often copies of those are answered.
pub type Quota { own: Rate?, copies: Rate }

const write_rate = Rate { name: "unit writes", n: 10, burst: 100 }
pub const unit_writes = Quota { own: write_rate, copies: write_rate }

const publication_rate = Rate { name: "publications", n: 1, burst: 8 }
pub const publications = Quota { own: publication_rate, copies: publication_rate }

// A unit may fetch as fast as its link allows, and the operator may ask about every bus in turn.
pub const reads = Quota { own: none, copies: Rate { name: "reads", n: 10, burst: 100 } }

// A caller pays for each request once. Anyone can copy a datagram, so copies have a quota of their
// own. They aren't simply refused, since the refusal could overtake the original's reply.
pub fn spend(quota: Quota, request: Envelope) {
  short_tag = request.tag.first_bytes(15).parse_digits(16) else panic("a valid tag is in hex")
  is_allowed = if SeenTags.add(short_tag) {
    quota.own.map(own => rate.spend(own, request.caller, 1)) else true
  } else {
    rate.spend(quota.copies, "copies of {request.caller}", 1)
  }

  if not is_allowed { fail Refusal.too_fast }
}

// Remembers at least the last `capacity` tags. A Rate for each tag wouldn't do, because fetches
// would fill its table, and it would then take new requests for copies.
pub type RecentTags { capacity: Size, newer: Set<Int> = Set(), older: Set<Int> = Set() }

// Returns whether the tag is new.
pub fn RecentTags.add(edit self, tag: Int) -> Bool {
  if @older.has(tag) or not @newer.add(tag) { return false }
  if @newer.size >= @capacity { @older = replace(edit @newer, Set()) }
  true
}

pub shared port SeenTags = RecentTags { add }

default SeenTags = RecentTags { capacity: 500_000 }
