// Remembers datagrams by their tags, to know their copies. Each goes in one of two places.
//
// **An order,** which is a `publish` or a `forget`, does harm if its copy is carried out. So its
// whole tag is kept for as long as the server runs. Only the operator's key can add one, so they're
// few.
//
// **Any other request's** copy is harmless, since a report's is stale, and a switch's has to
// qualify by the newest receipt. It only has to be put to a different quota. There are too many of
// these to keep, and a mistake costs little, so only the recent ones are kept, by a shortened tag.
import ./envelope { Envelope }

// These are as many hex digits as always fit in an Int, which takes far less memory than a text.
const short_tag_digits = 15

pub type Tags {
  orders: Set<Text> = Set(),

  // Between them, these have at least the last `capacity` other requests. A Rate for each tag
  // wouldn't do, because fetches would fill its table, and it would take new requests for copies.
  newer: Set<Int> = Set(),
  older: Set<Int> = Set(),
  capacity: Size,
}
  claim every method { @orders.has_all(old @orders) }

pub fn Tags.new(capacity: Size) -> Tags { Tags { capacity } }

// Returns whether the tag is new.
pub fn Tags.add_order(edit self, tag: Str) -> Bool {
  claim result == not (old @orders).has(tag)
  claim @orders.has(tag)

  @orders.add(tag)
}

// Returns whether the tag is new.
pub fn Tags.add_recent(edit self, tag: Int) -> Bool {
  if @older.has(tag) or not @newer.add(tag) { return false }
  if @newer.size >= @capacity { @older = replace(edit @newer, Set()) }
  true
}

pub shared port Seen = Tags { add_order, add_recent }

default Seen = Tags.new(500_000)

pub fn short_tag(request: Envelope) -> Int {
  request.tag.first_bytes(short_tag_digits).parse_digits(16) else panic("a valid tag is in hex")
}
