// Lets each of the operator's datagrams take effect only once. A unit's needs no such guard, since
// a copy of its report is stale, and a copy of its switch has to qualify by the newest receipt.
import ./envelope { Envelope }
import ./network { operator }
import ./protocol

// Notes an order, which is a `publish` or a `forget`, and returns whether it has come before. Call
// this before anything can refuse it, since even a refused one's copy might be carried out later.
pub fn is_copy(request: Envelope) -> Bool {
  request.caller == operator
    and protocol.parse_operator_request(request.body) is some(:publish(_, _) | :forget(_))
    and not SeenOrders.add(request.tag)
}

// The tag of every order since the server started. Only the operator's key can add one.
pub type Tags { seen: Set<Text> = Set() }
  claim every method { @seen.has_all(old @seen) }

// Returns whether the tag is new.
pub fn Tags.add(edit self, tag: Str) -> Bool {
  claim result == not (old @seen).has(tag)
  claim @seen.has(tag)

  @seen.add(tag)
}

pub shared port SeenOrders = Tags { add }

default SeenOrders = Tags {}
