// What's known about one bus. Other modules can't write its fields, so only a receipt can change
// which pieces are outstanding.
import bitset { BitSet }
import server/store
import ./pieces { Holding }
import ./release { Release }

// A bus in range of a unit.
pub data Contact {
  unit: Text,
  at: Moment,         // by the unit's clock
  stopped: Duration,  // how long the bus had been in range by then
  has_left: Bool,
}

// A receipt lists all that the bus holds, so a later one makes up for any that were lost.
pub data Receipt {
  bus: Text,
  contact: Contact,
  running: Int,  // the version that the bus is using
  holding: Holding,
}

pub type Bus {
  pub readonly confirmed: Holding = Holding {},
  pub readonly contact: Contact? = none,
  pub readonly stop: Size? = none,  // the stop of its route that the contact was at
  pub readonly running: Int = 0,
}

pub Bus is store.Row

pub fn Bus.new() -> Bus { Bus {} }

pub fn Bus.outstanding(self, release: Release) -> BitSet {
  // A piece of this version is outstanding exactly when it isn't confirmed.
  claim every piece: Int {
    result.has(piece)
      == (0 <= piece < release.piece_count() and not @has_confirmed(release.version, piece))
  }

  @confirmed.pieces_of(release).complement(release.piece_count())
}

pub spec fn Bus.has_confirmed(self, version: Int, piece: Int) -> Bool {
  @confirmed.version == version and @confirmed.pieces.has(piece)
}

// Receipts may be repeated, or arrive out of order. In a tie, leaving comes after being in range.
fn Contact.is_after(self, other: Contact) -> Bool { (@at, @has_left) > (other.at, other.has_left) }

// Returns false if the receipt isn't newer than the last one.
pub fn Bus.accept(edit self, receipt: Receipt, stop: Size?) -> Bool {
  // What's confirmed is what the newest receipt says, no more and no less.
  claim if result {
    identical(@confirmed, receipt.holding) and @contact == receipt.contact
  }

  claim if not result { identical(self, old self) }
  claim match old @contact {
    none => result
    some(last) =>
      (result or receipt.contact.at <= last.at) and (not result or receipt.contact.at >= last.at)
  }

  if @contact is some(last) and not receipt.contact.is_after(last) { return false }
  @confirmed = receipt.holding
  @contact = receipt.contact
  @stop = stop
  @running = receipt.running
  true
}
