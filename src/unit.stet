// What's known about one roadside unit. Other modules can't write its fields, so however pieces are
// chosen, it's never assigned more than it can store.
import bitset { BitSet }
import server/store
import ./pieces { Holding }
import ./release { piece_size }

// This limits both how wrong a caller's clock can be, and how long a copied request is good for.
pub const max_clock_error = 30s

// The unit that sent a request, and from which IP address.
pub data Caller {
  unit: Text,
  address: Text,
  stamp: Moment,     // when it was sent, by the unit's clock
  received: Moment,  // when it arrived, by the server's
}

// How far the unit's clock is behind the server's, plus the time that the request took to arrive.
// The server can't tell those apart.
pub fn Caller.lag(self) -> Duration { @received - @stamp }

// The bytes that a unit has for pieces: those that are free, and those that its pieces now take.
pub data Space { free: Size, used: Size }

// A short last piece is counted as a whole one.
pub fn Space.slots(self) -> Size {
  claim result * piece_size <= @free + @used < (result + 1) * piece_size

  (@free + @used) / piece_size
}

pub type Unit {
  pub readonly stamp: Moment,       // of its latest report
  pub readonly lag: Duration = 0s,  // of that report
  pub readonly address: Text,       // that the report came from
  pub readonly space: Space,
  pub readonly stock: Holding,  // all that it should hold, so it deletes any other piece
}
  // **A unit is never assigned more than it can store.**
  claim @stock.pieces.list().size <= (@space.free + @space.used) / piece_size

pub Unit is store.Row

// Assigns as many of the pieces as fit, starting from the first.
pub fn Unit.new(caller: Caller, space: Space, version: Int, wanted: [Size]) -> Unit {
  claim result.space == space and result.stock.version == version
  claim every piece: Size {
    result.stock.pieces.has(piece) == wanted.first_items(space.slots()).has(piece)
  }

  chosen = wanted.first_items(space.slots())
  stock = Holding { version, pieces: BitSet.of(chosen) }
  proof pigeonhole(stock.pieces.list(), piece => piece, chosen)
  Unit { stamp: caller.stamp, lag: caller.lag(), address: caller.address, space, stock }
}
