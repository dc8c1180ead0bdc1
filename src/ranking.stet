// Decides which pieces are most worth a unit's space.
import bitset { BitSet }
import ./release { max_pieces }

// What one bus wants from a unit.
pub data Demand {
  arrives: Moment?,     // none if the bus could be anywhere on its route
  appetite: Size,       // how many pieces it can collect as it passes
  will_lack: BitSet,    // what it will lack on arrival, if it collects what's expected on the way
  outstanding: BitSet,  // what no receipt has confirmed
}

// Returns up to `count` of the pieces that some bus may need, with the most useful first:
//
// 1. As many as each bus can collect of those that it will lack, starting with the nearest bus.
// 2. The rest of what they will lack, in case they stop for longer than usual.
// 3. What they're expected to collect on the way, in case they miss a contact.
pub fn rank(take demands: List<Demand>, held: BitSet, count: Size) -> List<Size> {
  var lacked = BitSet.new(), outstanding = BitSet.new()
  for demand in demands {
    lacked.add_all(demand.will_lack)
    outstanding.add_all(demand.outstanding)
  }

  candidates = in_preferred_order(outstanding, demands, held)
  var ranked = List<Size>(), chosen = BitSet.new()
  demands.sort_by(demand => (demand.arrives is none, demand.arrives else Moment.epoch()))
  for demand in demands {
    if ranked.size >= count { break }

    // One copy of a piece serves every bus that lacks it.
    var short_by =
      min(demand.appetite, demand.will_lack.count()) - chosen.count_shared(demand.will_lack)
    for piece in candidates {
      if short_by <= 0 { break }
      if demand.will_lack.has(piece) and chosen.add(piece) {
        ranked.push(piece)
        short_by -= 1
      }
    }
  }

  ranked += candidates.filter(piece => lacked.has(piece) and not chosen.has(piece))
  ranked += candidates.filter(piece => not lacked.has(piece))
  ranked.truncate(count)
  ranked
}

// Pieces that the unit already holds come first, since they need no download. After that come those
// that the most buses will lack.
fn in_preferred_order(pieces: BitSet, demands: [Demand], held: BitSet) -> List<Size> {
  var lacked_by = List.filled(max_pieces, 0)
  for demand in demands { add_one_to_each(edit lacked_by, demand.will_lack) }

  pieces.list().sorted_by(piece => (not held.has(piece), -lacked_by[piece]))
}

// A count is at most the number of buses, so it can't wrap. A guard would stop this being
// vectorized.
simd fn add_one_to_each(edit counts: [Int], pieces: BitSet) {
  for i, word in pieces.key() {
    edit of_word = counts[64 * i..][..64]
    for bit in 0..64 { of_word[bit] +%= Int((word >> bit) & 1) }
  }
}
