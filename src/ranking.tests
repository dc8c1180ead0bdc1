import ./samples { second }

type Piece = Int where 0 <= it < 12
data Passing { arrives: u8?, appetite: u8, will_lack: List<Piece>, on_the_way: List<Piece> }

fn demand(arrives: Int?, appetite: Size, will_lack: [Size], on_the_way: [Size] = []) -> Demand {
  var outstanding = BitSet.of(will_lack)
  outstanding.add_all(BitSet.of(on_the_way))
  Demand {
    arrives: arrives.map(at => second(at)),
    appetite,
    will_lack: BitSet.of(will_lack),
    outstanding,
  }
}

fn rank_all(demands: [Demand], held: BitSet) -> List<Size> { rank(demands, held, max_pieces) }

test "the nearest bus is served first, but only with what it has time to collect" {
  demands = [demand(none, 1, [7]), demand(200, 2, [4, 5]), demand(100, 2, [0, 1, 2])]
  expect rank_all(demands, BitSet.new()) == [0, 1, 4, 5, 7, 2]
}

test "a piece that two buses lack serves both" {
  demands = [demand(100, 1, [0, 3]), demand(200, 1, [1, 3]), demand(300, 1, [2])]
  expect rank_all(demands, BitSet.new()) == [3, 2, 0, 1]
}

test "a piece that the unit holds is preferred, unless nobody needs it" {
  expect rank_all([demand(100, 1, [0, 1, 2])], BitSet.of([2, 9])) == [2, 0, 1]
}

test "pieces that are expected on the way come last, even if they're held" {
  expect rank_all([demand(100, 1, [2, 3], on_the_way: [0, 1])], BitSet.of([0])) == [2, 3, 0, 1]
}

test "each outstanding piece is ranked once, and no other is" (
  buses: List<Passing>,
  held: List<Piece>,
) {
  demands = buses.map(bus => {
    demand(
      bus.arrives.map(at => Int(at)),
      bus.appetite,
      bus.will_lack.map(p => Size(p)),
      bus.on_the_way.map(p => Size(p)),
    )
  })

  ranked = rank_all(demands, BitSet.of(held.map(piece => Size(piece))))
  for piece in 0..12 {
    is_needed = buses.any(bus => bus.will_lack.has(piece) or bus.on_the_way.has(piece))
    expect ranked.count(other => other == piece) == if is_needed { 1 } else { 0 }
  }
}
