type Piece = Int where 0 <= it < max_pieces

expect to_hex(BitSet.new()) == "0"
expect to_hex(BitSet.of([0, 1, 7, 8])) == "c18"
expect from_hex("C1800")?.list() == [0, 1, 7, 8]
expect from_hex("c1g") is none
expect from_hex("f".repeat(512))?.count() == max_pieces
expect from_hex("0".repeat(513)) is none

test "a set of pieces reads back as it was written" (pieces: List<Piece>) {
  set = BitSet.of(pieces.map(piece => Size(piece)))
  expect from_hex(to_hex(set))?.list() == set.list()
}
