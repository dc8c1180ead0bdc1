// Sets of pieces, and how they're written in a datagram.
import bitset { BitSet }
import ./release { max_pieces, Release }

const pieces_per_digit = 4

// Some pieces of one version. Version 0 stands for no file at all.
pub data Holding { version: Int = 0, pieces: BitSet = BitSet.new() }

// Returns nothing for any other version, even one that shares pieces with this one.
pub fn Holding.pieces_listed_under(self, release: Release) -> BitSet {
  claim every piece: Int {
    result.has(piece) == (@version == release.version and @pieces.has(piece))
  }

  if @version == release.version { @pieces } else { BitSet.new() }
}

pub fn Holding.is_whole(self, release: Release) -> Bool {
  claim result
    == (@version == release.version
      and every piece in 0..release.piece_count() { @pieces.has(piece) })

  @pieces_listed_under(release).complement(release.piece_count()).first_from(0) is none
}

// Returns false if it names a version or a piece that hasn't been published.
pub fn Holding.is_possible(self, release: Release?) -> Bool {
  current = release else return @version <= 0
  if @version != current.version { return @version < current.version }
  @pieces.first_from(current.piece_count()) is none
}

// Writes a bitmap in hex, with piece 0 as the highest bit of the first digit.
pub fn to_hex(pieces: BitSet) -> Text {
  var digits = List.filled((pieces.last() else 0) / pieces_per_digit + 1, 0)
  for piece in pieces.iter() { digits[piece / pieces_per_digit] |= bit_of(piece) }

  digits.map(digit => digit.hex(1)).join("")
}

pub fn from_hex(hex: Str) -> BitSet? {
  if hex.size > max_pieces / pieces_per_digit { return none }
  var pieces = BitSet.new()
  for at, character in hex.bytes {
    digit = Int(try character.to_digit(16))
    for piece in at * pieces_per_digit..(at + 1) * pieces_per_digit {
      if (digit & bit_of(piece)) != 0 { pieces.add(piece) }
    }
  }

  pieces
}

fn bit_of(piece: Size) -> Int { 8 >> (piece % pieces_per_digit) }
