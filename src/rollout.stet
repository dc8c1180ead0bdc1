// The version that's being rolled out, and the pieces that earlier versions share with it.
import bitset { BitSet }
import sha256
import ./pieces { Holding }
import ./release { cut_into_pieces, Digest, Release }

// How many versions are remembered besides the current one.
const max_earlier = 8

// A version that has been replaced. Only the current file is kept, so an earlier one's pieces are
// known by their SHA-256.
pub data Earlier {
  version: Int,
  digests: Frozen<List<Digest>>,
  shared: BitSet = BitSet.new(),  // with the current version
}

// The newest of `earlier` comes first.
pub data Rollout { release: Release, earlier: List<Earlier> = [] }

spec fn piece_digest(file: [u8], piece: Int) -> Digest? {
  start = piece * 16_384
  if start < 0 or start >= file.size { return none }
  sha256.sha256(file[start..min(start + 16_384, file.size)])
}

// Both files have a piece of that number, with the same SHA-256.
pub spec fn have_same_piece(one: [u8], other: [u8], piece: Int) -> Bool {
  piece_digest(one, piece) is some(digest) and piece_digest(other, piece) == digest
}

pub spec fn are_digests_of(digests: [Digest], file: [u8]) -> Bool {
  digests.size == file.size.ceil_div(16_384)
    and every piece in 0..digests.size { piece_digest(file, piece) == digests[piece] }
}

// It's marked as sharing exactly the pieces whose digests are the same in this file.
pub spec fn Earlier.is_compared_with(self, file: [u8]) -> Bool {
  every piece: Int {
    @shared.has(piece)
      == (0 <= piece < @digests.size and piece_digest(file, piece) == @digests[piece])
  }
}

// Returns the versions that are remembered once `contents` is published, out of those so far, with
// the newest first. Each is compared afresh, so the versions in between don't matter.
pub fn remember(versions: [Earlier], contents: [u8]) -> List<Earlier> {
  claim result.size == min(versions.size, 8)
  claim every age, one in result {
    one.version == versions[age].version
      and one.digests == versions[age].digests
      and one.is_compared_with(contents)
  }

  digests = cut_into_pieces(contents).map(piece => sha256.sha256(piece))
  versions.first_items(max_earlier)
    .map(one => Earlier { ..one, shared: matching_pieces(one.digests, digests) })
}

fn matching_pieces(earlier: [Digest], current: [Digest]) -> BitSet {
  claim every piece: Int {
    result.has(piece)
      == (0 <= piece < min(earlier.size, current.size) and earlier[piece] == current[piece])
  }

  var pieces = BitSet.new()
  for piece, digest in current {
    if earlier.get(piece) == digest { pieces.add(piece) }
  }

  pieces
}

pub spec fn Rollout.shares(self, version: Int, piece: Int) -> Bool {
  if version == @release.version { return 0 <= piece < @release.piece_count() }
  @earlier.first_where(one => one.version == version) is some(found) and found.shared.has(piece)
}

// A version that isn't remembered shares nothing.
pub fn Rollout.shared_by(self, version: Int) -> BitSet {
  claim every piece: Int { result.has(piece) == @shares(version, piece) }

  if version == @release.version { return BitSet.new().complement(@release.piece_count()) }
  @earlier.first_where(one => one.version == version)?.shared else BitSet.new()
}

// Returns the pieces that count toward the current version, including those that are shared.
pub fn Rollout.counted_pieces(self, holding: Holding) -> BitSet {
  var counted = @shared_by(holding.version)
  counted.retain_all(holding.pieces)
  counted
}
