// The version that's being rolled out, and the pieces that earlier versions share with it.
import bitset { BitSet }
import sha256
import ./pieces { Holding }
import ./release { Digest, piece_size, Release }

// How many versions are remembered besides the current one.
const max_earlier = 8

// A version that has been replaced. Only the current file is kept, so an earlier one's pieces are
// known by their SHA-256.
pub data Earlier {
  version: Int,
  digests: Frozen<List<Digest>>,
  shared: BitSet = BitSet.new(),  // with the current version
}

// The newest of `earlier` comes first.
pub data Rollout { release: Release, earlier: List<Earlier> = [] }

// Returns the versions that are remembered once `contents` is published, out of those so far, with
// the newest first. Each is compared afresh, so the versions in between don't matter.
pub fn remember(versions: [Earlier], contents: [u8]) -> List<Earlier> {
  digests = List.filled_by(contents.size.ceil_div(piece_size), piece => {
    sha256.sha256(contents[piece * piece_size..].first_items(piece_size))
  })

  versions.first_items(max_earlier)
    .map(one => Earlier { ..one, shared: matching_pieces(one.digests, digests) })
}

fn matching_pieces(earlier: [Digest], current: [Digest]) -> BitSet {
  var pieces = BitSet.new()
  for piece, digest in current {
    if earlier.get(piece) == digest { pieces.add(piece) }
  }

  pieces
}

pub spec fn Rollout.shares(self, version: Int, piece: Int) -> Bool {
  if version == @release.version { return 0 <= piece < @release.piece_count() }
  @earlier.first_where(one => one.version == version) is some(found) and found.shared.has(piece)
}

// A version that isn't remembered shares nothing.
pub fn Rollout.shared_by(self, version: Int) -> BitSet {
  claim every piece: Int { result.has(piece) == @shares(version, piece) }

  if version == @release.version { return BitSet.new().complement(@release.piece_count()) }
  @earlier.first_where(one => one.version == version)?.shared else BitSet.new()
}

// Returns the pieces that count toward the current version.
pub fn Rollout.pieces_in(self, holding: Holding) -> BitSet {
  var counted = @shared_by(holding.version)
  counted.retain_all(holding.pieces)
  counted
}
