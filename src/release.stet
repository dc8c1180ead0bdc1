// A published version of the timing file, and how it's cut into pieces.
import sha256
import ./refusal { Refusal }

pub const piece_size = 16_384

// The most for which a set of pieces, at four to a character, fits in half of a datagram.
pub const max_pieces = 2_048
pub const max_file_size = max_pieces * piece_size

// A unit fetches a piece in chunks, each of which fits in a datagram.
pub const chunk_size = 1_024

pub type Version = Int where 1 <= it
pub type FileSize = Int where 1 <= it <= max_file_size
pub type ChunkOffset = Int where 0 <= it and it % chunk_size == 0
pub type Digest = [u8; 32]

pub data Release { version: Version, size: FileSize, digest: Digest }

pub fn Release.new(version: Version, contents: [u8]) -> Release {
  claim succeeds == (1 <= contents.size <= 32 * 1_024 * 1_024)
  claim if succeeds {
    result.version == version
      and result.size == contents.size
      and result.digest == sha256.sha256(contents)
  }

  size = FileSize.of(contents.size) else fail Refusal.bad_file_size
  Release { version, size, digest: sha256.sha256(contents) }
}

pub fn Release.piece_count(self) -> Size {
  // The pieces cover the whole file, and none of them is empty.
  claim (result - 1) * piece_size < @size <= result * piece_size

  @size.ceil_div(piece_size)
}

// Only the last piece may be short.
pub fn cut_into_pieces(contents: [u8]) -> List<[u8]> {
  List.filled_by(contents.size.ceil_div(piece_size), piece => {
    contents[piece * piece_size..].first_items(piece_size)
  })
}

// Version 0 stands for no file. Claims and the store's rules spell this out, so that a slip here
// can't change them too.
pub fn version_of(release: Release?) -> Int { release?.version else 0 }
