// The network that most tests share. Every radio passes one piece a second, and every drive takes
// 100 seconds. The route `ring` goes depot, a, b, c, and `shuttle` goes depot, a, end, a.
import bitset { BitSet }
import json
import ./bus { Receipt }
import ./contact { Contact }
import ./network { Network, NetworkFile }
import ./pieces { Holding }
import ./release { piece_size, Release }
import ./rollout { Rollout }

pub const network_json = """
  \{
    "units": \{
      "depot": \{ "bytes_per_second": 16384, "is_terminal": true },
      "end": \{ "bytes_per_second": 16384, "is_terminal": true },
      "a": \{ "bytes_per_second": 16384 },
      "b": \{ "bytes_per_second": 16384 },
      "c": \{ "bytes_per_second": 16384 }
    },
    "routes": \{
      "ring": \{
        "stops": [
          \{ "unit": "depot", "travel_seconds": 100 },
          \{ "unit": "a", "travel_seconds": 100 },
          \{ "unit": "b", "travel_seconds": 100 },
          \{ "unit": "c", "travel_seconds": 100 }
        ],
        "buses": ["r1", "r2"]
      },
      "shuttle": \{
        "stops": [
          \{ "unit": "depot", "travel_seconds": 100 },
          \{ "unit": "a", "travel_seconds": 100 },
          \{ "unit": "end", "travel_seconds": 100 },
          \{ "unit": "a", "travel_seconds": 100 }
        ],
        "buses": ["s1"]
      }
    }
  }
  """

pub fn sample_network() -> Network { Network(json.decode<NetworkFile>(network_json)) }

// A terminal that has a radio at each of two bays, and then a junction.
pub const bays_json = """
  \{
    "units": \{
      "bay-a": \{ "bytes_per_second": 16384, "is_terminal": true },
      "bay-b": \{ "bytes_per_second": 16384, "is_terminal": true },
      "calle-170": \{ "bytes_per_second": 16384 }
    },
    "routes": \{
      "portal": \{
        "stops": [
          \{ "unit": "bay-a", "travel_seconds": 10 },
          \{ "unit": "bay-b", "travel_seconds": 10 },
          \{ "unit": "calle-170", "travel_seconds": 600 }
        ],
        "buses": ["r1"]
      }
    }
  }
  """

pub fn bays_network() -> Network { Network(json.decode<NetworkFile>(bays_json)) }

pub fn sample_release(piece_count: Int) -> Release {
  Release { version: 1, size: piece_count * piece_size, digest: [7; 32] }
}

pub fn sample_rollout(piece_count: Int) -> Rollout {
  Rollout { release: sample_release(piece_count) }
}

// Returns a file that has a whole piece for each letter, which is filled with that letter.
pub fn lettered(letters: Str) -> List<u8> {
  letters.bytes.flat_map(letter => List.filled(piece_size, letter))
}

pub fn second(number: Int) -> Moment { Moment.from_seconds(number) }

pub fn receipt(
  bus: Str,
  unit: Str,
  at: Int,
  pieces: [Size],
  stopped: Duration = 10s,
  has_left: Bool = true,
) -> Receipt {
  Receipt {
    bus,
    contact: Contact { unit, at: second(at), stopped, has_left },
    running: 0,
    holding: Holding { version: 1, pieces: BitSet.of(pieces) },
  }
}
