// The network that most tests share. Every radio passes one piece a second, and every drive takes
// 100 seconds. The route `ring` goes depot, a, b, c, and `shuttle` goes depot, a, end, a.
import json
import ./network { Network, NetworkFile }

pub const network_json = """
  \{
    "units": \{
      "depot": \{ "bytes_per_second": 16384, "is_terminal": true },
      "end": \{ "bytes_per_second": 16384, "is_terminal": true },
      "a": \{ "bytes_per_second": 16384 },
      "b": \{ "bytes_per_second": 16384 },
      "c": \{ "bytes_per_second": 16384 }
    },
    "routes": \{
      "ring": \{
        "stops": [
          \{ "unit": "depot", "travel_seconds": 100 },
          \{ "unit": "a", "travel_seconds": 100 },
          \{ "unit": "b", "travel_seconds": 100 },
          \{ "unit": "c", "travel_seconds": 100 }
        ],
        "buses": ["r1", "r2"]
      },
      "shuttle": \{
        "stops": [
          \{ "unit": "depot", "travel_seconds": 100 },
          \{ "unit": "a", "travel_seconds": 100 },
          \{ "unit": "end", "travel_seconds": 100 },
          \{ "unit": "a", "travel_seconds": 100 }
        ],
        "buses": ["s1"]
      }
    }
  }
  """

pub fn sample_network() -> Network { Network(json.decode<NetworkFile>(network_json)) }
