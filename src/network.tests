import ./samples { ring_and_shuttle, sample_network }

const network_json = """
  \{
    "units": \{
      "depot": \{ "bytes_per_second": 16384, "is_terminal": true },
      "end": \{ "bytes_per_second": 16384, "is_terminal": true },
      "a": \{ "bytes_per_second": 16384 },
      "b": \{ "bytes_per_second": 16384 },
      "c": \{ "bytes_per_second": 16384 }
    },
    "routes": \{
      "ring": \{
        "stops": [
          \{ "unit": "depot", "travel_seconds": 100 },
          \{ "unit": "a", "travel_seconds": 100 },
          \{ "unit": "b", "travel_seconds": 100 },
          \{ "unit": "c", "travel_seconds": 100 }
        ],
        "buses": ["r1", "r2"]
      },
      "shuttle": \{
        "stops": [
          \{ "unit": "depot", "travel_seconds": 100 },
          \{ "unit": "a", "travel_seconds": 100 },
          \{ "unit": "end", "travel_seconds": 100 },
          \{ "unit": "a", "travel_seconds": 100 }
        ],
        "buses": ["s1"]
      }
    }
  }
  """

expect json.decode<NetworkFile>(network_json) == ring_and_shuttle()

fn with_edit(before: Str, after: Str) -> Network {
  Network(json.decode<NetworkFile>(network_json.replace(before, after)))
}

test "each bus is found on its route" {
  expect sample_network().route_of_bus
    == Map.of_pairs([("r1", "ring"), ("r2", "ring"), ("s1", "shuttle")])
}

test "a network that couldn't work is refused" {
  expect with_edit(`"unit": "c"`, `"unit": "d"`) fails Problem.unknown_unit("ring", "d")
  expect with_edit("true", "false") fails Problem.no_terminal("ring")
  expect with_edit(`"s1"`, `"r2"`) fails Problem.repeated_bus("r2")
  expect with_edit(`"s1"`, `"s 1"`) fails Problem.bad_name("s 1")
  expect with_edit(`"c"`, `"operator"`) fails Problem.bad_name("operator")
  expect with_edit("100", "0") fails json.Error { .. }
}
