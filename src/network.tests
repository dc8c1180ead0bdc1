import ./samples { network_json, sample_network }

fn with_edit(before: Str, after: Str) -> Network {
  Network(json.decode<NetworkFile>(network_json.replace(before, after)))
}

test "each bus is found on its route" {
  expect sample_network().route_of_bus
    == Map.of_pairs([("r1", "ring"), ("r2", "ring"), ("s1", "shuttle")])
}

test "a network that couldn't work is refused" {
  expect with_edit(`"unit": "c"`, `"unit": "d"`) fails Problem.unknown_unit("ring", "d")
  expect with_edit("true", "false") fails Problem.no_terminal("ring")
  expect with_edit(`"s1"`, `"r2"`) fails Problem.repeated_bus("r2")
  expect with_edit(`"s1"`, `"s 1"`) fails Problem.bad_name("s 1")
  expect with_edit(`"c"`, `"operator"`) fails Problem.bad_name("operator")
  expect with_edit("100", "0") fails json.Error { .. }
}
