fn history_of(passages: [Passage]) -> History {
  var history = History.new()
  for passage in passages { history.add(passage) }

  history
}

expect history_of([]).usual_stop() == 10s and history_of([]).contact_chance() == 1.0

test "a miss lowers the chance of contact, but not the stopping time" {
  history = history_of([:stopped(4s), :missed, :stopped(40s)])
  expect history.usual_stop() == 22s and history.contact_chance() == 2.0 / 3.0
}

test "a parked bus and old passages don't count" {
  history =
    history_of([Passage.missed] + List.filled(16, Passage.stopped(3s)) + [Passage.stopped(8h)])
  expect history.usual_stop() == 3s and history.contact_chance() == 1.0
}
