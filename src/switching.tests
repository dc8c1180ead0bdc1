// Checks the answers to switches, and their predictions, against a plain model that keeps every
// receipt. The bus is r1, and the file has one piece.
import ./bus { SwitchRequest }
import ./network { Network }
import ./refusal { Refusal }
import ./samples {
  calling, published_state, receipt, sample_release, second, send_report, two_bays,
}
import ./state { State }
import ./status
import ./unit { Caller }

const terminals = ["bay-a", "bay-b"]
const units = ["bay-a", "bay-b", "calle-170"]

type UnitNumber = Int where 0 <= it < 3
type Pause = Int where 1 <= it <= 35
type Age = Int where 0 <= it <= 35
type ClockError = Int where -30 <= it <= 30

// After a pause, a unit reports a receipt that's this many seconds old.
data Step { pause: Pause, unit: UnitNumber, has_left: Bool, age: Age, is_empty: Bool }

// A receipt, with its true time.
data TrueReceipt { unit: Text, at: Moment, has_left: Bool, is_empty: Bool }

data World {
  network: Network,
  state: State,
  fast_by: [ClockError; 3],
  now: Moment = second(0),
  heard: List<TrueReceipt> = [],
}

fn new_world(fast_by: [ClockError; 3] = [0; 3]) -> World {
  World { network: Network(two_bays()), state: published_state(1), fast_by }
}

fn World.caller(self, unit: Str) -> Caller {
  number = units.find_where(name => name == unit) else panic("it's in the network")
  calling(unit, @now, 1s * @fast_by[number])
}

fn World.hear(edit self, unit: Str, has_left: Bool, age: Duration, is_empty: Bool = false) {
  caller = @caller(unit)
  var made = receipt("r1", unit, 0, [0], has_left: has_left)
  if is_empty { made.holding.pieces.clear() }
  made.contact.at = caller.stamp - age
  @heard.push(TrueReceipt { unit, at: @now - age, has_left, is_empty })
  _ = send_report(edit @state, @network, caller, [made])
}

fn World.take_step(edit self, step: Step) {
  @now += 1s * step.pause
  @hear(units[step.unit], step.has_left, 1s * step.age, step.is_empty)
}

// Returns none if the switch is allowed.
fn World.ask_to_switch(edit self, terminal: Str) -> Refusal? {
  request = SwitchRequest { bus: "r1", version: 1, digest: sample_release(1).digest }
  @state.allow_switch(@network, @caller(terminal), request, @now) catch refusal { return refusal }

  none
}

// ## The model

// Returns the date of each receipt that makes this terminal wait.
fn World.waits(self, terminal: Str) -> List<Moment> {
  @heard
    .filter(
      one => one.unit != terminal and (one.has_left or one.is_empty or not terminals.has(one.unit))
    )
    .map(one => one.at)
}

fn World.expected_answer(self, terminal: Str) -> Refusal? {
  var newest = @heard[0], is_gone = @heard[0].has_left
  for one in @heard {
    if (one.at, one.has_left) > (newest.at, newest.has_left) {
      newest = one
      is_gone = one.has_left
    } else if one.has_left and one.unit == newest.unit {
      is_gone = true
    }
  }

  if newest.unit != terminal or is_gone or @now - newest.at > 30s { return :not_here }

  if @waits(terminal).any(began => newest.at - began <= 30s) { return :heard_elsewhere }
  if newest.is_empty { return :incomplete }

  // Its own receipts of the same instant disagree, so either could be the later.
  if @heard.any(one => one.is_empty and one.at == newest.at) { :heard_elsewhere } else { none }
}

// ## Tests

fn expect_answers_to_match(steps: [Step]) {
  var world = new_world()
  for step in steps {
    world.take_step(step)
    for terminal in terminals {
      expect world.ask_to_switch(terminal) == world.expected_answer(terminal)
    }
  }
}

test "a terminal is refused exactly when the receipts so far call for it" (steps: List<Step>) {
  expect_answers_to_match(steps)
}

test "a terminal is refused exactly when any four receipts that are 12 seconds apart call for it" {
  expect_answers_to_match(List.filled_by(4, _ => {
    (has_left, is_empty) = each((false, false), (false, true), (true, false))
    Step { pause: 12, unit: each(0..3), has_left, age: 0, is_empty }
  }))
}

test "forgetting a bus never allows a switch that its receipts rule out" (
  steps: List<(Step, Bool)>,
) {
  var world = new_world()
  for (step, is_forgotten_first) in steps {
    if is_forgotten_first { world.state.forget(world.network, "r1", world.now) }
    world.take_step(step)
    for terminal in terminals {
      if world.ask_to_switch(terminal) is none { expect world.expected_answer(terminal) is none }
    }
  }
}

test "forgetting a bus doesn't change the answer for a fresh receipt, whatever the clocks say" (
  steps: List<(Step, Bool)>,
  fast_by: [ClockError; 3],
) {
  var plain = new_world(fast_by), forgetful = new_world(fast_by)
  for (step, is_forgotten_first) in steps {
    if is_forgotten_first {
      forgetful.state.forget(forgetful.network, "r1", forgetful.now)
    }

    plain.take_step(Step { ..step, age: 0 })
    forgetful.take_step(Step { ..step, age: 0 })
    for terminal in terminals {
      expect forgetful.ask_to_switch(terminal) == plain.ask_to_switch(terminal)
    }
  }
}

test "a switch is predicted for after every wait, when its terminal would be allowed it" (
  steps: List<Step>,
  fast_by: [ClockError; 3],
) {
  var world = new_world(fast_by)
  for step in steps {
    world.take_step(step)
    place =
      status.of_bus(world.state, world.network, "r1", world.now + 1s).will_switch else continue
    expect world.waits(place.unit).all(began => place.at - began > 30s)

    var then = copy world
    then.now = place.at
    then.hear(place.unit, false, 0s)
    expect then.ask_to_switch(place.unit) is none
  }
}
