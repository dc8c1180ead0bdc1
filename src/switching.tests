// Checks the answers to switches against a plain model, which keeps every receipt. The bus is s1,
// and it has the whole file.
import ./bus { Contact, SwitchRequest }
import ./network { Network }
import ./pieces { Holding }
import ./protocol { Report }
import ./refusal { Refusal }
import ./release { piece_size }
import ./reports
import ./samples { receipt, sample_network, sample_release, second }
import ./state { State }
import ./unit { Caller, Space }

const terminals = ["depot", "end"]
const units = ["depot", "end", "a"]

type UnitNumber = Int where 0 <= it < 3
type Pause = Int where 1 <= it <= 35
type Age = Int where 0 <= it <= 35

// After a pause, a unit reports a receipt that's this many seconds old.
data Step { pause: Pause, unit: UnitNumber, has_left: Bool, age: Age }

data World { network: Network, state: State, now: Int = 0, heard: List<Contact> = [] }

fn new_world() -> World {
  var state = State.new()
  state.publish(sample_release(1), List.filled(piece_size, u8(0)))
  World { network: sample_network(), state }
}

fn World.caller(self, unit: Str) -> Caller {
  Caller { unit, address: "", stamp: second(@now), received: second(@now) }
}

fn World.take_step(edit self, step: Step) {
  @now += step.pause
  unit = units[step.unit]
  made = receipt("s1", unit, @now - step.age, [0], has_left: step.has_left)
  report = Report { space: Space { free: 0, used: 0 }, holding: Holding {}, receipts: [made] }
  _ = reports.take_report(edit @state, @network, @caller(unit), report)
  @heard.push(made.contact)
}

// Returns none if the switch is allowed.
fn World.ask_to_switch(edit self, terminal: Str) -> Refusal? {
  request = SwitchRequest { bus: "s1", version: 1, digest: sample_release(1).digest }
  @state.allow_switch(@network, @caller(terminal), request, second(@now)) catch refusal {
    return refusal
  }

  none
}

// ## The model

// Returns the date of each receipt that makes this terminal wait.
fn World.waits(self, terminal: Str) -> List<Moment> {
  @heard
    .filter(one => one.unit != terminal and (one.has_left or not terminals.has(one.unit)))
    .map(one => one.at)
}

fn World.expected_answer(self, terminal: Str) -> Refusal? {
  var newest = @heard[0], is_gone = @heard[0].has_left
  for one in @heard {
    if (one.at, one.has_left) > (newest.at, newest.has_left) {
      newest = one
      is_gone = one.has_left
    } else if one.has_left and one.unit == newest.unit {
      is_gone = true
    }
  }

  if newest.unit != terminal or is_gone or second(@now) - newest.at > 30s { return :not_here }

  if @waits(terminal).any(began => newest.at - began <= 30s) { :heard_elsewhere } else { none }
}

// ## Tests

fn expect_answers_to_match(steps: [Step]) {
  var world = new_world()
  for step in steps {
    world.take_step(step)
    for terminal in terminals {
      expect world.ask_to_switch(terminal) == world.expected_answer(terminal)
    }
  }
}

test "a terminal is refused exactly when the receipts so far call for it" (steps: List<Step>) {
  expect_answers_to_match(steps)
}

test "the same goes for any four receipts that are 12 seconds apart" {
  expect_answers_to_match(List.filled_by(4, _ => {
    Step { pause: 12, unit: each(0..3), has_left: each(false, true), age: 0 }
  }))
}
