// Checks shared pieces and previews against a plain model that keeps every file. The runs are long,
// so that old versions stop being remembered, and the files are alike, so that pieces often come
// back.
import random
import ./bus { SwitchRequest }
import ./network { Network }
import ./pieces { Holding }
import ./refusal { Refusal }
import ./release { piece_size, Release }
import ./samples { calling, receipt, sample_network, second, send_report }
import ./state { State }
import ./status

const buses = ["r1", "r2", "s1"]
const max_file_pieces = 4

data File { version: Int, pieces: List<List<u8>> }

data World {
  rng: random.Rng,
  network: Network,
  state: State,
  now: Int = 0,
  files: List<File> = [],
  listed: Map<Text, Holding> = Map(),  // by each bus's newest receipt
}

// ## The model

fn World.version(self) -> Int { @files.last()?.version else 0 }

fn World.current_pieces(self) -> List<List<u8>> { @files.last()?.pieces else [] }

fn World.shared(self, version: Int) -> List<Size> {
  file = @files.last_items(9).first_where(file => file.version == version) else return []
  var shared = List<Size>()
  for number, piece in @current_pieces() {
    if file.pieces.get(number) == piece { shared.push(number) }
  }

  shared
}

fn World.outstanding(self, bus: Str) -> Int {
  listed = @listed.get(bus) else Holding {}
  @current_pieces().size - @shared(listed.version).count(piece => listed.pieces.has(piece))
}

// ## Steps

// Pieces differ only in their last byte, or in their length.
fn World.draw_pieces(edit self) -> List<List<u8>> {
  var pieces = List<List<u8>>()
  count = @rng.below(max_file_pieces) + 1
  for number in 0..count {
    size = if number == count - 1 { piece_size - @rng.below(3) } else { piece_size }
    pieces.push(List.filled(size - 1, u8(0)) + [u8(@rng.below(2))])
  }

  pieces
}

fn World.preview_and_publish(edit self) {
  file = File { version: @version() + 1 + @rng.below(2), pieces: @draw_pieces() }
  contents = file.pieces.join([])
  replaced = @version()
  cost = status.preview(@state, @network, contents)

  @state.publish(Release(file.version, contents), contents)
  @files.push(file)
  expect cost.count == @current_pieces().size
  expect cost.changed == cost.count - @shared(replaced).size
  expect cost.outstanding == status.of_fleet(@state, @network).outstanding
}

fn World.repeat_and_be_refused(edit self) {
  contents = @current_pieces().join([])
  @state.publish(Release(@version(), contents), contents)
  expect @state.publish(Release(@version(), "other"), "other") fails Refusal.version_used
}

// The depot hears a bus, and asks to switch it.
fn World.hear(edit self) {
  @now += 1
  bus = buses[@rng.below(buses.size)]
  version = if @rng.chance(0.3) { @version() } else { @rng.below(@version() + 1) }
  count = @current_pieces().size
  var listed = Holding { version }
  for piece in 0..if version == @version() { count } else { max_file_pieces + 1 } {
    if @rng.chance(0.8) { listed.pieces.add(piece) }
  }

  var made = receipt(bus, "depot", @now, [], has_left: false)
  made.holding = listed
  made.running = @rng.below(@version() + 1)
  caller = calling("depot", second(@now))
  expect send_report(edit @state, @network, caller, [made]).verdicts == [:accepted]
  @listed[bus] = listed

  request = SwitchRequest { bus, version: @version(), digest: @state.current_release().digest }
  if version == @version() and listed.pieces.count() == count {
    expect @state.allow_switch(@network, caller, request, second(@now)) succeeds
  } else {
    expect @state.allow_switch(@network, caller, request, second(@now)) fails Refusal.incomplete
  }
}

fn World.forget(edit self) {
  bus = buses[@rng.below(buses.size)]
  @state.forget(@network, bus, second(@now))
  @listed[bus] = Holding {}
}

fn World.expect_to_match(self) {
  rollout = @state.current_rollout()
  for version in 0..=@version() + 1 { expect rollout.shared_by(version).list() == @shared(version) }

  for bus in buses {
    expect status.of_bus(@state, @network, bus, second(@now)).outstanding == @outstanding(bus)
  }

  expect status.of_fleet(@state, @network).outstanding == buses.sum(bus => @outstanding(bus))
}

test "what's shared, outstanding, previewed and switched is what the files themselves call for" {
  var world = World { rng: random.new(each(0..10)), network: sample_network(), state: State.new() }
  world.preview_and_publish()
  while world.files.size < 20 {
    match world.rng.below(7) {
      0 => world.repeat_and_be_refused()
      1 | 2 => world.preview_and_publish()
      3 => world.forget()
      else => world.hear()
    }

    world.expect_to_match()
  }
}
