// The saved data, and the rules that every change to it has to follow.
import sha256
import server/saved_state
import server/store
import ./bus { Bus, Receipt, SwitchRequest }
import ./history { Passage }
import ./network { Network }
import ./refusal { Refusal }
import ./release { chunk_size, ChunkOffset, cut_into_pieces, piece_size, Release, Version }
import ./rollout { are_digests_of, Earlier, Rollout }
import ./traffic { RouteCopy, StopKey, Traffic }
import ./unit { Caller, Unit }

data Piece { bytes: List<u8> }

// The earlier versions are one row, under this key. As a field of State, they would be part of
// every change.
const earlier_key = 0

pub type State {
  pub readonly release: Release? = none,  // the version that's being rolled out
  pieces: store.Table<Int, Piece> = store.Table(),
  earlier: store.Table<Int, List<Earlier>> = store.Table(),
  pub readonly traffic: Traffic = Traffic.new(),
  units: store.Table<Text, Unit> = store.Table(),
}

pub State is store.Tables { traffic as store.flat }

pub const database = saved_state.Database<State>.new()

pub fn State.new() -> State { State {} }

pub State is saved_state.Stored {
  // This runs after every change, and nothing is saved if a rule is broken. It's also proved that
  // no request breaks one.
  fn rules(before: State, after: State, edit tx: saved_state.Tx) {
    published = after.release?.version else 0
    is_newer = published > (before.release?.version else 0)
    is_unchanged = after.release == before.release
      and after.pieces.all_changes(before.pieces, (_, _, _) => false)
      and after.earlier.all_changes(before.earlier, (_, _, _) => false)
    kept_file =
      tx.keeps_rule("the file changes only along with a higher version", is_newer or is_unchanged)
    proved require kept_file

    // So a new version starts with no bus listing its pieces, or running it.
    is_published = after.traffic.buses.all_new_values(
      before.traffic.buses,
      bus => bus.confirmed.version,
      version => version <= published,
    )
      and after.traffic.buses.all_new_values(
        before.traffic.buses,
        bus => bus.running,
        version => version <= published,
      )
    kept_versions = tx.keeps_rule("no bus is ahead of the published version", is_published)
    proved require kept_versions

    now = tx.now
    is_earned = after.traffic.buses.all_changes(before.traffic.buses, (_, old_bus, new_bus) => {
      (new_bus?.may_switch_to else 0) == (old_bus?.may_switch_to else 0)
        or (new_bus is some(forgotten) and forgotten.is_blank())
        or (new_bus is some(bus)
          and after.release is some(release)
          and has_earned_permission(bus, release, now))
    })

    kept_permissions =
      tx.keeps_rule("only a complete bus that's in range gets a permission", is_earned)
    proved require kept_permissions
  }
}

// The saved data doesn't say which units are terminals, so `Bus.allow_switch` alone checks that.
fn has_earned_permission(bus: Bus, release: Release, now: Moment) -> Bool {
  bus.may_switch_to == release.version
    and bus.lists_every_piece(release)
    and bus.newest is some(heard)
    and not heard.contact.has_left
    and now - heard.contact.at <= 30s
}

// ## The file

pub fn State.current_release(self) -> Release { @release else fail Refusal.no_release }

pub fn State.earlier_versions(self) -> List<Earlier> { @earlier.get(earlier_key) else [] }

// Returns none until the first publication.
pub fn State.rollout(self) -> Rollout? {
  Rollout { release: try @release, earlier: @earlier_versions() }
}

pub fn State.current_rollout(self) -> Rollout { @rollout() else fail Refusal.no_release }

// Returns what the earlier versions would be if this file replaced the current one.
pub fn State.earlier_after(self, contents: [u8]) -> List<Earlier> {
  claim @is_followed_by(result, contents)

  current = @release else return []
  digests = List.filled_by(current.piece_count(), index => {
    @pieces.read(index, piece => sha256.sha256(piece.bytes))
      else panic("each piece is saved with its release")
  })

  replaced = Earlier { version: current.version, digests: Frozen.of(digests) }
  rollout.remember([replaced] + @earlier_versions(), contents)
}

// These are the current version and the seven before it, each compared with the new file.
spec fn State.is_followed_by(self, next: [Earlier], contents: [u8]) -> Bool {
  current = @release else return next.is_empty()
  before = @earlier_versions()
  next.size == min(before.size + 1, 8)
    and next[0].version == current.version
    and every file: List<u8> {
      if @holds_file(file) { are_digests_of(next[0].digests, file) }
    }
    and every age in 1..next.size {
      next[age].version == before[age - 1].version and next[age].digests == before[age - 1].digests
    }
    and every one in next { one.is_compared_with(contents) }
}

// The saved pieces are these bytes, in order.
pub spec fn State.holds_file(self, contents: [u8]) -> Bool {
  @release?.size == contents.size and @holds_pieces(contents, contents.size.ceil_div(piece_size))
}

spec fn State.holds_pieces(self, contents: [u8], count: Int) -> Bool {
  every index in 0..count {
    start = min(index * piece_size, contents.size)
    @pieces.row(index) is some(piece)
      and piece.bytes == contents[start..min(start + piece_size, contents.size)]
  }
}

// Replaces the version that's being rolled out. Publishing the same one again changes nothing.
pub fn State.publish(edit self, release: Release, contents: [u8]) {
  require contents.size == release.size

  // **A higher version is saved byte for byte. Any other leaves the file as it was.**
  spec is_higher = release.version > ((old @release)?.version else 0)
  claim succeeds == (is_higher or old @release == release)
  claim if is_higher {
    @release == release and @holds_file(contents)
  } else {
    identical(self, old self)
  }

  claim if is_higher { (old self).is_followed_by(@earlier_versions(), contents) }

  // Publishing changes no bus's list of pieces, its permission or anything else about it.
  claim every name: Text { identical(@saved_bus(name), old @saved_bus(name)) }

  if @release is some(current) {
    if current == release { return }
    if release.version <= current.version { fail Refusal.version_used }
  }

  @earlier.put(earlier_key, @earlier_after(contents))
  @release = release
  @pieces.clear()
  for index, bytes in cut_into_pieces(contents) {
    invariant @holds_pieces(contents, index)

    @pieces.insert(index, Piece { bytes })
  }
}

pub fn State.chunk(self, version: Version, offset: ChunkOffset) -> List<u8> {
  claim succeeds
    == (@release is some(current) and version == current.version and offset < current.size)

  // **A chunk is the published file's next 1,024 bytes from that offset, or all that are left.**
  claim every contents: List<u8> {
    if succeeds and @holds_file(contents) {
      result == contents[offset..min(offset + 1_024, contents.size)]
    }
  }

  release = @current_release()
  if version != release.version { fail Refusal.wrong_version }
  if offset >= release.size { fail Refusal.malformed }
  @pieces.read(
    offset / piece_size,
    piece => copy piece.bytes[offset % piece_size..].first_items(chunk_size),
  ) else panic("each piece is saved with its release")
}

// ## Buses

pub spec fn State.saved_bus(self, name: Text) -> Bus { @traffic.buses.row(name) else Bus.new() }

pub spec fn State.has_confirmed(self, name: Text, version: Int, piece: Int) -> Bool {
  @traffic.buses.row(name) is some(bus) and bus.has_confirmed(version, piece)
}

// Returns false if the receipt is late.
pub fn State.accept_receipt(
  edit self,
  network: Network,
  receipt: Receipt,
  lag: Duration,
  stop: Size?,
) -> Bool {
  claim every name: Text, version: Int, piece: Int {
    @has_confirmed(name, version, piece)
      == if result and name == receipt.bus {
        receipt.confirms(name, version, piece)
      } else {
        old @has_confirmed(name, version, piece)
      }
  }

  // A receipt gives no permission, and leaves the other buses alone.
  claim every name: Text {
    @saved_bus(name).may_switch_to == (old self).saved_bus(name).may_switch_to
  }

  claim @traffic.buses.differs_only_at(old @traffic.buses, receipt.bus)

  var bus = @traffic.bus(receipt.bus)
  is_newest = bus.accept(network, @release, receipt, lag, stop)
  @traffic.put(network, :bus(receipt.bus, bus))
  is_newest
}

pub fn State.allow_switch(
  edit self,
  network: Network,
  caller: Caller,
  request: SwitchRequest,
  now: Moment,
) {
  // **The bus that's named gets the permission exactly when it qualifies, and no other bus
  // changes.**
  spec named = (old self).saved_bus(request.bus)
  claim succeeds
    == (network.route_of_bus.has(request.bus)
      and named.is_surely_at_terminal(network, caller, now)
      and (old @release) is some(release)
      and named.holds_whole(release, request))
  claim every name: Text {
    if succeeds and name == request.bus {
      @saved_bus(name).may_switch_to == request.version
    } else {
      identical(@saved_bus(name), old @saved_bus(name))
    }
  }

  // Asking to switch confirms nothing.
  claim every name: Text, version: Int, piece: Int {
    @has_confirmed(name, version, piece) == old @has_confirmed(name, version, piece)
  }

  if not network.route_of_bus.has(request.bus) { fail Refusal.unknown_bus }
  var bus = @traffic.bus(request.bus)
  bus.allow_switch(network, @current_release(), caller, request, now)
  @traffic.put(network, :bus(request.bus, bus))
}

pub fn State.forget(edit self, network: Network, name: Str, now: Moment) {
  claim succeeds == network.route_of_bus.has(name)

  // **A forgotten bus has every piece of any version outstanding,** and no place or permission.
  claim if succeeds {
    forgotten = @saved_bus(name)
    forgotten.newest is none
      and forgotten.forgotten_at == now
      and forgotten.running == 0
      and forgotten.may_switch_to == 0
      and every version: Int, piece: Int { not @has_confirmed(name, version, piece) }
  }

  // **No other bus changes,** and nor does the file, a unit or a stop's history.
  claim every other: Text {
    if fails or other != name { identical(@saved_bus(other), old @saved_bus(other)) }
  }

  claim identical(self, State { ..old self, traffic: @traffic })
  claim identical(@traffic.histories, old @traffic.histories)

  if not network.route_of_bus.has(name) { fail Refusal.unknown_bus }
  var bus = @traffic.bus(name)
  bus.forget(network, now)
  @traffic.put(network, :bus(name, bus))
}

// ## Units

// Returns none until the unit's first report.
pub fn State.unit(self, name: Str) -> Unit? { @units.get(name) }

// Doesn't copy the unit, as `unit` does.
pub fn State.read_unit<R: Owned>(self, name: Str, look: fn(Unit) -> R) -> R? {
  @units.read(name, look)
}

pub fn State.put_unit(edit self, name: Str, take unit: Unit) { @units.put(name, unit) }

// ## Routes

pub fn State.add_passage(edit self, network: Network, stop: StopKey, passage: Passage) {
  var history = @traffic.history(stop)
  history.add(passage)
  @traffic.put(network, :history(stop, history))
}

pub fn State.routes_through(edit self, network: Network, unit: Str) -> List<Frozen<RouteCopy>> {
  var routes = List<Frozen<RouteCopy>>()
  for route in network.routes_through(unit) { routes.push(@traffic.copy_of(network, route)) }

  routes
}
