// What's known about one bus. Other modules can't write its fields, so only a receipt can confirm
// a piece.
import bitset { BitSet }
import server/store
import ./network { Network }
import ./pieces { Holding }
import ./refusal { Refusal }
import ./release { Digest, Release, Version }
import ./rollout { Rollout }
import ./unit { Caller, max_clock_error }

// A receipt that shows a bus in range is believed for this long.
const max_presence_age = 30s

// A bus in range of a unit.
pub data Contact {
  unit: Text,
  at: Moment,         // by the unit's clock
  stopped: Duration,  // how long the bus had been in range by then
  has_left: Bool,
}

pub fn Contact.began(self) -> Moment { @at - @stopped }

// `lag` is that of the report that brought the contact. Its stamp was in whole milliseconds, so
// anything finer is only rounding.
pub fn Contact.by_server_clock(self, lag: Duration) -> Contact {
  Contact { ..self, at: @at + Duration.from_ms(lag.ms()) }
}

fn Contact.is_at_terminal(self, network: Network) -> Bool {
  not @has_left and network.units.get(@unit)?.is_terminal == true
}

// Any contact makes other terminals wait to switch the bus, unless it's in range of a terminal and
// its receipt listed every piece.
fn Contact.starts_wait(self, network: Network, was_whole: Bool) -> Bool {
  not (was_whole and @is_at_terminal(network))
}

// Receipts may be repeated, or arrive out of order. One unit's are compared by its own clock, and
// two units' by the server's. In a tie, leaving comes after being in range.
fn Contact.is_after(self, lag: Duration, last: Contact, last_lag: Duration) -> Bool {
  gap = if @unit == last.unit { @at - last.at } else { (@at + lag) - (last.at + last_lag) }
  gap > 0s or (gap == 0s and @has_left and not last.has_left)
}

// A contact from before its bus was forgotten, and the lag of the report that brought it.
pub data Forgotten { contact: Contact, lag: Duration }

// The latest of one unit's contacts that started a wait.
pub data Wait {
  unit: Text,
  began: Moment,  // by the server's clock
  dated: Moment,  // by the unit's
}

fn Contact.wait(self, lag: Duration) -> Wait { Wait { unit: @unit, began: @at + lag, dated: @at } }

// A receipt lists all that the bus holds, so a later one makes up for any that were lost.
pub data Receipt {
  bus: Text,
  contact: Contact,
  running: Int,  // the version that the bus is using
  holding: Holding,
}

pub spec fn Receipt.confirms(self, bus: Text, version: Int, piece: Int) -> Bool {
  @bus == bus and @holding.version == version and @holding.pieces.has(piece)
}

// A receipt from the future would make every true one look late, and one that names a future
// version would count toward it once that's published.
pub fn Receipt.is_possible(self, release: Release?, stamp: Moment) -> Bool {
  spec published = release?.version else 0
  spec has_extra_piece = release is some(current)
    and @holding.version == current.version
    and any piece: Int {
      @holding.pieces.has(piece) and piece >= current.piece_count()
    }

  claim result
    == (@contact.at <= stamp
      and @running <= published
      and @holding.version <= published
      and not has_extra_piece)

  @contact.at <= stamp and @running <= (release?.version else 0) and @holding.is_possible(release)
}

// The bus works out `digest` from the file that it has put together.
pub data SwitchRequest { bus: Text, version: Version, digest: Digest }

pub type Bus {
  pub readonly confirmed: Holding = Holding {},
  pub readonly contact: Contact? = none,
  pub readonly lag: Duration = 0s,  // of the report that brought the contact
  pub readonly stop: Size? = none,  // the stop of its route that the contact was at
  pub readonly running: Int = 0,
  pub readonly may_switch_to: Int = 0,  // the latest version that it was allowed to switch to

  // The latest wait that any of its other contacts started. A terminal doesn't wait for itself, so
  // `heard_elsewhere` has when the latest from a different unit began, which every terminal obeys.
  pub readonly latest_wait: Wait? = none,
  pub readonly heard_elsewhere: Moment? = none,

  // A terminal's `here` that was the newest when that terminal's `left` came late. Its clock may
  // have been set back in between, so this contact is no good for a switch.
  pub readonly doubted: Contact? = none,

  // The newest contact that was forgotten. Only a newer one is any good for a switch.
  pub readonly forgotten: Forgotten? = none,

  // Whether the contact's receipt listed every piece of the version that was current when it came.
  pub readonly was_whole: Bool = false,

  // When it was last forgotten, by the server's clock. Any receipt from before then is late.
  pub readonly forgotten_at: Moment? = none,
}

pub Bus is store.Row

pub fn Bus.new() -> Bus { Bus {} }

// A bus is blank until its first receipt, and again once it's forgotten.
pub fn Bus.is_blank(self) -> Bool {
  @confirmed.version == 0
    and @confirmed.pieces.is_empty()
    and @contact is none
    and @running == 0
    and @may_switch_to == 0
}

pub fn Bus.outstanding(self, rollout: Rollout) -> BitSet {
  // A piece is outstanding exactly when it isn't confirmed in a version that shares it.
  claim every piece: Int {
    result.has(piece)
      == (0 <= piece < rollout.release.piece_count() and not @has_counted(rollout, piece))
  }

  rollout.pieces_in(@confirmed).complement(rollout.release.piece_count())
}

pub spec fn Bus.has_counted(self, rollout: Rollout, piece: Int) -> Bool {
  @confirmed.pieces.has(piece) and rollout.shares(@confirmed.version, piece)
}

// Shared pieces aren't enough for a switch. The bus has to take them over, and list them under this
// version.
pub fn Bus.lists_every_piece(self, release: Release) -> Bool {
  claim result == every piece in 0..release.piece_count() { @has_confirmed(release.version, piece) }

  @confirmed.is_whole(release)
}

pub spec fn Bus.has_confirmed(self, version: Int, piece: Int) -> Bool {
  @confirmed.version == version and @confirmed.pieces.has(piece)
}

pub fn Bus.is_news(self, contact: Contact, lag: Duration) -> Bool {
  if @forgotten_at is some(time) and contact.at + lag < time { return false }
  last = @contact else return true
  contact.is_after(lag, last, @lag)
}

// Returns whether its receipt would have been late, if the bus hadn't been forgotten.
fn Bus.is_outdated(self) -> Bool {
  @contact is some(contact)
    and @forgotten is some(last)
    and not contact.is_after(@lag, last.contact, last.lag)
}

// Returns false if the receipt isn't newer than the last one, or is from before a `forget`.
pub fn Bus.accept(
  edit self,
  network: Network,
  release: Release?,
  receipt: Receipt,
  lag: Duration,
  stop: Size?,
) -> Bool {
  claim result == (old self).is_news(receipt.contact, lag)

  // What's confirmed is what the newest receipt says, no more and no less.
  claim if result {
    identical(@confirmed, receipt.holding)
      and @contact == receipt.contact
      and @lag == lag
      and @running == receipt.running
  }

  claim @may_switch_to == old @may_switch_to and @forgotten_at == old @forgotten_at
  claim if not result {
    identical(self, Bus {
      ..old self,
      latest_wait: @latest_wait,
      heard_elsewhere: @heard_elsewhere,
      doubted: @doubted,
    })
  }

  // Only a late `left` puts a contact in doubt, and only its own terminal's `here`.
  spec says_gone = receipt.contact.has_left
    and network.units.get(receipt.contact.unit)?.is_terminal == true
    and (old @contact) is some(here)
    and here.unit == receipt.contact.unit
    and not here.has_left
  claim @doubted == if says_gone and not result { @contact } else { old @doubted }

  // **A receipt from before the bus was forgotten confirms nothing.**
  spec is_from_before = (old @forgotten_at) is some(time) and receipt.contact.at + lag < time
  claim match old @contact {
    _ if is_from_before => not result
    none => result
    some(last) if last.unit == receipt.contact.unit => if result {
      receipt.contact.at >= last.at
    } else {
      receipt.contact.at <= last.at
    }
    some(last) => if result {
      receipt.contact.at + lag >= last.at + old @lag
    } else {
      receipt.contact.at + lag <= last.at + old @lag
    }
  }

  contact = receipt.contact
  is_whole = release is some(current) and receipt.holding.is_whole(current)
  starts_wait = contact.starts_wait(network, is_whole)

  // A report that was held up can put two units' receipts in the wrong order, so the one that loses
  // keeps its wait, unless its own unit has started a later one.
  if not @is_news(contact, lag) {
    is_covered = @waiting_contact(network) is some(last)
      and last.unit == contact.unit
      and last.at >= contact.at
    if starts_wait and not is_covered { @keep_wait(contact.wait(lag)) }
    if contact.has_left { @doubt_presence(network, contact.unit) }
    return false
  }

  if @waiting_contact(network) is some(last) and not (starts_wait and last.unit == contact.unit) {
    @keep_wait(last.wait(@lag))
  }

  @confirmed = receipt.holding
  @contact = contact
  @lag = lag
  @stop = stop
  @running = receipt.running
  @was_whole = is_whole
  true
}

// Makes it a bus that was never heard, except for the time and for what can stop a switch. Without
// that, a held-up `here` could switch a bus that has since left its terminal, or lost pieces.
pub fn Bus.forget(edit self, network: Network, now: Moment) {
  // A repeat keeps all that can stop a switch, so the proofs in clocks.stet needn't repeat it.
  claim if (old @contact) is none {
    @latest_wait == old @latest_wait
      and @heard_elsewhere == old @heard_elsewhere
      and @doubted == old @doubted
      and @forgotten == old @forgotten
  }

  if @contact is some(last) {
    if not @is_outdated() { @forgotten = Forgotten { contact: last, lag: @lag } }
    if last.starts_wait(network, @was_whole) { @keep_wait(last.wait(@lag)) }
  }

  self = Bus {
    latest_wait: @latest_wait,
    heard_elsewhere: @heard_elsewhere,
    doubted: @doubted,
    forgotten: @forgotten,
    was_whole: false,
    forgotten_at: now,
  }
}

// Returns its newest contact, if that started a wait.
fn Bus.waiting_contact(self, network: Network) -> Contact? {
  if @contact is some(last) and last.starts_wait(network, @was_whole) { last } else { none }
}

fn Bus.doubt_presence(edit self, network: Network, unit: Str) {
  if @contact is some(last) and last.unit == unit and last.is_at_terminal(network) {
    @doubted = @contact
  }
}

fn Bus.keep_wait(edit self, take wait: Wait) {
  latest = @latest_wait else wait
  if wait.unit == latest.unit {
    @latest_wait = Wait {
      ..wait,
      began: max(wait.began, latest.began),
      dated: max(wait.dated, latest.dated),
    }

    return
  }

  @heard_elsewhere = later_of(min(wait.began, latest.began), @heard_elsewhere)
  if wait.began > latest.began { @latest_wait = wait }
}

// Returns when the last of the waits that other units have started for this terminal began, by the
// server's clock.
pub fn Bus.wait_began(self, network: Network, terminal: Str) -> Moment? {
  var began = @heard_elsewhere
  if @latest_wait is some(wait) and wait.unit != terminal { began = later_of(wait.began, began) }
  if @waiting_contact(network) is some(last) and last.unit != terminal {
    began = later_of(last.at + @lag, began)
  }

  began
}

fn later_of(one: Moment, other: Moment?) -> Moment { max(one, other else one) }

// The receipt has to be recent by the server's clock too, both as it's dated, in case its report
// was held up, and with the lag added, in case the unit's clock is fast.
fn Bus.is_in_range_of(self, caller: Caller, now: Moment) -> Bool {
  contact = @contact else return false
  contact.unit == caller.unit
    and not contact.has_left
    and @doubted != contact
    and not @is_outdated()
    and 0s <= caller.stamp - contact.at <= max_presence_age
    and now - min(contact.at, contact.at + @lag) <= max_presence_age
}

// Returns whether a receipt that started a wait could be the newest, if this unit's clock is as
// fast as it may be. That includes its own `left`, since held-up reports can make another
// terminal's `here`, and then an old one of its own, pass for newer.
fn Bus.may_have_moved_on(self, network: Network) -> Bool {
  contact = @contact else return false
  if @latest_wait is some(wait) and wait.unit == contact.unit and contact.at <= wait.dated {
    return true
  }

  @wait_began(network, contact.unit) is some(began) and contact.at - began <= max_clock_error
}

// Its newest receipt shows it in range of the caller, which is a terminal, and isn't in doubt. That
// receipt is at most 30 seconds old by every measure, is later than the caller's own `left` and
// than what was forgotten, and is over 30 seconds later than any wait that another unit started.
pub spec fn Bus.is_at_terminal(self, network: Network, caller: Caller, now: Moment) -> Bool {
  network.units.get(caller.unit)?.is_terminal == true
    and @contact is some(contact)
    and contact.unit == caller.unit
    and not contact.has_left
    and @doubted != contact
    and not (@forgotten is some(last)
      and if last.contact.unit == caller.unit {
        contact.at <= last.contact.at
      } else {
        contact.at + @lag <= last.contact.at + last.lag
      })
    and 0s <= caller.stamp - contact.at <= 30s
    and now - contact.at <= 30s
    and now - (contact.at + @lag) <= 30s
    and not (@heard_elsewhere is some(heard) and contact.at - heard <= 30s)
    and not (@latest_wait is some(wait)
      and if wait.unit == caller.unit {
        contact.at <= wait.dated
      } else {
        contact.at - wait.began <= 30s
      })
}

pub spec fn Bus.holds_whole(self, release: Release, request: SwitchRequest) -> Bool {
  request.version == release.version
    and request.digest == release.digest
    and every piece in 0..release.piece_count() { @has_confirmed(release.version, piece) }
}

// An earlier permission counts for nothing, so a bus that missed one has to qualify again.
pub fn Bus.allow_switch(
  edit self,
  network: Network,
  release: Release,
  caller: Caller,
  request: SwitchRequest,
  now: Moment,
) {
  // **A bus switches files only at a terminal, holding one complete version,** and then it always
  // may.
  claim succeeds
    == ((old self).is_at_terminal(network, caller, now)
      and (old self).holds_whole(release, request))
  claim identical(self, Bus {
    ..old self,
    may_switch_to: if succeeds { release.version } else { old @may_switch_to },
  })

  if network.units.get(caller.unit)?.is_terminal != true { fail Refusal.not_terminal }
  if not @is_in_range_of(caller, now) { fail Refusal.not_here }
  if @may_have_moved_on(network) { fail Refusal.heard_elsewhere }
  if request.version != release.version { fail Refusal.wrong_version }
  if not @lists_every_piece(release) { fail Refusal.incomplete }
  if request.digest != release.digest { fail Refusal.corrupt }
  @may_switch_to = release.version
}
