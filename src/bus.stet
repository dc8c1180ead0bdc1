// What's known about one bus. Other modules can't write its fields, so only a receipt can confirm
// a piece.
import bitset { BitSet }
import server/store
import ./contact { Contact, Heard }
import ./holdups { Holdups, Wait }
import ./network { Network }
import ./pieces { Holding }
import ./refusal { Refusal }
import ./release { Digest, Release, Version, version_of }
import ./rollout { Rollout }
import ./unit { Caller }

// A receipt that shows a bus in range is believed for this long.
const max_presence_age = 30s

// A receipt lists all that the bus holds, so a later one makes up for any that were lost.
pub data Receipt {
  bus: Text,
  contact: Contact,
  running: Int,  // the version that the bus is using
  holding: Holding,
}

pub spec fn Receipt.confirms(self, bus: Text, version: Int, piece: Int) -> Bool {
  @bus == bus and @holding.version == version and @holding.pieces.has(piece)
}

// A receipt from the future would make every true one look late, and one that names a future
// version would count toward it once that's published.
pub fn Receipt.is_possible(self, release: Release?, stamp: Moment) -> Bool {
  spec published = release?.version else 0
  spec has_extra_piece = release is some(current)
    and @holding.version == current.version
    and any piece: Int {
      @holding.pieces.has(piece) and piece >= current.piece_count()
    }

  claim result
    == (@contact.at <= stamp
      and @running <= published
      and @holding.version <= published
      and not has_extra_piece)

  @contact.at <= stamp and @running <= version_of(release) and @holding.is_possible(release)
}

// The bus works out `digest` from the file that it has put together.
pub data SwitchRequest { bus: Text, version: Version, digest: Digest }

pub type Bus {
  // What its newest receipt says.
  pub readonly confirmed: Holding = Holding {},
  pub readonly newest: Heard? = none,
  pub readonly stop: Size? = none,  // the stop of its route that the contact was at
  pub readonly running: Int = 0,

  pub readonly may_switch_to: Int = 0,  // the latest version that it was allowed to switch to
  pub readonly holdups: Holdups = Holdups {},

  // When it was last forgotten, by the server's clock. Any receipt from before then is late.
  pub readonly forgotten_at: Moment? = none,
}

pub fn Bus.new() -> Bus { Bus {} }

// A bus is blank until its first receipt, and again once it's forgotten.
pub fn Bus.is_blank(self) -> Bool {
  @confirmed.version == 0
    and @confirmed.pieces.is_empty()
    and @newest is none
    and @running == 0
    and @may_switch_to == 0
}

pub fn Bus.outstanding(self, rollout: Rollout) -> BitSet {
  // A piece is outstanding exactly when it isn't confirmed in a version that shares it.
  claim every piece: Int {
    result.has(piece)
      == (0 <= piece < rollout.release.piece_count() and not @has_counted(rollout, piece))
  }

  rollout.counted_pieces(@confirmed).complement(rollout.release.piece_count())
}

pub spec fn Bus.has_counted(self, rollout: Rollout, piece: Int) -> Bool {
  @confirmed.pieces.has(piece) and rollout.shares(@confirmed.version, piece)
}

// Shared pieces aren't enough for a switch. The bus has to take them over, and list them under this
// version.
pub fn Bus.lists_every_piece(self, release: Release) -> Bool {
  claim result == every piece in 0..release.piece_count() { @has_confirmed(release.version, piece) }

  @confirmed.is_whole(release)
}

pub spec fn Bus.has_confirmed(self, version: Int, piece: Int) -> Bool {
  @confirmed.version == version and @confirmed.pieces.has(piece)
}

fn Bus.is_news(self, heard: Heard) -> Bool {
  if @forgotten_at is some(time) and heard.server_time() < time { return false }
  last = @newest else return true
  heard.is_after(last)
}

// Returns false if the receipt isn't newer than the last one, or is from before a `forget`.
pub fn Bus.accept(
  edit self,
  network: Network,
  release: Release?,
  receipt: Receipt,
  lag: Duration,
  stop: Size?,
) -> Bool {
  claim result == (old self).is_news(Heard { contact: receipt.contact, lag })

  // What's confirmed is what the newest receipt says, no more and no less.
  claim if result {
    identical(@confirmed, receipt.holding)
      and @newest == Heard { contact: receipt.contact, lag }
      and @running == receipt.running
  }

  claim @may_switch_to == old @may_switch_to and @forgotten_at == old @forgotten_at
  claim if not result {
    identical(self, Bus {
      ..old self,
      holdups: Holdups {
        ..old @holdups,
        latest_wait: @holdups.latest_wait,
        runner_up_began: @holdups.runner_up_began,
        doubted: @holdups.doubted,
      },
    })
  }

  // Only a late `left` puts a contact in doubt, and only its own terminal's `here`.
  spec says_gone = receipt.contact.has_left
    and network.units.get(receipt.contact.unit)?.is_terminal == true
    and (old @newest)?.contact is some(here)
    and here.unit == receipt.contact.unit
    and not here.has_left
  claim @holdups.doubted
    == if says_gone and not result { @newest?.contact } else { old @holdups.doubted }

  // **A receipt from before the bus was forgotten confirms nothing.**
  spec is_from_before = (old @forgotten_at) is some(time) and receipt.contact.at + lag < time
  claim match old @newest {
    _ if is_from_before => not result
    none => result
    some(last) if last.contact.unit == receipt.contact.unit => if result {
      receipt.contact.at >= last.contact.at
    } else {
      receipt.contact.at <= last.contact.at
    }
    some(last) => if result {
      receipt.contact.at + lag >= last.contact.at + last.lag
    } else {
      receipt.contact.at + lag <= last.contact.at + last.lag
    }
  }

  heard = Heard { contact: receipt.contact, lag }
  is_whole = release is some(current) and receipt.holding.is_whole(current)
  if not @is_news(heard) {
    @holdups.note_late(network, @newest, heard, is_whole)
    return false
  }

  @holdups.note_accepted(network, @newest, heard, is_whole)
  @confirmed = receipt.holding
  @newest = heard
  @stop = stop
  @running = receipt.running
  true
}

// Makes it a bus that was never heard, except for the time and for what can hold up a switch.
pub fn Bus.forget(edit self, network: Network, now: Moment) {
  // A repeat keeps all that can hold up a switch, so the proofs in clocks.stet needn't repeat it.
  claim if (old @newest) is none { @holdups == old @holdups }

  if @newest is some(last) { @holdups.note_erased(network, last) }
  self = Bus { holdups: @holdups, forgotten_at: now }
}

// The receipt has to be recent by the server's clock too, both as it's dated, in case its report
// was held up, and with the lag added, in case the unit's clock is fast.
fn shows_in_range(heard: Heard, caller: Caller, now: Moment) -> Bool {
  contact = heard.contact
  contact.unit == caller.unit
    and not contact.has_left
    and 0s <= caller.stamp - contact.at <= max_presence_age
    and now - min(contact.at, heard.server_time()) <= max_presence_age
}

// Its newest receipt shows it in range of the caller, which is a terminal, and isn't in doubt. That
// receipt is at most 30 seconds old by every measure, is later than the caller's own `left` and
// than what was forgotten, and is over 30 seconds later than any wait that another unit started.
pub spec fn Bus.is_surely_at_terminal(self, network: Network, caller: Caller, now: Moment) -> Bool {
  Heard { contact, lag } = @newest else return false
  network.units.get(caller.unit)?.is_terminal == true
    and contact.unit == caller.unit
    and not contact.has_left
    and @holdups.doubted != contact
    and not (@holdups.erased is some(last)
      and if last.contact.unit == caller.unit {
        contact.at <= last.contact.at
      } else {
        contact.at + lag <= last.contact.at + last.lag
      })
    and 0s <= caller.stamp - contact.at <= 30s
    and now - contact.at <= 30s
    and now - (contact.at + lag) <= 30s
    and not (@holdups.runner_up_began is some(began) and contact.at - began <= 30s)
    and not (@holdups.latest_wait is some(wait)
      and if wait.unit == caller.unit {
        contact.at <= wait.dated
      } else {
        contact.at - wait.began <= 30s
      })
}

pub spec fn Bus.holds_whole(self, release: Release, request: SwitchRequest) -> Bool {
  request.version == release.version
    and request.digest == release.digest
    and every piece in 0..release.piece_count() { @has_confirmed(release.version, piece) }
}

// An earlier permission counts for nothing, so a bus that missed one has to qualify again.
pub fn Bus.allow_switch(
  edit self,
  network: Network,
  release: Release,
  caller: Caller,
  request: SwitchRequest,
  now: Moment,
) {
  // **A bus switches files only at a terminal, holding one complete version,** and then it always
  // may.
  claim succeeds
    == ((old self).is_surely_at_terminal(network, caller, now)
      and (old self).holds_whole(release, request))
  claim identical(self, Bus {
    ..old self,
    may_switch_to: if succeeds { release.version } else { old @may_switch_to },
  })

  if network.units.get(caller.unit)?.is_terminal != true { fail Refusal.not_terminal }
  newest = @newest else fail Refusal.not_here
  if not shows_in_range(newest, caller, now) or @holdups.distrusts(newest) { fail Refusal.not_here }
  if @holdups.is_inside_wait(network, newest) { fail Refusal.heard_elsewhere }
  if request.version != release.version { fail Refusal.wrong_version }
  if not @lists_every_piece(release) { fail Refusal.incomplete }
  if request.digest != release.digest { fail Refusal.corrupt }
  @may_switch_to = release.version
}

// ## Rows that earlier builds saved

pub Bus is store.Row {
  version = 2

  fn upgrade(take row: BusV1) -> Bus {
    Bus {
      confirmed: row.confirmed,
      newest: row.contact.map(contact => Heard { contact, lag: row.lag }),
      stop: row.stop,
      running: row.running,
      may_switch_to: row.may_switch_to,
      holdups: Holdups {
        newest_was_whole: row.was_whole,
        latest_wait: row.latest_wait,
        runner_up_began: row.heard_elsewhere,
        doubted: row.doubted,
        erased: row.forgotten,
      },
      forgotten_at: row.forgotten_at,
    }
  }
}

data BusV1 {
  confirmed: Holding = Holding {},
  contact: Contact? = none,
  lag: Duration = 0s,
  stop: Size? = none,
  running: Int = 0,
  may_switch_to: Int = 0,
  latest_wait: Wait? = none,
  heard_elsewhere: Moment? = none,
  doubted: Contact? = none,
  forgotten: Heard? = none,
  was_whole: Bool = false,
  forgotten_at: Moment? = none,
}

pub BusV1 is store.Row
