// All that a bus's receipts leave behind to hold up its switch. Clocks may be wrong and reports may
// be held up, so the receipt that passes for the newest may not really be.
//
// **A wait** guards against that. A receipt starts one unless it's a terminal's `here` that lists
// every piece, and it does so even if it's late. Any other terminal can then switch the bus only
// by a `here` that's dated over `wait_length` later. The unit itself only needs a later `here`.
//
// **A `here` is distrusted** if its terminal's `left` then came late, or if it's no newer than a
// receipt that was forgotten.
//
// Each method's `newest` is the bus's newest contact, before whatever is being noted.
import ./contact { Contact, Heard }
import ./network { Network }
import ./unit { max_clock_error }

// A `here` from a clock that's as fast as it may be looks this much newer than it is.
const wait_length = max_clock_error

// The latest of one unit's contacts that started a wait.
pub data Wait {
  unit: Text,
  began: Moment,  // by the server's clock
  dated: Moment,  // by the unit's
}

pub data Holdups {
  // Whether the newest receipt listed every piece of the version that was current when it came.
  // That receipt's own wait is worked out from this, and is only kept below once it's replaced.
  newest_was_whole: Bool = false,

  // The latest wait that any other receipt started. A terminal doesn't wait for itself, so the
  // start of the latest from a different unit is kept too, and every terminal obeys that one.
  latest_wait: Wait? = none,
  runner_up_began: Moment? = none,

  // A terminal's `here` that was the newest when that terminal's `left` came late. Its clock may
  // have been set back in between.
  doubted: Contact? = none,

  // The newest contact that any `forget` has erased.
  erased: Heard? = none,
}

// ## What's noted

pub fn Holdups.note_accepted(
  edit self,
  network: Network,
  newest: Heard?,
  heard: Heard,
  is_whole: Bool,
) {
  // A unit's wait runs from the last of its receipts that start one.
  if @newest_wait(network, newest) is some(wait)
      and not (wait.unit == heard.contact.unit and starts_wait(network, heard, is_whole)) {
    @keep_wait(wait)
  }

  @newest_was_whole = is_whole
}

pub fn Holdups.note_late(
  edit self,
  network: Network,
  newest: Heard?,
  heard: Heard,
  is_whole: Bool,
) {
  contact = heard.contact
  is_covered = @newest_wait(network, newest) is some(wait)
    and wait.unit == contact.unit
    and wait.dated >= contact.at
  if starts_wait(network, heard, is_whole) and not is_covered { @keep_wait(wait_from(heard)) }

  if contact.has_left
      and newest is some(last)
      and last.contact.unit == contact.unit
      and last.contact.is_here_at_terminal(network) {
    @doubted = last.contact
  }
}

// Without this, a held-up `here` could switch a bus that had left its terminal, or lost pieces,
// before it was forgotten.
pub fn Holdups.note_erased(edit self, network: Network, newest: Heard) {
  if @is_after_erased(newest) { @erased = newest }
  if @newest_wait(network, newest) is some(wait) { @keep_wait(wait) }
  @newest_was_whole = false
}

fn starts_wait(network: Network, heard: Heard, is_whole: Bool) -> Bool {
  not (is_whole and heard.contact.is_here_at_terminal(network))
}

fn wait_from(heard: Heard) -> Wait {
  Wait { unit: heard.contact.unit, began: heard.server_time(), dated: heard.contact.at }
}

fn Holdups.newest_wait(self, network: Network, newest: Heard?) -> Wait? {
  heard = try newest
  if starts_wait(network, heard, @newest_was_whole) { wait_from(heard) } else { none }
}

fn Holdups.keep_wait(edit self, take wait: Wait) {
  latest = @latest_wait else wait
  if wait.unit == latest.unit {
    @latest_wait = Wait {
      ..wait,
      began: max(wait.began, latest.began),
      dated: max(wait.dated, latest.dated),
    }

    return
  }

  @runner_up_began = later_of(min(wait.began, latest.began), @runner_up_began)
  if wait.began > latest.began { @latest_wait = wait }
}

fn later_of(one: Moment, other: Moment?) -> Moment { max(one, other else one) }

// ## What that holds up

pub fn Holdups.distrusts(self, newest: Heard) -> Bool {
  @doubted == newest.contact or not @is_after_erased(newest)
}

fn Holdups.is_after_erased(self, heard: Heard) -> Bool {
  last = @erased else return true
  heard.is_after(last)
}

// Returns whether the newest contact is too soon for its terminal to switch the bus. The terminal's
// own wait counts too, since held-up reports can make another terminal's `here`, and then an old
// one of its own, pass for newer than its `left`.
pub fn Holdups.is_inside_wait(self, network: Network, newest: Heard) -> Bool {
  contact = newest.contact
  if @latest_wait is some(wait) and wait.unit == contact.unit and contact.at <= wait.dated {
    return true
  }

  @wait_ends(network, newest, contact.unit) is some(ends) and contact.at <= ends
}

// Returns the time that this terminal's `here` has to be dated after, if it has to wait.
pub fn Holdups.wait_ends(self, network: Network, newest: Heard?, terminal: Str) -> Moment? {
  (try @wait_began(network, newest, terminal)) + wait_length
}

// Returns when the last of the waits that other units have started for this terminal began, by the
// server's clock.
pub fn Holdups.wait_began(self, network: Network, newest: Heard?, terminal: Str) -> Moment? {
  var began = @runner_up_began
  if @latest_wait is some(wait) and wait.unit != terminal { began = later_of(wait.began, began) }
  if @newest_wait(network, newest) is some(wait) and wait.unit != terminal {
    began = later_of(wait.began, began)
  }

  began
}
