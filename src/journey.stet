// Where a bus is on its route, and when it will reach each stop from there. Every time here is by
// the server's clock.
import ./contact { Contact }
import ./release { piece_size }

// A contact counts as missed once its receipt is this overdue.
const grace = 1m

// A bus that's still in range is assumed to stay at least this much longer.
const min_stay = 5s

// One stop of a route, with the drive to it and the usual time in range there.
pub data Leg {
  unit: Text,
  travel: Duration,
  stopping: Duration,
  bytes_per_second: Int,
  contact_chance: F64 = 1.0,
}

// Returns how many pieces a bus can collect there in that time, if it makes contact.
pub fn Leg.appetite(self, stays: Duration) -> Size {
  @bytes_per_second * stays.ms() / 1_000 / piece_size
}

// A bus's latest contact, and the stop of its route that this was at.
pub data Position { stop: Size, contact: Contact }

pub data Visit { stop: Size, arrives: Moment, stays: Duration, contact_chance: F64 = 1.0 }

pub fn Visit.leaves(self) -> Moment { @arrives + @stays }

pub fn Visit.next(self, legs: [Leg]) -> Visit {
  stop = (@stop + 1) % legs.size
  leg = legs[stop]
  Visit {
    stop,
    arrives: @leaves() + leg.travel,
    stays: leg.stopping,
    contact_chance: leg.contact_chance,
  }
}

// What's left of the visit that the bus was last seen on.
fn Position.rest_of_visit(self, legs: [Leg]) -> Visit {
  stays = if @contact.has_left {
    0s
  } else {
    max(legs[@stop].stopping - @contact.stopped, min_stay)
  }

  Visit { stop: @stop, arrives: @contact.at, stays }
}

// Returns the first visit that's still expected. Those before it were missed, and the bus is
// assumed to have driven on. Returns none once it has missed a whole lap, since it could then be
// anywhere.
pub fn next_visit(legs: [Leg], position: Position, now: Moment) -> Visit? {
  var visit = position.rest_of_visit(legs)
  if position.contact.has_left { visit = visit.next(legs) }
  for _ in 0..legs.size {
    if now <= visit.leaves() + grace { return visit }
    visit = visit.next(legs)
  }

  none
}

// Returns the stop that a contact was at, or none if the unit isn't on the route. If the route
// passes the unit more than once, it's the stop that was due nearest the time that the bus arrived.
pub fn locate(legs: [Leg], previous: Position?, contact: Contact) -> Size? {
  position = previous else return legs.find_where(leg => leg.unit == contact.unit)
  var visit = position.rest_of_visit(legs), candidates = List<Visit>()
  for _ in 0..=legs.size {
    if legs[visit.stop].unit == contact.unit { candidates.push(visit) }
    visit = visit.next(legs)
  }

  candidates.min_by(candidate => (candidate.arrives - contact.began()).ms().abs())?.stop
}

// Returns the stops that a bus drove past without a contact, between two that it made. If it took
// under half or over twice the usual time, it probably came another way, and none is counted. Nor
// is any if it was unheard for a whole lap, since it was probably parked.
pub fn missed_stops(legs: [Leg], from: Position, to: Position) -> List<Size> {
  require to.stop < legs.size

  var visit = from.rest_of_visit(legs), missed = List<Size>()
  while visit.stop != to.stop {
    visit = visit.next(legs)
    if visit.stop != to.stop { missed.push(visit.stop) }
  }

  usual = visit.arrives - from.contact.at
  unheard = to.contact.began() - from.contact.at
  if usual / 2 <= unheard <= usual * 2 and unheard < lap_time(legs) { missed } else { [] }
}

fn lap_time(legs: [Leg]) -> Duration {
  var total = 0s
  for leg in legs { total += leg.travel + leg.stopping }

  total
}
