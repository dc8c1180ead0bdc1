// Predicts where a bus will finish collecting the file, and where it can then switch. It assumes
// that each unit is restocked for this bus before it arrives, so buses that are close together and
// need different pieces may take longer.
import ./journey { Leg, Visit }

// What a stop's unit can do. One that has gone silent can do nothing.
pub data Service { slots: Size = 0, can_switch: Bool = false }

// Returns the first visit by which the last of the pieces has probably arrived, or none if the
// route delivers nothing.
pub fn finishing_visit(
  legs: [Leg],
  services: [Service],
  first: Visit,
  outstanding: Size,
) -> Visit? {
  require outstanding > 0

  var visit = first, remaining = F64(outstanding), unfinished_chance = 1.0, fruitless_visits = 0

  // The first visit may be only the end of a stop, so a whole lap takes one more.
  while fruitless_visits <= legs.size {
    offered = F64(min(legs[visit.stop].appetite(visit.stays), services[visit.stop].slots))
    expected = offered * visit.contact_chance
    if offered < remaining {
      remaining -= expected
    } else {
      // Pieces to spare can't make up for a miss.
      unfinished_chance *= 1.0 - visit.contact_chance
      if unfinished_chance <= 0.5 { return visit }
    }

    fruitless_visits = if expected == 0.0 { fruitless_visits + 1 } else { 0 }
    visit = visit.next(legs)
  }

  none
}

// Returns the first visit to a working terminal, which may be `first` itself.
pub fn switching_visit(legs: [Leg], services: [Service], first: Visit) -> Visit? {
  var visit = first
  for _ in 0..legs.size {
    if services[visit.stop].can_switch { return visit }
    visit = visit.next(legs)
  }

  none
}
