// When and where a bus was heard, and which of two contacts came later.
import ./network { Network }

// A bus in range of a unit.
pub data Contact {
  unit: Text,
  at: Moment,         // by the unit's clock
  stopped: Duration,  // how long the bus had been in range by then
  has_left: Bool,
}

pub fn Contact.began(self) -> Moment { @at - @stopped }

pub fn Contact.is_here_at_terminal(self, network: Network) -> Bool {
  not @has_left and network.units.get(@unit)?.is_terminal == true
}

// A contact as it reached the server, with the lag of the report that brought it.
pub data Heard { contact: Contact, lag: Duration }

// When the contact was by the server's clock, taking its report to have arrived at once.
pub fn Heard.server_time(self) -> Moment { @contact.at + @lag }

// The contact as plans see it. The report's stamp was in whole milliseconds, so anything finer in
// the lag is only rounding.
pub fn Heard.by_server_clock(self) -> Contact {
  Contact { ..@contact, at: @contact.at + Duration.from_ms(@lag.ms()) }
}

// Receipts may be repeated, or arrive out of order. One unit's are compared by its own clock, and
// two units' by the server's. In a tie, leaving comes after being in range.
pub fn Heard.is_after(self, last: Heard) -> Bool {
  gap = if @contact.unit == last.contact.unit {
    @contact.at - last.contact.at
  } else {
    @server_time() - last.server_time()
  }

  gap > 0s or (gap == 0s and @contact.has_left and not last.contact.has_left)
}
