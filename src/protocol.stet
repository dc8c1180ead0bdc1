// Reads the text of a request. README.md describes each one.
import ./bus { Receipt, SwitchRequest }
import ./contact { Contact }
import ./envelope { parse_32_bytes, parse_time }
import ./pieces { Holding }
import ./release { ChunkOffset, Version }
import ./unit { Space }

// The reply has a word for each receipt, and has to fit in one datagram.
const max_receipts = 32

pub type OperatorRequest =
  | publish(version: Version, file: Text)
  | preview(file: Text)
  | forget(bus: Text)
  | fleet_status
  | bus_status(bus: Text)

// An order changes what's saved, so each of its datagrams may be carried out only once.
pub fn OperatorRequest.is_order(self) -> Bool { self is :publish(_, _) | :forget(_) }

pub type UnitRequest =
  | report(Report)
  | fetch(version: Version, offset: ChunkOffset)
  | same(from: Size, to: Version)
  | switch(SwitchRequest)

pub data Report { space: Space, holding: Holding, receipts: List<Receipt> }

pub fn parse_operator_request(body: Str) -> OperatorRequest? {
  match body.words().list() {
    ["publish", version, file] => :publish(try parse_version(version), file)
    ["preview", file] => :preview(file)
    ["forget", bus] => :forget(bus)
    ["status"] => :fleet_status
    ["status", bus] => :bus_status(bus)
    else => none
  }
}

pub fn parse_unit_request(unit: Str, body: Str) -> UnitRequest? {
  // A unit can only say that it heard a bus itself.
  claim if result is some(:report(report)) {
    every receipt in report.receipts { receipt.contact.unit == unit }
  }

  lines = body.lines()
  match (try lines.first()).words().list() {
    ["report", free, used, version, hex] if lines.size - 1 <= max_receipts => {
      var receipts = List<Receipt>()
      for line in lines[1..] { receipts.push(try parse_receipt(unit, line)) }

      :report(Report {
        space: Space { free: try parse_size(free), used: try parse_size(used) },
        holding: try parse_holding(version, hex),
        receipts,
      })
    }
    ["switch", bus, version, digest] if lines.size == 1 => :switch(SwitchRequest {
      bus,
      version: try parse_version(version),
      digest: try parse_32_bytes(digest),
    })
    ["fetch", version, offset] if lines.size == 1 =>
      :fetch(try parse_version(version), try ChunkOffset.of(try parse_size(offset)))
    ["same", from, to] if lines.size == 1 => :same(try parse_size(from), try parse_version(to))
    else => none
  }
}

fn parse_receipt(unit: Str, line: Str) -> Receipt? {
  [kind, bus, at, seconds, running, version, hex] = line.words().list()[..] else return none
  has_left = match kind {
    "left" => true
    "here" => false
    else => return none
  }

  stopped = Duration.from_seconds(try parse_size(seconds))
  Receipt {
    bus,
    contact: Contact { unit, at: try parse_time(at), stopped, has_left },
    running: try parse_size(running),
    holding: try parse_holding(version, hex),
  }
}

fn parse_holding(version: Str, hex: Str) -> Holding? {
  Holding { version: try parse_size(version), pieces: try pieces.from_hex(hex) }
}

fn parse_size(word: Str) -> Size? { Size.of(try word.parse_digits(10)) }

fn parse_version(word: Str) -> Version? { Version.of(try parse_size(word)) }
