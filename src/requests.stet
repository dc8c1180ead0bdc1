// Carries out each request. One that changes anything is answered only once that's on disk.
import codec
import error
import io
import json
import sha256
import server/rules
import server/saved_state { Database }
import ./bus { SwitchRequest }
import ./copies { Seen }
import ./envelope { Envelope }
import ./network { Network, operator }
import ./pieces
import ./protocol { Report }
import ./quota
import ./refusal { Refusal }
import ./release { ChunkOffset, max_file_size, Release, Version }
import ./reports { Outcome }
import ./state { State, database }
import ./status
import ./unit { Caller, max_clock_error }

pub data Context { network: Network, inbox: Path }

// An order's datagram has come before.
type RepeatedOrder {}

// Returns none if there's to be no reply.
pub fn answer(context: Context, address: Str, envelope: Envelope) -> List<u8>? {
  // **An order's tag is noted however it's answered,** since even a refused one's copy might be
  // carried out later.
  claim if envelope.caller == "operator"
      and protocol.parse_operator_request(envelope.body) is some(:publish(_, _) | :forget(_)) {
    Seen.add_order(envelope.tag) called
  }

  carry_out(context, address, envelope) catch e {
    match e {
      RepeatedOrder(_) => return none
      Refusal(refusal) => refuse(refusal)
      error.Error(failure) => {
        Log.line("a request failed: {failure}")
        refuse(:unavailable)
      }
    }
  }
}

fn refuse(refusal: Refusal) -> List<u8> { "error {refusal.name}".bytes }

fn carry_out(context: Context, address: Str, envelope: Envelope) -> List<u8> {
  // Anyone can copy a datagram, so every request is put to a quota, or else is refused.
  claim if succeeds { quota.spend(request: envelope) returned _ }

  // An old datagram is refused, and so is a unit that has been taken out of the network.
  claim if succeeds {
    (envelope.caller == "operator" or context.network.units.has(envelope.caller))
      and any Clock.now returned time { time - 30s <= envelope.stamp <= time + 30s }
  }

  if envelope.caller == operator { return answer_operator(context, envelope).into_bytes() }

  now = Clock.now()
  check_stamp(envelope, now)
  if not context.network.units.has(envelope.caller) { fail Refusal.forbidden }
  answer_unit(
    context.network,
    Caller { unit: envelope.caller, address, stamp: envelope.stamp, received: now },
    envelope,
  )
}

fn check_stamp(envelope: Envelope, now: Moment) {
  if not (now - max_clock_error <= envelope.stamp <= now + max_clock_error) {
    fail Refusal.bad_clock
  }
}

// ## The operator

fn answer_operator(context: Context, envelope: Envelope) -> Text {
  request = protocol.parse_operator_request(envelope.body)
  if request?.is_order() == true and not Seen.add_order(envelope.tag) { fail RepeatedOrder {} }

  check_stamp(envelope, Clock.now())
  match request else fail Refusal.malformed {
    :publish(version, file) => {
      quota.spend(quota.orders, envelope)
      publish(context.inbox, version, file)
    }
    :preview(file) => {
      quota.spend(quota.previews, envelope)
      preview(context, file)
    }
    :forget(bus) => {
      quota.spend(quota.orders, envelope)
      forget(context.network, bus)
    }
    :fleet_status => {
      quota.spend(quota.reads, envelope)
      json.encode(status.of_fleet(database.state(), context.network))
    }
    :bus_status(bus) => {
      quota.spend(quota.reads, envelope)
      json.encode(status.of_bus(database.state(), context.network, bus, Clock.now()))
    }
  }
}

fn publish(inbox: Path, version: Version, file: Str) -> Text {
  // The digest that buses are held to is that of the bytes that are saved.
  claim before State.publish(_, saved, bytes) {
    saved.version == version and saved.digest == sha256.sha256(bytes)
  }

  claim if succeeds { State.publish returned _ and Database.change returned _ }

  contents = read_file(inbox, file)
  published = Release(version, contents)
  database.change(rules.no_caller(), (state, _) => state.publish(published, contents))
  "published {version} {published.size} {codec.hex(published.digest)}"
}

fn preview(context: Context, file: Str) -> Text {
  // **A preview changes nothing that's saved.**
  claim never uses saved_state.Store except [Database.state]

  contents = read_file(context.inbox, file)
  cost = status.preview(database.state(), context.network, contents)
  "preview {cost.count} {cost.changed} {cost.outstanding}"
}

fn read_file(inbox: Path, file: Str) -> List<u8> {
  path = inbox.inside(file) else fail Refusal.no_such_file
  io.read(path, max_file_size) catch e {
    match e.reason {
      :missing | :is_folder | :not_folder | :not_file | :invalid => fail Refusal.no_such_file
      :too_large => fail Refusal.bad_file_size
      else => fail e.error()
    }
  }
}

fn forget(network: Network, bus: Str) -> Text {
  // It's acknowledged only once this bus has been forgotten, and that's saved.
  claim before State.forget(_, _, name, _) { name == bus }
  claim if succeeds {
    State.forget returned _ and Database.change returned _ and result == "forgotten {bus}"
  }

  database.change(rules.no_caller(), (state, tx) => state.forget(network, bus, tx.now))
  "forgotten {bus}"
}

// ## Units

fn answer_unit(network: Network, caller: Caller, envelope: Envelope) -> List<u8> {
  match protocol.parse_unit_request(caller.unit, envelope.body) else fail Refusal.malformed {
    :report(report) => {
      // This is checked early too, so that an old report costs nothing, even after a restart.
      reports.check_not_stale(database.state(), caller)
      quota.spend(quota.unit_writes, envelope)
      answer_report(network, caller, report).into_bytes()
    }
    :switch(request) => {
      quota.spend(quota.unit_writes, envelope)
      answer_switch(network, caller, request).into_bytes()
    }
    :fetch(version, offset) => {
      quota.spend(quota.reads, envelope)
      answer_fetch(caller, version, offset)
    }
    :same(from, to) => {
      quota.spend(quota.reads, envelope)
      answer_same(caller, from, to).into_bytes()
    }
  }
}

fn answer_report(network: Network, caller: Caller, report: Report) -> Text {
  // This report is acknowledged only once it has been taken and saved.
  claim before reports.take_report(_, _, by, taken) { by == caller and identical(taken, report) }
  claim if succeeds {
    reports.take_report returned _ and Database.change returned _
  }

  Outcome { stock, file_size, verdicts } = database.change(rules.no_caller(), (state, _) => {
    reports.take_report(edit state, network, caller, report)
  })

  var reply = "stock {stock.version} {file_size} {pieces.to_hex(stock.pieces)}\nreceipts"
  for verdict in verdicts { reply.add(" {verdict.name}") }

  reply
}

fn answer_fetch(caller: Caller, version: Version, offset: ChunkOffset) -> List<u8> {
  claim if succeeds {
    any State.chunk(_, read_version, read_offset) returned bytes {
      read_version == version
        and read_offset == offset
        and result == "chunk {version} {offset}\n".bytes + bytes
    }
  }

  state = database.state()
  check_address(state, caller)
  concat(["chunk {version} {offset}\n", state.chunk(version, offset)])
}

fn answer_same(caller: Caller, from: Size, to: Version) -> Text {
  state = database.state()
  check_address(state, caller)
  current = state.current_rollout()
  if to != current.release.version { fail Refusal.wrong_version }
  "same {from} {to} {pieces.to_hex(current.shared_by(from))}"
}

// A reply can be ten times the size of its request, so copies of one with a forged address could
// flood a stranger. Only the first copy of a report is taken, and that's normally the unit's own.
fn check_address(state: State, caller: Caller) {
  if state.unit(caller.unit)?.address != caller.address { fail Refusal.report_first }
}

fn answer_switch(network: Network, caller: Caller, request: SwitchRequest) -> Text {
  // The answer is yes only once this caller's request for this bus has been allowed and saved.
  claim before State.allow_switch(_, _, by, asked, _) { by == caller and asked == request }
  claim if succeeds {
    State.allow_switch returned _
      and Database.change returned _
      and result == "switch {request.bus} {request.version}"
  }

  database.change(rules.no_caller(), (state, tx) => {
    state.allow_switch(network, caller, request, tx.now)
  })

  "switch {request.bus} {request.version}"
}
