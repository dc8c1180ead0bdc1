// The command line. README.md describes the program and its protocol.
import cli
import codec
import io
import net
import serving
import settings
import system
import tasks
import server/saved_state
import ./bus { Bus }
import ./client
import ./copies
import ./envelope { Key }
import ./network { Network, NetworkFile, Problem }
import ./protocol { OperatorRequest, UnitRequest }
import ./reports
import ./requests { Context }
import ./server
import ./state { database, State }
import ./unit { Caller }

// **Nobody can publish a file, forget a bus or speak for a unit without the key for it.** What's
// carried out is the request that was signed.
claim before requests.publish(_, version, file) inside server.handle_datagram {
  operator_signed(:publish(version, file))
}

claim before requests.forget(_, bus) inside server.handle_datagram { operator_signed(:forget(bus)) }

claim before requests.answer_report(_, caller, report) inside server.handle_datagram {
  unit_signed(caller, :report(report))
}

claim before requests.answer_switch(_, caller, request) inside server.handle_datagram {
  unit_signed(caller, :switch(request))
}

spec fn operator_signed(request: OperatorRequest) -> Bool {
  any envelope.open_request returned some(signed) {
    signed.caller == "operator"
      and any protocol.parse_operator_request(body) returned some(parsed) {
        body == signed.body and parsed == request
      }
  }
}

spec fn unit_signed(caller: Caller, request: UnitRequest) -> Bool {
  any envelope.open_request returned some(signed) {
    signed.caller == caller.unit
      and signed.stamp == caller.stamp
      and any protocol.parse_unit_request(unit, body) returned some(parsed) {
        unit == signed.caller and body == signed.body and identical(parsed, request)
      }
  }
}

// **A copy of the operator's datagram changes nothing.** A publication or a `forget` is carried out
// only for a tag that hadn't been seen, and then always has been.
claim before requests.publish(_, _, _) inside server.handle_datagram { was_first() }
claim before requests.forget(_, _) inside server.handle_datagram { was_first() }

spec fn was_first() -> Bool {
  any envelope.open_request returned some(signed) {
    any copies.Seen.add_order(tag) returned true { tag == signed.tag }
  }
}

// There's no other way to change the file, a bus or a unit.
claim never uses State.publish except [requests.publish]
claim never uses reports.take_report except [requests.answer_report]
claim never uses State.allow_switch except [requests.answer_switch]
claim never uses State.forget except [requests.forget]
claim never uses Bus.accept except [reports.take_report]
claim never uses Bus.allow_switch except [State.allow_switch]
claim never uses Bus.forget except [State.forget]
claim never uses State.put_unit except [reports.take_report]

const min_secret_size = 16

// Gets signal timing files onto buses, by way of roadside units.
type Command =
  | serve(ServeOptions)  // run the server, with the secret in JUNCTIONS_SECRET
  | key(caller: Text)  // print a caller's key, which comes from JUNCTIONS_SECRET
  | ask(caller: Text, request: Text, AskOptions)  // send a request, signed with JUNCTIONS_KEY

data ServeOptions {
  listen: net.Address,  // where units call
  network: cli.File,    // the JSON file of units, routes and buses
  inbox: cli.File,      // the folder that files are published from
  data: cli.File,       // the folder that the server saves its state in
}

data AskOptions {
  server: settings.Peer,  // where the server listens
}

Command is cli.Cli

fn read_secret() -> settings.Secret {
  secret =
    settings.secret("JUNCTIONS_SECRET") else fail settings.invalid("JUNCTIONS_SECRET", "isn't set")
  if secret.expose().size < min_secret_size {
    fail settings.invalid("JUNCTIONS_SECRET", "must have at least {min_secret_size} bytes")
  }

  secret
}

fn read_key() -> Key {
  hex = settings.secret("JUNCTIONS_KEY") else fail settings.invalid("JUNCTIONS_KEY", "isn't set")
  envelope.parse_32_bytes(hex.expose())
    else fail settings.invalid("JUNCTIONS_KEY", "must be 64 hex digits")
}

fn serve(options: ServeOptions) -> u8 {
  system.private_file_modes()
  secret = read_secret()
  network = Network(
    settings.json_file<NetworkFile>(options.network.path())
  ) catch Problem(problem) {
    return io.report(2, "junctions: {options.network}: {problem}")
  }

  context = Context { network, inbox: options.inbox.path() }
  with saved_state.Store = database.open_in(options.data.path()) {
    database.upkeep().run(() => listen(options.listen, secret, context))
  }
}

fn listen(address: net.Address, secret: settings.Secret, context: Context) -> u8 {
  _serving = serving.begin()
  socket = net.listen_udp(address.host, address.port)
  Console.line("listening on {address}")
  was_told_to_stop = tasks.cancel_when(
    () => {
      server.serve(socket, secret, context)
      tasks.is_canceled()
    },
    () => { _ = Signal.wait_for_term() },
  )
  if was_told_to_stop { 0 } else { io.report(1, "junctions: the socket failed") }
}

fn ask(caller: Str, request: Str, options: AskOptions) -> u8 {
  reply = client.ask(options.server, read_key(), caller, request) else return io.report(
    1,
    "junctions: no reply. Check the server's address, the caller and the key",
  )
  Console.print(reply.utf8_lossy())
  if reply.starts_with("error ") { 1 } else { 0 }
}

fn main() -> u8 {
  match cli.read<Command>("junctions") {
    :serve(options) => serve(options)
    :key(caller) => {
      Console.print(codec.hex(envelope.key_for(read_secret(), caller)))
      0
    }
    :ask(caller, request, options) => ask(caller, request, options)
  }
}
