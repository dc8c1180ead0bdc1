// The command line. README.md describes the program and its protocol.
import cli
import io
import net
import serving
import system
import tasks
import server/saved_state
import ./requests { Context }
import ./server
import ./state { database }

// Gets signal timing files onto buses, by way of roadside units.
type Command =
  | serve(ServeOptions)  // run the server

data ServeOptions {
  listen: net.Address,  // where units call
  inbox: cli.File,      // the folder that files are published from
  data: cli.File,       // the folder that the server saves its state in
}

Command is cli.Cli

fn serve(options: ServeOptions) -> u8 {
  system.private_file_modes()
  context = Context { inbox: options.inbox.path() }
  with saved_state.Store = database.open_in(options.data.path()) {
    database.upkeep().run(() => listen(options.listen, context))
  }
}

fn listen(address: net.Address, context: Context) -> u8 {
  _serving = serving.begin()
  socket = net.listen_udp(address.host, address.port)
  Console.line("listening on {address}")
  was_told_to_stop = tasks.cancel_when(
    () => {
      server.serve(socket, context)
      tasks.is_canceled()
    },
    () => { _ = Signal.wait_for_term() },
  )
  if was_told_to_stop { 0 } else { io.report(1, "junctions: the socket failed") }
}

fn main() -> u8 {
  match cli.read<Command>("junctions") {
    :serve(options) => serve(options)
  }
}
