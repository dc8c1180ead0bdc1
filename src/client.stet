// Sends one request to a server, for an operator or for trying the protocol by hand.
import net
import settings
import tasks
import ./envelope { Key }

const max_attempts = 5
const reply_timeout = 2s
const max_reply_size = 1_400

// Returns the reply's body, or none if no reply came.
pub fn ask(server: settings.Peer, key: Key, caller: Str, body: Str) -> List<u8>? {
  :ok(socket) = Udp.connect(server.host, server.port) else return none
  for _ in 0..max_attempts {
    request = envelope.seal_request(key, caller, Clock.now(), body)
    _ = Udp.write(socket, request)  // A failed send is retried, as a lost one is.
    reply = tasks.limit_waits(reply_timeout, () => wait_for_reply(socket, key, request))
    if reply is not none { return reply }
  }

  none
}

fn wait_for_reply(socket: net.Socket, key: Key, request: Str) -> List<u8>? {
  loop {
    var datagram = List<u8>()
    match Udp.receive(socket, edit datagram, max_reply_size) {
      :ok(_, _) => if envelope.open_reply(key, request, datagram) is some(body) { return copy body }
      :refused => {}  // The server may be restarting.
      :closed | :timed_out | :canceled | :malformed => return none
    }
  }
}
