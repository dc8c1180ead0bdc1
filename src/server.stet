// Receives datagrams, and gives each one a task that answers it.
import net
import settings
import tasks
import ./envelope
import ./requests { Context }

const max_datagram_size = 8_192

// Past this, datagrams wait in the socket's buffer or are lost, and their senders try again.
const max_requests_at_once = 256

const request_timeout = 30s

data Datagram { sender: net.Peer, bytes: List<u8> }

// Runs until it's canceled or the socket fails, and then finishes the requests that have begun.
pub fn serve(socket: net.Socket, secret: settings.Secret, context: Context) {
  tasks.workers<Datagram>(
    max_tasks: max_requests_at_once,
    limits: tasks.request_limits,
    () => next_datagram(socket),
    datagram => tasks.uncanceled(
      request_timeout,
      () => handle_datagram(socket, secret, context, datagram),
    ),
  )
}

fn next_datagram(socket: net.Socket) -> tasks.Next<Datagram> {
  var bytes = List<u8>()
  match Udp.receive(socket, edit bytes, max_datagram_size) {
    :ok(_, sender) => :ok(Datagram { sender, bytes })
    :refused | :timed_out => :not_yet
    :closed | :canceled | :malformed => :done
  }
}

fn handle_datagram(
  socket: net.Socket,
  secret: settings.Secret,
  context: Context,
  datagram: Datagram,
) {
  // A stranger gets no reply, since its address may be forged.
  request = envelope.open_request(secret, datagram.bytes) else return

  sender = datagram.sender.endpoint() else panic("a UDP sender has an address")
  reply = requests.answer(context, "{sender.address}", request) else return

  // If the reply is lost, the caller asks again.
  _ = Udp.reply(socket, datagram.sender, request.seal_reply(reply))
}
