// Receives datagrams and sends their replies.
import net
import tasks
import ./protocol
import ./service { Service }

data Datagram { sender: net.Peer, bytes: List<u8> }

fn next_datagram(socket: net.Socket) -> tasks.Next<Datagram> {
  var bytes = List<u8>()
  match Udp.receive(socket, edit bytes, protocol.max_datagram_size) {
    :ok(_, sender) => :ok(Datagram { sender, bytes })
    :refused | :timed_out => :not_yet
    :closed | :canceled | :malformed => :done
  }
}

// A client whose reply is lost sends its request again.
fn answer(socket: net.Socket, service: Service, datagram: Datagram) {
  // Nothing is sent but the reply to this datagram, to where it came from.
  claim before Udp.reply(_, peer, bytes) {
    identical(peer, datagram.sender)
      and any Service.respond(_, received) returned some(reply) {
        received == datagram.bytes and bytes == reply.bytes
      }
  }

  response = service.respond(datagram.bytes) catch e { return Log.line("can't use a key: {e}") }

  if response is some(reply) {
    _ = as_cleanup(() => Udp.reply(socket, datagram.sender, reply))
  }
}

// Gives each datagram a task of its own, so that many can share one sync of the disk. Returns true
// if it was canceled, and false if the socket failed.
pub fn serve(socket: net.Socket, service: Service) -> Bool {
  tasks.workers<Datagram>(
    limits: tasks.request_limits,
    () => next_datagram(socket),
    datagram => answer(socket, service, datagram),
  )
  tasks.is_canceled()
}
