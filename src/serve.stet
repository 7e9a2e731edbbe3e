// Answers each datagram that arrives.
import net
import tasks
import ./commands
import ./protocol { Request, TokenHash }

data Datagram { sender: net.Peer, bytes: List<u8> }

// Returns when it's canceled, or if the socket fails.
pub fn answer_requests(socket: net.Socket, token_hash: TokenHash) {
  tasks.workers<Datagram>(
    limits: tasks.request_limits,
    () => next_datagram(socket),
    datagram => answer(socket, token_hash, datagram),
  )
}

fn next_datagram(socket: net.Socket) -> tasks.Next<Datagram> {
  var bytes = List<u8>()
  match Udp.receive(socket, edit bytes, protocol.max_request_size) {
    :ok(_, sender) => :ok(Datagram { sender, bytes })
    :refused | :timed_out => :not_yet
    :closed | :canceled | :malformed => :done
  }
}

fn answer(socket: net.Socket, token_hash: TokenHash, datagram: Datagram) {
  request = protocol.parse_request(datagram.bytes, token_hash) else return
  _ = Udp.reply(socket, datagram.sender, reply_to(request))  // If it's lost, the client asks again.
}

fn reply_to(request: Request) -> Text {
  command = request.command else return protocol.error(request.tag, :not_a_command)
  lines = commands.run(command) catch refusal { return protocol.error(request.tag, refusal) }
  protocol.ok(request.tag, lines)
}
