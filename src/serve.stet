// Answers each datagram that arrives.
import net
import tasks
import ./plan { Plan }
import ./protocol { TokenHash }
import ./report

data Datagram { sender: net.Peer, bytes: List<u8> }

// Returns when it's canceled, or if the socket fails.
pub fn answer_requests(socket: net.Socket, token_hash: TokenHash, garden_plan: Plan) {
  tasks.workers<Datagram>(
    limits: tasks.request_limits,
    () => next_datagram(socket),
    datagram => answer(socket, token_hash, garden_plan, datagram),
  )
}

fn next_datagram(socket: net.Socket) -> tasks.Next<Datagram> {
  var bytes = List<u8>()
  match Udp.receive(socket, edit bytes, protocol.max_request_size) {
    :ok(_, sender) => :ok(Datagram { sender, bytes })
    :refused | :timed_out => :not_yet
    :closed | :canceled | :malformed => :done
  }
}

fn answer(socket: net.Socket, token_hash: TokenHash, garden_plan: Plan, datagram: Datagram) {
  request = protocol.parse_request(datagram.bytes, token_hash) else return
  reply = match request.command {
    some(:plan) => protocol.ok(request.tag, report.plan_lines(garden_plan))
    none => protocol.error(request.tag, "that isn't a command")
  }

  _ = Udp.reply(socket, datagram.sender, reply)  // If it's lost, the client asks again.
}
