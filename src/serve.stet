// Answers each datagram that arrives, and sends alerts to the sitters who are watching.
import net
import tasks
import server/saved_state
import ./commands
import ./protocol { Request, TokenHash }
import ./report
import ./state { database }
import ./watchers { Watchers }

const resend_interval = 2s

data Datagram { sender: net.Peer, bytes: List<u8> }

// Returns true if it was canceled, and false if the socket failed.
pub fn answer_requests(socket: net.Socket, token_hash: TokenHash) -> Bool {
  claim never uses saved_state.Store except [commands.run]

  tasks.workers<Datagram>(
    limits: tasks.request_limits,
    () => next_datagram(socket),
    datagram => answer(socket, token_hash, datagram),
  )
  tasks.is_canceled()
}

fn next_datagram(socket: net.Socket) -> tasks.Next<Datagram> {
  var bytes = List<u8>()
  match Udp.receive(socket, edit bytes, protocol.max_request_size) {
    :ok(_, sender) => :ok(Datagram { sender, bytes })
    :refused | :timed_out => :not_yet
    :closed | :canceled | :malformed => :done
  }
}

fn answer(socket: net.Socket, token_hash: TokenHash, datagram: Datagram) {
  // A stranger's datagram does nothing, and gets no reply.
  claim before commands.run(_, sender) {
    protocol.carries_token(datagram.bytes, token_hash) and sender == datagram.sender
  }

  claim before Udp.reply(_, to, _) {
    protocol.carries_token(datagram.bytes, token_hash) and to == datagram.sender
  }

  request = protocol.parse_request(datagram.bytes, token_hash) else return
  reply = reply_to(request, datagram.sender)
  _ = Udp.reply(socket, datagram.sender, reply)  // If it's lost, the client asks again.
}

fn reply_to(request: Request, sender: net.Peer) -> Text {
  command = request.command else return protocol.error(request.tag, :not_a_command)
  lines = commands.run(command, sender) catch refusal {
    return protocol.error(request.tag, refusal)
  }

  protocol.ok(request.tag, lines)
}

// A datagram can be lost, so an alert is sent again and again until it's acknowledged. Returns when
// it's canceled.
pub fn push_alerts(socket: net.Socket) {
  while tasks.sleep(resend_interval) is :woke {
    // The store stops a reader while it recovers from a disk fault.
    tasks.isolated(() => push_once(socket)) catch stop { Log.line("alerts weren't sent: {stop}") }
  }
}

fn push_once(socket: net.Socket) {
  claim before Udp.reply(_, to, _) {
    any Watchers.behind(_, _) returned watches { watches.any(watch => watch.sitter == to) }
  }

  for watch in Watchers.behind(database.state().alerts.latest, Clock.monotonic()) {
    lines = report.alert_lines(database.state().alerts, watch.seen)
    _ = Udp.reply(socket, watch.sitter, protocol.pushed_alerts(lines))
  }
}
