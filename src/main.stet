// watch-party --listen HOST:PORT
//
// A UDP server that keeps friends at the same moment of a film. It only ever speaks in reply, and
// sends at most one datagram for each that it gets. README.md describes the messages.

import cli
import io
import net
import serving
import shared_state
import tasks
import ./secrets { Secrets }
import ./state { Shared }
import ./talk

const max_request_size = 8192

// Every datagram that's sent is the one reply of `handle_datagram`. Only `talk.answer`, which
// checks the cookie, can have a request carried out.
claim never uses Udp except [Udp.listen, Udp.receive, Udp.close, handle_datagram]
claim never uses talk.run except [talk.answer]
claim never uses shared_state.change except [talk.run, talk.forget_idle_parties]

data Options is cli.Cli {
  listen: net.Address,  // where players send their datagrams
}

data Datagram { sender: net.Peer, bytes: List<u8> }

fn next_datagram(socket: net.Socket) -> tasks.Next<Datagram> {
  var bytes = List<u8>()
  match Udp.receive(socket, edit bytes, max_request_size) {
    :ok(_, sender) => :ok(Datagram { sender, bytes })
    :refused | :timed_out => :not_yet
    :closed | :canceled | :malformed => :done
  }
}

fn handle_datagram(socket: net.Socket, secrets: Secrets, datagram: Datagram) {
  // At most one datagram is sent, to the sender, and it's the answer to theirs.
  claim never uses Udp except [Udp.reply]
  claim Udp.reply.calls.size <= 1
  claim before Udp.reply(_, to, bytes) {
    to == datagram.sender
      and datagram.sender.endpoint() is some(from)
      and last talk.answer(secrets, from, datagram.bytes) returned some(answer)
      and bytes == answer.bytes
  }

  // Every datagram from an address is looked at, and an answer is always sent.
  claim datagram.sender.endpoint() is none or talk.answer called
  claim talk.answer never returned some(_) or Udp.reply called

  // A sender on a Unix socket has no address to reply to.
  sender = datagram.sender.endpoint() else return
  reply = talk.answer(secrets, sender, datagram.bytes) else return

  // A reply that isn't sent is like one that's lost on the way, and the player will ask again.
  _ = Udp.reply(socket, datagram.sender, reply)
}

// Gives each datagram a task of its own, so that a panic loses only that one. Returns true if it
// was canceled, and false if the socket failed.
fn serve(socket: net.Socket, secrets: Secrets) -> Bool {
  tasks.cancel_when(
    () => tasks.workers<Datagram>(
      limits: tasks.request_limits,
      () => next_datagram(socket),
      datagram => handle_datagram(socket, secrets, datagram),
    ),
    talk.forget_idle_parties,
  )
  tasks.is_canceled()
}

// The exit code is 2 for a bad option, and 1 for any other failure.
fn main() -> u8 {
  Options { listen } = cli.read<Options>("watch-party") catch e { return cli.report(e) }
  _serving = serving.begin()
  socket = net.listen_udp(listen.host, listen.port) catch e {
    return io.report(1, "watch-party: {e}")
  }

  Console.line("listening on {listen}")
  secrets = Secrets.random()
  with Shared = state.new() {
    was_told_to_stop =
      tasks.cancel_when(() => serve(socket, secrets), () => { _ = Signal.wait_for_term() })
    if was_told_to_stop { 0 } else { io.report(1, "watch-party: the socket failed") }
  }
}
