// Answers requests. A reply is only sent once the change that it reports is on disk.
import net
import tasks
import server/rules
import ./controller { Session }
import ./state { database }
import ./wire { Reply, Request }

data Datagram { sender: net.Peer, bytes: List<u8> }

// Gives each datagram a task of its own, until it's canceled or the socket fails.
pub fn serve(socket: net.Socket) {
  tasks.workers<Datagram>(
    limits: tasks.request_limits,
    () => next_datagram(socket),
    datagram => handle_datagram(socket, datagram),
  )
}

fn next_datagram(socket: net.Socket) -> tasks.Next<Datagram> {
  var bytes = List<u8>()
  match Udp.receive(socket, edit bytes, wire.max_request_size) {
    :ok(_, sender) => :ok(Datagram { sender, bytes })
    :refused | :timed_out => :not_yet
    :closed | :canceled | :malformed => :done
  }
}

fn handle_datagram(socket: net.Socket, datagram: Datagram) {
  // Anything but a request goes unanswered, or two servers could answer each other forever.
  request = wire.decode(datagram.bytes) catch _ { return }
  endpoint = datagram.sender.endpoint() else return
  reply = answer(request, "{endpoint}") catch e {
    Log.line("controller {request.controller}: {e}")
    :refused(:try_later)
  }

  // If the reply is lost, the controller asks again.
  _ = Udp.reply(socket, datagram.sender, wire.encode(request.id, reply))
}

fn answer(request: Request, address: Str) -> Reply {
  match request.command {
    :hello => hello(request, address)
  }
}

fn hello(request: Request, address: Str) -> Reply {
  token = Random.bytes(8).be64(0) else panic("there are eight bytes")
  database.change(rules.no_caller(), (state, tx) => {
    offered = Session { token, address, greeting: request.id, opened_at: tx.now }
    Reply.welcome(state.greet(request.controller, offered))
  })
}
