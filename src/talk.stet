// Answers requests. A reply is only sent once the change that it reports is on disk.
import error
import net
import tasks
import server/rules
import ./blocks { Layout }
import ./controller { Caller, Controller, Progress, Session }
import ./library { Library }
import ./plan { Digest }
import ./state { database }
import ./wire { ControllerId, Refusal, Reply, Request }

data Datagram { sender: net.Peer, bytes: List<u8> }

// Gives each datagram a task of its own, until it's canceled or the socket fails.
pub fn serve(socket: net.Socket, library: Library) {
  tasks.workers<Datagram>(
    limits: tasks.request_limits,
    () => next_datagram(socket),
    datagram => handle_datagram(socket, library, datagram),
  )
}

fn next_datagram(socket: net.Socket) -> tasks.Next<Datagram> {
  var bytes = List<u8>()
  match Udp.receive(socket, edit bytes, wire.max_request_size) {
    :ok(_, sender) => :ok(Datagram { sender, bytes })
    :refused | :timed_out => :not_yet
    :closed | :canceled | :malformed => :done
  }
}

fn handle_datagram(socket: net.Socket, library: Library, datagram: Datagram) {
  // Anything but a request goes unanswered, or two servers could answer each other forever.
  request = wire.decode(datagram.bytes) catch _ { return }
  endpoint = datagram.sender.endpoint() else return
  reply = answer(library, request, "{endpoint}") catch e {
    match e {
      Refusal(refusal) => :refused(refusal)
      error.Error(failure) => {
        Log.line("controller {request.controller}: {failure}")
        :refused(:try_later)
      }
    }
  }

  // If the reply is lost, the controller asks again.
  _ = Udp.reply(socket, datagram.sender, wire.encode(request.id, reply))
}

fn answer(library: Library, request: Request, address: Str) -> Reply {
  id = request.controller
  match request.command {
    :hello => hello(id, request.id, address)
    :begin(token, layout, installed) => {
      begin(library, id, Caller { token, address }, layout else fail Refusal.bad_layout, installed)
    }
  }
}

fn hello(id: ControllerId, greeting: u64, address: Str) -> Reply {
  token = Random.bytes(8).be64(0) else panic("there are eight bytes")
  database.change(rules.no_caller(), (state, tx) => {
    offered = Session { caller: Caller { token, address }, greeting, opened_at: tx.now }
    Reply.welcome(state.greet(id, offered))
  })
}

fn begin(
  library: Library,
  id: ControllerId,
  caller: Caller,
  layout: Layout,
  installed: Digest,
) -> Reply {
  // Planning is costly, so it isn't done for a stranger.
  database.state().controller(id).check_caller(caller)
  patch = library.patch(library.route_from(installed, layout)) else fail Refusal.no_room
  report(change(id, known => known.begin(caller, patch)))
}

fn report(progress: Progress) -> Reply {
  :progress(progress.next_step, progress.patch.step_count, progress.patch.image_size)
}

fn change<T: Copy + Owned>(
  id: ControllerId,
  make_change: pure fn(edit Controller) -> T fails Refusal,
) -> T {
  database.change(rules.no_caller(), (state, _) => state.change_controller(id, make_change))
}
