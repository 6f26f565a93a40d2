// Answers requests. A reply is only sent once the change that it reports is on disk.
import codec
import error
import net
import tasks
import server/rules
import ./blocks { Layout }
import ./controller { Caller, Controller, Progress, Session }
import ./library { Library, Patch, PlannedPatch }
import ./plan { Digest }
import ./state { database }
import ./wire { ControllerId, Refusal, Reply, Request }

data Datagram { sender: net.Peer, bytes: List<u8> }

// Gives each datagram a task of its own, until it's canceled or the socket fails.
pub fn serve(socket: net.Socket, library: Library) {
  tasks.workers<Datagram>(
    limits: tasks.request_limits,
    () => next_datagram(socket),
    datagram => handle_datagram(socket, library, datagram),
  )
}

fn next_datagram(socket: net.Socket) -> tasks.Next<Datagram> {
  var bytes = List<u8>()
  match Udp.receive(socket, edit bytes, wire.max_request_size) {
    :ok(_, sender) => :ok(Datagram { sender, bytes })
    :refused | :timed_out => :not_yet
    :closed | :canceled | :malformed => :done
  }
}

fn handle_datagram(socket: net.Socket, library: Library, datagram: Datagram) {
  // Anything but a request goes unanswered, or two servers could answer each other forever.
  request = wire.decode(datagram.bytes) catch _ { return }
  endpoint = datagram.sender.endpoint() else return
  reply = answer(library, request, "{endpoint}") catch e {
    match e {
      Refusal(refusal) => :refused(refusal)
      error.Error(failure) => {
        Log.line("controller {request.controller}: {failure}")
        :refused(:try_later)
      }
    }
  }

  // If the reply is lost, the controller asks again.
  _ = Udp.reply(socket, datagram.sender, wire.encode(request.id, reply))
}

fn answer(library: Library, request: Request, address: Str) -> Reply {
  id = request.controller
  match request.command {
    :hello => hello(id, request.id, address)
    :begin(token, layout, installed) => {
      begin(library, id, Caller { token, address }, layout else fail Refusal.bad_layout, installed)
    }
    :fetch(token, step, offset) => fetch(library, id, Caller { token, address }, step, offset)
    :confirm(token, step, checksum) =>
      confirm(library, id, Caller { token, address }, step, checksum)
    :verify(token, digest) => verify(id, Caller { token, address }, digest)
  }
}

fn hello(id: ControllerId, greeting: u64, address: Str) -> Reply {
  token = Random.bytes(8).be64(0) else panic("there are eight bytes")
  database.change(rules.no_caller(), (state, tx) => {
    offered = Session { caller: Caller { token, address }, greeting, opened_at: tx.now }
    Reply.welcome(state.greet(id, offered))
  })
}

fn begin(
  library: Library,
  id: ControllerId,
  caller: Caller,
  layout: Layout,
  installed: Digest,
) -> Reply {
  // Planning is costly, so it isn't done for a stranger.
  saved = database.state().controller(id)
  saved.check_caller(caller)
  trusted = if saved.is_damaged { none } else { installed }
  patch = library.choose_patch(saved.progress?.patch, trusted, layout) else fail Refusal.no_room
  report(change(id, known => known.begin(caller, patch)))
}

// Only the first unconfirmed step is ever sent. An earlier one may read a block that has been
// overwritten since, and a later one may overwrite a block that's still needed.
fn fetch(library: Library, id: ControllerId, caller: Caller, number: u32, offset: u32) -> Reply {
  Progress { patch, next_step, .. } = database.state().controller(id).progress_for(caller)
  size = patch.route.layout.block_size
  if number != next_step or offset >= size { fail Refusal.out_of_turn }
  planned = plan_for(library, patch)
  step = planned.plan.steps.get(number) else fail Refusal.out_of_turn
  match step.source {
    :local(source) => :move(u32(step.target), u32(source))
    :fresh => {
      end = min(Int(offset) + wire.max_piece_size, size)
      :write(
        u32(step.target),
        blocks.part_of_block(planned.plan.new_image, size, step.content, offset, end),
      )
    }
  }
}

fn confirm(library: Library, id: ControllerId, caller: Caller, step: u32, checksum: u32) -> Reply {
  // A session has only one patch, so this is still the right plan when the change runs.
  patch = database.state().controller(id).progress_for(caller).patch
  expected = plan_for(library, patch).plan.checksums.get(step) else fail Refusal.out_of_turn
  progress = change(id, known => known.confirm(caller, step, checksum, expected)) else {
    Log.line("controller {id}: step {step} has the wrong checksum")
    fail Refusal.mismatch
  }

  report(progress)
}

fn verify(id: ControllerId, caller: Caller, digest: Digest) -> Reply {
  if not change(id, known => known.verify(caller, digest)) {
    Log.line("controller {id}: the image has the wrong digest, so it will be sent whole")
    fail Refusal.mismatch
  }

  Log.line("controller {id}: verified {codec.hex(digest)}")
  :installed
}

// If the server has restarted without this plan, the next session's BEGIN chooses another.
fn plan_for(library: Library, patch: Patch) -> Frozen<PlannedPatch> {
  library.plan_of(patch) else fail Refusal.no_session
}

fn report(progress: Progress) -> Reply {
  :progress(progress.next_step, progress.patch.step_count, progress.patch.image_size)
}

fn change<T: Copy + Owned>(
  id: ControllerId,
  make_change: pure fn(edit Controller) -> T fails Refusal,
) -> T {
  database.change(rules.no_caller(), (state, _) => state.change_controller(id, make_change))
}
