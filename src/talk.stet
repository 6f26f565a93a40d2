// Answers requests. A reply is only sent once the change that it reports is on disk.
import codec
import error
import net
import tasks
import server/rules
import ./choosing { Device }
import ./controller { Caller, Controller, Progress, Session }
import ./library { Library }
import ./patch { PlannedPatch }
import ./plan { Digest }
import ./plan_cache { plan_for_patch }
import ./state { State, database }
import ./wire { ControllerId, Refusal, Reply, Request }

data Datagram { sender: net.Peer, bytes: List<u8> }

// What stays the same from the server's start to its end.
type Server {
  library: read Library,

  // These tell which sessions were opened before this start, even if the clock has been set back.
  tokens_at_start: Set<u64>,
}

// Gives each datagram a task of its own, until it's canceled or the socket fails.
pub fn serve(socket: net.Socket, library: Library) {
  server = Server { library, tokens_at_start: database.state().tokens() }
  tasks.workers<Datagram>(
    limits: tasks.request_limits,
    () => next_datagram(socket),
    datagram => server.handle_datagram(socket, datagram),
  )
}

fn next_datagram(socket: net.Socket) -> tasks.Next<Datagram> {
  var bytes = List<u8>()
  match Udp.receive(socket, edit bytes, wire.max_request_size) {
    :ok(_, sender) => :ok(Datagram { sender, bytes })
    :refused | :timed_out => :not_yet
    :closed | :canceled | :malformed => :done
  }
}

fn Server.handle_datagram(self, socket: net.Socket, datagram: Datagram) {
  // What's sent is a refusal or the answer to this request, and it goes to whoever asked.
  claim before Udp.reply(_, peer, bytes) {
    peer == datagram.sender and any wire.encode returned encoded { encoded == bytes }
  }

  claim before wire.encode(id, reply) {
    any wire.decode(bytes) returned request {
      bytes == datagram.bytes
        and id == request.id
        and (reply is :refused(_) or Server.answer(self, request, _) returned reply)
    }
  }

  // Anything but a request goes unanswered, or two servers could answer each other forever.
  request = wire.decode(datagram.bytes) catch _ { return }
  endpoint = datagram.sender.endpoint() else return
  reply = @answer(request, "{endpoint}") catch e {
    match e {
      Refusal(refusal) => :refused(refusal)
      error.Error(failure) => {
        Log.line("controller {request.controller}: {failure}")
        :refused(:try_later)
      }
    }
  }

  // If the reply is lost, the controller asks again.
  _ = Udp.reply(socket, datagram.sender, wire.encode(request.id, reply))
}

fn Server.answer(self, request: Request, address: Str) -> Reply {
  // A request is answered from the row of the controller that it names.
  claim before State.controller(_, row) { row == request.controller }
  claim before State.greet(_, row, offered, _) {
    row == request.controller
      and offered.greeting == request.id
      and offered.caller.address == address
  }

  // **Each step that's sent is the one that's due,** by that row and this request.
  claim if succeeds and result is :move(_, _) | :write(_, _) | :splice(_, _) {
    any Controller.fetch(known, caller, _, number, offset) returned reply {
      reply == result
        and request.command == :fetch(caller.token, number, offset)
        and caller.address == address
        and State.controller returned known
    }
  }

  // **A session from before this start isn't sent a recalled patch's first step.**
  claim if succeeds and result is :move(_, _) | :write(_, _) | :splice(_, _) {
    any Controller.fetch(_, caller, planned, number, _) returned reply {
      reply == result
        and not (@tokens_at_start.has(caller.token)
          and @library.recalled.has(planned.patch.route.to)
          and number == 0)
    }
  }

  // What's begun or confirmed is what this request says.
  claim before Server.begin(_, _, caller, device) {
    request.command == :begin(caller.token, device.layout, device.installed, device.can_splice)
      and caller.address == address
  }

  claim before Controller.confirm(_, caller, _, step, checksum) {
    request.command == :confirm(caller.token, step, checksum) and caller.address == address
  }

  // **PROGRESS says how far BEGIN or CONFIRM left the patch.**
  claim if succeeds and result is :progress(_, _, _) {
    (any Controller.begin returned saved { reports(result, saved) })
      or any Controller.confirm returned some(saved) { reports(result, saved) }
  }

  // **INSTALLED is only sent for a digest that was verified,** and never for a recalled one.
  claim if succeeds and result is :installed {
    any Controller.verify(_, caller, digest) returned true {
      request.command == :verify(caller.token, digest)
        and caller.address == address
        and not @library.recalled.has(digest)
    }
  }

  id = request.controller
  match request.command {
    :hello => hello(id, request.id, address)
    :begin(token, stated, installed, can_splice) => {
      layout = stated else fail Refusal.bad_layout
      @begin(id, Caller { token, address }, Device { installed, layout, can_splice })
    }
    :fetch(token, step, offset) => @fetch(id, Caller { token, address }, step, offset)
    :confirm(token, step, checksum) => @confirm(id, Caller { token, address }, step, checksum)
    :verify(token, digest) => @verify(id, Caller { token, address }, digest)
  }
}

fn hello(id: ControllerId, greeting: u64, address: Str) -> Reply {
  token = Random.bytes(8).be64(0) else panic("there are eight bytes")
  database.change(rules.no_caller(), (state, tx) => {
    offered = Session { caller: Caller { token, address }, greeting, opened_at: tx.now }
    Reply.welcome(state.greet(id, offered))
  })
}

fn Server.begin(self, id: ControllerId, caller: Caller, device: Device) -> Reply {
  // The patch is chosen for this device and this row.
  claim before choosing.choose(_, saved, stated) {
    stated == device and State.controller returned saved
  }

  // That's the one that's begun, and it's only started again if the controller was reflashed.
  claim before Controller.begin(_, by, patch, is_reflashed) {
    by == caller and any choosing.choose returned some(choice) {
      patch == choice.patch and is_reflashed == (choice.dropped == :reflashed)
    }
  }

  // **Plain BEGIN never starts or resumes a patch that may splice.**
  claim before Controller.begin(_, _, patch, _) { device.can_splice or not patch.route.may_splice }

  // Planning is costly, so it isn't done for a stranger.
  saved = database.state().controller(id)
  saved.check_caller(caller)
  choice = choosing.choose(@library, saved, device) else {
    Log.line("controller {id}: refused with reason 5, since the newest image doesn't fit")
    fail Refusal.no_room
  }

  report(change(id, known => known.begin(caller, choice.patch, choice.dropped == :reflashed)))
}

fn Server.fetch(self, id: ControllerId, caller: Caller, number: u32, offset: u32) -> Reply {
  saved = database.state().controller(id)

  // This session's BEGIN may have come before the recall. Only a new one can show whether the
  // controller still has its old image, and can do without the patch.
  if @tokens_at_start.has(caller.token)
      and saved.progress is some(begun)
      and begun.next_step == 0
      and @library.recalled.has(begun.patch.route.to) {
    fail Refusal.no_session
  }

  saved.fetch(caller, @session_plan(saved, caller), number, offset)
}

fn Server.confirm(self, id: ControllerId, caller: Caller, step: u32, checksum: u32) -> Reply {
  // A session has only one patch, so this is still the right plan when the change runs.
  planned = @session_plan(database.state().controller(id), caller)
  progress = change(id, known => known.confirm(caller, planned, step, checksum)) else {
    Log.line("controller {id}: step {step} has the wrong checksum")
    fail Refusal.mismatch
  }

  report(progress)
}

fn Server.verify(self, id: ControllerId, caller: Caller, digest: Digest) -> Reply {
  // **Only a recall keeps INSTALLED from a verified image,** and its refusal has reason 2.
  claim if change<Bool> returned true {
    if @library.recalled.has(digest) {
      fails Refusal.no_session
    } else {
      succeeds and result is :installed
    }
  }

  if not change(id, known => known.verify(caller, digest)) {
    Log.line("controller {id}: the image has the wrong digest, so it will be sent whole")
    fail Refusal.mismatch
  }

  // The patch is over, so the next one starts from this image. Without INSTALLED, the controller
  // keeps its "half patched" flag, and asks for that patch at once.
  if @library.recalled.has(digest) {
    Log.line("controller {id}: {codec.hex(digest)} is recalled, so it's told to start again")
    fail Refusal.no_session
  }

  Log.line("controller {id}: verified {codec.hex(digest)}")
  :installed
}

// If the server has restarted without this plan, the next session's BEGIN chooses another.
fn Server.session_plan(self, saved: Controller, caller: Caller) -> Frozen<PlannedPatch> {
  plan_for_patch(@library, saved.progress_for(caller).patch) else fail Refusal.no_session
}

spec fn reports(reply: Reply, saved: Progress) -> Bool {
  reply == :progress(saved.next_step, saved.patch.step_count, saved.patch.image_size)
}

fn report(progress: Progress) -> Reply {
  :progress(progress.next_step, progress.patch.step_count, progress.patch.image_size)
}

fn change<T: Copy + Owned>(
  id: ControllerId,
  make_change: pure fn(edit Controller) -> T fails Refusal,
) -> T {
  database.change(rules.no_caller(), (state, _) => state.change_controller(id, make_change))
}
