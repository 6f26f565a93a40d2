// Joins a controller's flash to its row on the server, to prove that a patch survives any run of
// power cuts, sessions and late datagrams. The server doesn't use this module.
//
// The row is the real Controller. The rest is a model of a controller that follows PROTOCOL.md, on
// a flash that keeps what's written to it. Each public method is one thing that can happen, and
// they can happen in any order. The server's own power cuts aren't among them, since they leave the
// row as it was saved.
//
// A request can arrive at any time after it's sent, any number of times, from any address. A reply
// is heard at once or never, since hearing one late is the same as being slow to act on it.
must only panic explicitly

import crc
import ./controller { Caller, Controller, Progress, Session }
import ./flash { holds_image }
import ./parts { Part, spliced }
import ./patch { PlannedPatch }
import ./plan { Digest, Plan }
import ./resuming { is_ready_for }

pub type Flash = List<List<u8>>

// What the controller is doing, which a power cut makes it forget.
pub type Phase =
  | hello
  | begin
  | fetch(step: u32, download: List<u8>)
  | write(step: u32, target: u32, bytes: List<u8>)
  | confirm(step: u32)
  | verify

// BEGIN describes the flash as it was then.
pub data Begin { token: u64, flash: Flash, can_splice: Bool }
pub data Confirm { token: u64, step: u32, checksum: u32 }

// The latest patch, and the flash that it began with.
data Begun { planned: Frozen<PlannedPatch>, start: Flash }

pub type Run {
  pub readonly row: Controller,
  pub readonly flash: Flash,
  pub readonly phase: Phase = :hello,
  greeting: u64,
  token: u64,
  begun: Begun? = none,
  began_splicing: Bool = false,  // by the first BEGIN that arrived in the row's session

  // All that have been sent so far.
  pub readonly tokens: List<u64>,
  pub readonly begins: List<Begin> = [],
  pub readonly confirms: List<Confirm> = [],
}
  // **The flash is what the saved step expects.**
  claim if @row.progress is some(saved) {
    @begun is some(begun)
      and begun.planned.patch == saved.patch
      and is_ready_for(@flash, begun.planned.plan, begun.start, saved.next_step)
  }
  // **A patch that's verified has left exactly its new image,** whatever digest was sent.
  claim if @row.stage is :verified(digest) {
    @begun is some(begun)
      and digest == begun.planned.patch.route.to
      and holds_image(@flash, begun.planned.plan.layout, begun.planned.plan.new_image)
      and not is_in_a_step(@phase)
  }
  // A session that began with plain BEGIN follows a patch with no SPLICE.
  claim if @row.stage is :patching and @row.progress is some(saved) {
    @began_splicing or not saved.patch.route.may_splice
  }
  // The other claims say why those stay true. A step in hand is the saved one.
  claim if @row.progress is some(saved) and @begun is some(begun) {
    is_following(@phase, begun.planned.plan, saved.next_step)
  }
  claim if @phase is :write(_, target, _) { target < @flash.size }
  // No token is used before it's given out, and no HELLO arrives before it's sent.
  claim @tokens.has(@token) and @tokens.has(@row.session.caller.token)
  claim every sent in @begins { @tokens.has(sent.token) }
  claim every sent in @confirms { @tokens.has(sent.token) }
  claim @row.session.greeting <= @greeting
  claim if @row.stage is :opened and @token == @row.session.caller.token {
    @phase is :hello | :begin
  }
  // A BEGIN that would still count is still true.
  claim every sent in @begins {
    if sent.token == @row.session.caller.token and @row.stage is :opened {
      sent.token == @token and sent.flash == @flash
    }
  }
  // So is a CONFIRM, and its step won't be written again in that session.
  claim every sent in @confirms {
    if sent.token == @row.session.caller.token {
      sent.token == @token and @row.stage is not :opened and match @phase {
        :hello => @row.session.greeting < @greeting
        :begin => false
        :fetch(step, _) | :write(step, _, _) => sent.step < step
        :confirm(step) => sent.step <= step
        :verify => true
      }
    }
  }
  claim every sent in @confirms {
    if sent.token == @row.session.caller.token
        and @row.progress is some(saved)
        and @begun is some(begun) {
      sent.step < saved.next_step
        or (sent.step == saved.next_step and is_true_of(sent, @flash, begun.planned.plan))
    }
  }

spec fn is_in_a_step(phase: Phase) -> Bool { phase is :fetch(_, _) | :write(_, _, _) }

spec fn is_following(phase: Phase, plan: Plan, next_step: Int) -> Bool {
  match phase {
    :fetch(number, download) => number == next_step
      and plan.steps.get(number) is some(step)
      and download.is_prefix_of(plan.block_for(step))
    :write(number, target, bytes) => number == next_step
      and plan.steps.get(number) is some(step)
      and target == step.target
      and bytes == plan.block_for(step)
    else => true
  }
}

spec fn is_true_of(sent: Confirm, now: [[u8]], plan: Plan) -> Bool {
  plan.steps.get(sent.step) is some(step)
    and now.get(step.target) == plan.block_for(step)
    and sent.checksum == crc.crc32_of(0, plan.block_for(step))
}

// A run starts when the first HELLO arrives. The flash may hold anything.
pub fn Run.new(take flash: Flash, first: Session) -> Run {
  token = first.caller.token
  Run { row: Controller(first), flash, greeting: first.greeting, token, tokens: [token] }
}

// ## At the controller

// It starts again, after a power cut or a refusal. A block that it was writing is left as `torn`.
pub fn Run.restart(edit self, greeting: u64, take torn: List<u8>) {
  // It never uses a request id twice. Here they're numbered in order.
  proved require greeting > @greeting

  if @phase is :write(_, target, _) {
    // The only block that can be torn is one that the saved step expects nothing of.
    proof if @row.progress is some(saved) and @begun is some(begun) {
      resuming.survives_a_try(@flash, begun.planned.plan, begun.start, saved.next_step, torn)
    }

    @flash[target] = torn
  }

  @greeting = greeting
  @phase = :hello
}

pub fn Run.finish_write(edit self) {
  :write(step, target, bytes) = @phase else return
  @flash[target] = bytes
  @confirms.push(Confirm { token: @token, step, checksum: crc.crc32(0, @flash[target]) })
  @phase = :confirm(step)
}

fn phase_after(reported: Progress) -> Phase {
  if reported.next_step < reported.patch.step_count {
    :fetch(reported.next_step, [])
  } else {
    :verify
  }
}

// ## At the server

// A full server may have forgotten the controller since its last request. The controller may
// choose either kind of BEGIN in each session.
pub fn Run.hello_arrives(
  edit self,
  offered: Session,
  is_forgotten: Bool,
  is_heard: Bool,
  can_splice: Bool = false,
) {
  // A random token is taken to be one that hasn't been given out before.
  proved require offered.greeting <= @greeting and not @tokens.has(offered.caller.token)

  @tokens.push(offered.caller.token)
  if is_forgotten { @row = Controller(offered) }
  @row.greet(offered)
  if is_heard and @phase is :hello and offered.greeting == @greeting {
    @token = @row.session.caller.token
    @begins.push(Begin { token: @token, flash: @flash, can_splice })
    @phase = :begin
  }
}

// `chosen` may lead to any image, so this covers releases, rollbacks and recalls. It's safe even
// for the server to be wrong about `is_reflashed`.
pub fn Run.begin_arrives(
  edit self,
  sent: Begin,
  address: Str,
  chosen: Frozen<PlannedPatch>,
  is_reflashed: Bool,
  is_heard: Bool,
) {
  proved require @begins.has(sent)

  // This is what `choosing.choose` claims, if a SHA-256 names only one image and one plan.
  proved require (chosen.patch == @row.progress?.patch and not is_reflashed)
    or holds_image(sent.flash, chosen.plan.layout, chosen.plan.old_image)
  proved require sent.can_splice or not chosen.patch.route.may_splice

  is_first = @row.stage is :opened
  starts_afresh = is_first and (is_reflashed or chosen.patch != @row.progress?.patch)
  caller = Caller { token: sent.token, address }
  reported = @row.begin(caller, chosen.patch, is_reflashed) catch _ { return }
  if is_first { @began_splicing = sent.can_splice }
  if starts_afresh { @begun = Begun { planned: chosen, start: @flash } }

  if is_heard and @phase is :begin and sent.token == @token { @phase = phase_after(reported) }
}

// A FETCH changes nothing on the server, so only one whose reply is heard matters.
pub fn Run.fetch_arrives(edit self, address: Str) {
  // **A SPLICE only reaches a session that began by asking for splices.**
  claim before spliced_from(_, _) { old @began_splicing }

  :fetch(step, download) = @phase else return
  begun = @begun else return
  offset = u32.of(download.size) else return
  reply = @row.fetch(Caller { token: @token, address }, begun.planned, step, offset) catch _ {
    return
  }

  proof resuming.writes_its_block(@flash, begun.planned.plan, begun.start, step)
  size = begun.planned.plan.layout.block_size
  @phase = match reply {
    :move(target, source) => :write(step, target, @flash[source])
    :write(target, piece) => phase_with(download + piece, step, target, size)
    :splice(target, parts) => phase_with(download + spliced_from(@flash, parts), step, target, size)
    else => never
  }
}

fn phase_with(take bytes: List<u8>, step: u32, target: u32, block_size: Size) -> Phase {
  if bytes.size >= block_size { :write(step, target, bytes) } else { :fetch(step, bytes) }
}

fn spliced_from(now: Flash, parts: [Part]) -> List<u8> {
  claim result == spliced(parts, now)

  parts.flat_map(part => match part {
    :fresh(bytes) => copy bytes
    :copied(source, start, length) =>
      copy (now.get(source)?.slice(start, Int(start) + length) else [])
    :erased(length) => List.filled(length, 0xff)
  })
}

pub fn Run.confirm_arrives(edit self, sent: Confirm, address: Str, is_heard: Bool) {
  proved require @confirms.has(sent)

  // **No power cut or late datagram is taken for a wrong checksum.**
  claim @row.stage == old @row.stage

  begun = @begun else return
  proof if sent.token == @row.session.caller.token and @row.progress?.next_step == sent.step {
    resuming.moves_on(@flash, begun.planned.plan, begun.start, sent.step)
  }

  caller = Caller { token: sent.token, address }
  outcome = @row.confirm(caller, begun.planned, sent.step, sent.checksum) catch _ { return }
  reported = outcome else return
  if is_heard and @phase == :confirm(sent.step) and sent.token == @token {
    @phase = phase_after(reported)
  }
}

// Even a VERIFY that the controller never sent does no harm. A recall changes only the reply, after
// which the controller restarts.
pub fn Run.verify_arrives(edit self, caller: Caller, digest: Digest) {
  _ = @row.verify(caller, digest) catch _ {}
}
