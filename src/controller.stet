// What the server knows of one controller, and the rules for changing it.
must not panic

import crc
import server/store
import ./blocks
import ./parts { gives_next_bytes, parts_from }
import ./patch { Patch, PlannedPatch }
import ./plan { Digest }
import ./wire { Refusal, Reply }

// How many wrong checksums in a row it takes to give up on a patch.
const max_failures = 3

// Whom a request is from. Only someone who can receive at the address has seen the token.
pub data Caller { token: u64, address: Text }

// A controller opens a session each time it starts, which ends the one before. `greeting` is the id
// of the HELLO that opened it.
pub data Session { caller: Caller, greeting: u64, opened_at: Moment }

// How far the session has got.
pub type Stage = opened | patching | verified(Digest) | closed

// This outlasts the session.
pub data Progress { patch: Patch, next_step: u32 = 0, failures: u8 = 0 }
  where next_step <= patch.step_count and failures < max_failures

pub type Controller {
  pub readonly session: Session,
  pub readonly stage: Stage = :opened,
  pub readonly progress: Progress? = none,

  // A patch went wrong, so the next one sends the whole image.
  pub readonly is_damaged: Bool = false,
}
  claim if @is_damaged { @progress is none }
  claim if @stage is :patching { @progress is not none }

pub Controller is store.Row

pub spec fn Controller.is_patching_with(self, caller: Caller) -> Bool {
  caller == @session.caller and @stage is :patching and @progress is not none
}

// The caller's session is following this patch, and `number` is its first unconfirmed step.
pub spec fn Controller.is_at_step(self, caller: Caller, patch: Patch, number: Int) -> Bool {
  @is_patching_with(caller)
    and @progress is some(saved)
    and saved.patch == patch
    and number == saved.next_step
    and number < patch.step_count
}

// The patch is dropped, and nothing in the flash is trusted any more.
pub spec fn Controller.has_given_up(self) -> Bool { @stage is :closed and @is_damaged }

pub fn Controller.new(session: Session) -> Controller { Controller { session } }

// A second copy of the same HELLO keeps the session that the first one opened.
//
// Ending the earlier session is what makes a step safe to repeat. Its confirmation may still be on
// its way, and if that counted while the block was being written again, a second power cut would
// leave a torn block that the server took for a good one.
pub fn Controller.greet(edit self, offered: Session) {
  spec is_repeated = offered.greeting == old @session.greeting
    and offered.caller.address == old @session.caller.address

  // **A HELLO never loses progress,** and a copy of one changes nothing at all.
  claim @progress == old @progress and @is_damaged == old @is_damaged
  claim if is_repeated { self == old self } else { @session == offered and @stage is :opened }

  is_copy =
    offered.greeting == @session.greeting and offered.caller.address == @session.caller.address
  if is_copy { return }
  @session = offered
  @stage = :opened
}

pub fn Controller.check_caller(self, caller: Caller) fails Refusal {
  if caller != @session.caller or @stage is :closed { fail :no_session }
}

pub fn Controller.progress_for(self, caller: Caller) -> Progress fails Refusal {
  @check_caller(caller)
  if @stage is not :patching { fail :out_of_turn }
  @progress else fail :out_of_turn
}

// A plan is looked up before the change that uses it, so it's checked against the row again.
fn Controller.progress_in(self, caller: Caller, patch: Patch) -> Progress fails Refusal {
  progress = @progress_for(caller)
  if progress.patch != patch { fail :no_session }
  progress
}

// Only a session's first BEGIN counts, since a late copy of it describes a flash that has changed.
pub fn Controller.begin(
  edit self,
  caller: Caller,
  patch: Patch,
  is_reflashed: Bool = false,
) -> Progress fails Refusal {
  spec is_first = caller == old @session.caller and old @stage is :opened
  spec is_safe = not old @is_damaged or patch.route.from is none

  claim @session == old @session

  // **Giving up leads to the whole image.** No other patch can be begun on a damaged flash.
  claim if not (is_first and is_safe) { self == old self }
  claim succeeds == @is_patching_with(caller)
  claim if succeeds { result == @progress }

  // **Resuming.** A new session carries on with the same patch at its first unconfirmed step, and
  // with its count of wrong checksums. It starts from the beginning if it's any other patch, or if
  // the controller has been reflashed.
  claim if is_first and is_safe {
    succeeds
      and result == match old @progress {
        some(saved) if saved.patch == patch and not is_reflashed => saved
        else => Progress { patch, next_step: 0, failures: 0 }
      }
  }

  @check_caller(caller)
  if @stage is :opened {
    if @is_damaged and patch.route.from is not none { fail :out_of_turn }
    if is_reflashed or @progress?.patch != patch { @progress = Progress { patch } }
    @stage = :patching
    @is_damaged = false
  }

  @progress_for(caller)
}

// An earlier step may read a block that has been overwritten since, and a later one may overwrite a
// block that's still needed.
pub fn Controller.fetch(
  self,
  caller: Caller,
  planned: PlannedPatch,
  number: u32,
  offset: u32,
) -> Reply fails Refusal {
  spec block_size = planned.plan.layout.block_size

  // **Only the first unconfirmed step is sent,** and it's never refused.
  claim succeeds == (@is_at_step(caller, planned.patch, number) and offset < block_size)

  // **It's sent as it was planned.** A WRITE has the block's next 1,024 bytes, or all the rest.
  // A SPLICE's parts give its next bytes.
  claim if succeeds {
    due = planned.plan.steps[number]
    match due.source {
      :local(from) => result is :move(target, source) and target == due.target and source == from
      :fresh => result is :write(target, piece)
        and target == due.target
        and piece == planned.plan.block_for(due)[offset..min(offset + 1024, block_size)]
      :splice(spans) => result is :splice(target, parts)
        and target == due.target
        and gives_next_bytes(parts, spans, planned.plan.block_for(due), offset)
    }
  }

  // **Only a patch that may splice does.**
  claim if succeeds and result is :splice(_, _) { planned.patch.route.may_splice }

  size = planned.plan.layout.block_size
  if number != @progress_in(caller, planned.patch).next_step or offset >= size { fail :out_of_turn }
  step = planned.plan.steps.get(number) else fail :out_of_turn
  match step.source {
    :local(source) => :move(u32(step.target), u32(source))
    :fresh => {
      end = min(Int(offset) + wire.max_piece_size, size)
      piece = blocks.part_of_block(planned.plan.new_image, size, step.content, offset, end)
      :write(u32(step.target), piece)
    }
    :splice(spans) => {
      parts = parts_from(spans, planned.plan.new_image, size, step.content, offset)
      :splice(u32(step.target), parts)
    }
  }
}

// Returns none if the checksum isn't that of the block which the step should have written.
pub fn Controller.confirm(
  edit self,
  caller: Caller,
  planned: PlannedPatch,
  step: u32,
  checksum: u32,
) -> Progress? fails Refusal {
  spec is_due = (old self).is_at_step(caller, planned.patch, step)
  spec is_right = planned.plan.steps.get(step) is some(due)
    and checksum == crc.crc32_of(0, planned.plan.block_for(due))

  claim @session == old @session

  // **One step at a time.** A step is counted exactly when it's the first unconfirmed one, and the
  // latest session sends its right checksum.
  claim if is_due and is_right {
    succeeds
      and @stage is :patching
      and result == @progress
      and @progress?.next_step == step + 1
      and @progress?.failures == 0
      and @progress?.patch == (old @progress)?.patch
  }

  // **Three tries.** A wrong checksum ends the session, and only the third in a row ends the patch.
  claim if is_due and not is_right and old @progress is some(saved) {
    succeeds
      and result is none
      and @stage is :closed
      and if saved.failures + 1 == 3 {
        @has_given_up()
      } else {
        @progress == Progress { ..saved, failures: saved.failures + 1 }
      }
  }

  // Late, repeated and early confirmations change nothing.
  claim if not is_due { self == old self and (fails or result == @progress) }

  before = @progress_in(caller, planned.patch)
  if step < before.next_step { return before }  // It's a copy, or our reply was lost.
  if step > before.next_step or step == before.patch.step_count { fail :out_of_turn }
  if checksum != planned.plan.checksums[step] {
    @stage = :closed  // Repeating the step takes a new session.
    failures = before.failures + 1
    if failures < max_failures { @progress = Progress { ..before, failures } } else { @give_up() }
    return none
  }

  after = Progress { patch: before.patch, next_step: step + 1 }
  @progress = after
  after
}

// Returns whether `digest`, which the controller took of its whole image, is the right one.
pub fn Controller.verify(edit self, caller: Caller, digest: Digest) -> Bool fails Refusal {
  spec is_due = (old self).is_patching_with(caller)
    and old @progress is some(saved)
    and saved.next_step == saved.patch.step_count
  spec is_right = digest == (old @progress)?.patch.route.to
  spec is_copy = caller == old @session.caller and old @stage == :verified(digest)

  claim @session == old @session

  // **Finished means verified.** It takes every step, and the digest of the patch's new image.
  claim (succeeds and result) == ((is_due and is_right) or is_copy)
  claim if is_due and is_right {
    @stage == :verified(digest) and @progress is none and not @is_damaged
  }

  claim if is_due and not is_right { succeeds and @has_given_up() }
  claim if not is_due { self == old self }

  @check_caller(caller)
  if @stage == :verified(digest) { return true }  // It's a copy, or our reply was lost.
  Progress { patch, next_step, .. } = @progress_for(caller)
  if next_step < patch.step_count { fail :out_of_turn }
  if digest != patch.route.to {
    @give_up()
    return false
  }

  @stage = :verified(digest)
  @progress = none
  true
}

fn Controller.give_up(edit self) {
  @stage = :closed
  @progress = none
  @is_damaged = true
}
