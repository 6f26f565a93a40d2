// What a plan's step expects of the flash, and why a patch can carry on from there. It's only for
// claims.
import ./flash { after_steps, bytes_written, holds_image }
import ./plan { Plan }

// The flash was `start`, and the plan's first `done` steps have been followed. The next one's
// target may hold anything, since that step may have been tried.
pub spec fn is_ready_for(now: [[u8]], plan: Plan, start: [[u8]], done: Int) -> Bool {
  opaque

  if not (0 <= done <= plan.steps.size) { return false }
  expected = after_steps(start, plan.steps[..done], plan.new_image, plan.layout.block_size)
  holds_image(start, plan.layout, plan.old_image)
    and now.size == start.size
    and every number, block in now {
      block == expected[number] or plan.steps.get(done)?.target == number
    }
}

// However often a step has been tried, it writes the right bytes, within the flash.
pub proof fn writes_its_block(now: [[u8]], plan: Plan, start: [[u8]], done: Int) {
  require 0 <= done < plan.steps.size and is_ready_for(now, plan, start, done)

  spec step = plan.steps[done]

  claim step.target < now.size
  claim if step.source is :local(from) { from < now.size }
  claim bytes_written(now, step, plan.new_image, plan.layout.block_size) == plan.block_for(step)
}

pub proof fn survives_a_try(now: [[u8]], plan: Plan, start: [[u8]], done: Int, left: [u8]) {
  require 0 <= done < plan.steps.size and is_ready_for(now, plan, start, done)

  spec target = plan.steps[done].target

  claim target < now.size and is_ready_for(now.with_item_at(target, left), plan, start, done)
}

pub proof fn moves_on(now: [[u8]], plan: Plan, start: [[u8]], done: Int) {
  require 0 <= done < plan.steps.size and is_ready_for(now, plan, start, done)
  require now.get(plan.steps[done].target) == plan.block_for(plan.steps[done])

  claim is_ready_for(now, plan, start, done + 1)
}
