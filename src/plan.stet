// The numbered steps that turn one image into another, in a given flash.
must not panic

import crc
import sha256
import ./blocks { Image, Layout }
import ./checking
import ./download
import ./flash {
  after_step, after_steps, holds_image, is_well_formed, reads_intact_blocks, reads_its_target,
  stays_within,
}
import ./resuming { is_ready_for }
import ./schedule { Content, Step }
import ./splicing

// A SHA-256.
pub type Digest = [u8; 32]

// The rules are claims on the type, so they hold of a plan wherever it's been kept.
pub type Plan {
  pub readonly old_image: Frozen<Image>,
  pub readonly new_image: Frozen<Image>,
  pub readonly layout: Layout,
  pub readonly steps: List<Step>,
  pub readonly checksums: List<u32>,  // of each step's target, once it's written
  pub readonly fingerprint: Digest,
  pub readonly download: Size,  // in bytes
} where checksums.size == steps.size and steps.size <= 2 * blocks.max_image_blocks
  // **Nothing is overwritten too soon.** No step reads a block whose needed contents are gone.
  claim every start: [[u8]] {
    if holds_image(start, @layout, @old_image) {
      reads_intact_blocks(start, @steps, @new_image, @layout.block_size)
    }
  }
  // **Repeating is harmless.** Whatever an earlier try left in a step's target, trying it again
  // leaves the flash as one clean try would have.
  claim every step in @steps {
    every before: [[u8]], torn: [u8] {
      if step.target < before.size {
        after_step(before.with_item_at(step.target, torn), step, @new_image, @layout.block_size)
          == after_step(before, step, @new_image, @layout.block_size)
      }
    }
  }
  claim every step in @steps { not reads_its_target(step) }
  // **No spare room.** Steps read and write only the image area and the scratch blocks.
  claim every step in @steps { stays_within(step, @layout) }
  // **Exactly the new image.** That's what the flash holds after the last step.
  claim every start: [[u8]] {
    if holds_image(start, @layout, @old_image) {
      holds_image(after_steps(start, @steps, @new_image, @layout.block_size), @layout, @new_image)
    }
  }
  claim every number, step in @steps {
    is_well_formed(step, @layout, @new_image)
      and @checksums[number]
        == crc.crc32_of(0, blocks.block_bytes(@new_image, @layout.block_size, step.content))
  }

// What a step's target holds once it's written.
pub spec fn Plan.block_for(self, step: Step) -> [u8] {
  blocks.block_bytes(@new_image, @layout.block_size, step.content)
}

pub fn Plan.new(old_image: Frozen<Image>, new_image: Frozen<Image>, layout: Layout) -> Plan {
  require layout.has_room_for(old_image) and layout.has_room_for(new_image)

  claim result.old_image == old_image and result.new_image == new_image and result.layout == layout
  claim not result.has_splice()

  Plan.of_steps(old_image, new_image, layout, steps_between(old_image, new_image, layout))
}

// Returns none if the steps that are proposed fail their check, which would be a bug.
pub fn Plan.spliced(old_image: Frozen<Image>, new_image: Frozen<Image>, layout: Layout) -> Plan? {
  require layout.has_room_for(old_image) and layout.has_room_for(new_image)

  claim if result is some(plan) {
    plan.old_image == old_image and plan.new_image == new_image and plan.layout == layout
  }

  steps = splicing.propose(old_image, new_image, layout)
  if steps.size > 2 * blocks.max_image_blocks { return none }
  if not checking.is_exact(steps, old_image, new_image, layout) { return none }
  Plan.of_steps(old_image, new_image, layout, steps)
}

fn Plan.of_steps(
  old_image: Frozen<Image>,
  new_image: Frozen<Image>,
  layout: Layout,
  take steps: List<Step>,
) -> Plan {
  require steps.size <= 2 * blocks.max_image_blocks
  proved require flash.is_patch(steps, old_image, new_image, layout)

  claim result.old_image == old_image and result.new_image == new_image and result.layout == layout
  claim result.steps == old steps

  checksums =
    steps.map(step => crc.crc32(0, blocks.block_of(new_image, layout.block_size, step.content)))
  fingerprint = fingerprint_of(steps)
  total = steps.sum(step => download.of_step(step, new_image, layout.block_size))
  Plan { old_image, new_image, layout, steps, checksums, fingerprint, download: total }
}

pub fn Plan.has_splice(self) -> Bool { @steps.any(step => step.source is :splice(_)) }

// Whether the flash could begin with `image` once `done` steps are confirmed, if nothing but this
// plan has written to it.
pub fn Plan.could_hold(self, image: [u8], done: Size) -> Bool {
  require done <= @steps.size

  // **No power cut is taken for another image.**
  claim every start: [[u8]], now: [[u8]] {
    if is_ready_for(now, self, start, done) and holds_image(now, @layout, image) { result }
  }

  size = @layout.block_size
  written = @written_by(done)
  for number in 0..image.size.ceil_div(size) {
    if @steps.get(done)?.target == number { continue }  // It may be torn.
    found = blocks.unfilled_block(image, size, number)
    is_expected = match written.get(number) {
      some(content) => overlap_agrees(found, blocks.unfilled_block(@new_image, size, content))
      none => overlap_agrees(found, blocks.unfilled_block(@old_image, size, number))
    }

    if not is_expected { return false }
  }

  true
}

fn overlap_agrees(a: [u8], b: [u8]) -> Bool { a.starts_with(b) or b.starts_with(a) }

// What the first `done` steps leave in each block that they write.
fn Plan.written_by(self, done: Size) -> Map<Size, Content> {
  require done <= @steps.size

  claim every start: [[u8]] {
    if holds_image(start, @layout, @old_image) {
      every number, block in after_steps(start, @steps[..done], @new_image, @layout.block_size) {
        block == match result.get(number) {
          some(content) => blocks.block_bytes(@new_image, @layout.block_size, content)
          none => start[number]
        }
      }
    }
  }

  var written = Map<Size, Content>()
  for step in @steps[..done] { written[step.target] = step.content }

  written
}

fn steps_between(old_image: [u8], new_image: [u8], layout: Layout) -> List<Step> {
  require layout.has_room_for(old_image) and layout.has_room_for(new_image)

  spec size = layout.block_size

  claim result.size <= 2 * blocks.max_image_blocks
  claim flash.is_patch(result, old_image, new_image, layout)
  claim every step in result { step.source is not :splice(_) }

  if old_image == new_image { return [] }
  contents = blocks.compare(old_image, new_image, layout)
  steps = schedule.order(contents.held, contents.wanted, layout.image_blocks)
  proof flash.every_step_is_sound(contents.held, steps)
  prove every start: [[u8]] {
    if holds_image(start, layout, old_image) {
      reads_intact_blocks(start, steps, new_image, size)
        and holds_image(after_steps(start, steps, new_image, size), layout, new_image)
    }
  } by {
    flash.patch_is_exact(start, layout, old_image, new_image, contents, steps)
  }

  steps
}

// A later version of the server may order the same patch another way, and a step's number would
// then mean something else. This tells the two plans apart.
fn fingerprint_of(steps: [Step]) -> Digest {
  var hash = sha256.Sha256.new()
  for step in steps {
    source = match step.source {
      :local(from) => u64(from)
      :fresh => u64(step.target)
      :splice(spans) => ~u64(spans.size)  // No block has such a number.
    }

    for number in [u64(step.target), source, u64(step.content)] { hash.add(number.be_bytes()) }

    :splice(spans) = step.source else continue
    for span in spans {
      (block, offset) = match span.origin {
        :copied(from, offset) => (from, u32(offset))
        :erased => (u32(0), u32.max_value())
      }

      for number in [u32(span.start), u32(span.end), block, offset] { hash.add(number.be_bytes()) }
    }
  }

  hash.digest()
}
