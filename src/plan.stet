// The numbered steps that turn one image into another, in a given flash.
must not panic

import crc
import sha256
import ./blocks { Layout }
import ./flash { after_step, after_steps, holds_image, reads_intact_blocks, stays_within }
import ./schedule { Step }

// A SHA-256.
pub type Digest = [u8; 32]

pub type Plan {
  pub readonly steps: List<Step>,
  pub readonly checksums: List<u32>,  // of each step's target, once it's written
  pub readonly fingerprint: Digest,
} where checksums.size == steps.size and steps.size <= 2 * blocks.max_image_blocks

pub fn Plan.new(old_image: [u8], new_image: [u8], layout: Layout) -> Plan {
  require layout.has_room_for(old_image) and layout.has_room_for(new_image)

  spec size = layout.block_size

  // **Nothing is overwritten too soon.** No step reads a block whose needed contents are gone.
  claim every start: [[u8]] {
    if holds_image(start, layout, old_image) {
      reads_intact_blocks(start, result.steps, new_image, size)
    }
  }

  // **Repeating is harmless.** Whatever an earlier try left in a step's target, trying it again
  // leaves the flash as one clean try would have.
  claim every step in result.steps {
    every before: [[u8]], torn: [u8] {
      if step.target < before.size {
        after_step(before.with_item_at(step.target, torn), step, new_image, size)
          == after_step(before, step, new_image, size)
      }
    }
  }

  // **No spare room.** Steps read and write only the image area and the scratch blocks.
  claim every step in result.steps { stays_within(step, layout) }

  // **Exactly the new image.** That's what the flash holds after the last step.
  claim every start: [[u8]] {
    if holds_image(start, layout, old_image) {
      holds_image(after_steps(start, result.steps, new_image, size), layout, new_image)
    }
  }

  claim every number, step in result.steps {
    step.content * size < new_image.size
      and result.checksums[number]
        == crc.crc32_of(0, blocks.block_bytes(new_image, size, step.content))
  }

  if old_image == new_image {
    return Plan { steps: [], checksums: [], fingerprint: fingerprint_of([]) }
  }

  contents = blocks.compare(old_image, new_image, layout)
  steps = schedule.order(contents.held, contents.wanted, layout.image_blocks)
  proof flash.every_step_can_follow(contents.held, steps)
  prove every start: [[u8]] {
    if holds_image(start, layout, old_image) {
      reads_intact_blocks(start, steps, new_image, size)
        and holds_image(after_steps(start, steps, new_image, size), layout, new_image)
    }
  } by {
    flash.patch_is_exact(start, layout, old_image, new_image, contents, steps)
  }

  checksums =
    steps.map(step => crc.crc32(0, blocks.block_of(new_image, layout.block_size, step.content)))
  Plan { steps, checksums, fingerprint: fingerprint_of(steps) }
}

// A later version of the server may order the same patch another way, and a step's number would
// then mean something else. This tells the two plans apart.
fn fingerprint_of(steps: [Step]) -> Digest {
  var hash = sha256.Sha256.new()
  for step in steps {
    source = if step.source is :local(from) { from } else { step.target }
    for number in [step.target, source, step.content] { hash.add(u64(number).be_bytes()) }
  }

  hash.digest()
}
