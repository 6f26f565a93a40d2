// A model of the controller's flash, as a list of blocks, and of what steps do to it. It's only for
// claims.
import ./blocks { Layout, block_bytes }
import ./schedule { Content, Step, held_after, is_sound, is_sound_step }

// The flash has this layout, and begins with the image. The rest of it may hold anything.
pub spec fn holds_image(flash: [[u8]], layout: Layout, image: [u8]) -> Bool {
  size = layout.block_size
  flash.size == layout.image_blocks + layout.scratch_blocks
    and image.size <= layout.image_blocks * size
    and every number, block in flash {
      block.size == size and every offset, byte in block {
        if number * size + offset < image.size { byte == image[number * size + offset] }
      }
    }
}

pub spec fn stays_within(step: Step, layout: Layout) -> Bool {
  total = layout.image_blocks + layout.scratch_blocks
  step.target < total and match step.source {
    :local(from) => from < total
    :fresh => true
    :splice(spans) => every span in spans {
      if span.origin is :copied(from, _) { from < total }
    }
  }
}

pub spec fn reads_its_target(step: Step) -> Bool {
  match step.source {
    :local(from) => from == step.target
    :fresh => false
    :splice(spans) => any span in spans { span.origin is :copied(from, _) and from == step.target }
  }
}

pub spec fn is_well_formed(step: Step, layout: Layout, new_image: [u8]) -> Bool {
  stays_within(step, layout)
    and not reads_its_target(step)
    and step.content * layout.block_size < new_image.size
    and if step.source is :splice(spans) { spans.size <= layout.block_size } else { true }
}

// The bytes that the controller writes for a step, which it reads from its flash or downloads.
// A splice is taken to be spoiled if any of its spans is. Otherwise its parts give the block, as
// `parts.parts_from` claims.
pub spec fn bytes_written(flash: [[u8]], step: Step, new_image: [u8], size: Int) -> [u8] {
  match step.source {
    :local(from) => if from < flash.size { flash[from] } else { [] }
    :fresh => block_bytes(new_image, size, step.content)
    :splice(spans) => {
      block = block_bytes(new_image, size, step.content)
      if every span in spans { span.is_intact(flash, block) } { block } else { [] }
    }
  }
}

pub spec fn after_step(flash: [[u8]], step: Step, new_image: [u8], size: Int) -> [[u8]] {
  if step.target >= flash.size { return flash }
  flash.with_item_at(step.target, bytes_written(flash, step, new_image, size))
}

pub spec fn after_steps(flash: [[u8]], steps: [Step], new_image: [u8], size: Int) -> [[u8]] {
  claim result.size == flash.size

  last = steps.last() else return flash
  after_step(after_steps(flash, steps[..steps.size - 1], new_image, size), last, new_image, size)
}

// Each step writes the block of the new image that it's meant to.
pub spec fn reads_intact_blocks(flash: [[u8]], steps: [Step], new_image: [u8], size: Int) -> Bool {
  every number, step in steps {
    bytes_written(after_steps(flash, steps[..number], new_image, size), step, new_image, size)
      == block_bytes(new_image, size, step.content)
  }
}

// On any flash that begins with the old image, the steps are right and leave the new one.
pub spec fn is_patch(steps: [Step], old_image: [u8], new_image: [u8], layout: Layout) -> Bool {
  size = layout.block_size
  (every step in steps { is_well_formed(step, layout, new_image) }) and every start: [[u8]] {
    if holds_image(start, layout, old_image) {
      reads_intact_blocks(start, steps, new_image, size)
        and holds_image(after_steps(start, steps, new_image, size), layout, new_image)
    }
  }
}

// ## From a schedule's contents to bytes

// Each block really has the bytes that the schedule takes it to have.
pub spec fn agrees(flash: [[u8]], held: [Content?], new_image: [u8], size: Int) -> Bool {
  flash.size == held.size and every number, block in flash {
    block.size == size
      and if held[number] is some(content) {
        block == block_bytes(new_image, size, content)
      } else {
        true
      }
  }
}

pub proof fn every_step_is_sound(held: [Content?], steps: [Step]) {
  require is_sound(held, steps)

  claim every number, step in steps { is_sound_step(held_after(held, steps[..number]), step) }

  if steps.size > 0 { every_step_is_sound(held, steps[..steps.size - 1]) }
}

pub proof fn stays_in_agreement(
  flash: [[u8]],
  held: [Content?],
  steps: [Step],
  new_image: [u8],
  size: Int,
) {
  require size > 0 and is_sound(held, steps) and agrees(flash, held, new_image, size)

  claim agrees(after_steps(flash, steps, new_image, size), held_after(held, steps), new_image, size)
  claim reads_intact_blocks(flash, steps, new_image, size)

  if steps.size > 0 {
    stays_in_agreement(flash, held, steps[..steps.size - 1], new_image, size)
  }
}

pub proof fn patch_is_exact(
  flash: [[u8]],
  layout: Layout,
  old_image: [u8],
  new_image: [u8],
  contents: blocks.Contents,
  steps: [Step],
) {
  require holds_image(flash, layout, old_image) and layout.has_room_for(new_image)
  require blocks.describes(contents, old_image, new_image, layout)
  require is_sound(contents.held, steps)
  require every number, content in contents.wanted {
    held_after(contents.held, steps)[number] == content
  }

  claim reads_intact_blocks(flash, steps, new_image, layout.block_size)
  claim holds_image(after_steps(flash, steps, new_image, layout.block_size), layout, new_image)

  stays_in_agreement(flash, contents.held, steps, new_image, layout.block_size)
}
