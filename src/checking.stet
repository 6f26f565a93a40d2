// Follows steps on what's known of a flash, and compares the bytes that they'd read with those that
// they should write. So the code that proposes a spliced patch doesn't have to be trusted.
must not panic

import ./blocks { BlockSize, Layout, block_bytes, block_of, unfilled_block }
import ./flash { after_steps, bytes_written, holds_image, is_well_formed, reads_intact_blocks }
import ./schedule { Content, Step }
import ./spans { Span }

pub fn is_exact(steps: [Step], old_image: [u8], new_image: [u8], layout: Layout) -> Bool {
  require layout.has_room_for(old_image) and layout.has_room_for(new_image)

  claim if result { flash.is_patch(steps, old_image, new_image, layout) }

  var written: List<Content?> = List.filled(layout.total_blocks(), none)
  for number, step in steps {
    invariant every earlier in steps[..number] { is_well_formed(earlier, layout, new_image) }
    invariant leads_to(steps[..number], written, old_image, new_image, layout)

    if not is_exact_step(step, written, old_image, new_image, layout) { return false }
    written[step.target] = step.content
  }

  is_finished(written, old_image, new_image, layout)
}

// A block is as the old image has it, unless `written` names the contents that a step left there.
spec fn is_described_by(
  now: [[u8]],
  written: [Content?],
  old_image: [u8],
  new_image: [u8],
  size: BlockSize,
) -> Bool {
  now.size == written.size and every number, block in now {
    block.size == size and match written[number] {
      some(content) => block == block_bytes(new_image, size, content)
      none => begins_as(block, old_image, size, number)
    }
  }
}

// The block has as much of the image as belongs there.
spec fn begins_as(block: [u8], image: [u8], size: Int, number: Size) -> Bool {
  every offset, byte in block {
    if 0 <= number * size + offset < image.size { byte == image[number * size + offset] }
  }
}

spec fn leads_to(
  steps: [Step],
  written: [Content?],
  old_image: [u8],
  new_image: [u8],
  layout: Layout,
) -> Bool {
  size = layout.block_size
  every start: [[u8]] {
    if holds_image(start, layout, old_image) {
      reads_intact_blocks(start, steps, new_image, size)
        and is_described_by(
          after_steps(start, steps, new_image, size),
          written,
          old_image,
          new_image,
          size,
        )
    }
  }
}

spec fn writes_its_block(
  step: Step,
  written: [Content?],
  old_image: [u8],
  new_image: [u8],
  size: BlockSize,
) -> Bool {
  every now: [[u8]] {
    if is_described_by(now, written, old_image, new_image, size) {
      bytes_written(now, step, new_image, size) == block_bytes(new_image, size, step.content)
    }
  }
}

fn is_finished(written: [Content?], old_image: [u8], new_image: [u8], layout: Layout) -> Bool {
  require written.size == layout.total_blocks() and layout.has_room_for(new_image)

  claim every now: [[u8]] {
    if result and is_described_by(now, written, old_image, new_image, layout.block_size) {
      holds_image(now, layout, new_image)
    }
  }

  size = layout.block_size
  for number in 0..new_image.size.ceil_div(size) {
    found = match written[number] {
      some(content) => unfilled_block(new_image, size, content)
      none => unfilled_block(old_image, size, number)
    }

    if not found.starts_with(unfilled_block(new_image, size, number)) { return false }
  }

  true
}

fn is_exact_step(
  step: Step,
  written: [Content?],
  old_image: [u8],
  new_image: [u8],
  layout: Layout,
) -> Bool {
  require written.size == layout.total_blocks()

  claim if result { is_well_formed(step, layout, new_image) }
  claim if result {
    writes_its_block(step, written, old_image, new_image, layout.block_size)
  }

  size = layout.block_size
  if step.target >= written.size or step.content >= new_image.size.ceil_div(size) { return false }
  block = block_of(new_image, size, step.content)
  match step.source {
    :fresh => true
    :local(from) => from < written.size and from != step.target and match written[from] {
      some(content) => content == step.content
      none => unfilled_block(old_image, size, from) == block
    }
    :splice(spans) => spans.size <= size and spans.all(span => {
      span.source() != step.target and is_intact(span, block, written, old_image, size)
    })
  }
}

// A span may only copy bytes of the old image that are still where they were.
fn is_intact(
  span: Span,
  block: [u8],
  written: [Content?],
  old_image: [u8],
  size: BlockSize,
) -> Bool {
  claim if result and span.origin is :copied(source, _) { source < written.size }
  claim every now: [[u8]], new_image: [u8] {
    if result and is_described_by(now, written, old_image, new_image, size) {
      span.is_intact(now, block)
    }
  }

  wanted = block.slice(span.start, span.end) else return false
  match span.origin {
    :copied(source, offset) => source < written.size
      and written[source] is none
      and unfilled_block(old_image, size, source).slice(offset, offset + span.length()) == wanted
    :erased => wanted.all(byte => byte == blocks.erased)
  }
}
