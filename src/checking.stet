// Follows steps on what's known of a flash, and compares the bytes that they'd read with those that
// they should write. So the code that proposes a spliced patch doesn't have to be trusted.
must not panic

import ./blocks { BlockSize, Layout, block_of, unfilled_block }
import ./flash { after_steps, holds_image, is_well_formed, reads_intact_blocks }
import ./schedule { Content, Step }
import ./splice { Span }

pub fn is_exact(steps: [Step], old_image: [u8], new_image: [u8], layout: Layout) -> Bool {
  require layout.has_room_for(old_image) and layout.has_room_for(new_image)

  claim if result {
    every step in steps { is_well_formed(step, layout, new_image) }
  }

  claim every start: [[u8]] {
    if result and holds_image(start, layout, old_image) {
      reads_intact_blocks(start, steps, new_image, layout.block_size)
        and holds_image(after_steps(start, steps, new_image, layout.block_size), layout, new_image)
    }
  }

  size = layout.block_size
  var written: List<Content?> = List.filled(layout.total_blocks(), none)
  for step in steps {
    if not can_follow(step, written, old_image, new_image, size) { return false }
    written[step.target] = step.content
  }

  for number in 0..new_image.size.ceil_div(size) {
    found = match written[number] {
      some(content) => unfilled_block(new_image, size, content)
      none => unfilled_block(old_image, size, number)
    }

    if not found.starts_with(unfilled_block(new_image, size, number)) { return false }
  }

  true
}

// `written` says what earlier steps left in each block. The others are as the old image has them.
fn can_follow(
  step: Step,
  written: [Content?],
  old_image: [u8],
  new_image: [u8],
  size: BlockSize,
) -> Bool {
  if step.target >= written.size or step.content >= new_image.size.ceil_div(size) { return false }
  block = block_of(new_image, size, step.content)
  match step.source {
    :fresh => true
    :local(from) => from < written.size and from != step.target and match written[from] {
      some(content) => content == step.content
      none => unfilled_block(old_image, size, from) == block
    }
    :splice(spans) => spans.all(span => {
      span.source() != step.target and is_intact(span, block, written, old_image, size)
    })
  }
}

// A span may only copy bytes of the old image that are still where they were.
fn is_intact(
  span: Span,
  block: [u8],
  written: [Content?],
  old_image: [u8],
  size: BlockSize,
) -> Bool {
  wanted = block.slice(span.start, span.end) else return false
  match span.origin {
    :copied(source, offset) => source < written.size
      and written[source] is none
      and unfilled_block(old_image, size, source).slice(offset, offset + span.length()) == wanted
    :erased => wanted.all(byte => byte == blocks.erased)
  }
}
