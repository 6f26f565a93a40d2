// Spans, and finding those that each block of the new image could be spliced from.
must not panic

import ./blocks { BlockSize, Image, erased }
import ./matching

pub type Offset = Int where 0 <= it <= blocks.max_block_size

pub type Origin = copied(source: u32, offset: Offset) | erased

// A stretch of a block that needn't be sent. A block's spans are in order, and the bytes between
// them are sent fresh.
pub data Span { start: Offset, end: Offset, origin: Origin } where start < end

pub fn Span.length(self) -> Size { @end - @start }

pub fn Span.source(self) -> Size? {
  if @origin is :copied(source, _) { source } else { none }
}

// The span has the same bytes in this flash as it should have in `block`.
pub spec fn Span.is_intact(self, flash: [[u8]], block: [u8]) -> Bool {
  @end <= block.size and match @origin {
    :copied(source, offset) => source < flash.size
      and offset + @end - @start <= flash[source].size
      and flash[source][offset..offset + @end - @start] == block[@start..@end]
    :erased => every at in @start..@end { block[at] == 0xff }
  }
}

// A copied part and the fresh one after it take up this much, so a span has to be longer.
pub const span_cost = 16

// Cuts the shared runs wherever a block of either image ends. Bytes that look erased aren't copied,
// since then no write has to wait for them.
pub fn copied_spans(old_image: Image, new_image: Image, size: BlockSize) -> List<List<Span>> {
  claim result.size == new_image.size.ceil_div(size)

  var spans = List.filled(new_image.size.ceil_div(size), List<Span>())
  for run in matching.shared_runs(old_image, new_image) {
    var done = 0
    while done < run.length {
      to = run.to + done
      from = run.from + done
      length = min(run.length - done, size - max(to % size, from % size))
      if length > span_cost and not is_erased(new_image[to..to + length]) {
        origin: Origin = :copied(u32(from / size), from % size)
        spans[to / size].push(Span { start: to % size, end: to % size + length, origin })
      }

      done += length
    }
  }

  spans
}

pub fn is_erased(bytes: [u8]) -> Bool { bytes.all(byte => byte == erased) }

// Adds a span for each stretch of 0xff that would otherwise be sent.
pub fn with_erased_spans(copied: [Span], block: [u8]) -> List<Span> {
  require block.size <= blocks.max_block_size

  var spans = List<Span>(), at = 0
  for span in copied {
    add_erased_spans(edit spans, block.first_items(span.start), at)
    spans.push(span)
    at = span.end
  }

  add_erased_spans(edit spans, block, at)
  spans
}

fn add_erased_spans(edit spans: List<Span>, bytes: [u8], from: Size) {
  require bytes.size <= blocks.max_block_size

  var at = from
  while at < bytes.size {
    start = at + bytes[at..].find_or_end(erased)
    at = start + (bytes[start..].find_where(byte => byte != erased) else bytes.size - start)
    if at - start > span_cost { spans.push(Span { start, end: at, origin: :erased }) }
  }
}
