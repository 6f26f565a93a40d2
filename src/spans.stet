// Finds the spans that each block of the new image could be spliced from.
must not panic

import ./blocks { BlockSize, Image, erased }
import ./matching
import ./splice { Span }

// A copied part and the fresh one after it take up this much, so a span has to be longer.
pub const span_cost = 16

// Cuts the shared runs wherever a block of either image ends. Bytes that look erased aren't copied,
// since then no write has to wait for them.
pub fn copied_spans(old_image: Image, new_image: Image, size: BlockSize) -> List<List<Span>> {
  claim result.size == new_image.size.ceil_div(size)

  var spans = List.filled(new_image.size.ceil_div(size), List<Span>())
  for run in matching.shared_runs(old_image, new_image) {
    var done = 0
    while done < run.length {
      to = run.to + done
      from = run.from + done
      length = min(run.length - done, size - max(to % size, from % size))
      if length > span_cost and not is_erased(new_image[to..to + length]) {
        origin: splice.Origin = :copied(u32(from / size), from % size)
        spans[to / size].push(Span { start: to % size, end: to % size + length, origin })
      }

      done += length
    }
  }

  spans
}

pub fn is_erased(bytes: [u8]) -> Bool { bytes.all(byte => byte == erased) }

// Adds a span for each stretch of 0xff that would otherwise be sent.
pub fn with_erased_spans(copied: [Span], block: [u8]) -> List<Span> {
  require block.size <= blocks.max_block_size

  var spans = List<Span>(), at = 0
  for span in copied {
    add_erased_spans(edit spans, block.first_items(span.start), at)
    spans.push(span)
    at = span.end
  }

  add_erased_spans(edit spans, block, at)
  spans
}

fn add_erased_spans(edit spans: List<Span>, bytes: [u8], from: Size) {
  require bytes.size <= blocks.max_block_size

  var at = from
  while at < bytes.size {
    start = at + bytes[at..].find_or_end(erased)
    at = start + (bytes[start..].find_where(byte => byte != erased) else bytes.size - start)
    if at - start > span_cost { spans.push(Span { start, end: at, origin: :erased }) }
  }
}
