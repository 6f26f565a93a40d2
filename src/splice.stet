// Describes a block that's spliced together, and cuts it into the parts that replies carry.
must not panic

import ./blocks { BlockSize, block_bytes }

// This keeps a reply within the smallest packet of IPv6.
pub const max_piece_size = 1024

// The bytes that a part takes up, apart from any fresh ones.
const fresh_header_size = 3
const copied_size = 13
const erased_size = 5

pub type Offset = Int where 0 <= it <= blocks.max_block_size

pub type Origin = copied(source: u32, offset: Offset) | erased

// A stretch of a block that needn't be sent. A block's spans are in order, and the bytes between
// them are sent fresh.
pub data Span { start: Offset, end: Offset, origin: Origin } where start < end

pub type Piece = List<u8> where it.size <= max_piece_size

pub type Part =
  | fresh(bytes: Piece)
  | copied(source: u32, start: u32, length: u32)
  | erased(length: u32)

pub fn Span.length(self) -> Size { @end - @start }

pub fn Span.source(self) -> Size? {
  if @origin is :copied(source, _) { source } else { none }
}

// The span has the same bytes in this flash as it should have in `block`.
pub spec fn Span.is_intact(self, flash: [[u8]], block: [u8]) -> Bool {
  @end <= block.size and match @origin {
    :copied(source, offset) => source < flash.size
      and offset + @end - @start <= flash[source].size
      and flash[source][offset..offset + @end - @start] == block[@start..@end]
    :erased => every at in @start..@end { block[at] == 0xff }
  }
}

// The bytes that a part gives, from the table in PROTOCOL.md.
pub spec fn Part.bytes_in(self, flash: [[u8]]) -> [u8] {
  match self {
    :fresh(bytes) => bytes
    :copied(source, start, length) => flash.get(source)?.slice(start, start + length) else []
    :erased(length) => repeated_byte(0xff, length)
  }
}

// How many of the block's bytes it gives.
pub fn Part.length(self) -> Size {
  match self {
    :fresh(bytes) => bytes.size
    :copied(_, _, length) | :erased(length) => length
  }
}

// How much of a reply it takes up.
pub fn Part.size(self) -> Int {
  match self {
    :fresh(bytes) => fresh_header_size + bytes.size
    :copied(_, _, _) => copied_size
    :erased(_) => erased_size
  }
}

pub spec fn spliced(parts: [Part], flash: [[u8]]) -> [u8] {
  parts.flat_map(part => part.bytes_in(flash))
}

// The parts fit in a reply, and none is empty. While the spans are intact, they give the block's
// bytes from `offset` on, and don't pass its end.
pub spec fn gives_next_bytes(parts: [Part], spans: [Span], block: [u8], offset: Int) -> Bool {
  parts.size > 0
    and (every part in parts { part.length() > 0 })
    and parts.sum(part => part.size()) <= 1024
    and 0 <= offset <= block.size
    and every flash: [[u8]] {
      if every span in spans { span.is_intact(flash, block) } {
        spliced(parts, flash).is_prefix_of(block[offset..])
      }
    }
}

// As many parts as one reply has room for, which give the image's block from `offset` on.
pub fn parts_from(
  spans: [Span],
  image: [u8],
  size: BlockSize,
  number: Size,
  offset: Size,
) -> List<Part> {
  require number * size < image.size and offset < size

  claim gives_next_bytes(result, spans, block_bytes(image, size, number), offset)

  var parts = List<Part>(), at = offset, room = max_piece_size
  var next = spans.partition_point(span => span.end <= offset)
  while at < size and room > fresh_header_size {
    part: Part = match spans.get(next) {
      some(span) if span.start <= at < span.end <= size => {
        next += 1
        span.part_from(at)
      }
      upcoming => {
        gap_end = if upcoming is some(span) and at < span.start < size { span.start } else { size }
        end = min(gap_end, at + room - fresh_header_size)
        :fresh(blocks.part_of_block(image, size, number, at, end))
      }
    }

    if part.size() > room { break }
    room -= part.size()
    at += part.length()
    parts.push(part)
  }

  parts
}

fn Span.part_from(self, at: Size) -> Part {
  require @start <= at < @end

  match @origin {
    :copied(source, offset) => :copied(source, u32(offset + at - @start), u32(@end - at))
    :erased => :erased(u32(@end - at))
  }
}
