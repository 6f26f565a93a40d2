// Cuts a spliced block into the parts that replies carry.
must not panic

import ./blocks { BlockSize, block_bytes }
import ./spans { Span }
import ./wire { max_piece_size }

// The bytes that a part takes up, apart from any fresh ones.
const fresh_header_size = 3
const copied_size = 13
const erased_size = 5

pub type Piece = List<u8> where it.size <= max_piece_size

pub type Part =
  | fresh(bytes: Piece)
  | copied(source: u32, start: u32, length: u32)
  | erased(length: u32)

// The bytes that a part gives, from the table in PROTOCOL.md.
pub spec fn Part.bytes_in(self, flash: [[u8]]) -> [u8] {
  match self {
    :fresh(bytes) => bytes
    :copied(source, start, length) => flash.get(source)?.slice(start, start + length) else []
    :erased(length) => repeated_byte(0xff, length)
  }
}

// How many of the block's bytes it gives.
pub fn Part.length(self) -> Size {
  match self {
    :fresh(bytes) => bytes.size
    :copied(_, _, length) | :erased(length) => length
  }
}

// How much of a reply it takes up.
pub fn Part.size(self) -> Int {
  match self {
    :fresh(bytes) => fresh_header_size + bytes.size
    :copied(_, _, _) => copied_size
    :erased(_) => erased_size
  }
}

pub spec fn spliced(parts: [Part], flash: [[u8]]) -> [u8] {
  parts.flat_map(part => part.bytes_in(flash))
}

// While the spans are intact, the parts give these bytes of the block.
spec fn give(parts: [Part], spans: [Span], block: [u8], from: Int, to: Int) -> Bool {
  0 <= from <= to <= block.size and every flash: [[u8]] {
    if every span in spans { span.is_intact(flash, block) } {
      spliced(parts, flash) == block[from..to]
    }
  }
}

// The parts fit in a reply, and none is empty. They give the block's bytes from `offset` on, and
// don't pass its end.
pub spec fn gives_next_bytes(parts: [Part], spans: [Span], block: [u8], offset: Int) -> Bool {
  parts.size > 0
    and (every part in parts { part.length() > 0 })
    and parts.sum(part => part.size()) <= 1024
    and give(parts, spans, block, offset, offset + parts.sum(part => part.length()))
}

// As many parts as one reply has room for, which give the image's block from `offset` on.
pub fn parts_from(
  spans: [Span],
  image: [u8],
  size: BlockSize,
  number: Size,
  offset: Size,
) -> List<Part> {
  require number * size < image.size and offset < size

  spec block = block_bytes(image, size, number)

  claim gives_next_bytes(result, spans, block, offset)
  claim 0 < result.sum(part => part.length()) <= size - offset

  var parts = List<Part>(), at = offset, room = max_piece_size
  var next = spans.partition_point(span => span.end <= offset)
  while at < size and room > fresh_header_size {
    invariant at == offset + parts.sum(part => part.length()) and offset <= at <= size
    invariant room == max_piece_size - parts.sum(part => part.size())
      and 0 <= room <= max_piece_size
    invariant give(parts, spans, block, offset, at)

    part = part_at(spans, next, image, size, number, at, room)
    if part.size() > room { break }
    if part is not :fresh(_) { next += 1 }
    room -= part.size()
    at += part.length()
    parts.push(part)
  }

  parts
}

// The rest of span `next` if that has begun, or else as many of the bytes before it as will fit.
fn part_at(
  spans: [Span],
  next: Int,
  image: [u8],
  size: BlockSize,
  number: Size,
  at: Size,
  room: Size,
) -> Part {
  require number * size < image.size and at < size and fresh_header_size < room <= max_piece_size

  claim 0 < result.length() <= size - at and result.size() <= max(room, copied_size)
  claim result is :fresh(_) or 0 <= next < spans.size
  claim every flash: [[u8]] {
    if every span in spans { span.is_intact(flash, block_bytes(image, size, number)) } {
      result.bytes_in(flash) == block_bytes(image, size, number)[at..at + result.length()]
    }
  }

  var end = min(size, at + room - fresh_header_size)
  if spans.get(next) is some(span) {
    if span.start <= at < span.end <= size { return rest_of(span, at) }
    if at < span.start { end = min(end, span.start) }
  }

  :fresh(blocks.part_of_block(image, size, number, at, end))
}

fn rest_of(span: Span, at: Size) -> Part {
  require span.start <= at < span.end

  claim result is not :fresh(_) and result.length() == span.end - at
  claim every flash: [[u8]], block: [u8] {
    if span.is_intact(flash, block) { result.bytes_in(flash) == block[at..span.end] }
  }

  match span.origin {
    :copied(source, offset) => :copied(source, u32(offset + at - span.start), u32(span.end - at))
    :erased => :erased(u32(span.end - at))
  }
}
