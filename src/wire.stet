// The datagrams that a controller and the server exchange. PROTOCOL.md describes them.
must not panic

import crc
import cursor { Cursor }
import ./blocks { BlockSize, ImageBlocks, Layout }
import ./parts { Part }
import ./plan { Digest }

const magic = "HPP1"
const checksum_size = 4
pub const max_request_size = 128

// The most that a WRITE's bytes or a SPLICE's parts take up. This keeps a reply within the smallest
// packet of IPv6.
pub const max_piece_size = 1024

pub type ControllerId = u64

// The reply repeats `id`, so that the controller can tell it from a late reply to another request.
pub data Request { id: u64, controller: ControllerId, command: Command }

// A BEGIN has no layout if that's out of range.
pub type Command =
  | hello
  | begin(token: u64, layout: Layout?, installed: Digest, can_splice: Bool)
  | fetch(token: u64, step: u32, offset: u32)
  | confirm(token: u64, step: u32, checksum: u32)
  | verify(token: u64, digest: Digest)

pub type Reply =
  | welcome(token: u64)
  | progress(next_step: u32, step_count: u32, image_size: u32)
  | move(target: u32, source: u32)
  | write(target: u32, piece: List<u8>)
  | splice(target: u32, parts: List<Part>)
  | installed
  | refused(Refusal)

pub table Refusal | code: u8 {
  try_later       | 1
  no_session      | 2
  out_of_turn     | 3
  bad_layout      | 4
  no_room         | 5
  mismatch        | 6
}

pub data Malformed {}

pub fn decode(datagram: [u8]) -> Request fails Malformed {
  end = datagram.size - checksum_size
  if end < 0 or datagram.be32(end) != crc.crc32(0, datagram[..end]) { fail Malformed {} }
  var fields = cursor.new(datagram[..end].strip_prefix(magic) else fail Malformed {})
  request = read_request(edit fields) catch _ { fail Malformed {} }
  if not fields.is_at_end() { fail Malformed {} }
  request
}

fn read_request(edit fields: Cursor) -> Request {
  kind = fields.u8()
  id = fields.be64()
  controller = fields.be64()
  command: Command = match kind {
    1 => :hello
    2 | 6 => :begin(fields.be64(), read_layout(edit fields), read_digest(edit fields), kind == 6)
    3 => :fetch(fields.be64(), fields.be32(), fields.be32())
    4 => :confirm(fields.be64(), fields.be32(), fields.be32())
    5 => :verify(fields.be64(), read_digest(edit fields))
    else => fail Malformed {}
  }

  Request { id, controller, command }
}

fn read_layout(edit fields: Cursor) -> Layout? {
  block_size = BlockSize.of(fields.be32())
  image_blocks = ImageBlocks.of(fields.be32())
  scratch_blocks = fields.be16()
  Layout { block_size: try block_size, image_blocks: try image_blocks, scratch_blocks }
}

fn read_digest(edit fields: Cursor) -> Digest {
  var digest = [u8(0); 32]
  for edit byte in digest { byte = fields.u8() }

  digest
}

table kind_of(reply: Reply) -> u8 {
  :welcome(_)        => 0x81
  :progress(_, _, _) => 0x82
  :move(_, _)        => 0x83
  :write(_, _)       => 0x84
  :installed         => 0x85
  :splice(_, _)      => 0x86
  :refused(_)        => 0xff
}

// A reply's kind and fields, from the table in PROTOCOL.md.
spec fn spelling_of(reply: Reply) -> (u8, [u8]) {
  match reply {
    :welcome(token) => (0x81, big_endian_bytes(token, 8))
    :progress(next_step, step_count, image_size) => (
      0x82,
      big_endian_bytes(next_step, 4)
        + big_endian_bytes(step_count, 4)
        + big_endian_bytes(image_size, 4),
    )
    :move(target, source) => (0x83, big_endian_bytes(target, 4) + big_endian_bytes(source, 4))
    :write(target, piece) => (0x84, big_endian_bytes(target, 4) + piece)
    :installed => (0x85, [])
    :splice(target, parts) => (0x86, big_endian_bytes(target, 4) + spelling_of_parts(parts))
    :refused(refusal) => (0xff, [refusal.code])
  }
}

spec fn spelling_of_parts(parts: [Part]) -> [u8] {
  opaque

  parts.flat_map(part => spelling_of_part(part))
}

spec fn spelling_of_part(part: Part) -> [u8] {
  match part {
    :fresh(bytes) => [0x00] + big_endian_bytes(bytes.size, 2) + bytes
    :copied(source, start, length) => [0x01]
      + big_endian_bytes(source, 4)
      + big_endian_bytes(start, 4)
      + big_endian_bytes(length, 4)
    :erased(length) => [0x02] + big_endian_bytes(length, 4)
  }
}

pub fn encode(request_id: u64, reply: Reply) -> List<u8> {
  spec spelling = spelling_of(reply)
  spec body = "HPP1".bytes + [spelling.0] + big_endian_bytes(request_id, 8) + spelling.1

  claim result == body + big_endian_bytes(crc.crc32_of(0, body), 4)

  var datagram = copy magic.bytes
  datagram.push(kind_of(reply))
  datagram.put_be64(request_id)
  match reply {
    :welcome(token) => datagram.put_be64(token)
    :progress(next_step, step_count, image_size) => {
      for number in [next_step, step_count, image_size] { datagram.put_be32(number) }
    }
    :move(target, source) => {
      for number in [target, source] { datagram.put_be32(number) }
    }
    :write(target, piece) => {
      datagram.put_be32(target)
      datagram.extend(piece)
    }
    :installed => {}
    :splice(target, parts) => {
      datagram.put_be32(target)
      put_parts(edit datagram, parts)
    }
    :refused(refusal) => datagram.push(refusal.code)
  }

  datagram.put_be32(crc.crc32(0, datagram))
  datagram
}

fn put_parts(edit datagram: List<u8>, parts: [Part]) {
  claim datagram == old datagram + spelling_of_parts(parts)

  for part in parts { put_part(edit datagram, part) }
}

fn put_part(edit datagram: List<u8>, part: Part) {
  claim datagram == old datagram + spelling_of_part(part)
  claim datagram.size == old datagram.size + part.size()

  match part {
    :fresh(bytes) => {
      datagram.push(0x00)
      datagram.put_be16(u16(bytes.size))
      datagram.extend(bytes)
    }
    :copied(source, start, length) => {
      datagram.push(0x01)
      for number in [source, start, length] { datagram.put_be32(number) }
    }
    :erased(length) => {
      datagram.push(0x02)
      datagram.put_be32(length)
    }
  }
}
