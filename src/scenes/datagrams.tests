// Builds requests and reads replies as PROTOCOL.md says, with none of the server's code.
import crc
import cursor { Cursor }
import sha256 { sha256 }

// The controller that a test plays, unless it says otherwise.
pub const usual_serial: u64 = 7

fn sealed(bytes: [u8]) -> List<u8> { concat([bytes, crc.crc32(0, bytes).be_bytes()]) }

pub fn request(kind: u8, id: u64, controller: u64, fields: [u8] = []) -> List<u8> {
  sealed(concat(["HPP1", [kind], id.be_bytes(), controller.be_bytes(), fields]))
}

// A request or a reply has its id after "HPP1" and its kind.
pub fn id_of(datagram: [u8]) -> u64? { datagram.be64(5) }

pub fn hello(id: u64) -> List<u8> { request(1, id, usual_serial) }

// The server only repeats the id of these requests, so they can all have the same one.
fn in_session(kind: u8, token: u64, fields: [u8]) -> List<u8> {
  request(kind, 9, usual_serial, concat([token.be_bytes(), fields]))
}

pub fn begin(
  token: u64,
  image: [u8],
  block_size: u32 = 4,
  blocks: u32 = 6,
  scratch: u16 = 1,
  can_splice: Bool = false,
) -> List<u8> {
  layout = concat([block_size.be_bytes(), blocks.be_bytes(), scratch.be_bytes()])
  in_session(if can_splice { 6 } else { 2 }, token, concat([layout, sha256(image)]))
}

pub fn fetch(token: u64, step: u32, offset: u32 = 0) -> List<u8> {
  in_session(3, token, concat([step.be_bytes(), offset.be_bytes()]))
}

pub fn confirm(token: u64, step: u32, block: [u8]) -> List<u8> {
  in_session(4, token, concat([step.be_bytes(), crc.crc32(0, block).be_bytes()]))
}

pub fn verify(token: u64, image: [u8]) -> List<u8> { in_session(5, token, sha256(image)) }

pub type Part =
  | fresh(bytes: List<u8>)
  | copied(source: u32, start: u32, length: u32)
  | erased(length: u32)

pub type Reply =
  | welcome(token: u64)
  | progress(next_step: u32, step_count: u32, image_size: u32)
  | move(target: u32, source: u32)
  | write(target: u32, piece: List<u8>)
  | splice(target: u32, parts: List<Part>)
  | installed
  | refused(reason: u8)

pub fn progress(next_step: u32, step_count: u32, image: [u8]) -> Reply {
  :progress(next_step, step_count, u32(image.size))
}

pub fn write(target: u32, piece: [u8]) -> Reply { :write(target, copy piece) }

// Fails the test unless the datagram is exactly one reply. So two datagrams that give the same
// Reply differ only in their ids.
pub fn read_reply(datagram: [u8]) -> Reply {
  body = datagram.slice(0, datagram.size - 4) else panic("the reply is too short")
  expect datagram == sealed(body)
  var fields = cursor.new(body.strip_prefix("HPP1") else panic("that's no reply"))
  reply = read_fields(edit fields) catch _ { panic("the reply is too short") }
  expect fields.is_at_end()
  reply
}

fn read_fields(edit fields: Cursor) -> Reply {
  kind = fields.u8()
  _id = fields.be64()
  match kind {
    0x81 => :welcome(fields.be64())
    0x82 => :progress(fields.be32(), fields.be32(), fields.be32())
    0x83 => :move(fields.be32(), fields.be32())
    0x84 => :write(fields.be32(), copy fields.bytes(fields.rest.size))
    0x85 => :installed
    0x86 => :splice(fields.be32(), read_parts(edit fields))
    0xff => :refused(fields.u8())
    else => panic("that's no reply")
  }
}

fn read_parts(edit fields: Cursor) -> List<Part> {
  expect 0 < fields.rest.size <= 1024
  var parts = List<Part>()
  while not fields.is_at_end() {
    parts.push(match fields.u8() {
      0 => :fresh(copy fields.bytes(fields.be16()))
      1 => :copied(fields.be32(), fields.be32(), fields.be32())
      2 => :erased(fields.be32())
      else => panic("that's no part")
    })
  }

  parts
}
