// The datagrams that a controller and the server exchange. PROTOCOL.md describes them.
must not panic

import crc
import cursor { Cursor }

const magic = "HPP1"
const checksum_size = 4
pub const max_request_size = 128

pub type ControllerId = u64

// The reply repeats `id`, so that the controller can tell it from a late reply to another request.
pub data Request { id: u64, controller: ControllerId, command: Command }

pub type Command = | hello

pub type Reply = welcome(token: u64) | refused(Refusal)

pub table Refusal | code: u8 {
  try_later       | 1
}

pub data Malformed {}

pub fn decode(datagram: [u8]) -> Request fails Malformed {
  end = datagram.size - checksum_size
  if end < 0 or datagram.be32(end) != crc.crc32(0, datagram[..end]) { fail Malformed {} }
  var fields = cursor.new(datagram[..end].strip_prefix(magic) else fail Malformed {})
  request = read_request(edit fields) catch _ { fail Malformed {} }
  if not fields.is_at_end() { fail Malformed {} }
  request
}

fn read_request(edit fields: Cursor) -> Request {
  kind = fields.u8()
  id = fields.be64()
  controller = fields.be64()
  command: Command = match kind {
    1 => :hello
    else => fail Malformed {}
  }

  Request { id, controller, command }
}

table kind_of(reply: Reply) -> u8 {
  :welcome(_) => 0x81
  :refused(_) => 0xff
}

pub fn encode(request_id: u64, reply: Reply) -> List<u8> {
  var datagram = copy magic.bytes
  datagram.push(kind_of(reply))
  datagram.put_be64(request_id)
  match reply {
    :welcome(token) => datagram.put_be64(token)
    :refused(refusal) => datagram.push(refusal.code)
  }

  datagram.put_be32(crc.crc32(0, datagram))
  datagram
}
