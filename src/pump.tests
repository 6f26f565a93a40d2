// A controller for tests, written from PROTOCOL.md with none of the server's code. It keeps no
// record of its progress.
import crc
import cursor
import sha256 { sha256 }

pub fn sealed(bytes: [u8]) -> List<u8> { concat([bytes, crc.crc32(0, bytes).be_bytes()]) }

pub fn request(kind: u8, id: u64, controller: u64, fields: [u8] = []) -> List<u8> {
  sealed(concat(["HPP1", [kind], id.be_bytes(), controller.be_bytes(), fields]))
}

pub type Phase =
  | hello
  | begin
  | fetch
  | written(target: Size)
  | confirm(checksum: u32)
  | verify
  | done

pub data Pump {
  serial: u64,
  block_size: Size,
  image_blocks: Size,
  scratch_blocks: u16,
  flash: List<u8>,
  image_size: Size,
  stuck_block: Size? = none,  // Writes to it have no effect.
  can_splice: Bool = false,

  // A power cut loses these.
  phase: Phase = :hello,
  id: u64 = 0,
  token: u64 = 0,
  step: u32 = 0,
  download: List<u8> = [],
  kind: u8 = 0,  // of the step's replies so far

  // These are for tests to look at.
  steps_done: Size = 0,
  bytes_downloaded: Size = 0,
  mismatches: Size = 0,
  splices: Size = 0,
  sessions: Size = 0,
  targets: List<Size> = [],  // of every write
  fetched_size: Size = 0,    // of the datagrams that answered its FETCHes
}

pub fn Pump.new(
  serial: u64,
  image: [u8],
  block_size: Size,
  image_blocks: Size,
  scratch_blocks: u16,
) -> Pump {
  var flash = copy image
  flash.grow_to((image_blocks + scratch_blocks) * block_size, '?')
  Pump { serial, block_size, image_blocks, scratch_blocks, flash, image_size: image.size }
}

pub fn Pump.image(self) -> [u8] { @flash[..@image_size] }

pub fn Pump.block(self, number: Size) -> [u8] { @flash[number * @block_size..][..@block_size] }

fn Pump.enter(edit self, phase: Phase) {
  @phase = phase
  @id += 1
}

// The request that it's waiting for an answer to.
pub fn Pump.next_request(edit self) -> List<u8> {
  if @phase is :written(target) { @enter(:confirm(crc.crc32(0, @block(target)))) }
  (kind, fields) = match @phase {
    :hello => return request(1, @id, @serial)
    :begin => {
      sizes = concat([u32(@block_size).be_bytes(), u32(@image_blocks).be_bytes()])
      (
        if @can_splice { 6 } else { 2 },
        concat([sizes, @scratch_blocks.be_bytes(), sha256(@image())]),
      )
    }
    :fetch => (3, concat([@step.be_bytes(), u32(@download.size).be_bytes()]))
    :confirm(checksum) => (4, concat([@step.be_bytes(), checksum.be_bytes()]))
    :verify => (5, concat([sha256(@image())]))
    :written(_) | :done => panic("there's nothing to ask")
  }

  request(u8(kind), @id, @serial, concat([@token.be_bytes(), fields]))
}

pub fn Pump.receive(edit self, datagram: [u8]) {
  if datagram.be64(5) != @id { return }
  expect datagram == sealed(datagram[..datagram.size - 4])
  if @phase is :fetch { @fetched_size += datagram.size }
  @obey(datagram[4], datagram[13..datagram.size - 4]) catch _ { panic("the reply is too short") }
}

fn Pump.obey(edit self, kind: u8, body: [u8]) {
  var fields = cursor.new(body)
  match kind {
    0x81 => {
      @token = fields.be64()
      @sessions += 1
      @enter(:begin)
    }
    0x82 => {
      @step = fields.be32()
      @download = []
      if @step < fields.be32() { return @enter(:fetch) }
      @image_size = fields.be32()
      @enter(:verify)
    }
    0x83 => @write(fields.be32(), copy @block(fields.be32()))
    0x84 => {
      target = fields.be32()
      @bytes_downloaded += fields.rest.size
      @add_to_block(kind, target, fields.rest)
    }
    0x86 => {
      expect @can_splice
      target = fields.be32()
      @splices += 1
      @add_to_block(kind, target, @spliced(target, fields.rest))
    }
    0x85 => @enter(:done)
    0xff => match fields.u8() {
      1 => {}
      2 => @enter(:hello)
      6 => {
        @mismatches += 1
        @enter(:hello)
      }
      else => panic("the server refused a request that follows the protocol")
    }
    else => panic("that's no reply")
  }
}

// The bytes that a SPLICE's parts give.
pub fn Pump.spliced(self, target: Size, parts: [u8]) -> List<u8> {
  expect 0 < parts.size <= 1024
  var fields = cursor.new(parts), bytes = List<u8>()
  while not fields.is_at_end() {
    part = match fields.u8() {
      0 => copy fields.bytes(fields.be16())
      1 => {
        source = fields.be32()
        expect source != target
        copy @block(source)[fields.be32()..][..fields.be32()]
      }
      2 => List.filled(fields.be32(), u8(0xff))
      else => panic("that's no part")
    }

    expect not part.is_empty()
    bytes.append(part)
  }

  bytes
}

fn Pump.add_to_block(edit self, kind: u8, target: Size, bytes: [u8]) {
  expect @download.is_empty() or kind == @kind
  @kind = kind
  @download.extend(bytes)
  if @download.size < @block_size { @enter(:fetch) } else { @write(target, @download) }
}

fn Pump.write(edit self, target: Size, bytes: [u8]) {
  expect bytes.size == @block_size
  if @stuck_block != target {
    for offset, byte in bytes { @flash[target * @block_size + offset] = byte }
  }

  @steps_done += 1
  @targets.push(target)
  @enter(:written(target))
}

// A technician installs an image by cable. The rest of the flash stays as it is.
pub fn Pump.reflash(edit self, image: [u8]) {
  for offset, byte in image { @flash[offset] = byte }

  @image_size = image.size
  @enter(:hello)
}

// A block that was being written is left half erased.
pub fn Pump.lose_power(edit self) {
  if @phase is :written(target) {
    for offset in @block_size / 2..@block_size { @flash[target * @block_size + offset] = 0xff }
  }

  @enter(:hello)
}
