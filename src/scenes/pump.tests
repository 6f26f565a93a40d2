// A controller for tests, written from PROTOCOL.md with none of the server's code. It keeps no
// record of its progress.
import crc
import sha256 { sha256 }
import ./datagrams { Part, Reply, id_of, read_reply, request }

pub type Phase =
  | hello
  | begin
  | fetch
  | written(target: Size)
  | confirm(checksum: u32)
  | verify
  | done

pub data Pump {
  serial: u64,
  block_size: Size,
  image_blocks: Size,
  scratch_blocks: u16,
  flash: List<u8>,
  image_size: Size,
  stuck_block: Size? = none,  // Writes to it have no effect.
  can_splice: Bool = false,

  // A power cut loses these.
  phase: Phase = :hello,
  id: u64 = 0,
  token: u64 = 0,
  step: u32 = 0,
  download: List<u8> = [],
  is_splicing: Bool = false,  // whether the download came in SPLICEs

  // These are for tests to look at.
  steps_done: Size = 0,
  bytes_downloaded: Size = 0,
  mismatches: Size = 0,
  splices: Size = 0,
  sessions: Size = 0,
  targets: List<Size> = [],  // of every write
  fetched_size: Size = 0,    // of the datagrams that answered its FETCHes
}

pub fn Pump.new(
  serial: u64,
  image: [u8],
  block_size: Size,
  image_blocks: Size,
  scratch_blocks: u16,
) -> Pump {
  var flash = copy image
  flash.grow_to((image_blocks + scratch_blocks) * block_size, '?')
  Pump { serial, block_size, image_blocks, scratch_blocks, flash, image_size: image.size }
}

pub fn Pump.image(self) -> [u8] { @flash[..@image_size] }

pub fn Pump.block(self, number: Size) -> [u8] { @flash[number * @block_size..][..@block_size] }

fn Pump.enter(edit self, phase: Phase) {
  @phase = phase
  @id += 1
}

// The request that it's waiting for an answer to.
pub fn Pump.next_request(edit self) -> List<u8> {
  if @phase is :written(target) { @enter(:confirm(crc.crc32(0, @block(target)))) }
  (kind, fields) = match @phase {
    :hello => return request(1, @id, @serial)
    :begin => {
      sizes = concat([u32(@block_size).be_bytes(), u32(@image_blocks).be_bytes()])
      (
        if @can_splice { 6 } else { 2 },
        concat([sizes, @scratch_blocks.be_bytes(), sha256(@image())]),
      )
    }
    :fetch => (3, concat([@step.be_bytes(), u32(@download.size).be_bytes()]))
    :confirm(checksum) => (4, concat([@step.be_bytes(), checksum.be_bytes()]))
    :verify => (5, concat([sha256(@image())]))
    :written(_) | :done => panic("there's nothing to ask")
  }

  request(u8(kind), @id, @serial, concat([@token.be_bytes(), fields]))
}

// Returns the reply, or none if the datagram isn't the one that it's waiting for.
pub fn Pump.receive(edit self, datagram: [u8]) -> Reply? {
  if id_of(datagram) != @id { return none }
  if @phase is :fetch { @fetched_size += datagram.size }
  reply = read_reply(datagram)
  @obey(reply)
  reply
}

fn Pump.obey(edit self, reply: Reply) {
  match reply {
    :welcome(token) => {
      @token = token
      @sessions += 1
      @enter(:begin)
    }
    :progress(next_step, step_count, image_size) => {
      @step = next_step
      @download = []
      if next_step < step_count { return @enter(:fetch) }
      @image_size = image_size
      @enter(:verify)
    }
    :move(target, source) => @write(target, copy @block(source))
    :write(target, piece) => {
      @bytes_downloaded += piece.size
      @add_to_block(target, piece, is_spliced: false)
    }
    :splice(target, parts) => {
      expect @can_splice
      @splices += 1
      @add_to_block(target, @spliced(target, parts), is_spliced: true)
    }
    :installed => @enter(:done)
    :refused(1) => {}
    :refused(2) => @enter(:hello)
    :refused(6) => {
      @mismatches += 1
      @enter(:hello)
    }
    :refused(_) => panic("the server refused a request that follows the protocol")
  }
}

// The bytes that a SPLICE's parts give.
pub fn Pump.spliced(self, target: Size, parts: [Part]) -> List<u8> {
  parts.flat_map(part => {
    bytes = match part {
      :fresh(sent) => copy sent
      :copied(source, start, length) => {
        expect source != target
        copy @block(source)[start..][..length]
      }
      :erased(length) => List.filled(length, u8(0xff))
    }

    expect not bytes.is_empty()
    bytes
  })
}

fn Pump.add_to_block(edit self, target: Size, bytes: [u8], is_spliced: Bool) {
  expect @download.is_empty() or is_spliced == @is_splicing
  @is_splicing = is_spliced
  @download.extend(bytes)
  if @download.size < @block_size { @enter(:fetch) } else { @write(target, @download) }
}

fn Pump.write(edit self, target: Size, bytes: [u8]) {
  expect bytes.size == @block_size
  if @stuck_block != target {
    for offset, byte in bytes { @flash[target * @block_size + offset] = byte }
  }

  @steps_done += 1
  @targets.push(target)
  @enter(:written(target))
}

// A technician installs an image by cable. The rest of the flash stays as it is.
pub fn Pump.reflash(edit self, image: [u8]) {
  for offset, byte in image { @flash[offset] = byte }

  @image_size = image.size
  @enter(:hello)
}

// A block that was being written is left half erased.
pub fn Pump.lose_power(edit self) {
  if @phase is :written(target) {
    for offset in @block_size / 2..@block_size { @flash[target * @block_size + offset] = 0xff }
  }

  @enter(:hello)
}
