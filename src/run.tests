// A model in which nothing could happen would keep its claims too. These tests show that its runs
// get through a patch.
import sha256 { sha256 }
import system { FakeDisk }
import ./blocks { Layout }
import ./choosing { Device }
import ./library { Library }
import ./noise { noise, with_inserted }
import ./plan_cache { plan_for_patch }

// Each block takes two datagrams.
const layout = Layout { block_size: 1025, image_blocks: 3, scratch_blocks: 1 }
const address = "pump"

fn blocks_of(letters: Str) -> Flash { letters.bytes.map(letter => List.filled(1025, letter)) }

fn image_in(blocks: Flash) -> List<u8> { concat([blocks[0], blocks[1], blocks[2]]) }

fn disk_with_images() -> FakeDisk {
  var disk = FakeDisk.new()
  for name in ["abc", "bax"] { disk.files["images/{name}"] = image_in(blocks_of(name)) }
  disk
}

with Fs, Disk, FileInfo, FileControl = disk_with_images()

fn session(token: Size, greeting: u64) -> Session {
  Session { caller: Caller { token: u64(token), address }, greeting, opened_at: Moment.epoch() }
}

fn Run.deliver_begin(edit self, images: Library, sent: Begin, is_heard: Bool) {
  device = Device { installed: sha256(image_in(sent.flash)), layout, can_splice: sent.can_splice }
  choice = choosing.choose(images, @row, device) else panic("it fits")
  @begin_arrives(
    sent,
    address,
    plan_for_patch(images, choice.patch) else panic("it's planned"),
    is_reflashed: choice.dropped == :reflashed,
    is_heard: is_heard,
  )
}

// Does what comes next, and starts again if the server refuses it.
fn Run.advance(edit self, images: Library, can_splice: Bool = false) {
  before = copy @phase
  match before {
    :hello => @hello_arrives(session(@tokens.size, @greeting), false, true, can_splice)
    :begin => @deliver_begin(images, @begins[@begins.size - 1], true)
    :fetch(_, _) => @fetch_arrives(address)
    :write(_, _, _) => @finish_write()
    :confirm(_) => @confirm_arrives(@confirms[@confirms.size - 1], address, true)
    :verify => @verify_arrives(Caller { token: @token, address }, sha256(image_in(@flash)))
  }

  if @phase == before { @restart(@greeting + 1, []) }
}

type Mishap = power_cut | late_hello | forgotten | late_begin | late_confirm

fn Run.suffer(edit self, images: Library, mishap: Mishap) {
  match mishap {
    :power_cut => @restart(@greeting + 1, blocks_of("!")[0])
    :late_hello | :forgotten =>
      @hello_arrives(session(@tokens.size, 0), mishap is :forgotten, false)
    :late_begin => for sent in copy @begins { @deliver_begin(images, sent, false) }
    :late_confirm => for sent in copy @confirms { @confirm_arrives(sent, address, false) }
  }
}

fn Run.finish(edit self, images: Library, can_splice: Bool = false) {
  for _ in 0..30 {
    if @row.stage is :verified(_) { return }
    @advance(images, can_splice)
  }

  panic("the patch never ended")
}

test "with no mishap, a run confirms each step once" {
  var run = Run(blocks_of("abc?"), session(0, 1))
  run.finish(library.load("images", "bax"))
  expect run.flash == blocks_of("baxa")
  expect run.confirms.map(sent => sent.step) == [0, 1, 2, 3]
}

type Pause = Int where 0 <= it <= 8

test "after any mishaps, a run still gets to the new image" (mishaps: [(Pause, Mishap)]) {
  images = library.load("images", "bax")
  var run = Run(blocks_of("abc?"), session(0, 1))
  for (pause, mishap) in mishaps {
    for _ in 0..pause { run.advance(images) }

    run.suffer(images, mishap)
  }

  run.finish(images)
  expect run.flash[..3] == blocks_of("bax")
}

test "so does one that asks for splices in some of its sessions" (
  mishaps: [(Pause, Mishap, Bool)],
) {
  start = List.filled_by(4, block => noise(1025, u64(block)))
  shifted = with_inserted(image_in(start), 0, "ten bytes!").first_items(3 * 1025).list()
  Fs.files["shift/old"] = image_in(start)
  Fs.files["shift/new"] = shifted
  images = library.load("shift", "new")
  var run = Run(start, session(0, 1))
  for (pause, mishap, can_splice) in mishaps {
    for _ in 0..pause { run.advance(images, can_splice) }

    run.suffer(images, mishap)
  }

  run.finish(images, can_splice: true)
  expect image_in(run.flash) == shifted

  // Only a spliced patch uses the scratch block here.
  if mishaps.is_empty() { expect run.flash[3] != start[3] }
}
