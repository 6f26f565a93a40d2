// These tests run the real main on a simulated network, disk and clock. They build and read
// datagrams as PROTOCOL.md says, with none of the server's code.
import codec
import crc
import random
import sha256 { sha256 }
import tasks
import server/scenarios { checkpoint, kill, power_loss, send_sigterm, set_disk_fault, start }
import ./blocks { Image, Layout }
import ./noise { noise, with_inserted }
import ./plan { Plan }
import ./pump { Pump, request, sealed }

with scenarios

// In blocks of four bytes, this patch has a block that stays, a move, a circle and fresh bytes.
const v1 = "bootpumpfansheat"
const v2 = "bootfanspumpwifiheatok"

fn arguments(new: Str, recalled: [Text] = []) -> List<Text> {
  var words: List<Text> = ["--listen", "127.0.0.1:8090", "--images", "images", "--new", new]
  for name in recalled { words.extend(["--recall", name]) }

  words
}

fn with_server(scenario: fn()) {
  scenarios.run(
    main,
    settings: arguments("v2").map(word => word[..]),
    files: [("images/v1", v1), ("images/v2", v2)],
    scenario,
  )
}

// Sends a datagram from the named socket, and returns the reply, which is empty if none came.
fn send(socket: Str, datagram: [u8]) -> List<u8> {
  scenarios.udp_connect_to(socket, 8090)
  scenarios.write_bytes(socket, datagram, 1s).bytes()
}

fn reply_of(kind: u8, id: u64, fields: [u8]) -> List<u8> {
  sealed(concat(["HPP1", [kind], id.be_bytes(), fields]))
}

fn refusal(reason: u8) -> List<u8> { reply_of(0xff, 9, [reason]) }

fn progress(next_step: u32, step_count: u32, image: Str = v2) -> List<u8> {
  reply_of(0x82, 9, concat([
    next_step.be_bytes(),
    step_count.be_bytes(),
    u32(image.size).be_bytes(),
  ]))
}

fn begin(
  token: u64,
  image: Str,
  block_size: u32 = 4,
  blocks: u32 = 6,
  scratch: u16 = 1,
  kind: u8 = 2,
) -> List<u8> {
  layout = concat([block_size.be_bytes(), blocks.be_bytes(), scratch.be_bytes()])
  request(kind, 9, 7, concat([token.be_bytes(), layout, sha256(image)]))
}

fn fetch(token: u64, step: u32, offset: u32 = 0) -> List<u8> {
  request(3, 9, 7, concat([token.be_bytes(), step.be_bytes(), offset.be_bytes()]))
}

fn confirm(token: u64, step: u32, block: [u8]) -> List<u8> {
  request(4, 9, 7, concat([token.be_bytes(), step.be_bytes(), crc.crc32(0, block).be_bytes()]))
}

fn verify(token: u64, image: Str) -> List<u8> {
  request(5, 9, 7, concat([token.be_bytes(), sha256(image)]))
}

fn installed() -> List<u8> { reply_of(0x85, 9, []) }

fn move(target: u32, source: u32) -> List<u8> {
  reply_of(0x83, 9, concat([target.be_bytes(), source.be_bytes()]))
}

fn write(target: u32, piece: [u8]) -> List<u8> {
  reply_of(0x84, 9, concat([target.be_bytes(), piece]))
}

fn token_for(socket: Str, id: u64) -> u64 {
  hello = request(1, id, 7)
  reply = send(socket, hello)
  token = reply.be64(13) else panic("the reply is too short")
  expect reply == reply_of(0x81, id, token.be_bytes())
  expect reply.size <= hello.size  // So a forged sender can't be flooded.
  token
}

test "each HELLO opens a new session, but a copy of the latest one doesn't" {
  with_server(() => {
    first = token_for("pump", 1)
    expect token_for("pump", 1) == first
    second = token_for("pump", 2)
    expect second != first
    expect token_for("elsewhere", 2) != second
    expect token_for("pump", 1) != first
  })
}

test "a session survives the server's power cut" {
  with_server(() => {
    token = token_for("pump", 1)
    power_loss()
    start([])
    expect token_for("pump", 1) == token
  })
}

test "a controller is told to try later if its session can't be saved" {
  with_server(() => {
    set_disk_fault(:full)
    expect send("pump", request(1, 9, 7)) == refusal(1)
    set_disk_fault(:ok)
    _ = token_for("pump", 9)
  })
}

test "a datagram that isn't a request gets no reply" {
  with_server(() => {
    var damaged = request(1, 1, 7)
    damaged[6] ^= 1
    expect send("pump", damaged).is_empty()
    expect send("pump", [0]).is_empty()
    expect send("pump", request(0x81, 1, 7)).is_empty()
    expect send("pump", request(1, 1, 7, [0])).is_empty()
  })
}

test "the server stops when it's told to" {
  with_server(() => {
    _ = token_for("pump", 1)
    since = checkpoint()
    send_sigterm()
    expect since.exit_codes() == [0] and checkpoint().at - since.at < 1000
  })
}

test "BEGIN plans from the controller's image, for its flash" {
  with_server(() => {
    expect send("pump", begin(token_for("pump", 1), v1)) == progress(0, 6)
    expect send("pump", begin(token_for("pump", 2), v1, scratch: 0)) == progress(0, 5)
    expect send("pump", begin(token_for("pump", 3), "unknown", block_size: 8)) == progress(0, 3)
    expect send("pump", begin(token_for("pump", 4), v2)) == progress(0, 0)
  })
}

test "either kind of BEGIN is refused for a flash that's too small, or out of range" {
  with_server(() => {
    token = token_for("pump", 1)
    kind = each(u8(2), 6)
    expect send("pump", begin(token, v1, blocks: 5, kind: kind)) == refusal(5)
    expect send("pump", begin(token, v1, blocks: 0, kind: kind)) == refusal(4)
    expect send("pump", begin(token, v1, blocks: 65_537, kind: kind)) == refusal(4)
    expect send("pump", begin(token, v1, block_size: 0, kind: kind)) == refusal(4)
    expect send("pump", begin(token, v1, block_size: 1_048_577, kind: kind)) == refusal(4)
    expect send("pump", begin(token, v1, 1_048_576, 65_536, 65_535, kind)) == progress(0, 1)
  })
}

test "a request needs the latest session's token, from that session's address" {
  with_server(() => {
    expect send("pump", begin(0, v1)) == refusal(2)
    earlier = token_for("pump", 1)
    token = token_for("pump", 2)
    expect send("pump", begin(earlier, v1)) == refusal(2)
    expect send("elsewhere", begin(token, v1)) == refusal(2)
    expect send("pump", begin(token, v1)) == progress(0, 6)
  })
}

test "the server doesn't start without its new image, or with an empty one" {
  scenarios.run(main, autostart: false, files: [("images/v1", v1)], () => {
    missing = scenarios.run_command(arguments("v2").join(" "))
    expect missing.exit_code == 2 and missing.stderr.contains("has no image named")
    scenarios.write_file("images/v2", "")
    empty = scenarios.run_command(arguments("v2").join(" "))
    expect empty.exit_code == 2 and empty.stderr.contains("is empty")
  })
}

// The steps from v1 to v2, each with what its target then holds.
fn steps_to_v2() -> List<(List<u8>, List<u8>)> {
  last_block = concat(["ok", [0xff, 0xff]])
  [
    (move(4, 3), concat(["heat"])),
    (write(3, "wifi"), concat(["wifi"])),
    (write(5, last_block), last_block),
    (move(6, 1), concat(["pump"])),
    (move(1, 2), concat(["fans"])),
    (move(2, 6), concat(["pump"])),
  ]
}

// Begins the patch from v1 to v2, and confirms its first steps. Returns the session's token.
fn patch_up_to(steps: Size) -> u64 {
  token = token_for("pump", 1)
  expect send("pump", begin(token, v1)) == progress(0, 6)
  for number, (step, block) in steps_to_v2()[..steps] {
    expect send("pump", fetch(token, u32(number))) == step
    expect send("pump", confirm(token, u32(number), block)) == progress(u32(number + 1), 6)
  }

  token
}

test "only the first unconfirmed step can be fetched" {
  with_server(() => {
    expect send("pump", fetch(token_for("pump", 2), 0)) == refusal(3)
    token = patch_up_to(1)
    for step in [u32(0), 2, 6, u32.max_value()] {
      expect send("pump", fetch(token, step)) == refusal(3)
    }

    for _ in 0..2 { expect send("pump", fetch(token, 1)) == write(3, "wifi") }

    expect send("pump", fetch(token, 1, offset: 3)) == write(3, "i")
    expect send("pump", fetch(token, 1, offset: 4)) == refusal(3)
    expect send("elsewhere", fetch(token, 1)) == refusal(2)
  })
}

test "a copy of an earlier request changes nothing, and a step can't be skipped" {
  with_server(() => {
    token = patch_up_to(2)
    expect send("pump", confirm(token, 1, "wifi")) == progress(2, 6)
    expect send("pump", begin(token, v1)) == progress(2, 6)
    expect send("pump", begin(token, v2)) == progress(2, 6)
    expect send("pump", confirm(token, 3, "pump")) == refusal(3)
  })
}

test "there's no step after the last" {
  with_server(() => {
    token = patch_up_to(6)
    expect send("pump", fetch(token, 6)) == refusal(3)
    expect send("pump", confirm(token, 6, "")) == refusal(3)
  })
}

test "after a power cut at both ends, the patch resumes at the first unconfirmed step" {
  with_server(() => {
    _ = patch_up_to(4)
    power_loss()
    start([])
    token = token_for("pump", 2)
    expect send("pump", begin(token, "bootfa??fanswifi")) == progress(4, 6)
    expect send("pump", fetch(token, 4)) == move(1, 2)
  })
}

test "a confirmation that was sent before a power cut doesn't count after it" {
  with_server(() => {
    late = confirm(patch_up_to(4), 4, "fans")
    expect send("pump", begin(token_for("pump", 2), "bootfansfanswifi")) == progress(4, 6)

    // The controller is now writing step 4 again, and is about to lose power a second time. Not
    // even a late copy of the first HELLO brings the first session back.
    expect send("pump", late) == refusal(2)
    _ = token_for("pump", 1)
    expect send("pump", late) == refusal(2)
    expect send("pump", begin(token_for("pump", 3), "bootfa??fanswifi")) == progress(4, 6)
  })
}

test "a step with the wrong checksum is tried again, in a new session" {
  with_server(() => {
    token = patch_up_to(1)
    expect send("pump", confirm(token, 1, "wife")) == refusal(6)
    expect send("pump", confirm(token, 1, "wifi")) == refusal(2)
    expect send("pump", begin(token_for("pump", 2), "bootpumpfanswife")) == progress(1, 6)
  })
}

test "the patch ends when the whole image is verified, after the last step" {
  with_server(() => {
    token = patch_up_to(5)
    expect send("pump", verify(token, v2)) == refusal(3)
    expect send("pump", confirm(token, 5, "pump")) == progress(6, 6)
    for _ in 0..2 { expect send("pump", verify(token, v2)) == installed() }

    expect send("pump", verify(token, v1)) == refusal(3)
  })
}

test "a late copy of BEGIN doesn't start a finished patch again" {
  with_server(() => {
    token = patch_up_to(6)
    expect send("pump", verify(token, v2)) == installed()
    expect send("pump", begin(token, v1)) == refusal(3)

    next = token_for("pump", 2)
    expect send("pump", begin(token, v1)) == refusal(2)
    expect send("pump", begin(next, v2)) == progress(0, 0)
    expect send("pump", verify(next, v2)) == installed()
  })
}

test "an image that fails to verify is sent whole, and the patch after that is a small one again" {
  with_server(() => {
    token = patch_up_to(6)
    expect send("pump", verify(token, "b00tfanspumpwifiheatok")) == refusal(6)
    expect send("pump", verify(token, v2)) == refusal(2)

    again = token_for("pump", 2)
    expect send("pump", begin(again, v1)) == progress(0, 6)
    expect send("pump", fetch(again, 0)) == write(0, "boot")

    later = token_for("pump", 3)
    expect send("pump", begin(later, v2)) == progress(0, 0)
  })
}

test "after three wrong checksums in a row, the image is sent whole" {
  with_server(() => {
    expect send("pump", confirm(patch_up_to(0), 0, "hot?")) == refusal(6)
    token = token_for("pump", 2)
    expect send("pump", begin(token, v1)) == progress(0, 6)
    expect send("pump", confirm(token, 0, "heat")) == progress(1, 6)
    for attempt in u64(3)..6 {
      retry = token_for("pump", attempt)
      expect send("pump", begin(retry, v1)) == progress(1, 6)
      for _ in 0..2 { _ = send("pump", confirm(retry, 1, "wife")) }  // The copy isn't counted.
    }

    last = token_for("pump", 6)
    expect send("pump", begin(last, v1)) == progress(0, 6)
    expect send("pump", fetch(last, 0)) == write(0, "boot")
  })
}

// ## Whole patches

fn pump_with(image: Str, serial: u64 = 7, scratch_blocks: u16 = 1) -> Pump {
  Pump(serial, image, 4, 6, scratch_blocks)
}

fn exchange(edit pump: Pump) {
  pump.receive(send("pump-{pump.serial}", pump.next_request()))
}

fn finish(edit pump: Pump) {
  for _ in 0..1000 {
    if pump.phase is :done { return }
    exchange(edit pump)
  }

  panic("the patch never ended")
}

fn run_until_written(edit pump: Pump, steps: Size) {
  while pump.steps_done < steps { exchange(edit pump) }
}

// Patches of different shapes. The large ones have blocks of three datagrams, and of exactly two.
table Shape       | block_size: Size | steps_without_scratch: Size {
  growing         | 4                | 5
  shrinking       | 7                | 4
  large_growing   | 2500             | 5
  large_shrinking | 2048             | 4
  spliced         | 2500             | 5
}

// Each letter stands for a block of noise, and the last of them is cut short.
fn Shape.image(self, letters: Str) -> List<u8> {
  var image = List<u8>()
  for letter in letters.bytes {
    var rng = random.new(u64(letter))
    for _ in 0..@block_size { image.push(u8(rng.below(256))) }
  }

  image.truncate(image.size - @block_size / 3)
  image
}

// The old image and the new. Each patch has a copy, a circle and fresh bytes.
fn Shape.images(self) -> (List<u8>, List<u8>) {
  match self {
    :growing => (concat([v1]), concat([v2]))
    :large_growing => (@image("abcde"), @image("acbxdy"))
    :shrinking | :large_shrinking => (@image("abcdef"), @image("baex"))
    :spliced => {
      image = @image("abcd")
      (copy image, concat([image[8000..], noise(1100, 1), image[..8000]]))
    }
  }
}

fn Shape.pump(self, serial: u64, scratch_blocks: u16) -> Pump {
  Pump { ..Pump(serial, @images().0, @block_size, 6, scratch_blocks), can_splice: self is :spliced }
}

fn with_server_for(shape: Shape, scenario: fn()) {
  (old_image, new_image) = shape.images()
  with_images(old_image, new_image, scenario)
}

// Runs a server that has these images, which are named old and new.
fn with_images(old_image: [u8], new_image: [u8], scenario: fn()) {
  scenarios.run(main, autostart: false, files: [("images/old", "")], () => {
    scenarios.write_file("images/old", old_image)
    scenarios.write_file("images/new", new_image)
    start(arguments("new"))
    scenario()
  })
}

test "a power cut in the middle of any step costs only that step" {
  shape = each(Shape.all)
  with_server_for(shape, () => {
    scratch_blocks = each(u16(0), 1)
    step_count = shape.steps_without_scratch + scratch_blocks
    for step in 1..=step_count {
      var pump = shape.pump(u64(step), scratch_blocks)
      run_until_written(edit pump, step)
      pump.lose_power()
      finish(edit pump)
      expect pump.image() == shape.images().1
      expect pump.steps_done == step_count + 1 and pump.mismatches == 0
    }
  })
}

test "a power cut at either end between a block's pieces costs at most that download" {
  shape = each(Shape.large_growing, :large_shrinking)
  with_server_for(shape, () => {
    var undisturbed = shape.pump(1, 1), pump = shape.pump(2, 1)
    finish(edit undisturbed)
    while pump.download.is_empty() { exchange(edit pump) }

    is_pump_cut = each(true, false)
    if is_pump_cut { pump.lose_power() } else { restart_with("new") }
    finish(edit pump)
    expect pump.flash == undisturbed.flash and pump.mismatches == 0
    expect pump.bytes_downloaded - undisturbed.bytes_downloaded
      == if is_pump_cut { 1024 } else { 0 }
  })
}

fn restart_with(newest: Str, recalled: [Text] = []) {
  power_loss()
  start(arguments(newest, recalled))
}

// Every datagram so far. Any of them may still arrive, or arrive again.
data BadNetwork {
  requests: List<List<u8>> = [],
  replies: List<List<u8>> = [],
  recalled: List<Text> = [],  // when the server restarts
}

// Lets one thing happen, which is often a mishap.
fn BadNetwork.advance(edit self, edit pump: Pump, edit rng: random.Rng, newest: Str) {
  match rng.below(40) {
    0 => restart_with(newest, @recalled)
    1..=5 => pump.lose_power()
    6..=11 => @requests.push(pump.next_request())  // It's held up, perhaps forever.
    12..=19 => if rng.choice(@requests.last_items(6)) is some(late) {
      @replies.push(send("pump-7", late))
    }
    20..=21 => if rng.choice(@requests) is some(late) { @replies.push(send("pump-7", late)) }
    22..=24 => if rng.choice(@replies) is some(late) { pump.receive(late) }
    else => {
      datagram = pump.next_request()
      reply = send("pump-7", datagram)
      pump.receive(reply)
      @requests.push(datagram)
      @replies.push(reply)
    }
  }
}

test "no step goes wrong when datagrams are lost, repeated and late, and both ends lose power" {
  shape = each(Shape.all)
  with_server_for(shape, () => {
    var rng = random.new(u64(each(0..30))), pump = shape.pump(7, u16(rng.below(2)))
    var network = BadNetwork {}
    while pump.phase is not :done { network.advance(edit pump, edit rng, "new") }

    expect pump.image() == shape.images().1 and pump.mismatches == 0
  })
}

test "no step goes wrong when there's a release or a rollback while old datagrams still arrive" {
  shape = each(Shape.all)
  with_server_for(shape, () => {
    steps_written = each(1..=shape.steps_without_scratch)
    var rng = random.new(u64(steps_written)), pump = shape.pump(7, u16(rng.below(2)))
    var network = BadNetwork {}
    while pump.step + 1 < steps_written or pump.phase is not :written(_) {
      network.advance(edit pump, edit rng, "new")
    }

    (old_image, new_image) = shape.images()
    newer = concat([new_image[shape.block_size..], old_image[..shape.block_size]])
    scenarios.write_file("images/newer", newer)
    newest = each("newer", "old")
    release = if newest == "old" { old_image } else { newer }
    withdrawn = each<Str?>(none, "new", if newest == "old" { "newer" } else { "old" })
    if withdrawn is some(name) { scenarios.remove_file("images/{name}") }
    restart_with(newest)
    while pump.phase is not :verify { network.advance(edit pump, edit rng, newest) }

    // The patch that had begun comes first, unless one of its images is gone, or the rollback finds
    // the old image still whole.
    if withdrawn == "old" or withdrawn == "new" {
      expect pump.image() == release
    } else {
      expect pump.image() == new_image or (newest == "old" and pump.image() == old_image)
    }

    while pump.phase is not :done { network.advance(edit pump, edit rng, newest) }

    pump.lose_power()
    while pump.phase is not :done { network.advance(edit pump, edit rng, newest) }

    expect pump.image() == release and pump.mismatches == 0
  })
}

test "whatever fails on the server, a confirmed step is kept and none is skipped" {
  shape = each(Shape.all)
  with_server_for(shape, () => {
    var pump = shape.pump(7, 1)
    step_count = shape.steps_without_scratch + 1
    run_until_written(edit pump, step_count - 1)
    simulate(() => {
      for _ in 0..2 { exchange(edit pump) }
    })

    restart_with("new")
    pump.lose_power()
    finish(edit pump)
    expect pump.image() == shape.images().1
    expect pump.mismatches == 0 and pump.steps_done <= step_count + 1
  })
}

test "whatever fails on the server between a block's pieces, they make up the right block" {
  shape = each(Shape.large_shrinking, :spliced)
  with_server_for(shape, () => {
    var pump = shape.pump(7, 0)
    while pump.download.is_empty() or (pump.can_splice and pump.kind != 0x86) {
      exchange(edit pump)
    }

    simulate(() => {
      for _ in 0..2 { exchange(edit pump) }
    })

    restart_with("new")
    finish(edit pump)
    expect pump.image() == shape.images().1
    expect pump.mismatches == 0 and pump.steps_done == shape.steps_without_scratch
  })
}

test "controllers with different images and flashes are patched at the same time" {
  with_server(() => {
    var pumps = [pump_with(v1, 1), pump_with(v1, 2), pump_with(v1, 3, 0), pump_with("other", 4)]
    simulate(only: [], () => tasks.each(edit pumps, (_, pump) => finish(edit pump)))
    expect pumps.all(pump => pump.image() == v2 and pump.mismatches == 0)
    expect pumps.map(pump => pump.bytes_downloaded) == [8, 8, 12, 24]
  })
}

test "when a confirmation races with a new session, the step that's resumed is the one that's due" {
  with_server(() => {
    late = confirm(patch_up_to(4), 4, "fans")
    (confirmed, token) = simulate(only: [], () => {
      tasks.all(() => send("pump", late), () => token_for("restarted", 2))
    })

    expect confirmed == progress(5, 6) or confirmed == refusal(2)
    expect send("restarted", begin(token, "torn"))
      == progress(if confirmed == refusal(2) { 4 } else { 5 }, 6)
  })
}

test "a worn-out scratch block, or a block that rots mid-patch, ends in the right image" {
  with_server(() => {
    var worn = Pump { ..pump_with(v1, 1), stuck_block: 6 }
    finish(edit worn)
    expect worn.image() == v2 and worn.mismatches == 3

    var rotten = pump_with(v1, 2)
    run_until_written(edit rotten, 2)
    rotten.flash[0] = 'B'
    finish(edit rotten)
    expect rotten.image() == v2 and rotten.mismatches == 1
  })
}

test "a patch that has begun is finished before a newer image, unless one of its own is gone" {
  with_server(() => {
    v3 = "heatbootv3"
    var early = pump_with(v1, 1), late = pump_with(v1, 2)
    run_until_written(edit early, 5)
    run_until_written(edit late, 5)
    scenarios.write_file("images/v3", v3)
    send_sigterm()
    start(arguments("v3"))
    finish(edit early)
    expect early.image() == v2 and early.steps_done == 6

    early.lose_power()
    finish(edit early)
    expect early.image() == v3

    scenarios.remove_file("images/v1")
    send_sigterm()
    start(arguments("v3"))
    finish(edit late)
    expect late.image() == v3 and late.mismatches == 0
  })
}

test "a block that's larger than a datagram arrives in pieces" {
  with_server(() => {
    var rng = random.new(1), pump = Pump(7, v1, 2500, 2, 0)
    large = List.filled_by(3700, _ => u8(rng.below(256)))
    scenarios.write_file("images/large", large)
    send_sigterm()
    start(arguments("large"))
    finish(edit pump)
    expect pump.image() == large and pump.flash[3700..].all(byte => byte == 0xff)
  })
}

// ## A flash that changes between sessions

test "a controller whose old image is put back by cable starts its patch again" {
  with_server(() => {
    _ = patch_up_to(4)
    token = token_for("pump", 2)
    expect send("pump", begin(token, v1)) == progress(0, 6)
    expect send("pump", fetch(token, 0)) == move(4, 3)
  })
}

test "a controller that's given another image by cable is patched from that one" {
  with_server(() => {
    v0 = "heatfanspumpwifi"
    scenarios.write_file("images/v0", v0)
    restart_with("v2")
    var pump = pump_with(v1)
    run_until_written(edit pump, 1)
    pump.reflash(v0)
    finish(edit pump)
    expect pump.image() == v2 and pump.mismatches == 0 and pump.bytes_downloaded == 8
  })
}

test "a shorter image by cable isn't taken for the old one that begins with it" {
  with_server(() => {
    scenarios.write_file("images/v0", "bootpump")
    restart_with("v2")
    _ = patch_up_to(0)
    token = token_for("pump", 2)
    expect send("pump", begin(token, "bootpump")) == progress(0, 5)
  })
}

// With two letters, images often share blocks, or begin with one another.
type Sketch = List<Bool> where 1 <= it.size <= 9
type SmallBlock = Int where 1 <= it <= 3
type Exchanges = Int where 0 <= it <= 24

data Job {
  old_image: Sketch,
  new_image: Sketch,
  is_old_known: Bool,
  block_size: SmallBlock,
  has_scratch: Bool,
}

fn spelled(sketch: Sketch) -> List<u8> {
  sketch.map(bit => if bit { u8('a') } else { 'b' })
}

fn Job.pump(self, serial: u64) -> Pump {
  scratch_blocks: u16 = if @has_scratch { 1 } else { 0 }
  Pump(serial, spelled(@old_image), @block_size, 9.ceil_div(@block_size), scratch_blocks)
}

fn Job.serve(self, scenario: fn()) {
  scenarios.run(main, autostart: false, files: [("images/new", "")], () => {
    if @is_old_known { scenarios.write_file("images/old", spelled(@old_image)) }
    scenarios.write_file("images/new", spelled(@new_image))
    start(arguments("new"))
    scenario()
  })
}

fn exchange_up_to(edit pump: Pump, count: Exchanges) {
  for _ in 0..count {
    if pump.phase is not :verify { exchange(edit pump) }
  }
}

test "no step goes wrong on an image that the server knows, whatever patch was unfinished" (
  job: Job,
  count: Exchanges,
  other: Sketch?,
) {
  job.serve(() => {
    var pump = job.pump(7)
    exchange_up_to(edit pump, count)
    by_cable = spelled(other else job.old_image)
    scenarios.write_file("images/by-cable", by_cable)
    restart_with("new")
    pump.reflash(by_cable)
    finish(edit pump)
    expect pump.image() == spelled(job.new_image) and pump.mismatches == 0
  })
}

test "a half-patched flash that happens to match a known image still resumes" (
  job: Job,
  count: Exchanges,
) {
  job.serve(() => {
    var undisturbed = job.pump(1), pump = job.pump(2)
    finish(edit undisturbed)
    for _ in 0..2 { exchange(edit pump) }  // HELLO and BEGIN

    exchange_up_to(edit pump, count)
    repeated_steps = if pump.phase is :written(_) { 1 } else { 0 }
    pump.lose_power()

    // The newest image doesn't fit, so a dropped patch would leave the pump with nothing to run.
    scenarios.write_file("images/half-patched", pump.image())
    scenarios.write_file("images/large", "x".repeat(100))
    restart_with("large")
    finish(edit pump)
    expect pump.image() == spelled(job.new_image) and pump.mismatches == 0
    expect pump.steps_done == undisturbed.steps_done + repeated_steps
  })
}

// ## Splices

test "a SPLICE is only sent if the session's first BEGIN asked for splices" {
  code = "the code that a release has moved to the front"
  old_image = "{"-".repeat(128)}{code}"
  new_image = "v2{code}"
  with_images(old_image, new_image, () => {
    token = token_for("pump", 1)
    kinds = each([u8(6), 2], [u8(2), 6])
    for kind in kinds {
      expect send("pump", begin(token, old_image, 100, 2, kind: kind)) == progress(0, 1, new_image)
    }

    copied = concat([[1], u32(1).be_bytes(), u32(28).be_bytes(), u32(46).be_bytes()])
    erased = concat([[2], u32(52).be_bytes()])
    expect send("pump", fetch(token, 0))
      == if kinds[0] == 6 {
        reply_of(0x86, 9, concat([u32(0).be_bytes(), [0, 0, 2], "v2", copied, erased]))
      } else {
        write(0, concat([new_image, List.filled(52, u8(0xff))]))
      }
  })
}

fn image_a() -> List<u8> { noise(262_144, 1) }

fn image_b() -> List<u8> { with_inserted(image_a(), 5000, noise(10, 2)) }

fn with_new_addresses(take image: List<u8>) -> List<u8> {
  for at in 5200..image.size by 200 { image[at] = ~image[at] }

  image
}

// It has 65 image blocks of 4,096 bytes, and random bytes after its image.
fn splicing_pump(image: [u8], scratch_blocks: u16 = 1, serial: u64 = 7) -> Pump {
  pump = Pump(serial, image, 4096, 65, scratch_blocks)
  Pump { ..pump, flash: concat([image, noise(pump.flash.size - image.size, 3)]), can_splice: true }
}

// Patches a pump with no mishap, and returns it.
fn patched(take pump: Pump, new_image: [u8]) -> Pump {
  finish(edit pump)
  expect pump.image() == new_image and pump.mismatches == 0
  pump
}

fn confirm_steps(edit pump: Pump, steps: u32) {
  while pump.step < steps { exchange(edit pump) }
}

// Starts a new session, and returns the next step and the step count that it's told.
fn begin_again(edit pump: Pump) -> (u32?, u32?) {
  pump.lose_power()
  exchange(edit pump)
  reply = send("pump-{pump.serial}", pump.next_request())
  pump.receive(reply)
  expect reply[4] == 0x82
  (reply.be32(13), reply.be32(17))
}

test "ten inserted bytes take a small download, and each changed block is written once" {
  with_images(image_a(), image_b(), () => {
    spliced = patched(splicing_pump(image_a()), image_b())
    expect spliced.fetched_size < 8000
    expect spliced.targets.filter(target => target < 65).sorted() == List.filled_by(64, n => n + 1)

    plain = patched(Pump { ..splicing_pump(image_a(), serial: 8), can_splice: false }, image_b())
    expect plain.steps_done == 64 and plain.bytes_downloaded == 64 * 4096
    expect plain.fetched_size == 267_520
  })
}

test "so do ten bytes that are removed" {
  a = image_a()
  (old_image, new_image) = if each(true, false) {
    (copy a, concat([a[..5000], a[5010..]]))
  } else {
    (image_b(), copy a)
  }

  with_images(old_image, new_image, () => {
    expect patched(splicing_pump(old_image), new_image).fetched_size < 8000
  })
}

test "shifted code whose addresses have changed is still mostly copied" {
  new_image = with_new_addresses(image_b())
  with_images(image_a(), new_image, () => {
    expect patched(splicing_pump(image_a()), new_image).fetched_size < 40_000
  })
}

test "a rotated image is saved in scratch, or partly sent if there's too little" {
  a = image_a()
  new_image = concat([a[100_001..], a[..100_001]])
  with_images(a, new_image, () => {
    scratch_blocks = each(u16(0), 1, 2, 16)
    limit = if scratch_blocks == 16 { 8000 } else { 80_000 }
    expect patched(splicing_pump(a, scratch_blocks), new_image).fetched_size < limit
  })
}

test "with no scratch, asking for splices costs nothing" {
  with_images(image_a(), image_b(), () => {
    pump = patched(splicing_pump(image_a(), 0), image_b())
    expect pump.fetched_size <= 267_520 and pump.targets.all(target => target <= 64)
  })
}

test "a spliced patch resumes after a power cut in every step, and restarts of the server" {
  new_image = with_new_addresses(image_b())
  with_images(image_a(), new_image, () => {
    var pump = splicing_pump(image_a())
    (_, stated) = begin_again(edit pump)
    step_count = stated else panic("the reply is too short")
    for step in 0..step_count {
      run_until_written(edit pump, 2 * Int(step) + 1)
      :written(target) = pump.phase else panic("it has just written a block")
      pump.lose_power()
      pump.flash[target * 4096..][..4096].copy_from(noise(4096, step))
      expect begin_again(edit pump) == (some(step), stated)
      while pump.phase is not :written(_) { exchange(edit pump) }

      exchange(edit pump)
      if step % 20 == 19 { restart_with("new") }
    }

    // A refusal would have led to one more session.
    expect patched(pump, new_image).sessions == 1 + step_count
  })
}

test "BEGIN_SPLICING resumes a plain patch" {
  with_images(image_a(), image_b(), () => {
    var pump = Pump { ..splicing_pump(image_a()), can_splice: false }
    confirm_steps(edit pump, 10)
    pump.can_splice = true
    expect begin_again(edit pump) == (some(10), some(64))
    expect patched(pump, image_b()).splices == 0
  })
}

test "plain BEGIN drops a patch that has a SPLICE in it" {
  with_images(image_a(), image_b(), () => {
    var pump = splicing_pump(image_a())
    confirm_steps(edit pump, 10)
    pump = Pump { ..pump, can_splice: false, bytes_downloaded: 0 }
    expect begin_again(edit pump) == (some(0), some(65))
    expect patched(pump, image_b()).bytes_downloaded == 65 * 4096
  })
}

test "plain BEGIN resumes a patch that asked for splices and got none" {
  with_images(image_a(), image_b(), () => {
    var pump = Pump { ..Pump(7, image_a(), 8, 33_000, 1), can_splice: true }
    confirm_steps(edit pump, 10)
    pump.can_splice = false
    expect begin_again(edit pump).0 == 10
  })
}

test "a controller that's restored by cable starts its spliced patch again" {
  with_images(image_a(), image_b(), () => {
    var pump = splicing_pump(image_a())
    confirm_steps(edit pump, 10)
    pump.reflash(image_a())
    pump.fetched_size = 0
    expect begin_again(edit pump).0 == 0
    expect patched(pump, image_b()).fetched_size < 8000
  })
}

test "a SPLICE can be fetched from anywhere inside its block" {
  with_images(image_a(), image_b(), () => {
    var pump = splicing_pump(image_a())
    while pump.phase is not :done {
      splices = pump.splices
      exchange(edit pump)
      :written(target) = pump.phase else continue
      if pump.splices == splices { continue }
      for offset in [u32(1), 2000, 4095] {
        reply = send("pump-7", fetch(pump.token, pump.step, offset))
        expect reply[4] == 0x86 and reply.be32(13) == u32(target)
        expect pump.spliced(target, reply[17..reply.size - 4]) == pump.block(target)[offset..]
      }

      expect send("pump-7", fetch(pump.token, pump.step, 4096)) == refusal(3)
    }

    expect pump.splices == 64 and pump.image() == image_b()
  })
}

test "both kinds of boot loader are patched at the same time" {
  with_server_for(:spliced, () => {
    var pumps = List.filled_by(4, n => Pump {
      ..Shape.spliced.pump(u64(n), u16(n / 2)),
      can_splice: n % 2 == 0,
    })

    simulate(only: [], () => tasks.each(edit pumps, (_, pump) => finish(edit pump)))
    expect pumps.all(pump => pump.image() == Shape.spliced.images().1 and pump.mismatches == 0)
    expect pumps.all(pump => pump.can_splice == (pump.splices > 0))
  })
}

test "a spliced patch that meets a worn-out scratch block ends in the right image" {
  with_server_for(:spliced, () => {
    var pump = Pump { ..Shape.spliced.pump(7, 1), stuck_block: 6 }
    finish(edit pump)
    expect pump.image() == Shape.spliced.images().1 and pump.mismatches == 3
  })
}

test "no step goes wrong when a controller keeps changing its kind of BEGIN" {
  with_server_for(:spliced, () => {
    var rng = random.new(u64(each(0..30))), pump = Shape.spliced.pump(7, u16(rng.below(2)))
    var network = BadNetwork {}
    while pump.phase is not :done {
      if pump.phase is :hello { pump.can_splice = rng.below(8) > 0 }
      network.advance(edit pump, edit rng, "new")
    }

    expect pump.image() == Shape.spliced.images().1 and pump.mismatches == 0
  })
}

type Length = Int where 0 <= it <= 1500
type Edit = kept(from: u16, length: Length) | added(length: Length) | erased(length: Length)
type Edits = List<Edit> where it.size <= 6
type AnyBlock = Int where 50 <= it <= 3000
type FewBlocks = u16 where it <= 2

test "asking for splices never makes a download larger, and the server counts both rightly" (
  edits: Edits,
  block_size: AnyBlock,
  scratch_blocks: FewBlocks,
) {
  old_image = noise(4000, 1)
  new_image = concat([
    "v2",
    edits.flat_map(change => match change {
      :kept(from, length) => copy old_image[Int(from) % 4000..].first_items(length)
      :added(length) => noise(length, 2)
      :erased(length) => List.filled(length, u8(0xff))
    }),
  ])

  layout = Layout { block_size, image_blocks: 200, scratch_blocks }
  from = Frozen.of<Image>(copy old_image)
  to = Frozen.of<Image>(copy new_image)
  with_images(old_image, new_image, () => {
    plain = patched(Pump(1, old_image, block_size, 200, scratch_blocks), new_image)
    asking = Pump { ..Pump(2, old_image, block_size, 200, scratch_blocks), can_splice: true }
    spliced = patched(asking, new_image)
    expect spliced.fetched_size <= plain.fetched_size
    expect plain.fetched_size == Plan(from, to, layout).download
    expect spliced.splices == 0 or spliced.fetched_size == Plan.spliced(from, to, layout)?.download
  })
}

// ## Recalls

test "the server doesn't start if a recalled image is missing, or has the newest one's bytes" {
  scenarios.run(main, autostart: false, files: [("images/v1", v1), ("images/v2", v2)], () => {
    scenarios.write_file("images/copy", v2)
    scenarios.write_file("images/.hidden", "boot")
    (newest, name, reason) = each(
      ("v2", "v9", "has no image named"),
      ("v2", ".hidden", "has no image named"),
      ("v2", "v2", "same bytes"),
      ("copy", "v2", "same bytes"),
    )

    recalled = each<List<Text>>([name], ["v1", name], [name, "v1"])
    refused = scenarios.run_command(arguments(newest, recalled).join(" "))
    expect refused.exit_code == 2
    expect refused.stderr.contains(name) and refused.stderr.contains(reason)
  })
}

// Each letter stands for a block of 4,096 bytes.
fn lettered(letters: Str) -> List<u8> { letters.bytes.flat_map(letter => noise(4096, letter)) }

// Runs a server whose newest image is v2, which will turn out to be a bad one.
fn with_bad_release(scenario: fn()) {
  scenarios.run(main, autostart: false, files: [("images/v1", "")], () => {
    for (name, letters) in [("v1", "ABCD"), ("v2", "AEFG"), ("v3", "ABCH"), ("big", "ABCDE")] {
      scenarios.write_file("images/{name}", lettered(letters))
    }

    start(arguments("v2"))
    scenario()
  })
}

fn recall() { restart_with("v3", ["v2"]) }

fn lettered_pump(letters: Str = "ABCD", serial: u64 = 7) -> Pump {
  Pump(serial, lettered(letters), 4096, 4, 1)
}

fn run_until_verify(edit pump: Pump) {
  while pump.phase is not :verify { exchange(edit pump) }
}

// Sends the pump's next request, and returns the reason if it's refused.
fn refusal_of(edit pump: Pump) -> u8? {
  reply = send("pump-{pump.serial}", pump.next_request())
  pump.receive(reply)
  if reply[4] == 0xff { reply[13] } else { none }
}

test "a patch that's under way is finished, and its recalled image is then patched to the newest" {
  with_bad_release(() => {
    var pump = lettered_pump()
    confirm_steps(edit pump, 2)
    recall()
    expect begin_again(edit pump) == (some(2), some(3))
    run_until_verify(edit pump)
    since = checkpoint()
    expect pump.image() == lettered("AEFG") and refusal_of(edit pump) == 2
    expect since.was_logged("recalled") and not since.was_logged("verified")

    expect begin_again(edit pump) == (some(0), some(3))
    expect patched(pump, lettered("ABCH")).targets[3..] == [1, 2, 3]
  })
}

test "a session from before the recall is refused INSTALLED too, even across a restart" {
  with_bad_release(() => {
    var pump = lettered_pump()
    confirm_steps(edit pump, 2)
    recall()
    run_until_verify(edit pump)
    late = pump.next_request()
    refused = reply_of(0xff, pump.id, [2])
    expect pump.sessions == 1 and send("pump-7", late) == refused

    kill()
    start(arguments("v3", ["v2"]))
    expect send("pump-7", late) == refused
    expect begin_again(edit pump) == (some(0), some(3))
    _ = patched(pump, lettered("ABCH"))
  })
}

test "so is a controller whose INSTALLED was lost just before the recall" {
  with_bad_release(() => {
    var pump = lettered_pump()
    run_until_verify(edit pump)
    expect send("pump-7", pump.next_request()) == reply_of(0x85, pump.id, [])
    recall()
    since = checkpoint()
    expect refusal_of(edit pump) == 2 and since.was_logged("recalled")
    expect patched(pump, lettered("ABCH")).steps_done == 6
  })
}

test "a wrong SHA-256 leads to the whole of the newest image, though the patch's was recalled" {
  with_bad_release(() => {
    var pump = lettered_pump()
    confirm_steps(edit pump, 2)
    recall()
    expect begin_again(edit pump) == (some(2), some(3))
    run_until_verify(edit pump)
    pump.flash[0] ^= 1
    expect refusal_of(edit pump) == 6
    expect begin_again(edit pump) == (some(0), some(4))
    finish(edit pump)
    expect pump.image() == lettered("ABCH") and pump.mismatches == 1
  })
}

test "a VERIFY that's early or wrong keeps its own refusal, though it names a recalled image" {
  with_server(() => {
    token = patch_up_to(5)
    scenarios.write_file("images/v3", "boot")
    restart_with("v3", ["v1", "v2"])
    expect send("pump", verify(token, v2)) == refusal(3)
    expect send("pump", confirm(token, 5, "pump")) == progress(6, 6)
    expect send("pump", verify(token, v1)) == refusal(6)
  })
}

test "a controller that installed an image before its recall is patched from it" {
  with_bad_release(() => {
    var pump = patched(lettered_pump(), lettered("AEFG"))
    recall()
    expect begin_again(edit pump) == (some(0), some(3))
    _ = patched(pump, lettered("ABCH"))
  })
}

test "several images can be recalled together" {
  with_bad_release(() => {
    restart_with("v1", ["v2", "v3"])
    expect patched(lettered_pump("AEFG", 1), lettered("ABCD")).steps_done == 3
    expect patched(lettered_pump("ABCH", 2), lettered("ABCD")).steps_done == 1
  })
}

test "a recall goes by an image's bytes, and ends when the option is left out" {
  with_bad_release(() => {
    var pump = lettered_pump()
    confirm_steps(edit pump, 2)
    scenarios.write_file("images/copy", lettered("AEFG"))
    restart_with("v3", ["copy"])
    is_lifted = each(true, false)
    if is_lifted { restart_with("v3") }
    _ = patched(pump, lettered(if is_lifted { "AEFG" } else { "ABCH" }))
  })
}

test "a controller that the newest image doesn't fit is refused, once its recalled one is whole" {
  with_bad_release(() => {
    var pump = lettered_pump()
    confirm_steps(edit pump, 2)
    scenarios.write_file("images/large", lettered("ABCDH"))
    restart_with("large", ["v2"])
    expect begin_again(edit pump) == (some(2), some(3))
    run_until_verify(edit pump)
    expect refusal_of(edit pump) == 2
    exchange(edit pump)
    expect send("pump-7", pump.next_request()) == reply_of(0xff, pump.id, [5])
  })
}

test "a spliced patch to a recalled image is finished and undone in two small downloads" {
  with_images(image_a(), image_b(), () => {
    var pump = splicing_pump(image_a())
    confirm_steps(edit pump, 10)
    restart_with("old", ["new"])
    expect begin_again(edit pump).0 == 10
    run_until_verify(edit pump)
    expect pump.image() == image_b() and refusal_of(edit pump) == 2
    expect patched(pump, image_a()).fetched_size < 16_000
  })
}

test "a patch that has done nothing yet is dropped, if its image is recalled" {
  with_bad_release(() => {
    var pump = Pump { ..lettered_pump(), can_splice: each(true, false) }
    expect begin_again(edit pump) == (some(0), some(3))
    recall()
    expect begin_again(edit pump) == (some(0), some(1))
    expect send("pump-7", fetch(pump.token, 0)) == write(3, lettered("H")[..1024])
    expect patched(pump, lettered("ABCH")).targets == [3]
  })
}

test "it's kept if there's only a newer image, or if another one is recalled" {
  with_bad_release(() => {
    var pump = lettered_pump()
    expect begin_again(edit pump) == (some(0), some(3))
    restart_with("v3", each<List<Text>>([], ["v1"]))
    expect begin_again(edit pump) == (some(0), some(3))
    _ = patched(pump, lettered("AEFG"))
  })
}

test "it's finished if its first step has changed the image, though that wasn't confirmed" {
  with_bad_release(() => {
    var pump = lettered_pump()
    run_until_written(edit pump, 1)
    recall()
    expect begin_again(edit pump) == (some(0), some(3))
    expect patched(pump, lettered("ABCH")).steps_done == 1 + 3 + 3
  })
}

test "a step that only writes scratch keeps a recalled patch once it's confirmed, and not before" {
  with_bad_release(() => {
    scenarios.write_file("images/swapped", lettered("BACD"))
    restart_with("swapped")
    var pump = lettered_pump()
    run_until_written(edit pump, 1)
    is_confirmed = each(true, false)
    if is_confirmed { confirm_steps(edit pump, 1) }
    restart_with("v3", ["swapped"])
    expect pump.image() == lettered("ABCD")
    expect begin_again(edit pump)
      == if is_confirmed { (some(1), some(3)) } else { (some(0), some(1)) }
    _ = patched(pump, lettered("ABCH"))
  })
}

test "a late copy of BEGIN doesn't swap the patch under a session that's following it" {
  with_bad_release(() => {
    var pump = lettered_pump()
    exchange(edit pump)
    late = pump.next_request()
    run_until_written(edit pump, 1)
    recall()
    expect send("pump-7", late).be32(17) == 3
    expect patched(pump, lettered("ABCH")).steps_done == 3 + 3
  })
}

test "a spliced patch that has done nothing yet is dropped for another spliced one" {
  with_images(image_a(), image_b(), () => {
    var pump = splicing_pump(image_a())
    _ = begin_again(edit pump)
    mended = with_inserted(image_a(), 9000, "mended")
    scenarios.write_file("images/mended", mended)
    restart_with("mended", ["new"])
    _ = begin_again(edit pump)
    done = patched(pump, mended)
    expect done.sessions == 2 and done.fetched_size < 8000
  })
}

test "a patch with no steps is dropped too" {
  with_bad_release(() => {
    var pump = lettered_pump("AEFG")
    expect begin_again(edit pump) == (some(0), some(0))
    recall()
    expect begin_again(edit pump) == (some(0), some(3))
    _ = patched(pump, lettered("ABCH"))
  })
}

test "so is one that sends the whole image, unless a step is confirmed" {
  with_bad_release(() => {
    var pump = lettered_pump("WXYZ")
    expect begin_again(edit pump) == (some(0), some(4))
    (written, steps_left) = each((0, 4), (1, 4), (2, 3 + 3))
    run_until_written(edit pump, written)
    recall()
    _ = begin_again(edit pump)
    expect patched(pump, lettered("ABCH")).steps_done == written + steps_left
  })
}

test "a flash that was given up on is still sent a whole image, unless it has the newest" {
  with_bad_release(() => {
    var pump = Pump { ..lettered_pump(), stuck_block: 1 }
    while pump.mismatches < 3 { exchange(edit pump) }

    expect begin_again(edit pump) == (some(0), some(4)) and pump.image() == lettered("ABCD")
    (newest, step_count) = each(("v3", u32(4)), ("v1", u32(0)))
    restart_with(newest, ["v2"])
    expect begin_again(edit pump) == (some(0), some(step_count))
    finish(edit pump)
    expect pump.image() == lettered(if newest == "v3" { "ABCH" } else { "ABCD" })
  })
}

test "a controller that the newest image doesn't fit keeps its old one, if it has done nothing" {
  with_bad_release(() => {
    var pump = lettered_pump()
    _ = begin_again(edit pump)
    scenarios.write_file("images/large", lettered("ABCDH"))
    restart_with("large", ["v2"])
    pump.lose_power()
    exchange(edit pump)
    expect send("pump-7", pump.next_request()) == reply_of(0xff, pump.id, [5])
    expect send("pump-7", fetch(pump.token, 0)) == refusal(3)
  })
}

test "wherever a recall finds a patch, it's dropped or finished, and the newest is installed" (
  job: Job,
  count: Exchanges,
  other: Sketch?,
) {
  old_image = spelled(job.old_image)
  bad = spelled(job.new_image)
  wanted = spelled(other else job.old_image)
  newest = if wanted == bad { concat(["c"]) } else { wanted }
  job.serve(() => {
    var pump = job.pump(7)
    _ = begin_again(edit pump)
    exchange_up_to(edit pump, count)
    pump.lose_power()
    is_known = job.is_old_known or old_image == bad
    is_untouched = pump.step == 0 and (pump.image() == old_image or not is_known)
    is_dropped = is_untouched or pump.image() == newest

    scenarios.write_file("images/newest", newest)
    restart_with("newest", ["new"])
    run_until_verify(edit pump)
    expect pump.image() == if is_dropped { newest } else { bad }
    expect refusal_of(edit pump) == if is_dropped { none } else { some(u8(2)) }
    _ = patched(pump, newest)
  })
}

test "a recalled image is never INSTALLED, while old datagrams arrive and both ends lose power" {
  shape = each(Shape.all)
  with_server_for(shape, () => {
    steps_confirmed = each(0..=shape.steps_without_scratch)
    var rng = random.new(u64(steps_confirmed)), pump = shape.pump(7, u16(rng.below(2)))
    var network = BadNetwork {}
    while pump.step < steps_confirmed or pump.phase is :hello | :begin {
      network.advance(edit pump, edit rng, "new")
    }

    (old_image, new_image) = shape.images()
    newer = concat([new_image[shape.block_size..], old_image[..shape.block_size]])
    scenarios.write_file("images/newer", newer)
    newest = each("newer", "old")
    release = if newest == "old" { old_image } else { newer }
    network.recalled = ["new"]
    restart_with(newest, network.recalled)
    while pump.phase is not :done {
      network.advance(edit pump, edit rng, newest)
      expect pump.image() == release or not network.replies.any(reply => reply[4] == 0x85)
    }

    expect pump.image() == release and pump.mismatches == 0
  })
}

test "whatever fails on the server as it refuses a recalled image, the next patch is a small one" {
  with_server(() => {
    var pump = pump_with(v1)
    run_until_verify(edit pump)
    scenarios.write_file("images/v3", "{v2}!")
    restart_with("v3", ["v2"])
    simulate(() => {
      for _ in 0..3 { exchange(edit pump) }
    })

    restart_with("v3", ["v2"])
    expect patched(pump, "{v2}!").steps_done == 6 + 1
  })
}

test "controllers that a recall finds at different steps are patched at the same time" {
  with_bad_release(() => {
    var pumps = List.filled_by(4, n => lettered_pump(serial: u64(n)))
    for steps, edit pump in pumps {
      _ = begin_again(edit pump)
      confirm_steps(edit pump, u32(steps))
      pump.lose_power()
    }

    recall()
    simulate(only: [], () => tasks.each(edit pumps, (_, pump) => finish(edit pump)))
    expect pumps.all(pump => pump.image() == lettered("ABCH") and pump.mismatches == 0)
    expect pumps.map(pump => pump.steps_done) == [1, 6, 6, 6]
  })
}

test "when a recalled VERIFY races with a new session, the patch still ends with the newest" {
  with_server(() => {
    late = verify(patch_up_to(6), v2)
    v3 = "{v2}!"
    scenarios.write_file("images/v3", v3)
    restart_with("v3", ["v2"])
    (verified, token) = simulate(only: [], () => {
      tasks.all(() => send("pump", late), () => token_for("restarted", 2))
    })

    // The reason is the same whichever came first, and only one order ends the patch.
    expect verified == refusal(2)
    begun = send("restarted", begin(token, v2))
    if begun == progress(6, 6) {
      expect send("restarted", verify(token, v2)) == refusal(2)
    } else {
      expect begun == progress(0, 1, v3)
    }

    expect patched(Pump { ..pump_with(v2), id: 10 }, v3).steps_done == 1
  })
}

// ## A controller that waits between BEGIN and its first step

fn waiting_pump(serial: u64 = 7) -> Pump {
  var pump = lettered_pump(serial: serial)
  expect begin_again(edit pump) == (some(0), some(3))
  pump
}

test "it keeps its image through a recall, and the log says so if the newest doesn't fit" {
  with_bad_release(() => {
    var pump = waiting_pump(serial: 90_417)
    restart_with("big", ["v2"])
    expect refusal_of(edit pump) == 2
    exchange(edit pump)
    since = checkpoint()
    expect send("pump-90417", pump.next_request()) == reply_of(0xff, pump.id, [5])
    expect since.was_logged("controller 90417: refused with reason 5")
    expect pump.image() == lettered("ABCD")
  })
}

test "it's patched straight to the newest image, if that fits" {
  with_bad_release(() => {
    var pump = waiting_pump()
    recall()
    expect refusal_of(edit pump) == 2
    expect begin_again(edit pump) == (some(0), some(1))
    expect patched(pump, lettered("ABCH")).targets == [3]
  })
}

test "its session goes on if there's only a newer image, or if another one is recalled" {
  with_bad_release(() => {
    pump = waiting_pump()
    restart_with("v3", each<List<Text>>([], ["v1"]))
    expect patched(pump, lettered("AEFG")).sessions == 1
  })
}

test "a first step that was written before the recall is confirmed, and a torn one is resumed" {
  with_bad_release(() => {
    var whole = waiting_pump(serial: 1), torn = waiting_pump(serial: 2)
    run_until_written(edit whole, 1)
    run_until_written(edit torn, 1)
    torn.lose_power()
    recall()

    exchange(edit whole)
    expect whole.step == 1
    run_until_verify(edit whole)
    expect whole.sessions == 1

    torn.phase = :fetch  // It tries the step again, in its old session.
    torn.download = []
    expect refusal_of(edit torn) == 2
    expect begin_again(edit torn) == (some(0), some(3))
    run_until_verify(edit torn)
    expect torn.sessions == 2

    var pumps = [whole, torn]
    for edit pump in pumps {
      expect pump.image() == lettered("AEFG") and refusal_of(edit pump) == 2
      _ = patched(pump, lettered("ABCH"))
    }
  })
}

test "controllers that waited, and others that didn't, go on in their old sessions together" {
  with_bad_release(() => {
    var pumps = List.filled_by(4, n => waiting_pump(serial: u64(n)))
    exchange(edit pumps[1])  // It has only part of its first block.
    run_until_written(edit pumps[2], 1)
    confirm_steps(edit pumps[3], 1)
    recall()
    simulate(only: [], () => tasks.each(edit pumps, (_, pump) => finish(edit pump)))
    expect pumps.all(pump => pump.image() == lettered("ABCH") and pump.mismatches == 0)
    expect pumps.map(pump => pump.steps_done) == [1, 1, 6, 6]
  })
}

type Turn = asks | is_held_up | asks_again(back: u8) | reboots | server_restarts(clock_hours: i8)
type Turns = List<Turn> where it.size <= 12

// The recall comes after this many requests, before any FETCH has arrived.
type Greetings = Int where 0 <= it <= 2

test "whatever it does next, it's sent none of a recalled patch, and each reason 5 is logged" (
  shape: Shape,
  is_old_known: Bool,
  greetings: Greetings,
  does_newest_fit: Bool,
  turns: Turns,
) {
  with_server_for(shape, () => {
    var pump = shape.pump(7, 1), sent = List<List<u8>>()
    if not is_old_known { pump.flash[0] ^= 1 }
    for _ in 0..greetings {
      sent.push(pump.next_request())
      exchange(edit pump)
    }

    // No other image has a block of these.
    newest = "!".repeat(shape.block_size * if does_newest_fit { 1 } else { 7 })
    scenarios.write_file("images/newest", newest)
    restart_with("newest", ["new"])
    old_flash = copy pump.flash
    for turn in turns + List.filled(10, Turn.asks) {
      match turn {
        :asks | :is_held_up => if pump.phase is not :done { sent.push(pump.next_request()) }
        :asks_again(back) => if sent.last_items(Int(back) + 1).first() is some(late) {
          sent.push(late)
        }
        :reboots => pump.lose_power()
        :server_restarts(clock_hours) => {
          scenarios.move_clock(1h * Int(clock_hours))
          restart_with("newest", ["new"])
        }
      }

      if turn is not :asks | :asks_again(_) { continue }
      since = checkpoint()
      reply = send("pump-7", sent.last() else continue)
      if reply[4] is 0x83 | 0x84 | 0x86 {
        expect reply[4] == 0x84 and newest.bytes.starts_with(reply[17..reply.size - 4])
      }

      has_no_room = reply[4] == 0xff and reply[13] == 5
      expect since.was_logged("controller 7: refused with reason 5") == has_no_room
      if not has_no_room { pump.receive(reply) }
    }

    expect if does_newest_fit { pump.image() == newest } else { pump.flash == old_flash }
  })
}

// ## The new image's SHA-256

fn hex_digest(image: [u8]) -> Text { codec.hex(sha256(image)) }

fn checked_arguments(new: Str, digest: Str) -> List<Text> {
  arguments(new) + ["--new-sha256", digest]
}

// The server has to refuse the image named v2, which holds `found`, and write nothing.
fn expect_refused(found: [u8], release: [u8]) {
  writes = scenarios.count_writes_containing("")
  refused = scenarios.run_command(checked_arguments("v2", hex_digest(release)).join(" "))
  expect refused.exit_code == 2
  for named in ["v2", hex_digest(found), hex_digest(release)] {
    expect refused.stderr.contains(named)
  }

  expect scenarios.count_writes_containing("") == writes
}

test "a half-copied image isn't released, and the same command works once it's whole" {
  scenarios.run(main, autostart: false, files: [("images/v1", "")], () => {
    release = image_b()
    scenarios.write_file("images/v1", image_a())
    scenarios.write_file("images/v2", release[..100_000])
    expect_refused(release[..100_000], release)

    scenarios.write_file("images/v2", release)
    digest = hex_digest(release)
    writes = scenarios.count_writes_containing("")
    start(checked_arguments("v2", each(digest, digest.upper_ascii())))
    _ = patched(Pump(7, image_a(), 4096, 65, 1), release)
    expect scenarios.count_writes_containing("") > writes
  })
}

test "the server doesn't start with a SHA-256 that isn't 64 hex digits" {
  scenarios.run(main, autostart: false, files: [("images/v2", v2)], () => {
    right = hex_digest(v2)
    digest = each<Text>(right[1..], right[2..], "g{right[1..]}", "{right}00", "0x{right[2..]}", "")
    refused = scenarios.run_command("{arguments("v2").join(" ")} --new-sha256={digest}")
    expect refused.exit_code == 2 and refused.stderr.contains("64 hex digits")
  })
}

type Copying = whole | cut_at(size: u8) | flipped(at: u8) | padded(byte: u8) | previous_release

test "however the file was copied, the server starts only with the release, and keeps its data" (
  copying: Copying,
) {
  with_server(() => {
    var pump = pump_with(v1)
    confirm_steps(edit pump, 2)
    kill()

    // The folder has the release under another name too, and the patch's image under its own.
    release = concat(["heatbootv3"])
    var found = copy release
    match copying {
      :whole => {}
      :cut_at(size) => found.truncate(Int(size) % release.size)
      :flipped(at) => found[Int(at) % release.size] ^= 1
      :padded(byte) => found.push(byte)
      :previous_release => found = concat([v1])
    }

    scenarios.write_file("images/begun", v2)
    scenarios.write_file("images/release", release)
    scenarios.write_file("images/v2", found)
    if found != release { expect_refused(found, release) }

    scenarios.write_file("images/v2", release)
    start(checked_arguments("v2", hex_digest(release)))
    expect patched(pump, v2).steps_done == 6
    _ = patched(pump_with(v1, 8), release)
  })
}

// ## The images that are logged at the start

fn image_line(name: Str, image: [u8], standing: Str, patches: Int) -> Text {
  "image {name}: {image.size} bytes, SHA-256 \"{hex_digest(image)}\", {standing}, unfinished patches: {patches}"
}

// Restarts the server, and returns what it says of its images before anyone has asked it anything.
fn images_logged_by(newest: Str, recalled: [Text] = []) -> List<Text> {
  since = checkpoint()
  restart_with(newest, recalled)
  since.log_lines().filter(line => line.starts_with("image "))
}

test "the log shows when a recall misses, because its file was rebuilt" {
  with_bad_release(() => {
    scenarios.write_file("images/latest", lettered("AEFG"))
    var pump = lettered_pump()
    confirm_steps(edit pump, 1)
    scenarios.write_file("images/v2", lettered("AEFH"))
    var lines = [
      image_line("big", lettered("ABCDE"), "other", 0),
      image_line("latest", lettered("AEFG"), "other", 1),
      image_line("v1", lettered("ABCD"), "other", 0),
      image_line("v2", lettered("AEFH"), "recalled", 0),
      image_line("v3", lettered("ABCH"), "newest", 0),
    ]

    expect images_logged_by("v3", ["v2"]) == lines
    lines[1] = image_line("latest", lettered("AEFG"), "recalled", 1)
    expect images_logged_by("v3", ["v2", "latest"]) == lines
  })
}

// Three images, which five files and several controllers share between them.
type Version = Int where 0 <= it <= 2

fn version(number: Version) -> List<u8> { concat([[v1, v2, "heatbootv3"][number]]) }

// A controller that has one image checks while another is the newest, and may stop partway.
data Visit { has: Version, is_known: Bool, newest: Version, exchanges: Exchanges }
type Visits = List<Visit> where it.size <= 4

test "each file is logged with what its bytes are, and the patches that controllers have begun" (
  visits: Visits,
  copies: [Version; 2],
  newest: Version,
  recalled: Version,
) {
  scenarios.run(main, autostart: false, files: [("images/.hidden", "boot")], () => {
    // They're written out of order.
    files = [("v2", 2), ("copy", copies[0]), ("v0", 0), ("z", copies[1]), ("v1", 1)]
    for (name, number) in files { scenarios.write_file("images/{name}", version(number)) }

    start(arguments("v0"))
    var patches = [0; 3]
    for serial, visit in visits {
      restart_with("v{visit.newest}")
      var pump = Pump(u64(serial), version(visit.has), 4, 6, 1)
      if not visit.is_known { pump.flash[0] ^= 1 }
      is_up_to_date = pump.image() == version(visit.newest)
      for _ in 0..visit.exchanges {
        if pump.phase is not :done { exchange(edit pump) }
      }

      if not is_up_to_date and pump.phase is not :hello | :begin | :done {
        patches[visit.newest] += 1
      }
    }

    logged = images_logged_by("v{newest}", if recalled == newest { [] } else { ["v{recalled}"] })
    expect logged == files.sorted().map(((name, number)) => {
      standing = if number == newest {
        "newest"
      } else if number == recalled {
        "recalled"
      } else {
        "other"
      }

      image_line(name, version(number), standing, patches[number])
    })
  })
}

// ## A check that found nothing to do

// It has v1, which is the newest image, and its VERIFY never arrives.
fn up_to_date_pump() -> Pump {
  restart_with("v1")
  var pump = Pump { ..lettered_pump(), can_splice: each(true, false) }
  expect begin_again(edit pump) == (some(0), some(0))
  pump
}

test "it doesn't hide the next release" {
  with_bad_release(() => {
    var pump = up_to_date_pump()
    expect images_logged_by("v3").has(image_line("v1", lettered("ABCD"), "other", 0))
    expect begin_again(edit pump) == (some(0), some(1))
    _ = patched(pump, lettered("ABCH"))
  })
}

test "it's resumed if the newest image doesn't fit, unless its own is recalled" {
  with_bad_release(() => {
    var pump = up_to_date_pump()
    restart_with("big", ["v1"])
    pump.lose_power()
    exchange(edit pump)
    expect send("pump-7", pump.next_request()) == reply_of(0xff, pump.id, [5])

    restart_with("big")
    expect begin_again(edit pump) == (some(0), some(0))
    expect send("pump-7", pump.next_request()) == reply_of(0x85, pump.id, [])
  })
}

test "its own session still ends with INSTALLED" {
  with_bad_release(() => {
    var pump = up_to_date_pump()
    restart_with("v3")
    expect send("pump-7", pump.next_request()) == reply_of(0x85, pump.id, [])
  })
}
