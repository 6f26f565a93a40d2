// Plays a controller's part against the running server, by hand or with a Pump.
import sim
import tasks
import server/scenarios
import ../noise { noise }
import ./datagrams { Reply, begin, confirm, fetch, hello, id_of, progress, read_reply, write }
import ./images { Shape, new_words, old_words, v1 }
import ./pump { Pump }

// ## By hand

// Sends a datagram from the named socket, and returns the reply, which is empty if none came.
pub fn send(socket: Str, datagram: [u8]) -> List<u8> {
  scenarios.udp_connect_to(socket, scenarios.port)
  scenarios.write_bytes(socket, datagram, 1s).bytes()
}

// Sends a request that has to be answered, with its own id.
pub fn ask(datagram: [u8], socket: Str = "pump-7") -> Reply {
  reply = send(socket, datagram)
  expect id_of(reply) == id_of(datagram)
  read_reply(reply)
}

// Sends a HELLO with this id, and returns the session's token.
pub fn token_for(id: u64, socket: Str = "pump-7") -> u64 {
  reply = send(socket, hello(id))
  expect id_of(reply) == id
  expect reply.size <= hello(id).size  // So a forged sender can't be flooded.
  :welcome(token) = read_reply(reply) else panic("HELLO is answered with WELCOME")
  token
}

// Sends the request while a socket named restarted opens a new session, in every order. Returns the
// reply and the new token.
pub fn race_with_hello(datagram: [u8]) -> (Reply, u64) {
  // Otherwise the simulator's delays at each of the disk's steps can add up to a lost reply.
  sim.shorten_delays()
  simulate(only: [], () => tasks.all(() => ask(datagram), () => token_for(2, "restarted")))
}

// The steps from the old words to the new, each with what its target then holds.
fn steps_to_new_words() -> List<(Reply, List<u8>)> {
  last_block = concat(["ok", [0xff, 0xff]])
  [
    (:move(4, 3), concat(["heat"])),
    (write(3, "wifi"), concat(["wifi"])),
    (write(5, last_block), last_block),
    (:move(6, 1), concat(["pump"])),
    (:move(1, 2), concat(["fans"])),
    (:move(2, 6), concat(["pump"])),
  ]
}

// Begins the patch from the old words to the new, and confirms its first steps. Returns the
// session's token.
pub fn patch_up_to(steps: Size) -> u64 {
  token = token_for(1)
  expect ask(begin(token, old_words)) == progress(0, 6, new_words)
  for number, (step, block) in steps_to_new_words()[..steps] {
    expect ask(fetch(token, u32(number))) == step
    expect ask(confirm(token, u32(number), block)) == progress(u32(number + 1), 6, new_words)
  }

  token
}

// ## A pump for each kind of image

// It has six image blocks of four bytes.
pub fn words_pump(image: Str, serial: u64 = 7, scratch_blocks: u16 = 1) -> Pump {
  Pump(serial, image, 4, 6, scratch_blocks)
}

// It has four image blocks of 4,096 bytes, and one scratch block.
pub fn releases_pump(image: [u8] = v1, serial: u64 = 7) -> Pump { Pump(serial, image, 4096, 4, 1) }

// It has 65 image blocks of 4,096 bytes, and random bytes after its image.
pub fn splicing_pump(image: [u8], scratch_blocks: u16 = 1, serial: u64 = 7) -> Pump {
  pump = Pump(serial, image, 4096, 65, scratch_blocks)
  Pump { ..pump, flash: concat([image, noise(pump.flash.size - image.size, 3)]), can_splice: true }
}

pub fn pump_for(shape: Shape, serial: u64, scratch_blocks: u16) -> Pump {
  pump = Pump(serial, shape.old_image(), shape.block_size, 6, scratch_blocks)
  Pump { ..pump, can_splice: shape is :spliced }
}

// ## Running a pump

fn socket_of(pump: Pump) -> Text { "pump-{pump.serial}" }

// Sends the pump's next request, and returns the reply that it then obeyed, if one came.
pub fn reply_to(edit pump: Pump) -> Reply? {
  pump.receive(send(socket_of(pump), pump.next_request()))
}

// Sends the pump's next request, and returns the reply, which the pump never hears.
pub fn lost_reply_to(edit pump: Pump) -> Reply { ask(pump.next_request(), socket_of(pump)) }

pub fn exchange(edit pump: Pump) { _ = reply_to(edit pump) }

// Starts a new session, and returns the next step and the step count that it's told.
pub fn begin_again(edit pump: Pump) -> (u32, u32) {
  pump.lose_power()
  exchange(edit pump)
  some(:progress(next_step, step_count, _)) = reply_to(edit pump) else panic("BEGIN was refused")
  (next_step, step_count)
}

pub fn run_until_written(edit pump: Pump, steps: Size) {
  while pump.steps_done < steps { exchange(edit pump) }
}

pub fn confirm_steps(edit pump: Pump, steps: u32) {
  while pump.step < steps { exchange(edit pump) }
}

pub fn run_until_verify(edit pump: Pump) {
  while pump.phase is not :verify { exchange(edit pump) }
}

pub fn finish(edit pump: Pump) {
  for _ in 0..1000 {
    if pump.phase is :done { return }
    exchange(edit pump)
  }

  panic("the patch never ended")
}

// Patches a pump with no mishap, and returns it.
pub fn patched(take pump: Pump, new_image: [u8]) -> Pump {
  finish(edit pump)
  expect pump.image() == new_image and pump.mismatches == 0
  pump
}
