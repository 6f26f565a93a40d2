// These tests run the real main on a simulated network, disk and clock. They build and read
// datagrams as PROTOCOL.md says, with none of the server's code.
import crc
import sha256 { sha256 }
import server/scenarios { checkpoint, power_loss, send_sigterm, set_disk_fault, start }

with scenarios

// In blocks of four bytes, this patch has a block that stays, a move, a circle and fresh bytes.
const v1 = "bootpumpfansheat"
const v2 = "bootfanspumpwifiheatok"

fn arguments(new: Str) -> List<Text> {
  ["--listen", "127.0.0.1:8090", "--images", "images", "--new", new]
}

fn with_server(scenario: fn()) {
  scenarios.run(
    main,
    settings: arguments("v2").map(word => word[..]),
    files: [("images/v1", v1), ("images/v2", v2)],
    scenario,
  )
}

fn sealed(bytes: [u8]) -> List<u8> { concat([bytes, crc.crc32(0, bytes).be_bytes()]) }

fn request(kind: u8, id: u64, controller: u64, fields: [u8] = []) -> List<u8> {
  sealed(concat(["HPP1", [kind], id.be_bytes(), controller.be_bytes(), fields]))
}

// Sends a datagram from the named socket, and returns the reply, which is empty if none came.
fn send(socket: Str, datagram: [u8]) -> List<u8> {
  scenarios.udp_connect_to(socket, 8090)
  scenarios.write_bytes(socket, datagram, 1s).bytes()
}

fn reply_of(kind: u8, id: u64, fields: [u8]) -> List<u8> {
  sealed(concat(["HPP1", [kind], id.be_bytes(), fields]))
}

fn refusal(reason: u8) -> List<u8> { reply_of(0xff, 9, [reason]) }

fn progress(next_step: u32, step_count: u32, image: Str = v2) -> List<u8> {
  reply_of(0x82, 9, concat([
    next_step.be_bytes(),
    step_count.be_bytes(),
    u32(image.size).be_bytes(),
  ]))
}

fn begin(
  token: u64,
  image: Str,
  block_size: u32 = 4,
  blocks: u32 = 6,
  scratch: u16 = 1,
) -> List<u8> {
  layout = concat([block_size.be_bytes(), blocks.be_bytes(), scratch.be_bytes()])
  request(2, 9, 7, concat([token.be_bytes(), layout, sha256(image)]))
}

fn token_for(socket: Str, id: u64) -> u64 {
  hello = request(1, id, 7)
  reply = send(socket, hello)
  token = reply.be64(13) else panic("the reply is too short")
  expect reply == reply_of(0x81, id, token.be_bytes())
  expect reply.size <= hello.size  // So a forged sender can't be flooded.
  token
}

test "each HELLO opens a new session, but a copy of the latest one doesn't" {
  with_server(() => {
    first = token_for("pump", 1)
    expect token_for("pump", 1) == first
    second = token_for("pump", 2)
    expect second != first
    expect token_for("elsewhere", 2) != second
    expect token_for("pump", 1) != first
  })
}

test "a session survives the server's power cut" {
  with_server(() => {
    token = token_for("pump", 1)
    power_loss()
    start([])
    expect token_for("pump", 1) == token
  })
}

test "a controller is told to try later if its session can't be saved" {
  with_server(() => {
    set_disk_fault(:full)
    expect send("pump", request(1, 9, 7)) == refusal(1)
    set_disk_fault(:ok)
    _ = token_for("pump", 9)
  })
}

test "a datagram that isn't a request gets no reply" {
  with_server(() => {
    var damaged = request(1, 1, 7)
    damaged[6] ^= 1
    expect send("pump", damaged).is_empty()
    expect send("pump", [0]).is_empty()
    expect send("pump", request(0x81, 1, 7)).is_empty()
    expect send("pump", request(1, 1, 7, [0])).is_empty()
  })
}

test "the server stops when it's told to" {
  with_server(() => {
    _ = token_for("pump", 1)
    since = checkpoint()
    send_sigterm()
    expect since.exit_codes() == [0] and checkpoint().at - since.at < 1000
  })
}

test "BEGIN plans from the controller's image, for its flash" {
  with_server(() => {
    expect send("pump", begin(token_for("pump", 1), v1)) == progress(0, 6)
    expect send("pump", begin(token_for("pump", 2), v1, scratch: 0)) == progress(0, 5)
    expect send("pump", begin(token_for("pump", 3), "unknown", block_size: 8)) == progress(0, 3)
    expect send("pump", begin(token_for("pump", 4), v2)) == progress(0, 0)
  })
}

test "BEGIN is refused for a flash that's too small, or out of range" {
  with_server(() => {
    token = token_for("pump", 1)
    expect send("pump", begin(token, v1, blocks: 5)) == refusal(5)
    expect send("pump", begin(token, v1, blocks: 0)) == refusal(4)
    expect send("pump", begin(token, v1, blocks: 65_537)) == refusal(4)
    expect send("pump", begin(token, v1, block_size: 0)) == refusal(4)
    expect send("pump", begin(token, v1, block_size: 1_048_577)) == refusal(4)
    expect send("pump", begin(token, v1, 1_048_576, 65_536, 65_535)) == progress(0, 1)
  })
}

test "a request needs the latest session's token, from that session's address" {
  with_server(() => {
    expect send("pump", begin(0, v1)) == refusal(2)
    earlier = token_for("pump", 1)
    token = token_for("pump", 2)
    expect send("pump", begin(earlier, v1)) == refusal(2)
    expect send("elsewhere", begin(token, v1)) == refusal(2)
    expect send("pump", begin(token, v1)) == progress(0, 6)
  })
}

test "the server doesn't start without its new image, or with an empty one" {
  scenarios.run(main, autostart: false, files: [("images/v1", v1)], () => {
    missing = scenarios.run_command(arguments("v2").join(" "))
    expect missing.exit_code == 2 and missing.stderr.contains("has no image named")
    scenarios.write_file("images/v2", "")
    empty = scenarios.run_command(arguments("v2").join(" "))
    expect empty.exit_code == 2 and empty.stderr.contains("is empty")
  })
}
