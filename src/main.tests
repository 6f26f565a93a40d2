// These tests run the real main on a simulated network, disk and clock. They build and read
// datagrams as PROTOCOL.md says, with none of the server's code.
import crc
import server/scenarios { checkpoint, power_loss, send_sigterm, set_disk_fault, start }

with scenarios

fn with_server(scenario: fn()) {
  scenarios.run(main, settings: ["--listen", "127.0.0.1:8090"], scenario)
}

fn sealed(bytes: [u8]) -> List<u8> { concat([bytes, crc.crc32(0, bytes).be_bytes()]) }

fn request(kind: u8, id: u64, controller: u64, fields: [u8] = []) -> List<u8> {
  sealed(concat(["HPP1", [kind], id.be_bytes(), controller.be_bytes(), fields]))
}

// Sends a datagram from the named socket, and returns the reply, which is empty if none came.
fn send(socket: Str, datagram: [u8]) -> List<u8> {
  scenarios.udp_connect_to(socket, 8090)
  scenarios.write_bytes(socket, datagram, 1s).bytes()
}

fn token_for(socket: Str, id: u64) -> u64 {
  hello = request(1, id, 7)
  reply = send(socket, hello)
  token = reply.be64(13) else panic("the reply is too short")
  expect reply == sealed(concat(["HPP1", [0x81], id.be_bytes(), token.be_bytes()]))
  expect reply.size <= hello.size  // So a forged sender can't be flooded.
  token
}

test "each HELLO opens a new session, but a copy of the latest one doesn't" {
  with_server(() => {
    first = token_for("pump", 1)
    expect token_for("pump", 1) == first
    second = token_for("pump", 2)
    expect second != first
    expect token_for("elsewhere", 2) != second
    expect token_for("pump", 1) != first
  })
}

test "a session survives the server's power cut" {
  with_server(() => {
    token = token_for("pump", 1)
    power_loss()
    start([])
    expect token_for("pump", 1) == token
  })
}

test "a controller is told to try later if its session can't be saved" {
  with_server(() => {
    set_disk_fault(:full)
    expect send("pump", request(1, 5, 7))
      == sealed(concat(["HPP1", [0xff], u64(5).be_bytes(), [1]]))
    set_disk_fault(:ok)
    _ = token_for("pump", 5)
  })
}

test "a datagram that isn't a request gets no reply" {
  with_server(() => {
    var damaged = request(1, 1, 7)
    damaged[6] ^= 1
    expect send("pump", damaged).is_empty()
    expect send("pump", [0]).is_empty()
    expect send("pump", request(0x81, 1, 7)).is_empty()
    expect send("pump", request(1, 1, 7, [0])).is_empty()
  })
}

test "the server stops when it's told to" {
  with_server(() => {
    _ = token_for("pump", 1)
    since = checkpoint()
    send_sigterm()
    expect since.exit_codes() == [0] and checkpoint().at - since.at < 1000
  })
}
