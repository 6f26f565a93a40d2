// A network that loses, repeats and delays a pump's datagrams, while both ends lose power.
import random
import ./operator { restart_with }
import ./playing { send }
import ./pump { Pump }

// Every datagram so far. Any of them may still arrive, or arrive again.
pub data BadNetwork {
  requests: List<List<u8>> = [],
  replies: List<List<u8>> = [],
  recalled: List<Text> = [],  // when the server restarts
}

// Lets one thing happen, which is often a mishap.
pub fn BadNetwork.advance(edit self, edit pump: Pump, edit rng: random.Rng, newest: Str) {
  match rng.below(40) {
    0 => restart_with(newest, @recalled)
    1..=5 => pump.lose_power()
    6..=11 => @requests.push(pump.next_request())  // It's held up, perhaps forever.
    12..=19 => if rng.choice(@requests.last_items(6)) is some(late) {
      @replies.push(send("pump-7", late))
    }
    20..=21 => if rng.choice(@requests) is some(late) { @replies.push(send("pump-7", late)) }
    22..=24 => if rng.choice(@replies) is some(late) { _ = pump.receive(late) }
    else => {
      datagram = pump.next_request()
      reply = send("pump-7", datagram)
      _ = pump.receive(reply)
      @requests.push(datagram)
      @replies.push(reply)
    }
  }
}
