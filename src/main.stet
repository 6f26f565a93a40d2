// A UDP server that patches a heat pump's only copy of its firmware in place.
import cli
import codec
import net
import serving
import system
import tasks
import server/config
import server/saved_state
import ./image_log { log_images }
import ./library { Library }
import ./plan { Digest }
import ./plan_cache
import ./state { database }
import ./talk

// Every reply goes through the one function whose claims say what may be sent.
claim never uses Udp.reply except [talk.Server.handle_datagram]
claim never uses Udp.send

// Patches firmware in place, over UDP.
data Options is cli.Cli {
  listen: net.Address,  // where controllers send their requests
  images: cli.File,     // the folder of firmware images, old and new
  new: Text,            // the name of the image in it that controllers should have
  new_sha256: Text?,    // the SHA-256 that this image has to have, in hex
  recall: List<Text>,   // the name of an image in it that they mustn't install
  data: cli.File?,      // the folder that keeps their progress (data by default)
}

fn parse_digest(hex: Str) -> Digest? {
  bytes = try codec.from_hex(hex)
  var digest = [u8(0); 32]
  if bytes.size != digest.size { return none }
  digest.copy_from(bytes)
  digest
}

fn run_server(address: net.Address, images: Library) {
  unfinished = database.state().unfinished_counts()
  log_images(images, unfinished)
  plan_cache.size_for(images, unfinished)
  socket = net.listen_udp(address.host, address.port)
  Console.line("listening on {address}")
  was_told_to_stop = tasks.cancel_when(
    () => {
      talk.serve(socket, images)
      tasks.is_canceled()
    },
    () => { _ = Signal.wait_for_term() },
  )
  if not was_told_to_stop {
    Log.line("the socket failed")
    tasks.quit(1)
  }
}

// The exit code is 2 for a bad option, 3 if the data is in use, 4 if it's damaged, and 1 for any
// other failure.
fn main() {
  system.private_file_modes()
  options = cli.read<Options>("patchd")
  expected = options.new_sha256.map(hex => {
    parse_digest(hex) else fail config.exit_error(2, "--new-sha256 needs 64 hex digits")
  })

  images = library.load(options.images.path(), options.new, options.recall, expected)
  _serving = serving.begin()
  with saved_state.Store = database.open_in(options.data?.path() else "data") {
    database.upkeep().run(() => run_server(options.listen, images))
  }
}
