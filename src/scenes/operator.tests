// What an operator does: fills the folder of images, and starts the real main on it. The network,
// the disk and the clock are simulated.
import codec
import net
import sha256 { sha256 }
import server/scenarios { checkpoint, power_loss, start }
import ../main
import ./images { Shape, big, cut, new_words, old_words, swap, v1, v2, v3 }

// The files that a scene begins with, and the one that's released first.
pub data Folder { files: List<(Text, List<u8>)>, newest: Text }

// The files are named old and new.
pub fn pair(old_image: [u8], new_image: [u8]) -> Folder {
  Folder { files: [("old", copy old_image), ("new", copy new_image)], newest: "new" }
}

pub fn words() -> Folder { pair(old_words, new_words) }

pub fn pair_of(shape: Shape) -> Folder { pair(shape.old_image(), shape.new_image()) }

// v2 comes first, and often turns out to be a bad release.
pub fn releases() -> Folder {
  Folder {
    files: [("v1", v1), ("v2", v2), ("v3", v3), ("big", big), ("swap", swap), ("cut", cut)],
    newest: "v2",
  }
}

// Runs a scene that starts the server itself.
pub fn with_files(files: [(Text, List<u8>)], scene: fn()) {
  paths = files.map(((name, _)) => "images/{name}")
  contents = List.filled_by(files.size, number => (paths[number][..], files[number].1[..]))
  scenarios.run(main.main, autostart: false, files: contents, scene)
}

pub fn with_server(folder: Folder, scene: fn()) {
  with_files(folder.files, () => {
    start(arguments(folder.newest))
    scene()
  })
}

pub fn put_image(name: Str, image: [u8]) { scenarios.write_file("images/{name}", image) }

pub fn remove_image(name: Str) { scenarios.remove_file("images/{name}") }

pub fn arguments(
  newest: Str,
  recalled: [Text] = [],
  port: net.Port = scenarios.port,
) -> List<Text> {
  options: List<Text> = ["--listen", "127.0.0.1:{port}", "--images", "images"]
  options + ["--new", newest] + recalled.flat_map(name => ["--recall", name].list())
}

// Runs a server that's meant to exit at once.
pub fn run_to_exit(options: [Text]) -> scenarios.CommandResult {
  scenarios.run_command(options.join(" "))
}

// Cuts the server's power, and starts it again on the same data.
pub fn restart_with(newest: Str, recalled: [Text] = []) {
  power_loss()
  start(arguments(newest, recalled))
}

// Restarts the server, and returns what it says of its images before anyone has asked it anything.
pub fn images_logged_by(newest: Str, recalled: [Text] = []) -> List<Text> {
  since = checkpoint()
  restart_with(newest, recalled)
  since.log_lines().filter(line => line.starts_with("image "))
}

pub fn hex_digest(image: [u8]) -> Text { codec.hex(sha256(image)) }

pub fn image_line(name: Str, image: [u8], standing: Str, patches: Int) -> Text {
  contents = "{image.size} bytes, SHA-256 \"{hex_digest(image)}\""
  "image {name}: {contents}, {standing}, unfinished patches: {patches}"
}
