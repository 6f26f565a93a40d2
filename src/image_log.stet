// Logs each image file at the start. A recall goes by bytes, so this is how an operator sees
// whether it has caught the right ones.
import codec
import ./library { Library }
import ./patch { UnfinishedCounts }

pub fn log_images(library: Library, unfinished: UnfinishedCounts) {
  for name, digest in library.files {
    image = library.images.get(digest) else never
    standing = if digest == library.newest {
      "newest"
    } else if library.recalled.has(digest) {
      "recalled"
    } else {
      "other"
    }

    contents: LogLine = "{image.size} bytes, SHA-256 {codec.hex(digest)}"
    patches = unfinished.get(digest) else 0
    Log.line("image {name}: {contents}, {standing}, unfinished patches: {patches}")
  }
}
