// The firmware images that the server was given.
import codec
import io
import sha256 { sha256, sha256_of }
import server/config
import ./blocks { Image, Layout }
import ./patch { PatchCounts }
import ./plan { Digest }

pub type Library {
  pub readonly images: Map<Digest, Frozen<Image>>,
  files: Map<Text, Digest>,  // in order of name
  pub readonly newest: Digest,
  pub readonly recalled: Set<Digest>,
}
  claim every digest, image in @images { sha256_of(image) == digest[..] }
  claim @images.has(@newest)
  claim every _, digest in @files { @images.has(digest) }
  // **The newest image is never a recalled one,** or controllers would be patched to it forever.
  claim not @recalled.has(@newest)

// Reads every file that's directly in the folder, apart from hidden ones.
pub fn load(
  path: Path,
  newest_name: Str,
  recalled_names: [Text] = [],
  expected: Digest? = none,
) -> Library {
  // **The newest image is the one that's expected,** so no new patch leads to any other.
  claim if succeeds and expected is some(digest) { result.newest == digest }

  folder = io.Folder.open_to_read(path)
  var images = Map<Digest, Frozen<Image>>(), digests = Map<Text, Digest>()
  for entry in folder.list() {
    invariant if expected is some(wanted) and digests.get(newest_name) is some(found) {
      found == wanted
    }

    if entry.name.starts_with(".") or entry.stat.kind is :folder { continue }
    image: Image = folder.read(entry.name, blocks.max_image_size)
    digest = sha256(image)
    if entry.name == newest_name and expected is some(wanted) and digest != wanted {
      fail config.exit_error(
        2,
        "the image {entry.name} has SHA-256 {codec.hex(digest)}, not {codec.hex(wanted)}",
      )
    }

    if image.is_empty() { fail config.exit_error(2, "the image {entry.name} is empty") }
    digests[entry.name] = digest
    images[digest] = Frozen.of(image)
  }

  newest = digest_named(digests, newest_name)
  var recalled = Set<Digest>()
  for name in recalled_names {
    digest = digest_named(digests, name)
    if digest == newest {
      fail config.exit_error(2, "can't recall {name}, which has the same bytes as the new image")
    }

    recalled.add(digest)
  }

  Library { images, files: digests, newest, recalled }
}

fn digest_named(digests: Map<Text, Digest>, name: Str) -> Digest {
  digests.get(name) else fail config.exit_error(2, "--images has no image named {name}")
}

// A recall goes by bytes, so this is how an operator sees whether it has caught the right ones.
pub fn Library.log_images(self, unfinished: PatchCounts) {
  for name, digest in @files {
    image = @images.get(digest) else never
    standing = if digest == @newest {
      "newest"
    } else if @recalled.has(digest) {
      "recalled"
    } else {
      "other"
    }

    contents: LogLine = "{image.size} bytes, SHA-256 {codec.hex(digest)}"
    patches = unfinished.get(digest) else 0
    Log.line("image {name}: {contents}, {standing}, unfinished patches: {patches}")
  }
}

pub fn Library.has_image_for(self, digest: Digest, layout: Layout) -> Bool {
  claim result
    == (@images.get(digest) is some(image)
      and image.size <= layout.image_blocks * layout.block_size)

  @images.get(digest) is some(image) and layout.has_room_for(image)
}
