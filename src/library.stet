// Reads the folder of firmware images, and checks it against the options.
import codec
import io
import sha256 { sha256, sha256_of }
import server/config
import ./blocks { Image, Layout }
import ./plan { Digest }

pub type Library {
  pub readonly images: Map<Digest, Frozen<Image>>,

  // In order of name, since `image_names` gives that order and a Map keeps it.
  pub readonly files: Map<Text, Digest>,
  pub readonly newest: Digest,
  pub readonly recalled: Set<Digest>,
}
  claim every digest, image in @images { sha256_of(image) == digest[..] }
  claim @images.has(@newest)
  claim every _, digest in @files { @images.has(digest) }
  // **The newest image is never a recalled one,** or controllers would be patched to it forever.
  claim not @recalled.has(@newest)

pub fn Library.has_image_for(self, digest: Digest, layout: Layout) -> Bool {
  claim result
    == (@images.get(digest) is some(image)
      and image.size <= layout.image_blocks * layout.block_size)

  @images.get(digest) is some(image) and layout.has_room_for(image)
}

pub fn load(
  path: Path,
  newest_name: Str,
  recalled_names: [Text] = [],
  expected: Digest? = none,
) -> Library {
  // **The newest image is the one that's expected,** so no new patch leads to any other.
  claim if succeeds and expected is some(digest) { result.newest == digest }

  folder = io.Folder.open_to_read(path)
  var images = Map<Digest, Frozen<Image>>(), files = Map<Text, Digest>()
  for name in image_names(folder) {
    invariant if expected is some(wanted) and files.get(newest_name) is some(found) {
      found == wanted
    }

    // Each file is checked as it's read, so the first bad one by name is the one that's reported.
    image: Image = folder.read(name, blocks.max_image_size)
    digest = sha256(image)
    check_file(name, image, digest, expected: if name == newest_name { expected } else { none })
    files[name] = digest
    images[digest] = Frozen.of(image)
  }

  newest = digest_named(files, newest_name)
  Library { images, files, newest, recalled: recalled_digests(files, recalled_names, newest) }
}

// Every file that's directly in the folder, apart from hidden ones. `Folder.list` sorts them by
// name.
fn image_names(folder: io.Folder) -> List<Text> {
  folder.list()
    .filter(entry => not entry.name.starts_with(".") and entry.stat.kind is not :folder)
    .map(entry => entry.name)
}

// The SHA-256 is checked first, since a copy that has only just begun is still empty. The message
// with both digests is the one that tells an operator that the file isn't the release yet.
fn check_file(name: Str, image: Image, digest: Digest, expected: Digest?) {
  claim if succeeds and expected is some(wanted) { digest == wanted }

  if expected is some(wanted) and digest != wanted {
    fail config.exit_error(
      2,
      "the image {name} has SHA-256 {codec.hex(digest)}, not {codec.hex(wanted)}",
    )
  }

  if image.is_empty() { fail config.exit_error(2, "the image {name} is empty") }
}

fn recalled_digests(files: Map<Text, Digest>, names: [Text], newest: Digest) -> Set<Digest> {
  claim if succeeds { not result.has(newest) }

  var recalled = Set<Digest>()
  for name in names {
    digest = digest_named(files, name)
    if digest == newest {
      fail config.exit_error(2, "can't recall {name}, which has the same bytes as the new image")
    }

    recalled.add(digest)
  }

  recalled
}

fn digest_named(files: Map<Text, Digest>, name: Str) -> Digest {
  files.get(name) else fail config.exit_error(2, "--images has no image named {name}")
}
