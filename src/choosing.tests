import sha256 { sha256 }
import system { FakeDisk }
import ./controller { Caller, Session }
import ./noise { noise, with_inserted }

with Fs, Disk, FileInfo, FileControl = FakeDisk.new()

fn library_of(old_image: [u8], new_image: [u8]) -> Library {
  Fs.files["pair/old"] = copy old_image
  Fs.files["pair/new"] = copy new_image
  library.load("pair", "new")
}

const small_blocks = Layout { block_size: 4, image_blocks: 3, scratch_blocks: 1 }
const large_blocks = Layout { block_size: 200, image_blocks: 4, scratch_blocks: 1 }

fn holding(image: [u8], layout: Layout, can_splice: Bool = false) -> Device {
  Device { installed: sha256(image), layout, can_splice }
}

const caller = Caller { token: 1, address: "pump" }

fn newcomer() -> Controller {
  Controller(Session { caller, greeting: 1, opened_at: Moment.epoch() })
}

fn following(patch: Patch) -> Controller {
  var row = newcomer()
  expect row.begin(caller, patch) succeeds
  row
}

// Its last patch ended with the wrong SHA-256.
fn given_up() -> Controller {
  route = Route { from: none, to: [0; 32], layout: small_blocks }
  var row = following(Patch { route, fingerprint: [0; 32], step_count: 0, image_size: 4 })
  expect row.verify(caller, [1; 32]) succeeds
  expect row.is_damaged
  row
}

// What a controller with no unfinished patch is given.
pub fn first_patch(images: Library, device: Device) -> Patch {
  choose(images, newcomer(), device)?.patch else panic("it fits")
}

test "a patch starts from nothing unless the controller's image is known and fits its flash" {
  images = library_of("bootpumpfans", "bootfans")
  expect first_patch(images, holding("bootpumpfans", small_blocks)).route.from
    == sha256("bootpumpfans")
  expect first_patch(images, holding("other", small_blocks)).route.from is none

  cramped = Layout { ..small_blocks, image_blocks: 2 }
  expect first_patch(images, holding("bootpumpfans", cramped)).route.from is none
}

test "an image that's unknown or given up on is sent whole, even where it's erased" {
  images = library_of("boot", List.filled(600, u8(0xff)))
  whole = first_patch(images, holding("other", large_blocks))
  expect first_patch(images, holding("other", large_blocks, can_splice: true)) == whole
  expect choose(images, given_up(), holding("boot", large_blocks, each(false, true)))?.patch
    == whole
}

test "a patch is only resumed if its plan and the flash's layout are still the same" {
  images = library_of("bootpumpfans", "bootfans")
  begun = first_patch(images, holding("bootpumpfans", small_blocks))
  torn = holding("bootfa??fans", small_blocks)
  expect choose(images, following(begun), torn) == Choice { patch: begun, dropped: none }

  whole = first_patch(images, torn)
  expect whole != begun
  for stale in [Patch { ..begun, fingerprint: [0; 32] }, Patch { ..begun, step_count: 2 }] {
    expect choose(images, following(stale), torn) == Choice { patch: whole, dropped: :plan_is_gone }
  }

  no_scratch = Device { ..torn, layout: Layout { ..small_blocks, scratch_blocks: 0 } }
  expect choose(images, following(begun), no_scratch)
    == Choice { patch: first_patch(images, no_scratch), dropped: :other_layout }
}

test "a controller that asks for splices gets the plain patch, unless one with a SPLICE is smaller" {
  image = noise(600, 1)
  shifted = with_inserted(image, 0, "ten bytes!")
  unrelated = noise(600, 2)
  swapped = concat([image[200..400], image[..200], image[400..]])

  // A MOVE gives this block in one byte less than a SPLICE.
  erased = List.filled(200, u8(0xff))
  pairs = [
    (image, shifted),
    (image, unrelated),
    (image, swapped),
    (image + erased, erased),
    (image, image),
  ]
  for (old_image, new_image) in pairs {
    images = library_of(old_image, new_image)
    plain = first_patch(images, holding(old_image, large_blocks))
    asked = first_patch(images, holding(old_image, large_blocks, can_splice: true))
    expect (asked != plain) == (new_image == shifted)
  }
}
