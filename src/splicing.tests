import random
import ./noise { noise, with_inserted }
import ./plan { Plan }

// Also checks that each changed block is written once, and that no other image block is.
fn planned(old_image: [u8], new_image: [u8], size: BlockSize, scratch_blocks: u16) -> Plan {
  image_blocks = max(old_image.size, new_image.size) / size + 1
  layout = Layout { block_size: size, image_blocks, scratch_blocks }
  from = Frozen.of<Image>(copy old_image)
  to = Frozen.of<Image>(copy new_image)
  plan = Plan.spliced(from, to, layout) else panic("it failed its check")
  changed = List.filled_by(new_image.size.ceil_div(size), block => block).filter(block => {
    blocks.block_of(new_image, size, block) != blocks.unfilled_block(old_image, size, block)
  })

  expect plan.steps.map(step => step.target).filter(target => target < image_blocks).sorted()
    == changed
  plan
}

// "2<0" is a MOVE from block 0 to block 2, "2=" is a WRITE, and "2+" is a SPLICE.
fn described(plan: Plan) -> Text {
  plan.steps
    .map(step => match step.source {
      :local(from) => "{step.target}<{from}"
      :fresh => "{step.target}="
      :splice(_) => "{step.target}+"
    })
    .join(" ")
}

fn rotated(image: [u8], by: Size) -> List<u8> { concat([image[by..], image[..by]]) }

test "a shifted block is put together in scratch, and the scratch blocks take turns" {
  image = noise(850, 1)
  shifted = with_inserted(image, 250, noise(40, 2))
  expect described(planned(image, shifted, 200, 2)) == "5+ 4<5 6+ 3<6 5+ 2<5 6+ 1<6"
}

test "with no scratch, a block's own bytes are sent, and its neighbor's are still copied" {
  image = noise(600, 1)
  expect described(planned(image, with_inserted(image, 0, noise(40, 2)), 200, 0)) == "3+ 2+ 1+ 0="
}

test "whole blocks are moved, and new contents are sent once" {
  (a, b, x) = (noise(200, 1), noise(200, 2), noise(200, 3))
  expect described(planned(concat([a, b]), concat([b, a, x, x]), 200, 1)) == "2= 5<1 1<0 0<5 3<2"
}

test "a block that waits in the only scratch block gives way to the many that need it" {
  image = noise(64 * 4096, 1)
  expect planned(image, rotated(image, 3000), 4096, 1).download < 12_000
}

test "two halves that swap, and shift a little, need only one scratch block" {
  image = noise(64 * 4096, 1)
  expect planned(image, rotated(image, 32 * 4096 + 77), 4096, 1).download < 5000
}

test "code that moves far is saved or sent, and not the blocks that it passes" {
  image = noise(64 * 4096, 1)
  expect planned(image, rotated(image, 14_000), 4096, 0).download < 14_000 + 4000
  expect planned(image, rotated(image, 14_000), 4096, 4).download < 4000
}

test "with enough scratch, shuffled code is never sent" (seed: u64) {
  var rng = random.new(seed), pieces = List.filled_by(30, piece => noise(300, u64(piece)))
  image = pieces.flatten()
  rng.shuffle(edit pieces)

  // Only the odd ends at the edges of blocks are.
  for step in planned(image, pieces.flatten(), 1000, 9).steps {
    expect step.source is not :fresh
    if step.source is :splice(spans) {
      expect spans.sum(span => span.length()) > 1000 - 10 * span_cost
    }
  }
}

type Length = Int where 0 <= it <= 400

type Stretch =
  | shared(from: u16, length: Length)
  | new(length: Length)
  | filler(is_erased: Bool, length: Length)

type Scratch = u16 where it <= 3
type SmallBlock = Int where 1 <= it <= 300

fn image_of(stretches: [Stretch], library: [u8]) -> List<u8> {
  stretches.flat_map(stretch => match stretch {
    :shared(from, length) => copy library[Int(from) % (library.size + 1)..].first_items(length)
    :new(length) => noise(length, u64(length))
    :filler(is_erased, length) => List.filled(length, if is_erased { u8(0xff) } else { 0 })
  })
}

test "every proposal passes its check" (
  before: [Stretch],
  after: [Stretch],
  size: SmallBlock,
  scratch: Scratch,
) {
  // The server refuses a flash with more blocks than this takes.
  room = blocks.max_image_blocks * size - 1
  old_image = image_of(before, noise(500, 1000))
  new_image = image_of(after, old_image)
  _ = planned(old_image.first_items(room), new_image.first_items(room), size, scratch)
}
