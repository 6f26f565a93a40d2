import codec
import ./blocks { BlockSize }
import ./spans { Span }

fn layout_for(old_image: [u8], new_image: [u8], size: BlockSize, scratch_blocks: u16) -> Layout {
  image_blocks = max(max(old_image.size, new_image.size), 1).ceil_div(size)
  Layout { block_size: size, image_blocks, scratch_blocks }
}

// Follows the plan on a flash that has junk after the old image. The power fails partway through
// each step, and again just after it, so each is tried three times.
fn check(old_image: [u8], new_image: [u8], size: BlockSize, scratch_blocks: u16) -> Plan {
  layout = layout_for(old_image, new_image, size, scratch_blocks)
  plan = Plan(Frozen.of<Image>(copy old_image), Frozen.of<Image>(copy new_image), layout)
  var flash = copy old_image
  flash.grow_to(layout.total_blocks() * size, '?')
  for number, step in plan.steps {
    start = step.target * size
    for written in [size / 2, size, size] {
      for at in 0..size { flash[start + at] = '!' }
      for at in 0..written {
        flash[start + at] = match step.source {
          :local(from) => flash[from * size + at]
          :fresh => new_image.get(step.content * size + at) else 0xff
          :splice(_) => panic("a plain plan has no splices")
        }
      }
    }

    expect crc.crc32(0, flash[start..start + size]) == plan.checksums[number]
  }

  expect flash.starts_with(new_image)
  plan
}

fn fresh_steps(plan: Plan) -> Int { plan.steps.count(step => step.source is :fresh) }

test "blocks that the controller has are copied, and only the others are sent" {
  expect fresh_steps(check("bootpumpfans", "bootfanspump", 4, 1)) == 0
  expect fresh_steps(check("bootpumpfans", "bootfanspump", 4, 0)) == 1
  expect fresh_steps(check("bootpumpfans", "bootwifipumpfans", 4, 0)) == 1
  expect fresh_steps(check("", "bootpump", 4, 0)) == 2
}

test "a plan's download is that of all its steps" {
  expect check("bootpumpfans", "bootwifipumpfans", 4, 0).download == 25 + 25 + (21 + 4)
}

test "an image that's already there needs no steps, even if its last block is short" {
  expect check("bootfa", "bootfa", 4, 1).steps.is_empty()
}

test "plans with different steps have different fingerprints" {
  expect check("ab", "ba", 1, 1).fingerprint == check("ab", "ba", 1, 1).fingerprint
  expect check("ab", "ba", 1, 1).fingerprint != check("ab", "ba", 1, 0).fingerprint
  expect check("ab", "b", 1, 0).fingerprint != check("aa", "b", 1, 0).fingerprint
}

test "a fingerprint covers every field of every step, and their order" {
  first = Step { target: 0, source: :fresh, content: 0 }
  step = Step { target: 1, source: :local(0), content: 2 }
  others = each<List<Step>>(
    [first, Step { ..step, target: 3 }],
    [first, Step { ..step, source: :local(3) }],
    [first, Step { ..step, source: :fresh }],
    [first, Step { ..step, content: 3 }],
    [step, first],
    [step],
  )
  expect fingerprint_of(others) != fingerprint_of([first, step])
}

test "a fingerprint covers every field of every span" {
  span = Span { start: 1, end: 3, origin: :copied(0, 0) }
  other = each<schedule.Source>(
    :splice([Span { ..span, start: 2 }]),
    :splice([Span { ..span, end: 2 }]),
    :splice([Span { ..span, origin: :copied(1, 0) }]),
    :splice([Span { ..span, origin: :copied(0, 1) }]),
    :splice([Span { ..span, origin: :erased }]),
    :splice([span, span]),
    :splice([]),
    :local(1),
    :fresh,
  )
  step = Step { target: 2, source: :splice([span]), content: 2 }
  expect fingerprint_of([Step { ..step, source: other }]) != fingerprint_of([step])
}

// Otherwise a patch that was saved before there were splices wouldn't be resumed.
test "a plain plan keeps its fingerprint" {
  expect codec.hex(check("abc", "bax", 1, 1).fingerprint)
    == "8f8b5b53b4aeb11d0e45db5a4f5433e1e60098ba34754ec0c4448fa390b9acc3"
}

test "the old image's last block isn't trusted if it's short" {
  expect fresh_steps(check("bootfa", concat(["fa", [0xff, 0xff], "boot"]), 4, 1)) == 1
}

test "the new image's last block is copied if the old image has it with its filling" {
  expect fresh_steps(check(concat(["fa", [0xff, 0xff], "boot"]), "bootfa", 4, 1)) == 0
}

test "blocks with the same checksum aren't taken for each other" {
  expect crc.crc32(0, "plumless") == crc.crc32(0, "buckeroo")
  expect fresh_steps(check("plumless", "buckeroo", 8, 1)) == 1
}

type SmallBlock = Int where 1 <= it <= 3
type Scratch = u16 where it <= 2

// With so few different bytes, many blocks are the same, and some look erased.
fn bytes_of(bits: [Bool]) -> List<u8> {
  bits.map(bit => if bit { u8(0xff) } else { 0 })
}

test "any patch gives the new image" (a: [Bool], b: [Bool], size: SmallBlock, scratch: Scratch) {
  _ = check(bytes_of(a), bytes_of(b), size, scratch)
}
