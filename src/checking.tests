import ./schedule { Source }
import ./spans { Offset }

// "bootpu" becomes "xbootpu". Block 2 is scratch.
const layout = Layout { block_size: 4, image_blocks: 2, scratch_blocks: 1 }

fn copied(start: Offset, end: Offset, source: u32, offset: Offset) -> Span {
  Span { start, end, origin: :copied(source, offset) }
}

fn erased(start: Offset, end: Offset) -> Span { Span { start, end, origin: :erased } }

fn step(target: Size, source: Source, content: Content) -> Step { Step { target, source, content } }

fn good_steps() -> List<Step> {
  [
    step(2, :splice([copied(0, 1, 0, 3), copied(1, 3, 1, 0), erased(3, 4)]), 1),
    step(1, :local(2), 1),
    step(2, :splice([copied(1, 4, 0, 0)]), 0),
    step(0, :local(2), 0),
  ]
}

fn passes(steps: [Step]) -> Bool { is_exact(steps, "bootpu", "xbootpu", layout) }

fn passes_with(number: Size, other: Step) -> Bool {
  var steps = good_steps()
  steps[number] = other
  passes(steps)
}

test "steps that give the new image pass" {
  expect passes(good_steps())
  expect passes([step(0, :fresh, 0), step(1, :fresh, 1)])
  expect is_exact([step(0, :local(1), 0)], "bootpump", "pumppump", layout)
}

test "steps that leave a block wrong don't pass" {
  expect not passes(good_steps()[..3])
  expect not passes([step(0, :fresh, 0), step(1, :fresh, 0)])
}

test "a step can't read what has been overwritten, or its own target" {
  expect not passes(good_steps()[2..] + good_steps()[..2])
  expect not passes(good_steps()[..2] + [step(0, :splice([copied(1, 4, 0, 0)]), 0)])
  expect not passes(good_steps() + [step(0, :local(0), 0)])
  expect not passes_with(2, step(2, :fresh, 1))
}

test "a span has to give the block's own bytes" {
  span = each(copied(1, 4, 0, 1), copied(0, 3, 0, 0), copied(1, 5, 0, 0), erased(0, 1))
  expect not passes_with(2, step(2, :splice([span]), 0))
}

test "nothing past the old image's end is trusted, even if it would be 0xff" {
  expect not passes_with(0, step(2, :splice([copied(1, 4, 1, 0)]), 1))
  expect not is_exact([step(0, :local(1), 0)], "bootpu", "pu", layout)
}

test "a step stays within the flash and the new image" {
  stray = each(
    step(3, :fresh, 0),
    step(2, :fresh, 2),
    step(2, :local(3), 0),
    step(2, :splice([copied(1, 4, 3, 0)]), 0),
  )
  expect not passes([stray] + good_steps())
}
