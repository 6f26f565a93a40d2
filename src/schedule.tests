// An image is written as letters here, one for each block.
import random

fn steps_for(old_image: [u8], new_image: [u8], scratch_blocks: Size) -> List<Step> {
  image_blocks = max(old_image.size, new_image.size)
  var held: List<Content?> = List.filled(image_blocks + scratch_blocks, none)
  for block, letter in old_image { held[block] = new_image.find(letter) }

  wanted: List<Content> =
    new_image.map(letter => new_image.find(letter) else panic("it's in the image"))
  order(held, wanted, image_blocks)
}

// "2<0" copies block 0 to block 2, and "2=x" sends x to it.
fn described(old_image: Str, new_image: Str, scratch_blocks: Size) -> Text {
  steps_for(old_image, new_image, scratch_blocks)
    .map(step => match step.source {
      :local(from) => "{step.target}<{from}"
      :fresh => "{step.target}={Char(new_image[step.content])}"
      :splice(_) => panic("a plain schedule has no splices")
    })
    .join(" ")
}

test "blocks that haven't changed aren't written" {
  expect described("abc", "abc", 1) == ""
  expect described("abc", "ab", 1) == ""
  expect described("abc", "axc", 1) == "1=x"
}

test "an insertion moves blocks from the end, and a deletion from the start" {
  expect described("abc", "xabc", 0) == "3<2 2<1 1<0 0=x"
  expect described("xabc", "abc", 0) == "0<1 1<2 2<3"
}

test "a circle is broken with a scratch block, or else with fresh bytes" {
  expect described("abc", "bca", 1) == "3<0 0<1 1<2 2<3"
  expect described("abc", "bca", 0) == "0<1 1<2 2=a"
}

test "circles take turns with the scratch blocks" {
  expect described("abcdef", "badcfe", 2) == "6<0 0<1 1<6 7<2 2<3 3<7 6<4 4<5 5<6"
}

test "a circle needs neither if one of its blocks has a copy that lasts" {
  expect described("ab", "baa", 0) == "2<0 0<1 1<2"
  expect described("aba", "baa", 0) == "0<1 1<2"
  expect described("aba", "ba", 0) == "0<1 1<2"
}

test "new contents are sent once, however many blocks get them" {
  expect described("", "xxx", 0) == "0=x 1<0 2<1"
}

// Follows the steps on real letters, and checks that they're right and that they waste nothing.
fn check(old_image: [u8], new_image: [u8], scratch_blocks: Size) {
  steps = steps_for(old_image, new_image, scratch_blocks)
  image_blocks = max(old_image.size, new_image.size)
  var flash: List<Int> = old_image.map(letter => Int(letter))
  flash.grow_to(image_blocks + scratch_blocks, -1)
  for step in steps {
    flash[step.target] = -1  // A block is erased before it's written.
    flash[step.target] = match step.source {
      :local(from) => flash[from]
      :fresh => new_image[step.content]
      :splice(_) => panic("a plain schedule has no splices")
    }

    expect flash[step.target] == new_image[step.content]
  }

  for block, letter in new_image {
    expect flash[block] == letter
    writes = steps.count(step => step.target == block)
    expect writes == if old_image.get(block) == letter { 0 } else { 1 }
  }

  sent = steps.filter(step => step.source is :fresh).map(step => new_image[step.content])
  expect Set.of(sent).size == sent.size
  resent = sent.count(letter => old_image.has(letter))
  if scratch_blocks > 0 {
    expect resent == 0
  } else {
    circles = steps_for(old_image, new_image, 1).count(step => step.target == image_blocks)
    expect resent == circles
  }
}

// Every image of up to `blocks` blocks, each of which is a, b, c or d.
fn all_images(blocks: Size) -> List<List<u8>> {
  if blocks == 0 { return [[]] }
  var images: List<List<u8>> = [[]]
  for rest in all_images(blocks - 1) {
    for letter in "abcd".bytes { images.push(concat([[letter], rest])) }
  }

  images
}

test "every patch between images of up to four blocks" {
  images = all_images(4)
  for old_image in images {
    for new_image in images {
      for scratch_blocks in 0..=2 { check(old_image, new_image, scratch_blocks) }
    }
  }
}

type Letter = u8 where it < 12
type Scratch = Int where 0 <= it <= 3

test "larger patches" (old_image: List<Letter>, new_image: List<Letter>, scratch_blocks: Scratch) {
  check(old_image.map(letter => u8(letter)), new_image.map(letter => u8(letter)), scratch_blocks)
}

test "shuffles, which are all circles" (seed: u64, blocks: u8, scratch_blocks: Scratch) {
  old_image = List.filled_by(blocks, block => u8(block))
  var new_image = copy old_image, rng = random.new(seed)
  rng.shuffle(edit new_image)
  check(old_image, new_image, scratch_blocks)
}
