// Cuts images into blocks, and finds the blocks that two images share.
must not panic

import ./schedule { Content }

pub const max_image_size = 16 << 20
pub const max_block_size = 1 << 20
pub const max_image_blocks = 1 << 16

pub const erased: u8 = 0xff

pub type Image = List<u8> where it.size <= max_image_size
pub type BlockSize = Int where 1 <= it <= max_block_size
pub type ImageBlocks = Int where 1 <= it <= max_image_blocks

// A controller's flash.
pub data Layout { block_size: BlockSize, image_blocks: ImageBlocks, scratch_blocks: u16 }

pub fn Layout.total_blocks(self) -> Size { @image_blocks + @scratch_blocks }

pub fn Layout.has_room_for(self, image: [u8]) -> Bool { image.size <= @image_blocks * @block_size }

// One of an image's blocks. The last one is filled up as if it were erased.
pub spec fn block_bytes(image: [u8], size: Int, number: Int) -> [u8] {
  range_list(0, size).map(offset => image.get(number * size + offset) else erased)
}

pub fn block_of(image: [u8], size: BlockSize, number: Size) -> List<u8> {
  require number * size < image.size

  claim result == block_bytes(image, size, number)

  part_of_block(image, size, number, 0, size)
}

pub fn part_of_block(image: [u8], size: BlockSize, number: Size, from: Size, to: Size) -> List<u8> {
  require number * size < image.size and from <= to <= size

  claim result == block_bytes(image, size, number)[from..to]

  rest = image[number * size..]
  var bytes = copy rest[min(from, rest.size)..min(to, rest.size)]
  bytes.grow_to(to - from, erased)
  bytes
}

// As much of a block as the image has, which is nothing if the image ends before it.
pub fn unfilled_block(image: [u8], size: BlockSize, number: Size) -> [u8] {
  if number > image.size / size { return [] }
  image[number * size..].first_items(size)
}

// What each block of the flash holds, and what each block of the new image needs.
pub data Contents { held: List<Content?>, wanted: List<Content> }

pub spec fn describes(
  contents: Contents,
  old_image: [u8],
  new_image: [u8],
  layout: Layout,
) -> Bool {
  size = layout.block_size
  count = contents.wanted.size
  names_new_blocks = every number, content in contents.wanted {
    content < count
      and block_bytes(new_image, size, content) == block_bytes(new_image, size, number)
  }

  names_old_blocks = every number, name in contents.held {
    if name is some(content) {
      content < count
        and (number + 1) * size <= old_image.size
        and block_bytes(new_image, size, content) == block_bytes(old_image, size, number)
    }
  }

  count == new_image.size.ceil_div(size)
    and count <= layout.image_blocks
    and contents.held.size == layout.image_blocks + layout.scratch_blocks
    and names_new_blocks
    and names_old_blocks
}

// Blocks are compared by their bytes, so no checksum's collision can confuse two of them.
pub fn compare(old_image: [u8], new_image: [u8], layout: Layout) -> Contents {
  require layout.has_room_for(old_image) and layout.has_room_for(new_image)

  claim describes(result, old_image, new_image, layout)

  size = layout.block_size
  var names = Map<List<u8>, Content>(), wanted = List<Content>()
  for number in 0..new_image.size.ceil_div(size) {
    invariant wanted.size == number
    invariant every bytes, content in names {
      content < number and bytes == block_bytes(new_image, size, content)
    }

    wanted.push(names.get_or_insert(block_of(new_image, size, number), number))
  }

  // Nobody knows what follows the old image's last byte, so only its whole blocks count.
  var held: List<Content?> = List.filled(layout.total_blocks(), none)
  for number in 0..old_image.size / size {
    held[number] = names.get(block_of(old_image, size, number))
  }

  Contents { held, wanted }
}
