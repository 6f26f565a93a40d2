// The numbered steps that turn one image into another, in a given flash.
must not panic

import crc
import ./blocks { Layout }
import ./schedule { Step }

pub type Plan {
  pub readonly steps: List<Step>,
  pub readonly checksums: List<u32>,  // of each step's target, once it's written
}

pub fn Plan.new(old_image: [u8], new_image: [u8], layout: Layout) -> Plan {
  require layout.has_room_for(old_image) and layout.has_room_for(new_image)

  contents = blocks.compare(old_image, new_image, layout)
  steps = schedule.order(contents.held, contents.wanted, layout.image_blocks)
  checksums =
    steps.map(step => crc.crc32(0, blocks.block_of(new_image, layout.block_size, step.content)))
  Plan { steps, checksums }
}
