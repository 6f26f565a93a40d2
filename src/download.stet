// Counts the bytes of the datagrams that answer a step's FETCHes, when nothing is lost or repeated.
must not panic

import ./blocks { BlockSize }
import ./parts { parts_from }
import ./schedule { Step }
import ./wire { max_piece_size }

// Each reply has a header, the target and a checksum.
const frame_size = 21

pub const move_size = frame_size + 4

// Every reply gives at least one of the block's bytes.
pub type StepDownload = Int where 0 <= it <= blocks.max_block_size * (frame_size + max_piece_size)

pub fn of_step(step: Step, image: [u8], size: BlockSize) -> StepDownload {
  require step.content * size < image.size

  match step.source {
    :local(_) => move_size
    :fresh => size + frame_size * size.ceil_div(max_piece_size)
    :splice(spans) => {
      var total = 0, offset = 0
      while offset < size {
        invariant 0 <= offset <= size and 0 <= total <= offset * (frame_size + max_piece_size)

        parts = parts_from(spans, image, size, step.content, offset)
        total += frame_size + parts.sum(part => part.size())
        offset += parts.sum(part => part.length())
      }

      total
    }
  }
}
