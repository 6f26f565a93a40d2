// Small patches for a test to draw, and places to stop in them.
import ./operator { Folder, pair }
import ./playing { exchange }
import ./pump { Pump }

// With two letters, images often share blocks, or begin with one another.
pub type Sketch = List<Bool> where 1 <= it.size <= 9
pub type SmallBlock = Int where 1 <= it <= 3
pub type Exchanges = Int where 0 <= it <= 24

pub data Job {
  old_image: Sketch,
  new_image: Sketch,
  is_old_known: Bool,
  block_size: SmallBlock,
  has_scratch: Bool,
}

pub fn spelled(sketch: Sketch) -> List<u8> {
  sketch.map(bit => if bit { u8('a') } else { 'b' })
}

pub fn Job.pump(self, serial: u64) -> Pump {
  scratch_blocks: u16 = if @has_scratch { 1 } else { 0 }
  Pump(serial, spelled(@old_image), @block_size, 9.ceil_div(@block_size), scratch_blocks)
}

pub fn Job.folder(self) -> Folder {
  var folder = pair(spelled(@old_image), spelled(@new_image))
  if not @is_old_known { folder.files.retain(((name, _)) => name != "old") }
  folder
}

// Stops early if the pump is about to send VERIFY.
pub fn exchange_up_to(edit pump: Pump, count: Exchanges) {
  for _ in 0..count {
    if pump.phase is not :verify { exchange(edit pump) }
  }
}
