// Random images for tests.
import random

pub fn noise(size: Size, seed: u64) -> List<u8> {
  var rng = random.new(seed)
  List.filled_by(size, _ => u8(rng.below(256)))
}

pub fn with_inserted(image: [u8], at: Size, bytes: [u8]) -> List<u8> {
  concat([image[..at], bytes, image[at..]])
}
