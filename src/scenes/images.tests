// The images that the scenes share. Each name means the same bytes in all of them.
import ../noise { noise, with_inserted }

// ## Words
// In blocks of four bytes, the patch from the old words to the new has a block that stays, a move,
// a circle and fresh bytes.

pub const old_words = "bootpumpfansheat"
pub const new_words = "bootfanspumpwifiheatok"
pub const newer_words = "heatbootv3"

// ## Releases

// Each letter stands for a block of noise.
pub fn lettered(letters: Str, block_size: Size = 4096) -> List<u8> {
  letters.bytes.flat_map(letter => noise(block_size, letter))
}

pub const v1 = lettered("ABCD")
pub const v2 = lettered("AEFG")
pub const v3 = lettered("ABCH")
pub const big = lettered("ABCDE")  // It doesn't fit a controller with four image blocks.
pub const swap = lettered("BACD")
pub const cut = lettered("ABC")

// ## Code that shifts

pub fn code() -> List<u8> { noise(262_144, 1) }

pub fn shifted_code() -> List<u8> { with_inserted(code(), 5000, noise(10, 2)) }

// The addresses in the code that has shifted have changed too.
pub fn relinked_code() -> List<u8> {
  var image = shifted_code()
  for at in 5200..image.size by 200 { image[at] = ~image[at] }

  image
}

// ## Patches of different shapes

// The large ones have blocks of three datagrams, and of exactly two.
pub table Shape   | block_size: Size | steps_without_scratch: Size {
  growing         | 4                | 5
  shrinking       | 7                | 4
  large_growing   | 2500             | 5
  large_shrinking | 2048             | 4
  spliced         | 2500             | 5
}

fn Shape.cut_short(self, letters: Str) -> List<u8> {
  var image = lettered(letters, @block_size)
  image.truncate(image.size - @block_size / 3)
  image
}

pub fn Shape.old_image(self) -> List<u8> {
  match self {
    :growing => concat([old_words])
    :large_growing => @cut_short("abcde")
    :shrinking | :large_shrinking => @cut_short("abcdef")
    :spliced => @cut_short("abcd")
  }
}

// Each patch has a copy, a circle and fresh bytes.
pub fn Shape.new_image(self) -> List<u8> {
  match self {
    :growing => concat([new_words])
    :large_growing => @cut_short("acbxdy")
    :shrinking | :large_shrinking => @cut_short("baex")
    :spliced => {
      image = @old_image()
      concat([image[8000..], noise(1100, 1), image[..8000]])
    }
  }
}

// A release that comes after the new image, and has blocks of both.
pub fn Shape.newer_image(self) -> List<u8> {
  concat([@new_image()[@block_size..], @old_image()[..@block_size]])
}
