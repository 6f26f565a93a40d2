import random
import ./noise { noise, with_inserted }

fn checked_runs(old_image: [u8], new_image: [u8]) -> List<Run> {
  runs = shared_runs(copy old_image, copy new_image)
  var covered = 0
  for run in runs {
    expect run.to >= covered and run.length >= window
    expect new_image[run.to..][..run.length] == old_image[run.from..][..run.length]
    covered = run.to + run.length
  }

  runs
}

test "an insertion leaves two runs" {
  image = noise(10_000, 1)
  expect checked_runs(image, with_inserted(image, 5000, "ten bytes!"))
    == [Run { to: 0, from: 0, length: 5000 }, Run { to: 5010, from: 5000, length: 5000 }]
}

test "a run of 32 bytes is found anywhere in the old image, at any place in the new one" {
  image = noise(301, 1)
  for from in 0..=image.size - 32 {
    for to in 0..=9 {
      runs = checked_runs(image, with_inserted(noise(9, 2), to, image[from..][..32]))
      expect runs.any(run => run.to <= to and run.to + run.length >= to + 32)
    }
  }
}

test "images that are unrelated, or shorter than a window, share nothing" {
  expect checked_runs(noise(100_000, 1), noise(100_000, 2)).is_empty()
  expect checked_runs(each("", "boot"), each("", "boot")).is_empty()
}

test "padding is copied from the start of the old image's, so that it's one run" {
  old_image = concat([noise(96, 1), List.filled(5000, u8(0)), noise(20_000, 2)])
  new_image = concat([noise(9000, 3), List.filled(5000, u8(0))])
  expect checked_runs(old_image, new_image) == [Run { to: 9000, from: 96, length: 5000 }]
}

test "shifted code is followed even if each of its windows is in many places" {
  var rng = random.new(1), image = List<u8>()
  for _ in 0..2000 { image.append(noise(37, u64(rng.below(8)))) }

  expect checked_runs(image, with_inserted(image, 5000, "ten bytes!")).size < 10
}

// Long stretches of a few different bytes, so that there are many runs to choose from.
fn stretched(stretches: [(Bool, u8)]) -> List<u8> {
  stretches.flat_map(((is_set, length)) => List.filled(length / 4, if is_set { u8(1) } else { 0 }))
}

test "every run is really shared" (a: [(Bool, u8)], b: [(Bool, u8)]) {
  _ = checked_runs(stretched(a), stretched(b))
}
