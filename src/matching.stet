// Finds the runs of bytes that a new image shares with an old one, wherever they've moved to.
must not panic

import ./blocks { Image }

// The old image is indexed by a window at every eighth byte, so any run of 31 bytes has a whole
// one.
const window = 24
const stride = 8

// A window that the old image repeats is only tried at this many places on each side of where it's
// expected. That keeps the search linear, however repetitive the images are.
const neighbors = 4

// A run of this length shows how far the code around it has shifted. A shorter one may be chance.
const telling_length = 256

// `length` bytes at `to` in the new image are at `from` in the old one.
pub data Run { to: Size, from: Size, length: Size }

// The runs are in order, and don't overlap in the new image.
pub fn shared_runs(old_image: Image, new_image: Image) -> List<Run> {
  claim every run in result {
    run.to + run.length <= new_image.size and run.from + run.length <= old_image.size
  }

  index = Index(old_image)
  var runs = List<Run>(), at = 0, covered = 0, shift = 0
  while at + window <= new_image.size {
    key = key_at(new_image, at)
    expected = at + shift
    candidates = index.entries_near(key, expected)
    if candidates.is_empty() {
      at += 1
      continue
    }

    // If the bytes have shifted as far as the last ones did, that wins any tie.
    var from = expected, ahead = match_length(old_image, expected, new_image[at..])
    for entry in candidates {
      if entry.key != key { continue }
      length = match_length(old_image, entry.position, new_image[at..])
      if length > ahead { (from, ahead) = (entry.position, length) }
    }

    if ahead < window {
      at += 1
      continue
    }

    behind = new_image[covered..at].common_suffix(old_image[..from]).size
    runs.push(Run { to: at - behind, from: from - behind, length: behind + ahead })
    if behind + ahead >= telling_length { shift = from - at }
    at += ahead
    covered = at
  }

  runs
}

fn match_length(image: [u8], from: Int, bytes: [u8]) -> Size {
  if 0 <= from <= image.size { bytes.common_prefix(image[from..]).size } else { 0 }
}

// It has no random seed, because the same images must always give the same plan.
fn key_at(image: [u8], at: Size) -> u32 {
  require at + window <= image.size

  var hash = u64(0)
  for word in 0..window / 8 {
    hash = (hash ^ (hash >> 32) ^ image.load_le64(at + 8 * word)) *% 0x9e37_79b9_7f4a_7c15
  }

  u32(hash >> 32)
}

data Entry { key: u32, position: u32 }

// The keys in one range. `filter` has a bit set for each of them, so most of the windows that the
// old image lacks need no search.
data Bucket { filter: u32 = 0, first: u32 = 0, end: u32 = 0 }

// The entries are in order of key, and then of position.
type Index { entries: List<Entry>, buckets: List<Bucket> } where 1 <= buckets.size <= 1 << 24
  claim every bucket in @buckets { bucket.first <= bucket.end <= @entries.size }

fn Index.new(image: Image) -> Index {
  var entries = List<Entry>()
  for position in 0..=image.size - window by stride {
    key = key_at(image, position)

    // In a stretch of padding, the first window gives the longest run.
    if entries.last()?.key != key { entries.push(Entry { key, position: u32(position) }) }
  }

  entries.sort_by_int(entry => entry.key)
  var buckets = List.filled(entries.size + 1, Bucket {})
  for number, entry in entries {
    invariant every bucket in buckets { bucket.first <= bucket.end <= number }

    edit bucket = buckets[bucket_for(entry.key, buckets.size)]
    if bucket.filter == 0 { bucket.first = u32(number) }
    bucket.end = u32(number + 1)
    bucket.filter |= bit_for(entry.key)
  }

  Index { entries, buckets }
}

fn bucket_for(key: u32, buckets: Size) -> Size {
  require 1 <= buckets <= 1 << 24

  claim result < buckets

  (Int(key) * buckets) >> 32
}

fn bit_for(key: u32) -> u32 { 1 << (key & 31) }

// Some of them may have other keys.
fn Index.entries_near(self, key: u32, position: Int) -> [Entry] {
  bucket = @buckets[bucket_for(key, @buckets.size)]
  if (bucket.filter & bit_for(key)) == 0 { return [] }
  found = @entries[bucket.first..bucket.end]
  middle = found.partition_point(entry => (entry.key, Int(entry.position)) < (key, position))
  found[max(middle - neighbors, 0)..min(middle + neighbors, found.size)]
}
