fn place_of(ordered: [Size], block: Size) -> Int {
  ordered.find(block) else panic("it was ordered")
}

// Each read is (reader, source, bytes). Returns the bytes that are overwritten before they're read.
fn bytes_lost(blocks: Size, reads: [(Size, Size, Int)]) -> Int {
  var sources = List.filled(blocks, List<Link>())
  for (reader, source, bytes) in reads {
    sources[reader].push(Link { block: source, worth: F64(bytes) })
  }

  ordered = order(sources)
  expect ordered.sorted() == List.filled_by(blocks, block => block)
  reads.sum(((reader, source, bytes)) => {
    if place_of(ordered, source) < place_of(ordered, reader) { bytes } else { 0 }
  })
}

test "a block comes after those that read it" {
  expect bytes_lost(4, [(1, 0, 10), (2, 1, 10), (2, 0, 10), (0, 3, 10)]) == 0
}

test "a circle is broken where that costs least" {
  expect bytes_lost(3, [(0, 1, 900), (1, 2, 20), (2, 0, 500)]) == 20
}

test "blocks that only wait for a circle lose nothing, however cheap that would be" {
  swap: List<(Size, Size, Int)> = [(0, 1, 4000), (1, 0, 4000)]
  expect bytes_lost(6, swap + [(1, 2, 1000), (2, 3, 10), (3, 4, 1000), (4, 5, 10)]) == 4000
}

test "a rotation's overlapping circles lose no more than they must" {
  var reads = List<(Size, Size, Int)>()
  for block in 0..64 {
    reads.push((block, (block + 24) % 64, 2399))
    reads.push((block, (block + 25) % 64, 1697))
  }

  expect bytes_lost(64, reads) == 8 * 4096
}

type Block = Int where 0 <= it < 12
type Bytes = Int where 1 <= it <= 5000

fn between_blocks(drawn: [(Block, Block, Bytes)]) -> List<(Size, Size, Int)> {
  drawn.filter(link => link.0 != link.1).map(((a, b, bytes)) => (Size(a), Size(b), Int(bytes)))
}

test "every block is ordered once" (drawn: [(Block, Block, Bytes)]) {
  _ = bytes_lost(12, between_blocks(drawn))
}

test "with no circle, nothing is lost" (drawn: [(Block, Block, Bytes)]) {
  reads = between_blocks(drawn).filter(((reader, source, _)) => reader * 5 % 12 < source * 5 % 12)
  expect bytes_lost(12, reads) == 0
}
