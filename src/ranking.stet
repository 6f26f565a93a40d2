// A priority queue of blocks, whose ranks can change.
must not panic

data Entry { rank: F64, block: Size }

// A tournament. The second half of `nodes` has an entry for each block in the queue, and node n has
// the winner of nodes 2n and 2n + 1.
pub type Ranking { pub readonly blocks: Size, nodes: List<Entry?> }
  claim @nodes.size == 2 * @blocks
  claim every node in @nodes {
    if node is some(entry) { entry.block < @blocks }
  }

pub fn Ranking.new(blocks: Size) -> Ranking {
  require blocks <= 1 << 32

  claim result.blocks == blocks

  Ranking { blocks, nodes: List.filled(2 * blocks, none) }
}

fn winner(first: Entry?, second: Entry?) -> Entry? {
  a = first else return second
  b = second else return first
  if a.rank < b.rank or (a.rank == b.rank and a.block < b.block) { a } else { b }
}

// A block with no rank isn't in the queue.
pub fn Ranking.set(edit self, block: Size, rank: F64?) {
  require block < @blocks

  claim @blocks == old @blocks

  var node = @blocks + block
  @nodes[node] = rank.map(value => Entry { rank: value, block })
  while node > 1 {
    node /= 2
    best = winner(@nodes[2 * node], @nodes[2 * node + 1])
    if best == @nodes[node] { return }
    @nodes[node] = best
  }
}

// The first of the blocks with the lowest rank. It stays in the queue.
pub fn Ranking.lowest(self) -> Size? {
  claim if result is some(block) { block < @blocks }

  (try @nodes.get(1))?.block
}
