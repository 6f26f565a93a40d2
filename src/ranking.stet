// A priority queue of blocks, whose ranks can change.
must not panic

data Entry { rank: F64, block: Size }

// A block's earlier entries stay in the heap until they come to the top.
pub type Ranking { pub readonly ranks: List<F64?>, heap: Heap<Entry> = Heap() }

pub fn Ranking.new(blocks: Size) -> Ranking {
  claim result.ranks.size == blocks

  Ranking { ranks: List.filled(blocks, none) }
}

fn comes_before(a: Entry, b: Entry) -> Bool {
  a.rank < b.rank or (a.rank == b.rank and a.block < b.block)
}

// A block with no rank isn't in the queue.
pub fn Ranking.set(edit self, block: Size, rank: F64?) {
  require block < @ranks.size

  claim @ranks.size == old @ranks.size

  @ranks[block] = rank
  if rank is some(value) { @heap.push(Entry { rank: value, block }, comes_before) }
}

// The first of the blocks with the lowest rank. It stays in the queue.
pub fn Ranking.lowest(edit self) -> Size? {
  claim @ranks.size == old @ranks.size
  claim if result is some(block) { block < @ranks.size }

  loop {
    top = try @heap.peek()
    if @ranks.get(top.block) is some(some(rank)) and rank == top.rank { return top.block }
    @heap.pop(comes_before)
  }
}
