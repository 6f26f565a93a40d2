type Blocks = Int where 1 <= it <= 9

test "the lowest block is the one that a search finds" (blocks: Blocks, changes: [(u8, u8?)]) {
  var queue = Ranking(blocks), ranks: List<u8?> = List.filled(blocks, none)
  for (drawn, rank) in changes {
    block = Int(drawn) % blocks
    ranks[block] = rank
    queue.set(block, rank.map(value => F64(value)))
    lowest = ranks.filter_map(value => value).min()
    expect queue.lowest() == if lowest is none { none } else { ranks.find(lowest) }
  }
}
