// Orders the blocks of a spliced patch, so that few bytes are overwritten before they're read.
//
// A spliced block can read from many others, so circles overlap, and the best order is too hard to
// find. This takes any block that nothing waits for. When there's none, it takes the one that puts
// the fewest bytes at risk for each byte that it rescues.
must not panic

import ./ranking { Ranking }

// A number of bytes of download. It's a float so that it can be weighed in ratios, and whole
// numbers of this size are exact.
pub type Worth = F64

// One new block reads from where another will go.
pub data Link { block: Size, worth: Worth }

pub spec fn are_within(links: [List<Link>]) -> Bool {
  every list in links {
    every link in list { link.block < links.size }
  }
}

type Standing {
  readers: List<Link> = [],
  loss: Worth = 0.0,  // what blocks that aren't ordered yet read from it
  gain: Worth = 0.0,  // what it reads from blocks that may still be on a circle
  is_off_circles: Bool = false,
  is_ordered: Bool = false,
}

// It's just been found to be on no circle. That's noted first, so that its readers aren't hurried
// for its sake.
fn Standing.can_wait(self) -> Bool { @loss > 0.0 and @gain == 0.0 and not @is_off_circles }

fn Standing.rank(self) -> F64? {
  if @is_ordered { return none }
  if @loss == 0.0 or @can_wait() { return 0.0 }
  @loss / (@loss + @gain)
}

// `sources` lists the other blocks that each block reads. The result has every block once.
pub fn order(sources: [List<Link>]) -> List<Size> {
  proved require are_within(sources)

  claim every block in result { block < sources.size }

  var standings = List.filled(sources.size, Standing {})
  for block, links in sources {
    for link in links {
      standings[block].gain += link.worth
      standings[link.block].loss += link.worth
      standings[link.block].readers.push(Link { block, worth: link.worth })
    }
  }

  var queue = Ranking(sources.size), ordered = List<Size>()
  for block, standing in standings { queue.set(block, standing.rank()) }

  while queue.lowest() is some(block) {
    can_wait = standings[block].can_wait()
    standings[block].is_off_circles = true
    for reader in replace(edit standings[block].readers, []) {
      standings[reader.block].gain -= reader.worth
      queue.set(reader.block, standings[reader.block].rank())
    }

    if not can_wait {
      ordered.push(block)
      standings[block].is_ordered = true
      for source in sources[block] {
        standings[source.block].loss -= source.worth
        queue.set(source.block, standings[source.block].rank())
      }
    }

    queue.set(block, standings[block].rank())
  }

  ordered
}
