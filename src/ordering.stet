// Orders the blocks of a spliced patch, so that few bytes are overwritten before they're read.
//
// A spliced block can read from many others, so circles overlap, and the best order is too hard to
// find. This takes any block that nothing waits for. When there's none, it takes the one that puts
// the fewest bytes at risk for each byte that it reads.
must not panic

import ./blocks { max_image_blocks }
import ./ranking { Ranking }

// A number of bytes of download. It's a float so that it can be weighed in ratios, and whole
// numbers of this size are exact.
pub type Worth = F64

// One new block reads from where another will go.
pub data Link { block: Size, worth: Worth }

pub spec fn are_within(links: [List<Link>]) -> Bool {
  every list in links {
    every link in list { link.block < links.size }
  }
}

type Standing {
  readers: List<Link> = [],
  loss: Worth = 0.0,  // what blocks that aren't ordered yet read from it
  reads: Worth = 0.0,  // what it reads, even from blocks that are ordered, since that frees scratch
  open_reads: Worth = 0.0,  // what it reads from blocks that may still be on a circle
  is_off_circles: Bool = false,
  is_ordered: Bool = false,
}

spec fn has_readers_within(standings: [Standing]) -> Bool {
  every standing in standings {
    every link in standing.readers { link.block < standings.size }
  }
}

// It's just been found to be on no circle. That's noted first, since its readers may then be on
// none either.
fn Standing.can_wait(self) -> Bool { @loss > 0.0 and @open_reads == 0.0 and not @is_off_circles }

fn Standing.rank(self) -> F64? {
  if @is_ordered { return none }
  if @loss == 0.0 or @can_wait() { return 0.0 }
  if @is_off_circles { 1.0 } else { @loss / (@loss + @reads) }
}

// `sources` lists the other blocks that each block reads. The result has every block once.
pub fn order(sources: [List<Link>]) -> List<Size> {
  require sources.size <= max_image_blocks
  proved require are_within(sources)

  claim every block in result { block < sources.size }

  var standings = List.filled(sources.size, Standing {})
  for block, links in sources {
    invariant standings.size == sources.size and has_readers_within(standings)

    for link in links {
      invariant standings.size == sources.size and has_readers_within(standings)

      standings[block].reads += link.worth
      standings[block].open_reads += link.worth
      standings[link.block].loss += link.worth
      standings[link.block].readers.push(Link { block, worth: link.worth })
    }
  }

  var queue = Ranking(sources.size), ordered = List<Size>()
  for block, standing in standings { queue.set(block, standing.rank()) }

  while queue.lowest() is some(block) {
    invariant standings.size == sources.size and has_readers_within(standings)

    can_wait = standings[block].can_wait()
    standings[block].is_off_circles = true
    for reader in replace(edit standings[block].readers, []) {
      standings[reader.block].open_reads -= reader.worth
      queue.set(reader.block, standings[reader.block].rank())
    }

    if not can_wait {
      ordered.push(block)
      standings[block].is_ordered = true
      for source in sources[block] {
        standings[source.block].loss -= source.worth
        queue.set(source.block, standings[source.block].rank())
      }
    }

    queue.set(block, standings[block].rank())
  }

  ordered
}

// When a piece of code moves far, all that it passes shifts a little. Sending that one piece breaks
// every circle, though a shifted block may look cheaper each time. These weights lead `order`
// there.
pub fn favoring_near(sources: [List<Link>]) -> List<List<Link>> {
  claim result.size == sources.size
  claim if are_within(sources) { are_within(result) }

  List.filled_by(sources.size, block => sources[block].map(link => {
    nearness = max_image_blocks / max((link.block - block).abs(), 1)
    Link { ..link, worth: link.worth * F64(nearness) }
  }))
}
