// Proposes the steps of a spliced patch, which checking.stet then checks.
//
// A block whose old bytes are still needed, by itself or by others, is *staged*. Its new contents
// are put together in a scratch block, and moved into place once nothing needs the old ones. So
// every step writes a block of the new image, as in a plain patch.
must not panic

import ./blocks { BlockSize, Image, Layout }
import ./download
import ./ordering { Link, Worth }
import ./ranking { Ranking }
import ./schedule { Step }
import ./spans { Span, copied_spans, is_erased, span_cost, with_erased_spans }

pub fn propose(old_image: Image, new_image: Image, layout: Layout) -> List<Step> {
  require layout.has_room_for(old_image) and layout.has_room_for(new_image)

  size = layout.block_size
  blocks.Contents { held, wanted } = blocks.compare(old_image, new_image, layout)

  // Only the first block with each content is put together. The others are copied from it at the
  // end, so until then their old bytes are as safe as those of a block that doesn't change.
  is_built = List.filled_by(wanted.size, block => wanted[block] == block and held[block] != block)
  copies = copies_for(is_built, schedule.first_homes(held, wanted), old_image, new_image, size)
  sources = List.filled_by(wanted.size, block => links_of(block, copies[block], is_built))
  by_size = steps_in(ordering.order(sources), copies, sources, is_built, new_image, layout)
  near_first = ordering.order(ordering.favoring_near(sources))
  by_distance = steps_in(near_first, copies, sources, is_built, new_image, layout)

  // Each order is several times smaller for some patches, so both are tried.
  is_smaller = download_of(by_distance, new_image, size) < download_of(by_size, new_image, size)
  var steps = if is_smaller { by_distance } else { by_size }
  for block, content in wanted {
    if content != block and held[block] != content {
      steps.push(Step { target: block, source: :local(content), content })
    }
  }

  steps
}

// The spans that each block could copy. A block that the old image has whole is simply moved.
fn copies_for(
  is_built: [Bool],
  homes: [Size?],
  old_image: Image,
  new_image: Image,
  size: BlockSize,
) -> List<List<Span>> {
  require is_built.size == new_image.size.ceil_div(size) and homes.size == is_built.size
  proved require every home in homes {
    if home is some(from) { from <= u32.max_value() }
  }

  claim result.size == is_built.size

  var copies = copied_spans(old_image, new_image, size)
  for block, home in homes {
    if not is_built[block] {
      copies[block] = []
    } else if home is some(from) and size > span_cost {
      if is_erased(blocks.unfilled_block(new_image, size, block)) { continue }
      copies[block] = [Span { start: 0, end: size, origin: :copied(u32(from), 0) }]
    }
  }

  copies
}

fn download_of(steps: [Step], image: [u8], size: BlockSize) -> Worth {
  proved require every step in steps { step.content * size < image.size }

  steps.sum(step => F64(download.of_step(step, image, size)))
}

fn steps_in(
  order: [Size],
  copies: [List<Span>],
  sources: [List<Link>],
  is_built: [Bool],
  new_image: Image,
  layout: Layout,
) -> List<Step> {
  require copies.size == is_built.size and sources.size == is_built.size
  require is_built.size == new_image.size.ceil_div(layout.block_size)
  proved require ordering.are_within(sources) and every block in order { block < sources.size }

  claim every step in result { step.content < is_built.size }

  var builder = Builder(layout, sources)
  for block in order {
    if not is_built[block] { continue }
    own = copies[block].filter(span => span.source() == block).sum(worth_of)
    target = builder.choose_target(block, own)
    intact = copies[block].filter(span => builder.can_read(span, target))
    builder.add(cheapest_step(target, block, intact, new_image, layout.block_size), sources[block])
  }

  builder.steps
}

// The download that a span saves.
fn worth_of(span: Span) -> Worth { F64(span.length() - span_cost) }

// What a block reads from the others that are about to be overwritten.
fn links_of(block: Size, copies: [Span], is_built: [Bool]) -> List<Link> {
  claim every link in result { link.block < is_built.size }

  var links = List<Link>()
  for span in copies {
    source = span.source() else continue
    if source == block or is_built.get(source) != true { continue }
    if edit links.last() is some(link) and link.block == source {
      link.worth += worth_of(span)
    } else {
      links.push(Link { block: source, worth: worth_of(span) })
    }
  }

  links
}

fn cheapest_step(
  target: Size,
  content: Size,
  copies: [Span],
  image: [u8],
  size: BlockSize,
) -> Step {
  require content * size < image.size

  claim result.content == content

  fresh = Step { target, source: :fresh, content }
  if copies is [whole] and whole.length() == size and whole.source() is some(from) {
    return Step { ..fresh, source: :local(from) }
  }

  block = blocks.block_of(image, size, content)
  spliced = Step { ..fresh, source: :splice(with_erased_spans(copies, block)) }
  is_smaller = download.of_step(spliced, image, size) < download.of_step(fresh, image, size)
  if is_smaller { spliced } else { fresh }
}

// Where a block's new contents are.
type Place = nowhere | staged(scratch: Size) | in_place

type Builder {
  places: List<Place>,
  needs: List<Worth>,         // what the blocks that are still to come read from each block
  staged: Ranking,            // by their needs
  free_scratch: Deque<Size>,  // in turn, to spread the wear
  missed: Worth = 0.0,        // what has been lost for want of scratch since some was last freed
  steps: List<Step> = [],
}
  claim @needs.size == @places.size and @staged.blocks == @places.size
  claim every step in @steps { step.content < @places.size }
  claim every method { @places.size == old @places.size }

fn Builder.new(layout: Layout, sources: [List<Link>]) -> Builder {
  require sources.size <= blocks.max_image_size
  proved require ordering.are_within(sources)

  claim result.places.size == sources.size

  var needs = List.filled(sources.size, 0.0), free_scratch = Deque<Size>()
  for links in sources {
    for link in links { needs[link.block] += link.worth }
  }

  for scratch in layout.image_blocks..layout.total_blocks() { free_scratch.push_back(scratch) }

  places = List.filled(sources.size, Place.nowhere)
  Builder { places, needs, staged: Ranking(sources.size), free_scratch }
}

// A scratch block if that's worth the extra MOVE, or else the block itself. `own` is what it reads
// from its own old bytes.
fn Builder.choose_target(edit self, block: Size, own: Worth) -> Size {
  require block < @places.size

  saving = own + @needs[block] - F64(download.move_size)
  if saving <= 0.0 { return block }

  // One staged block could keep thousands from using the scratch, so it gives way once they've lost
  // more than it stands to save.
  if @free_scratch.is_empty() and @staged.lowest() is some(waiting) {
    @missed += saving
    if @missed > @needs[waiting] { @put_in_place(waiting) }
  }

  @free_scratch.pop_front() else block
}

fn Builder.can_read(self, span: Span, target: Size) -> Bool {
  source = span.source() else return true
  source != target and @places.get(source) != Place.in_place
}

// Adds the step that puts a block together, and then moves those that were only waiting for it.
fn Builder.add(edit self, take step: Step, sources: [Link]) {
  require step.content < @places.size
  proved require every source in sources { source.block < @places.size }

  block = step.content
  @places[block] = if step.target == block { :in_place } else { :staged(step.target) }
  @steps.push(step)
  for source in sources {
    @needs[source.block] -= source.worth
    @review(source.block)
  }

  @review(block)
}

fn Builder.review(edit self, block: Size) {
  require block < @places.size

  if @places[block] is not :staged(_) { return }
  if @needs[block] > 0.0 { @staged.set(block, @needs[block]) } else { @put_in_place(block) }
}

fn Builder.put_in_place(edit self, block: Size) {
  require block < @places.size

  :staged(scratch) = @places[block] else return
  @steps.push(Step { target: block, source: :local(scratch), content: block })
  @places[block] = :in_place
  @staged.set(block, none)
  @free_scratch.push_back(scratch)
  @missed = 0.0
}
