// Proposes the steps of a spliced patch, which checking.stet then checks.
//
// A block whose old bytes are still needed, by itself or by others, is *staged*. Its new contents
// are put together in a scratch block, and moved into place once nothing needs the old ones. So
// every step writes a block of the new image, as in a plain patch.
must not panic

import ./blocks { BlockSize, Contents, Image, Layout }
import ./download
import ./ordering { Link, Worth }
import ./ranking { Ranking }
import ./schedule { Step }
import ./spans { Span, copied_spans, is_erased, span_cost, with_erased_spans }

pub fn propose(old_image: Image, new_image: Image, layout: Layout) -> List<Step> {
  require layout.has_room_for(old_image) and layout.has_room_for(new_image)

  size = layout.block_size
  contents = blocks.compare(old_image, new_image, layout)
  job = Job(old_image, new_image, layout, contents)
  links = job.links()
  by_size = job.steps_in(ordering.order(links))
  by_distance = job.steps_in(ordering.order(ordering.favoring_near(links)))

  // Each order is several times smaller for some patches, so both are tried.
  is_smaller = download_of(by_distance, new_image, size) < download_of(by_size, new_image, size)
  var steps = if is_smaller { by_distance } else { by_size }
  for block, content in contents.wanted {
    if content != block and contents.held[block] != content {
      steps.push(Step { target: block, source: :local(content), content })
    }
  }

  steps
}

fn download_of(steps: [Step], image: [u8], size: BlockSize) -> Worth {
  proved require every step in steps { step.content * size < image.size }

  steps.sum(step => F64(download.of_step(step, image, size)))
}

// How a block of the new image is put together.
data Recipe {
  copies: List<Span>,  // what it could copy from the old image
  links: List<Link>,   // what those read from other blocks that are about to be overwritten
}

// There's a recipe for each block of the new image that `is_built`.
type Job { new_image: read Image, layout: Layout, recipes: List<Recipe?> }
  claim @recipes.size == @new_image.size.ceil_div(@layout.block_size)
  claim every entry in @recipes {
    if entry is some(recipe) {
      every link in recipe.links { link.block < @recipes.size }
    }
  }

fn Job.new(old_image: Image, new_image: Image, layout: Layout, contents: Contents) -> Job {
  proved require blocks.describes(contents, old_image, new_image, layout)

  claim result.new_image == new_image and result.layout == layout

  size = layout.block_size
  homes = schedule.first_homes(contents.held, contents.wanted)
  var recipes: List<Recipe?> = List.filled(homes.size, none)
  for block, shared in take copied_spans(old_image, new_image, size) {
    if not is_built(contents, block) { continue }
    copies =
      whole_copy(homes[block], blocks.unfilled_block(new_image, size, block), size) else shared
    links = links_of(block, copies, contents)
    recipes[block] = Recipe { copies, links }
  }

  Job { new_image, layout, recipes }
}

// Only the first block with each content is put together, and only if it changes. The others are
// copied from it at the end, so until then their old bytes are as safe as those of a block that
// doesn't change.
fn is_built(contents: Contents, block: Size) -> Bool {
  require contents.wanted.size <= contents.held.size

  block < contents.wanted.size and contents.wanted[block] == block and contents.held[block] != block
}

// A block that the old image has whole, at `home`, is simply moved.
fn whole_copy(home: Size?, bytes: [u8], size: BlockSize) -> List<Span>? {
  proved require if home is some(from) { from <= u32.max_value() }

  from = try home
  if size <= span_cost or is_erased(bytes) { return none }
  [Span { start: 0, end: size, origin: :copied(u32(from), 0) }]
}

// The download that a span saves.
fn worth_of(span: Span) -> Worth { F64(span.length() - span_cost) }

fn links_of(block: Size, copies: [Span], contents: Contents) -> List<Link> {
  require contents.wanted.size <= contents.held.size

  claim every link in result { link.block < contents.wanted.size }

  var links = List<Link>()
  for span in copies {
    source = span.source() else continue
    if source == block or not is_built(contents, source) { continue }
    if edit links.last() is some(link) and link.block == source {
      link.worth += worth_of(span)
    } else {
      links.push(Link { block: source, worth: worth_of(span) })
    }
  }

  links
}

// Each block's links, which are all that ordering.stet needs to know.
fn Job.links(self) -> List<List<Link>> {
  claim result.size == @recipes.size and ordering.are_within(result)

  @recipes.map(recipe => recipe?.links else [])
}

fn Job.steps_in(self, order: [Size]) -> List<Step> {
  proved require every block in order { block < @recipes.size }

  claim every step in result { step.content < @recipes.size }

  var builder = Builder(self)
  for block in order {
    recipe = @recipes[block] else continue
    own = recipe.copies.filter(span => span.source() == block).sum(worth_of)
    target = builder.choose_target(block, own)
    intact = recipe.copies.filter(span => builder.can_read(span, target))
    builder.add(cheapest_step(target, block, intact, @new_image, @layout.block_size), recipe.links)
  }

  builder.steps
}

fn cheapest_step(
  target: Size,
  content: Size,
  copies: [Span],
  image: [u8],
  size: BlockSize,
) -> Step {
  require content * size < image.size

  claim result.content == content

  fresh = Step { target, source: :fresh, content }
  if copies is [whole] and whole.length() == size and whole.source() is some(from) {
    return Step { ..fresh, source: :local(from) }
  }

  block = blocks.block_of(image, size, content)
  spliced = Step { ..fresh, source: :splice(with_erased_spans(copies, block)) }
  is_smaller = download.of_step(spliced, image, size) < download.of_step(fresh, image, size)
  if is_smaller { spliced } else { fresh }
}

// Where a block's new contents are.
type Place = nowhere | staged(scratch: Size) | in_place

type Builder {
  places: List<Place>,
  needs: List<Worth>,         // what the blocks that are still to come read from each block
  staged: Ranking,            // by their needs
  free_scratch: Deque<Size>,  // in turn, to spread the wear
  missed: Worth = 0.0,        // what has been lost for want of scratch since some was last freed
  steps: List<Step> = [],
}
  claim @needs.size == @places.size and @staged.blocks == @places.size
  claim every step in @steps { step.content < @places.size }
  claim every method { @places.size == old @places.size }

fn Builder.new(job: Job) -> Builder {
  claim result.places.size == job.recipes.size

  count = job.recipes.size
  var needs = List.filled(count, 0.0), free_scratch = Deque<Size>()
  for entry in job.recipes {
    recipe = entry else continue
    for link in recipe.links { needs[link.block] += link.worth }
  }

  for scratch in job.layout.image_blocks..job.layout.total_blocks() {
    free_scratch.push_back(scratch)
  }

  Builder { places: List.filled(count, Place.nowhere), needs, staged: Ranking(count), free_scratch }
}

// A scratch block if that's worth the extra MOVE, or else the block itself. `own` is what it reads
// from its own old bytes.
fn Builder.choose_target(edit self, block: Size, own: Worth) -> Size {
  require block < @places.size

  saving = own + @needs[block] - F64(download.move_size)
  if saving <= 0.0 { return block }

  // One staged block could keep thousands from using the scratch, so it gives way once they've lost
  // more than it stands to save.
  if @free_scratch.is_empty() and @staged.lowest() is some(waiting) {
    @missed += saving
    if @missed > @needs[waiting] { @put_in_place(waiting) }
  }

  @free_scratch.pop_front() else block
}

fn Builder.can_read(self, span: Span, target: Size) -> Bool {
  source = span.source() else return true
  source != target and @places.get(source) != Place.in_place
}

// Adds the step that puts a block together, and then moves those that were only waiting for it.
fn Builder.add(edit self, take step: Step, links: [Link]) {
  require step.content < @places.size
  proved require every link in links { link.block < @places.size }

  block = step.content
  @places[block] = if step.target == block { :in_place } else { :staged(step.target) }
  @steps.push(step)
  for link in links {
    @needs[link.block] -= link.worth
    @rank_or_release(link.block)
  }

  @rank_or_release(block)
}

// A staged block is ranked by what's still needed of its old bytes. Once that's nothing, it's moved
// into place, which releases its scratch block.
fn Builder.rank_or_release(edit self, block: Size) {
  require block < @places.size

  if @places[block] is not :staged(_) { return }
  if @needs[block] > 0.0 { @staged.set(block, @needs[block]) } else { @put_in_place(block) }
}

fn Builder.put_in_place(edit self, block: Size) {
  require block < @places.size

  :staged(scratch) = @places[block] else return
  @steps.push(Step { target: block, source: :local(scratch), content: block })
  @places[block] = :in_place
  @staged.set(block, none)
  @free_scratch.push_back(scratch)
  @missed = 0.0
}
