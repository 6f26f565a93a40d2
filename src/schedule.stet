// Orders the writes that turn one arrangement of blocks into another, in place.
//
// Blocks are numbered from 0, with the image area first and the scratch blocks after it. This
// module never sees their bytes. It only knows which contents are the same.
must not panic

import ./spans { Span }

// Names what a block holds, by the first block of the new image that has those bytes.
pub type Content = Size

pub type Source = local(block: Size) | fresh | splice(spans: List<Span>)

pub data Step { target: Size, source: Source, content: Content }

// What each block holds once the steps have been followed, if they're sound.
pub spec fn held_after(held: [Content?], steps: [Step]) -> [Content?] {
  claim result.size == held.size

  last = steps.last() else return held
  before = held_after(held, steps[..steps.size - 1])
  if last.target < before.size { before.with_item_at(last.target, last.content) } else { before }
}

// A step stays within the flash, and reads another block that holds what it's meant to write.
pub spec fn is_sound_step(held: [Content?], step: Step) -> Bool {
  step.target < held.size and match step.source {
    :local(from) => from < held.size and from != step.target and held[from] == step.content
    :fresh => true
    :splice(_) => false  // That takes bytes, so it's for splicing.stet.
  }
}

pub spec fn is_sound(held: [Content?], steps: [Step]) -> Bool {
  last = steps.last() else return true
  earlier = steps[..steps.size - 1]
  is_sound(held, earlier) and is_sound_step(held_after(held, earlier), last)
}

// Follows the controller's flash as steps are added. A content's home is the one block that steps
// read it from.
type Planner {
  start: ProofOnly<List<Content?>>,
  holds: List<Content?>,
  homes: List<Size?>,
  steps: List<Step> = [],
}
  claim is_sound(@start, @steps) and @holds == held_after(@start, @steps)
  claim are_below(@holds, @homes.size) and are_homes(@homes, @holds)
  claim every step in @steps { step.content < @homes.size }

pub spec fn are_below(held: [Content?], limit: Int) -> Bool {
  every block in held {
    if block is some(content) { content < limit }
  }
}

spec fn are_homes(homes: [Size?], held: [Content?]) -> Bool {
  every content, home in homes {
    if home is some(block) { block < held.size and held[block] == content }
  }
}

// `held` says what each block holds at first, which is none if that's unknown or of no use.
// `wanted` is the new image, and the blocks from `first_scratch` on are scratch.
pub fn order(held: [Content?], wanted: [Content], first_scratch: Size) -> List<Step> {
  require wanted.size <= first_scratch <= held.size
  proved require wanted.all(content => content < wanted.size) and are_below(held, wanted.size)

  claim terminates
  claim result.size <= 2 * wanted.size
  claim is_sound(held, result)
  claim every step in result { step.content < wanted.size }
  claim every block, content in wanted { held_after(held, result)[block] == content }

  var planner = Planner {
    start: proof_only(held),
    holds: copy held,
    homes: first_homes(held, wanted),
  }

  for block in 0..wanted.size {
    invariant planner.steps.size + wrong_blocks(planner.holds, wanted) <= wanted.size

    if not planner.is_home(block) { planner.fill_chain(block, wanted) }
  }

  // Each block that's still wrong is now on a circle, where it waits for the next. With no scratch,
  // the circle's first write destroys a content, which is then sent as fresh bytes.
  var scratch = first_scratch
  for block, content in wanted {
    invariant scratch >= first_scratch
    invariant planner.steps.size + wrong_blocks(planner.holds, wanted) <= wanted.size + block
    invariant every done in 0..block { planner.holds[done] == wanted[done] }

    if planner.holds[block] == content { continue }
    if scratch < held.size and planner.holds[block] is some(displaced) {
      planner.write(scratch, displaced)

      // One scratch block would do, but taking turns spreads the wear.
      scratch = if scratch + 1 < held.size { scratch + 1 } else { first_scratch }
    }

    planner.fill_chain(block, wanted)
  }

  planner.steps
}

// The best home is a block that the patch leaves alone, since no write has to wait for it.
pub fn first_homes(held: [Content?], wanted: [Content]) -> List<Size?> {
  proved require are_below(held, wanted.size)
  claim result.size == wanted.size and are_homes(result, held)

  var homes: List<Size?> = List.filled(wanted.size, none)
  for block in 0..held.size {
    content = held[block] else continue
    is_left_alone = block >= wanted.size or wanted[block] == content
    if is_left_alone or homes[content] is none { homes[content] = block }
  }

  homes
}

fn Planner.is_home(self, block: Size) -> Bool {
  require block < @holds.size

  @holds[block] is some(content) and @homes[content] == block
}

// Gives `first` its new contents. That frees the block that they came from, so it's next, and so
// on.
fn Planner.fill_chain(edit self, first: Size, wanted: [Content]) {
  require first < wanted.size <= @holds.size
  proved require wanted.all(content => content < @homes.size)

  claim @start == old @start and @homes.size == old @homes.size
  claim @steps.size + wrong_blocks(@holds, wanted)
    == old @steps.size + wrong_blocks(old @holds, wanted)
  claim @holds[first] == wanted[first]
  claim every block, content in wanted {
    if (old @holds)[block] == content { @holds[block] == content }
  }

  var block = first
  while block < wanted.size and @holds[block] != wanted[block] {
    decreases wrong_blocks(@holds, wanted)
    invariant block == first or @holds[first] == wanted[first]

    freed = @homes[wanted[block]]
    proof write_changes_one_block(@holds, wanted, block, wanted[block])
    @write(block, wanted[block])
    block = freed else return
  }
}

// Adds a step that puts `content` in `target`, which becomes its home.
fn Planner.write(edit self, target: Size, content: Content) {
  require target < @holds.size and content < @homes.size

  claim @start == old @start and @homes.size == old @homes.size
  claim @holds == (old @holds).with_item_at(target, content)
  claim @steps.size == old @steps.size + if (old @holds)[target] == content { 0 } else { 1 }

  if @holds[target] == content { return }
  source: Source = if @homes[content] is some(home) { :local(home) } else { :fresh }
  @steps.push(Step { target, source, content })

  if @holds[target] is some(lost) and @homes[lost] == target { @homes[lost] = none }
  @holds[target] = content
  @homes[content] = target
}

// How many blocks of the new image aren't in place yet.
spec fn wrong_blocks(held: [Content?], wanted: [Content]) -> Int {
  claim 0 <= result <= wanted.size

  content = wanted.last() else return 0
  last = wanted.size - 1
  is_right = last < held.size and held[last] == content
  wrong_blocks(held, wanted[..last]) + if is_right { 0 } else { 1 }
}

proof fn write_changes_one_block(
  held: [Content?],
  wanted: [Content],
  target: Size,
  content: Content,
) {
  require target < held.size and (target >= wanted.size or wanted[target] == content)

  spec is_mended = target < wanted.size and held[target] != content

  claim wrong_blocks(held.with_item_at(target, content), wanted)
    == wrong_blocks(held, wanted) - if is_mended { 1 } else { 0 }

  if wanted.size > 0 {
    write_changes_one_block(held, wanted[..wanted.size - 1], target, content)
  }
}
