// Orders the writes that turn one arrangement of blocks into another, in place.
//
// Blocks are numbered from 0, with the image area first and the scratch blocks after it. This
// module never sees their bytes. It only knows which contents are the same.

// Names what a block holds, by the first block of the new image that has those bytes.
pub type Content = Size

pub type Source = local(block: Size) | fresh

pub data Step { target: Size, source: Source, content: Content }

// Follows the controller's flash as steps are added. A content's home is the one block that steps
// read it from.
type Planner { holds: List<Content?>, homes: List<Size?>, steps: List<Step> = [] }

// `held` says what each block holds at first, which is none if that's unknown or of no use.
// `wanted` is the new image, and the blocks from `first_scratch` on are scratch.
pub fn order(held: [Content?], wanted: [Content], first_scratch: Size) -> List<Step> {
  require wanted.size <= first_scratch <= held.size
  require every content in wanted { content < wanted.size }
  require every block in held {
    if block is some(content) { content < wanted.size }
  }

  var planner = Planner { holds: copy held, homes: first_homes(held, wanted) }
  for block in 0..wanted.size {
    if not planner.is_home(block) { planner.fill_chain(block, wanted) }
  }

  // Each block that's still wrong is now on a circle, where it waits for the next. With no scratch,
  // the circle's first write destroys a content, which is then sent as fresh bytes.
  var scratch = first_scratch
  for block, content in wanted {
    if planner.holds[block] == content { continue }
    if scratch < held.size and planner.holds[block] is some(displaced) {
      planner.write(scratch, displaced)

      // One scratch block would do, but taking turns spreads the wear.
      scratch = if scratch + 1 < held.size { scratch + 1 } else { first_scratch }
    }

    planner.fill_chain(block, wanted)
  }

  planner.steps
}

// The best home is a block that the patch leaves alone, since no write has to wait for it.
fn first_homes(held: [Content?], wanted: [Content]) -> List<Size?> {
  var homes: List<Size?> = List.filled(wanted.size, none)
  for block in 0..held.size {
    content = held[block] else continue
    is_left_alone = block >= wanted.size or wanted[block] == content
    if is_left_alone or homes[content] is none { homes[content] = block }
  }

  homes
}

fn Planner.is_home(self, block: Size) -> Bool {
  @holds[block] is some(content) and @homes[content] == block
}

// Gives `first` its new contents. That frees the block that they came from, so it's next, and so
// on.
fn Planner.fill_chain(edit self, first: Size, wanted: [Content]) {
  var block = first
  while block < wanted.size and @holds[block] != wanted[block] {
    freed = @homes[wanted[block]]
    @write(block, wanted[block])
    block = freed else return
  }
}

// Adds a step that puts `content` in `target`, which becomes its home.
fn Planner.write(edit self, target: Size, content: Content) {
  if @holds[target] == content { return }
  source: Source = if @homes[content] is some(home) { :local(home) } else { :fresh }
  @steps.push(Step { target, source, content })

  if @holds[target] is some(lost) and @homes[lost] == target { @homes[lost] = none }
  @holds[target] = content
  @homes[content] = target
}
