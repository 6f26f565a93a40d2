// The firmware images that the server was given, and the plans between them.
//
// Plans aren't saved. The same route always gives the same plan, so it's worked out again when it's
// needed.
import codec
import io
import lru { Lru }
import sha256 { sha256, sha256_of }
import server/config
import ./blocks { Image, Layout }
import ./flash { holds_image }
import ./plan { Digest, Plan }
import ./resuming { is_ready_for }
import ./spans { span_cost }

// The cache has room for at least this much, and for more if the fleet needs it.
const min_cached_plans = 4096
const min_cached_steps = 2_000_000

// The fleet that it's sized for. Each layout has both kinds of boot loader.
const expected_layouts = 4
const smallest_expected_block = 256

// Names images by their SHA-256. With no `from`, nothing in the flash is trusted. A patch whose
// route may splice is only begun if it has a SPLICE in it.
pub data Route { from: Digest?, to: Digest, layout: Layout, may_splice: Bool = false }

// An up-to-date controller is given such a route. Its patch has no steps, and doesn't count as
// begun.
pub fn Route.is_to_itself(self) -> Bool { @from == @to }

// Everything that has to be saved about a plan, to know it again.
pub data Patch { route: Route, fingerprint: Digest, step_count: u32, image_size: u32 }

// How many patches lead to each image that has any.
pub type PatchCounts = Map<Digest, Int>

// A patch, with the plan that it stands for.
pub type PlannedPatch { pub readonly patch: Patch, pub readonly plan: Plan }
  // **The right images.** A patch with no `from` assumes nothing about what the flash holds.
  claim match @patch.route.from {
    some(digest) => sha256_of(@plan.old_image) == digest[..]
    none => @plan.old_image.size == 0
  }
  claim sha256_of(@plan.new_image) == @patch.route.to[..]
  claim @plan.layout == @patch.route.layout and @plan.fingerprint == @patch.fingerprint
  claim @plan.steps.size == @patch.step_count and @plan.new_image.size == @patch.image_size
  claim @patch.route.may_splice or not @plan.has_splice()

pub type Library {
  images: Map<Digest, Frozen<Image>>,
  files: Map<Text, Digest>,  // in order of name
  pub readonly newest: Digest,
  pub readonly recalled: Set<Digest>,
}
  claim every digest, image in @images { sha256_of(image) == digest[..] }
  claim @images.has(@newest)
  claim every _, digest in @files { @images.has(digest) }
  // **The newest image is never a recalled one,** or controllers would be patched to it forever.
  claim not @recalled.has(@newest)

port Plans {
  get(route: Route) -> Frozen<PlannedPatch>?
    claim if result is some(cached) { cached.patch.route == route }

  put(planned: Frozen<PlannedPatch>)
  make_room(plans: Int, steps: Int)
}

default Plans = PlanCache {}

shared type PlanCache {
  plans: Lru<Route, Frozen<PlannedPatch>> = Lru(min_cached_plans, min_cached_steps),
}
  claim lru.is_well_formed(@plans)
  claim every entry in @plans.entries { entry.value.patch.route == entry.key }

PlanCache is Plans {
  fn get(edit self, route: Route) -> Frozen<PlannedPatch>? { @plans.get(route) }

  fn put(edit self, planned: Frozen<PlannedPatch>) {
    _ = @plans.put(planned.patch.route, planned, weight_of(planned.plan))
  }

  fn make_room(edit self, plans: Int, steps: Int) {
    @plans.set_limits(max(plans, @plans.max_entries), max(steps, @plans.max_weight))
  }
}

// A span takes about as much memory as a step.
fn weight_of(plan: Plan) -> Int {
  plan.steps.sum(step => if step.source is :splice(spans) { 1 + spans.size } else { 1 })
}

// Reads every file that's directly in the folder, apart from hidden ones.
pub fn load(
  path: Path,
  newest_name: Str,
  recalled_names: [Text] = [],
  expected: Digest? = none,
) -> Library {
  // **The newest image is the one that's expected,** so no new patch leads to any other.
  claim if succeeds and expected is some(digest) { result.newest == digest }

  folder = io.Folder.open_to_read(path)
  var images = Map<Digest, Frozen<Image>>(), digests = Map<Text, Digest>()
  for entry in folder.list() {
    invariant if expected is some(wanted) and digests.get(newest_name) is some(found) {
      found == wanted
    }

    if entry.name.starts_with(".") or entry.stat.kind is :folder { continue }
    image: Image = folder.read(entry.name, blocks.max_image_size)
    digest = sha256(image)
    if entry.name == newest_name and expected is some(wanted) and digest != wanted {
      fail config.exit_error(
        2,
        "the image {entry.name} has SHA-256 {codec.hex(digest)}, not {codec.hex(wanted)}",
      )
    }

    if image.is_empty() { fail config.exit_error(2, "the image {entry.name} is empty") }
    digests[entry.name] = digest
    images[digest] = Frozen.of(image)
  }

  newest = digest_named(digests, newest_name)
  var recalled = Set<Digest>()
  for name in recalled_names {
    digest = digest_named(digests, name)
    if digest == newest {
      fail config.exit_error(2, "can't recall {name}, which has the same bytes as the new image")
    }

    recalled.add(digest)
  }

  Library { images, files: digests, newest, recalled }
}

fn digest_named(digests: Map<Text, Digest>, name: Str) -> Digest {
  digests.get(name) else fail config.exit_error(2, "--images has no image named {name}")
}

// A recall goes by bytes, so this is how an operator sees whether it has caught the right ones.
pub fn Library.log_images(self, unfinished: PatchCounts) {
  for name, digest in @files {
    image = @images.get(digest) else never
    standing = if digest == @newest {
      "newest"
    } else if @recalled.has(digest) {
      "recalled"
    } else {
      "other"
    }

    contents: LogLine = "{image.size} bytes, SHA-256 {codec.hex(digest)}"
    patches = unfinished.get(digest) else 0
    Log.line("image {name}: {contents}, {standing}, unfinished patches: {patches}")
  }
}

// Every FETCH and CONFIRM needs its plan, so plans that pushed each other out of the cache would be
// made again for each request. A patch leads to the newest image, unless it was `unfinished` at the
// start.
pub fn Library.size_cache(self, unfinished: PatchCounts) {
  routes = (@images.size + 1) * expected_layouts  // to each image. One more starts from nothing.
  var plans = 0, weight = 0
  for digest, image in @images {
    if digest != @newest and not unfinished.has(digest) { continue }
    most_steps = 2 * image.size.ceil_div(smallest_expected_block)
    most_spans = image.size.ceil_div(span_cost)

    // Each route has a plain plan and a spliced one. The largest Int is as good as no limit.
    plans = plans.saturating_add(2 * routes)
    weight = weight.saturating_add(routes * (2 * most_steps + most_spans))
  }

  Plans.make_room(plans, weight)
}

fn Library.has_image_for(self, digest: Digest, layout: Layout) -> Bool {
  claim result
    == (@images.get(digest) is some(image)
      and image.size <= layout.image_blocks * layout.block_size)

  @images.get(digest) is some(image) and layout.has_room_for(image)
}

// The route to the newest image, for a controller that has `installed`.
fn Library.route_from(self, installed: Digest?, layout: Layout) -> Route {
  is_usable = installed is some(digest) and @has_image_for(digest, layout)
  Route { from: if is_usable { installed } else { none }, to: @newest, layout }
}

fn Library.plan(self, route: Route) -> Frozen<PlannedPatch>? {
  // **The cache gives no other route's plan,** and none whose images aren't here or don't fit.
  claim if result is some(planned) { planned.patch.route == route }
  claim (result is not none)
    == (@has_image_for(route.to, route.layout)
      and if route.from is some(digest) { @has_image_for(digest, route.layout) } else { true })

  old_image = if route.from is some(digest) {
    try @images.get(digest)
  } else {
    Frozen.of<Image>([])
  }

  new_image = try @images.get(route.to)
  if not route.layout.has_room_for(old_image) or not route.layout.has_room_for(new_image) {
    return none
  }

  // Planning doesn't wait, so a crowd of controllers that need the same plan only makes it once.
  if Plans.get(route) is some(cached) { return cached }
  made = make_plan(old_image, new_image, route)
  patch = Patch {
    route,
    fingerprint: made.fingerprint,
    step_count: u32(made.steps.size),
    image_size: u32(new_image.size),
  }

  planned = Frozen.of(PlannedPatch { patch, plan: made })
  Plans.put(planned)
  planned
}

fn make_plan(old_image: Frozen<Image>, new_image: Frozen<Image>, route: Route) -> Plan {
  require route.layout.has_room_for(old_image) and route.layout.has_room_for(new_image)

  if route.may_splice {
    if Plan.spliced(old_image, new_image, route.layout) is some(spliced) { return spliced }
    Log.line("a spliced plan failed its check, so the plain one is used")
  }

  Plan(old_image, new_image, route.layout)
}

// Returns none if the patch's images are gone, or if they now give another plan.
pub fn Library.plan_of(self, patch: Patch) -> Frozen<PlannedPatch>? {
  claim if result is some(planned) { planned.patch == patch }
  claim any Library.plan(_, route) returned found {
    route == patch.route and (result is not none) == (found?.patch == patch)
  }

  found = try @plan(patch.route)
  if found.patch == patch { found } else { none }
}

// Whether `installed` is a known image that the patch's first `done` steps can't have left, as when
// a technician has restored the controller by cable. The other steps would wreck it.
pub fn Library.is_reflashed(self, begun: Patch, done: u32, installed: Digest) -> Bool {
  require done <= begun.step_count

  // **A patch isn't dropped for a flash that's as it left it.**
  claim if result {
    any Library.plan_of(_, patch) returned some(planned) {
      patch == begun
        and @images.get(installed) is some(image)
        and not could_have_left(planned.plan, done, image)
    }
  }

  found = @images.get(installed) else return false
  planned = @plan_of(begun) else return false

  // A controller's image keeps its old size until the last step is confirmed.
  is_resized = done == begun.step_count and found.size == begun.image_size
  is_cut_short = found.size < planned.plan.old_image.size and not is_resized
  is_cut_short or not planned.plan.could_hold(found, done)
}

// What a controller that follows PROTOCOL.md could report as its image, after `done` steps.
spec fn could_have_left(plan: Plan, done: Int, image: [u8]) -> Bool {
  has_its_size = plan.old_image.size == 0
    or image.size == plan.old_image.size
    or (done == plan.steps.size and image.size == plan.new_image.size)

  has_its_size and any start: [[u8]], now: [[u8]] {
    is_ready_for(now, plan, start, done) and holds_image(now, plan.layout, image)
  }
}

// An unfinished patch is resumed if it can be, even if there's a newer image by now, because the
// flash holds a mix that only its plan knows. `is_at_start` means that none of its steps is
// confirmed.
pub fn Library.choose_patch(
  self,
  unfinished: Patch?,
  installed: Digest?,
  layout: Layout,
  can_splice: Bool = false,
  is_at_start: Bool = false,
) -> Patch? {
  // A recall drops a patch that has done nothing yet. One that starts from nothing has no old image
  // to compare with, and the next starts from nothing too, since the flash may have been damaged.
  spec is_called_off = unfinished is some(begun)
    and @recalled.has(begun.route.to)
    and is_at_start
    and (begun.route.from == installed or begun.route.from is none)
  spec is_distrusted = is_called_off and unfinished?.route.from is none and installed != @newest

  // A check that found nothing to do gives way to the newest image, if that fits.
  spec is_overtaken = unfinished is some(begun)
    and begun.route.from == begun.route.to
    and @has_image_for(@newest, layout)

  // **The right patch.** It's the unfinished one, or else it leads to the newest image: from the
  // installed one if that's here, and from nothing if it isn't.
  claim if unfinished is some(begun)
      and installed != @newest
      and not is_called_off
      and not is_overtaken
      and begun.route.layout == layout
      and (can_splice or not begun.route.may_splice) {
    any Library.plan_of(_, patch) returned found {
      patch == begun and (found is none or result == begun)
    }
  }

  claim match result {
    none => not @has_image_for(@newest, layout)
    some(chosen) => {
      is_known = installed is some(digest) and @has_image_for(digest, layout)
      is_resumed =
        chosen == unfinished and installed != @newest and not is_called_off and not is_overtaken
      is_new = chosen.route.to == @newest
        and chosen.route.from == if is_known and not is_distrusted { installed } else { none }
      chosen.route.layout == layout and (is_resumed or is_new)
    }
  }

  claim if result is some(chosen) {
    any Library.plan returned found { found?.patch == chosen }
  }

  // **Nobody is started on a recalled image.** A patch to one is only ever resumed, and not by a
  // controller that has confirmed nothing and still has its old image.
  claim if result is some(chosen) and @recalled.has(chosen.route.to) {
    chosen == unfinished and not (is_at_start and chosen.route.from == installed)
  }

  // **No release is hidden.** A controller is only left with the image that it started from if
  // that's the newest, or the newest doesn't fit.
  claim if result is some(chosen) and chosen.route.from == chosen.route.to {
    chosen.route.to == @newest or not @has_image_for(@newest, layout)
  }

  // **Splices only go to those who ask,** and who have an image to splice from.
  claim if result is some(chosen) and chosen.route.may_splice {
    can_splice and (chosen == unfinished or chosen.route.from is not none)
  }

  // **They never make a download larger.** A new patch is the plain one, unless it has a SPLICE and
  // is smaller.
  claim if result is some(chosen) and chosen.route.may_splice and chosen != unfinished {
    any Library.plan returned some(spliced) {
      spliced.patch == chosen
        and spliced.plan.has_splice()
        and any Library.plan returned some(plain) {
          plain.patch.route == Route { ..chosen.route, may_splice: false }
            and spliced.plan.download < plain.plan.download
        }
    }
  }

  var from = installed
  if unfinished is some(begun) and installed != @newest {
    is_untouched = is_at_start and (begun.route.from is none or begun.route.from == installed)
    can_follow = begun.route.layout == layout and (can_splice or not begun.route.may_splice)
    gives_way = begun.route.is_to_itself() and @has_image_for(@newest, layout)
    if is_untouched and @recalled.has(begun.route.to) {
      from = begun.route.from
    } else if can_follow and not gives_way and @plan_of(begun) is not none {
      return begun
    }
  }

  route = @route_from(from, layout)
  plain = try @plan(route)
  if not can_splice or route.from is none or route.is_to_itself() { return plain.patch }
  spliced = try @plan(Route { ..route, may_splice: true })
  is_better = spliced.plan.has_splice() and spliced.plan.download < plain.plan.download
  if is_better { spliced.patch } else { plain.patch }
}
