// The firmware images that the server was given, and the plans between them.
import codec
import io
import lru { Lru }
import sha256 { sha256, sha256_of }
import server/config
import ./blocks { Image, Layout }
import ./patch { Patch, PatchCounts, PlannedPatch, Route }
import ./plan { Digest, Plan }
import ./spans { span_cost }

// The cache has room for at least this much, and for more if the fleet needs it.
const min_cached_plans = 4096
const min_cached_steps = 2_000_000

// The fleet that it's sized for. Each layout has both kinds of boot loader.
const expected_layouts = 4
const smallest_expected_block = 256

pub type Library {
  pub readonly images: Map<Digest, Frozen<Image>>,
  files: Map<Text, Digest>,  // in order of name
  pub readonly newest: Digest,
  pub readonly recalled: Set<Digest>,
}
  claim every digest, image in @images { sha256_of(image) == digest[..] }
  claim @images.has(@newest)
  claim every _, digest in @files { @images.has(digest) }
  // **The newest image is never a recalled one,** or controllers would be patched to it forever.
  claim not @recalled.has(@newest)

port Plans {
  get(route: Route) -> Frozen<PlannedPatch>?
    claim if result is some(cached) { cached.patch.route == route }

  put(planned: Frozen<PlannedPatch>)
  make_room(plans: Int, steps: Int)
}

default Plans = PlanCache {}

shared type PlanCache {
  plans: Lru<Route, Frozen<PlannedPatch>> = Lru(min_cached_plans, min_cached_steps),
}
  claim lru.is_well_formed(@plans)
  claim every entry in @plans.entries { entry.value.patch.route == entry.key }

PlanCache is Plans {
  fn get(edit self, route: Route) -> Frozen<PlannedPatch>? { @plans.get(route) }

  fn put(edit self, planned: Frozen<PlannedPatch>) {
    _ = @plans.put(planned.patch.route, planned, weight_of(planned.plan))
  }

  fn make_room(edit self, plans: Int, steps: Int) {
    @plans.set_limits(max(plans, @plans.max_entries), max(steps, @plans.max_weight))
  }
}

// A span takes about as much memory as a step.
fn weight_of(plan: Plan) -> Int {
  plan.steps.sum(step => if step.source is :splice(spans) { 1 + spans.size } else { 1 })
}

// Reads every file that's directly in the folder, apart from hidden ones.
pub fn load(
  path: Path,
  newest_name: Str,
  recalled_names: [Text] = [],
  expected: Digest? = none,
) -> Library {
  // **The newest image is the one that's expected,** so no new patch leads to any other.
  claim if succeeds and expected is some(digest) { result.newest == digest }

  folder = io.Folder.open_to_read(path)
  var images = Map<Digest, Frozen<Image>>(), digests = Map<Text, Digest>()
  for entry in folder.list() {
    invariant if expected is some(wanted) and digests.get(newest_name) is some(found) {
      found == wanted
    }

    if entry.name.starts_with(".") or entry.stat.kind is :folder { continue }
    image: Image = folder.read(entry.name, blocks.max_image_size)
    digest = sha256(image)
    if entry.name == newest_name and expected is some(wanted) and digest != wanted {
      fail config.exit_error(
        2,
        "the image {entry.name} has SHA-256 {codec.hex(digest)}, not {codec.hex(wanted)}",
      )
    }

    if image.is_empty() { fail config.exit_error(2, "the image {entry.name} is empty") }
    digests[entry.name] = digest
    images[digest] = Frozen.of(image)
  }

  newest = digest_named(digests, newest_name)
  var recalled = Set<Digest>()
  for name in recalled_names {
    digest = digest_named(digests, name)
    if digest == newest {
      fail config.exit_error(2, "can't recall {name}, which has the same bytes as the new image")
    }

    recalled.add(digest)
  }

  Library { images, files: digests, newest, recalled }
}

fn digest_named(digests: Map<Text, Digest>, name: Str) -> Digest {
  digests.get(name) else fail config.exit_error(2, "--images has no image named {name}")
}

// A recall goes by bytes, so this is how an operator sees whether it has caught the right ones.
pub fn Library.log_images(self, unfinished: PatchCounts) {
  for name, digest in @files {
    image = @images.get(digest) else never
    standing = if digest == @newest {
      "newest"
    } else if @recalled.has(digest) {
      "recalled"
    } else {
      "other"
    }

    contents: LogLine = "{image.size} bytes, SHA-256 {codec.hex(digest)}"
    patches = unfinished.get(digest) else 0
    Log.line("image {name}: {contents}, {standing}, unfinished patches: {patches}")
  }
}

// Every FETCH and CONFIRM needs its plan, so plans that pushed each other out of the cache would be
// made again for each request. A patch leads to the newest image, unless it was `unfinished` at the
// start.
pub fn Library.size_cache(self, unfinished: PatchCounts) {
  routes = (@images.size + 1) * expected_layouts  // to each image. One more starts from nothing.
  var plans = 0, weight = 0
  for digest, image in @images {
    if digest != @newest and not unfinished.has(digest) { continue }
    most_steps = 2 * image.size.ceil_div(smallest_expected_block)
    most_spans = image.size.ceil_div(span_cost)

    // Each route has a plain plan and a spliced one. The largest Int is as good as no limit.
    plans = plans.saturating_add(2 * routes)
    weight = weight.saturating_add(routes * (2 * most_steps + most_spans))
  }

  Plans.make_room(plans, weight)
}

pub fn Library.has_image_for(self, digest: Digest, layout: Layout) -> Bool {
  claim result
    == (@images.get(digest) is some(image)
      and image.size <= layout.image_blocks * layout.block_size)

  @images.get(digest) is some(image) and layout.has_room_for(image)
}

pub fn Library.plan(self, route: Route) -> Frozen<PlannedPatch>? {
  // **The cache gives no other route's plan,** and none whose images aren't here or don't fit.
  claim if result is some(planned) { planned.patch.route == route }
  claim (result is not none)
    == (@has_image_for(route.to, route.layout)
      and if route.from is some(digest) { @has_image_for(digest, route.layout) } else { true })

  old_image = if route.from is some(digest) {
    try @images.get(digest)
  } else {
    Frozen.of<Image>([])
  }

  new_image = try @images.get(route.to)
  if not route.layout.has_room_for(old_image) or not route.layout.has_room_for(new_image) {
    return none
  }

  // Planning doesn't wait, so a crowd of controllers that need the same plan only makes it once.
  if Plans.get(route) is some(cached) { return cached }
  planned = Frozen.of(PlannedPatch(route, old_image, new_image))
  Plans.put(planned)
  planned
}

// Returns none if the patch's images are gone, or if they now give another plan.
pub fn Library.plan_of(self, patch: Patch) -> Frozen<PlannedPatch>? {
  claim if result is some(planned) { planned.patch == patch }
  claim any Library.plan(_, route) returned found {
    route == patch.route and (result is not none) == (found?.patch == patch)
  }

  found = try @plan(patch.route)
  if found.patch == patch { found } else { none }
}
