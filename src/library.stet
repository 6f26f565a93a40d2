// The firmware images that the server was given, and the plans between them.
//
// Plans aren't saved. The same route always gives the same plan, so it's worked out again when it's
// needed.
import io
import lru { Lru }
import sha256 { sha256 }
import server/config
import ./blocks { Image, Layout }
import ./plan { Digest, Plan }

const max_cached_plans = 4096
const max_cached_steps = 2_000_000

// Names images by their SHA-256. With no `from`, nothing in the flash is trusted.
pub data Route { from: Digest?, to: Digest, layout: Layout }

// Everything that has to be saved about a plan, to know it again.
pub data Patch { route: Route, fingerprint: Digest, step_count: u32, image_size: u32 }

pub type Library { images: Map<Digest, Frozen<Image>>, pub readonly newest: Digest }

type PlanCache { plans: Lru<Route, Frozen<Plan>> = Lru(max_cached_plans, max_cached_steps) }

shared port Plans = PlanCache { get, put }
default Plans = PlanCache {}

fn PlanCache.get(edit self, route: Route) -> Frozen<Plan>? { @plans.get(route) }

fn PlanCache.put(edit self, route: Route, take plan: Frozen<Plan>) {
  weight = plan.steps.size
  _ = @plans.put(route, plan, weight)
}

// Reads every file that's directly in the folder, apart from hidden ones.
pub fn load(path: Path, newest_name: Str) -> Library {
  folder = io.Folder.open_to_read(path)
  var images = Map<Digest, Frozen<Image>>(), newest: Digest? = none
  for entry in folder.list() {
    if entry.name.starts_with(".") or entry.stat.kind is :folder { continue }
    image: Image = folder.read(entry.name, blocks.max_image_size)
    if image.is_empty() { fail config.exit_error(2, "the image {entry.name} is empty") }
    digest = sha256(image)
    if entry.name == newest_name { newest = digest }
    images[digest] = Frozen.of(image)
  }

  Library {
    images,
    newest: newest else fail config.exit_error(2, "--images has no image named {newest_name}"),
  }
}

fn Library.image(self, digest: Digest) -> [u8]? { (try @images.get(digest)).value[..] }

// The route to the newest image, for a controller that has `installed`.
fn Library.route_from(self, installed: Digest?, layout: Layout) -> Route {
  is_usable =
    installed is some(digest) and @image(digest) is some(image) and layout.has_room_for(image)
  Route { from: if is_usable { installed } else { none }, to: @newest, layout }
}

// Returns none if one of the route's images isn't here, or doesn't fit.
fn Library.plan(self, route: Route) -> Frozen<Plan>? {
  old_image: [u8] = if route.from is some(digest) { try @image(digest) } else { [] }
  new_image = try @images.get(route.to)
  if not route.layout.has_room_for(old_image) or not route.layout.has_room_for(new_image.value) {
    return none
  }

  // Planning doesn't wait, so a crowd of controllers that need the same plan only makes it once.
  if Plans.get(route) is some(cached) { return cached }
  made = Frozen.of(Plan(old_image, new_image, route.layout))
  Plans.put(route, made)
  made
}

// Returns none if there's no plan for the route.
fn Library.patch(self, route: Route) -> Patch? {
  found = try @plan(route)
  Patch {
    route,
    fingerprint: found.fingerprint,
    step_count: u32(found.steps.size),
    image_size: u32((try @image(route.to)).size),
  }
}

// Returns none if the patch's images are gone, or if they now give another plan.
pub fn Library.plan_of(self, patch: Patch) -> Frozen<Plan>? {
  found = try @plan(patch.route)
  if found.fingerprint == patch.fingerprint { found } else { none }
}

// An unfinished patch is resumed if it can be, even if there's a newer image by now, because the
// flash holds a mix that only its plan knows.
pub fn Library.choose_patch(
  self,
  unfinished: Patch?,
  installed: Digest?,
  layout: Layout,
) -> Patch? {
  if unfinished is some(begun) and installed != @newest {
    if begun.route.layout == layout and @plan_of(begun) is not none { return begun }
  }

  @patch(@route_from(installed, layout))
}
