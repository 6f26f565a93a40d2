// A patch, as it's saved, and with its plan.
//
// Plans aren't saved. The same route always gives the same plan, so it's worked out again when it's
// needed.
import sha256 { sha256_of }
import ./blocks { Image, Layout }
import ./plan { Digest, Plan }

// Names images by their SHA-256. With no `from`, nothing in the flash is trusted. A patch whose
// route may splice is only begun if it has a SPLICE in it.
pub data Route { from: Digest?, to: Digest, layout: Layout, may_splice: Bool = false }

// An up-to-date controller is given such a route. Its patch has no steps, and doesn't count as
// begun.
pub fn Route.is_to_itself(self) -> Bool { @from == @to }

// Everything that has to be saved about a plan, to know it again.
pub data Patch { route: Route, fingerprint: Digest, step_count: u32, image_size: u32 }

// How many unfinished patches lead to each image that has any. One from an image to itself isn't
// among them.
pub type UnfinishedCounts = Map<Digest, Int>

// A patch, with the plan that it stands for.
pub type PlannedPatch { pub readonly patch: Patch, pub readonly plan: Plan }
  // **The right images.** A patch with no `from` assumes nothing about what the flash holds.
  claim match @patch.route.from {
    some(digest) => sha256_of(@plan.old_image) == digest[..]
    none => @plan.old_image.size == 0
  }
  claim sha256_of(@plan.new_image) == @patch.route.to[..]
  claim @plan.layout == @patch.route.layout and @plan.fingerprint == @patch.fingerprint
  claim @plan.steps.size == @patch.step_count and @plan.new_image.size == @patch.image_size
  claim @patch.route.may_splice or not @plan.has_splice()

pub fn PlannedPatch.new(
  route: Route,
  old_image: Frozen<Image>,
  new_image: Frozen<Image>,
) -> PlannedPatch {
  require route.layout.has_room_for(old_image) and route.layout.has_room_for(new_image)
  proved require sha256_of(new_image) == route.to[..] and match route.from {
    some(digest) => sha256_of(old_image) == digest[..]
    none => old_image.size == 0
  }

  claim result.patch.route == route

  made = make_plan(old_image, new_image, route)
  patch = Patch {
    route,
    fingerprint: made.fingerprint,
    step_count: u32(made.steps.size),
    image_size: u32(new_image.size),
  }

  PlannedPatch { patch, plan: made }
}

fn make_plan(old_image: Frozen<Image>, new_image: Frozen<Image>, route: Route) -> Plan {
  require route.layout.has_room_for(old_image) and route.layout.has_room_for(new_image)

  if route.may_splice {
    if Plan.spliced(old_image, new_image, route.layout) is some(spliced) { return spliced }
    Log.line("a spliced plan failed its check, so the plain one is used")
  }

  Plan(old_image, new_image, route.layout)
}
