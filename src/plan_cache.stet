// Gives the plan for a route or a patch, and keeps it for the next request.
import lru { Lru }
import ./blocks { Image }
import ./library { Library }
import ./patch { Patch, UnfinishedCounts, PlannedPatch, Route }
import ./plan { Plan }
import ./spans { span_cost }

// The cache has room for at least this much, and for more if the fleet needs it.
const min_cached_plans = 4096
const min_cached_steps = 2_000_000

// The fleet that it's sized for. Each layout has both kinds of boot loader.
const expected_layouts = 4
const smallest_expected_block = 256

port Plans {
  get(route: Route) -> Frozen<PlannedPatch>?
    claim if result is some(cached) { cached.patch.route == route }

  put(planned: Frozen<PlannedPatch>)
  make_room(plans: Int, steps: Int)
}

default Plans = PlanCache {}

shared type PlanCache {
  plans: Lru<Route, Frozen<PlannedPatch>> = Lru(min_cached_plans, min_cached_steps),
}
  claim lru.is_well_formed(@plans)
  claim every entry in @plans.entries { entry.value.patch.route == entry.key }

PlanCache is Plans {
  fn get(edit self, route: Route) -> Frozen<PlannedPatch>? { @plans.get(route) }

  fn put(edit self, planned: Frozen<PlannedPatch>) {
    _ = @plans.put(planned.patch.route, planned, weight_of(planned.plan))
  }

  fn make_room(edit self, plans: Int, steps: Int) {
    @plans.set_limits(max(plans, @plans.max_entries), max(steps, @plans.max_weight))
  }
}

// A span takes about as much memory as a step.
fn weight_of(plan: Plan) -> Int {
  plan.steps.sum(step => if step.source is :splice(spans) { 1 + spans.size } else { 1 })
}

// Every FETCH and CONFIRM needs its plan, so plans that pushed each other out of the cache would be
// made again for each request. A patch leads to the newest image, unless it was `unfinished` at the
// start.
pub fn size_for(library: Library, unfinished: UnfinishedCounts) {
  // to each image. One more starts from nothing.
  routes = (library.images.size + 1) * expected_layouts
  var plans = 0, weight = 0
  for digest, image in library.images {
    if digest != library.newest and not unfinished.has(digest) { continue }
    most_steps = 2 * image.size.ceil_div(smallest_expected_block)
    most_spans = image.size.ceil_div(span_cost)

    // Each route has a plain plan and a spliced one. The largest Int is as good as no limit.
    plans = plans.saturating_add(2 * routes)
    weight = weight.saturating_add(routes * (2 * most_steps + most_spans))
  }

  Plans.make_room(plans, weight)
}

// Returns none if one of the route's images isn't in the library, or doesn't fit.
pub fn plan_for_route(library: Library, route: Route) -> Frozen<PlannedPatch>? {
  // **The cache gives no other route's plan,** and none whose images aren't here or don't fit.
  claim if result is some(planned) { planned.patch.route == route }
  claim (result is not none)
    == (library.has_image_for(route.to, route.layout)
      and if route.from is some(digest) {
        library.has_image_for(digest, route.layout)
      } else {
        true
      })

  old_image = if route.from is some(digest) {
    try library.images.get(digest)
  } else {
    Frozen.of<Image>([])
  }

  new_image = try library.images.get(route.to)
  if not route.layout.has_room_for(old_image) or not route.layout.has_room_for(new_image) {
    return none
  }

  // Planning doesn't wait, so a crowd of controllers that need the same plan only makes it once.
  if Plans.get(route) is some(cached) { return cached }
  planned = Frozen.of(PlannedPatch(route, old_image, new_image))
  Plans.put(planned)
  planned
}

// Returns none if the patch's images are gone, or if they now give another plan.
pub fn plan_for_patch(library: Library, patch: Patch) -> Frozen<PlannedPatch>? {
  claim if result is some(planned) { planned.patch == patch }
  claim any plan_for_route(_, route) returned found {
    route == patch.route and (result is not none) == (found?.patch == patch)
  }

  found = try plan_for_route(library, patch.route)
  if found.patch == patch { found } else { none }
}
