// Chooses the patch that a controller follows after its BEGIN. That takes three decisions: whether
// to drop its unfinished patch, which image a new one starts from, and whether that one splices.
import ./blocks { Layout }
import ./controller { Controller, Progress }
import ./flash { holds_image }
import ./library { Library }
import ./patch { Patch, Route }
import ./plan { Digest, Plan }
import ./plan_cache { plan_for_patch, plan_for_route }
import ./resuming { is_ready_for }

// What a controller says of itself in its BEGIN.
pub data Device { installed: Digest, layout: Layout, can_splice: Bool = false }

// `dropped` is none if the unfinished patch is resumed, or if there wasn't one.
pub data Choice { patch: Patch, dropped: DropReason? }

// Returns none if the controller needs a new patch, and the newest image doesn't fit.
pub fn choose(library: Library, saved: Controller, device: Device) -> Choice? {
  spec is_resumed = saved.progress is not none and result?.dropped is none

  // **The right patch.** It's the unfinished one unless there's a reason to drop that, and
  // otherwise a new one from the starting image.
  claim match saved.progress {
    some(begun) => any reason_to_drop(_, judged, stated) returned reason {
      judged == begun and stated == device and match result {
        some(choice) =>
          choice.dropped == reason and (reason is not none or choice.patch == begun.patch)
        none => reason is not none
      }
    }
    none => result?.dropped is none
  }

  claim match result {
    some(choice) => is_resumed or any new_patch(_, from, stated) returned patch {
      patch == choice.patch
        and stated == device
        and from == starting_image(library, saved, choice.dropped, device)
    }
    none => not library.has_image_for(library.newest, device.layout)
  }

  // **Nobody is started on a recalled image.** A patch to one is only ever resumed, and not by a
  // controller that has confirmed nothing and still has its old image.
  claim if result?.patch is some(chosen) and library.recalled.has(chosen.route.to) {
    is_resumed
      and chosen == saved.progress?.patch
      and not (saved.progress?.next_step == 0 and chosen.route.from == device.installed)
  }

  // **No release is hidden.** A controller is only left with the image that it started from if
  // that's the newest, or the newest doesn't fit.
  claim if result?.patch is some(chosen) and chosen.route.from == chosen.route.to {
    chosen.route.to == library.newest or not library.has_image_for(library.newest, device.layout)
  }

  // **The controller can follow it.** It's for this layout, and splices only go to those who ask.
  claim if result?.patch is some(chosen) {
    chosen.route.layout == device.layout and (device.can_splice or not chosen.route.may_splice)
  }

  var dropped: DropReason? = none
  if saved.progress is some(begun) {
    dropped = reason_to_drop(library, begun, device)
    if dropped is none { return Choice { patch: begun.patch, dropped } }
  }

  from = starting_image(library, saved, dropped, device)
  Choice { patch: try new_patch(library, from, device), dropped }
}

// ## Whether to resume

// These are all the reasons. A newer image isn't one, because a half-patched flash holds a mix that
// only its own plan knows. Where several apply, the first counts.
pub type DropReason =
  | reflashed      // The controller has been given a known image some other way.
  | has_newest     // It reports the newest image.
  | recalled       // The patch leads to a recalled image, and has done nothing yet.
  | other_layout   // The controller's layout has changed.
  | cannot_splice  // The patch has a SPLICE in it, and this BEGIN is a plain one.
  | overtaken      // It's from an image to itself, and the newest image fits.
  | plan_is_gone   // One of its images has left the folder, or they now give another plan.

fn reason_to_drop(library: Library, begun: Progress, device: Device) -> DropReason? {
  claim any is_reflashed(_, judged, installed) returned found {
    judged == begun and installed == device.installed and found == (result == :reflashed)
  }

  // **A patch that's still wanted is resumed,** so long as it has a plan, and no other patch is.
  claim if result != :reflashed and is_still_wanted(library, begun, device) {
    any plan_for_patch(_, patch) returned found {
      patch == begun.patch and (found is none) == (result is not none)
    }
  } else {
    result is not none
  }

  claim (result == :recalled)
    == (result != :reflashed
      and device.installed != library.newest
      and is_called_off(library, begun, device))

  route = begun.patch.route
  if is_reflashed(library, begun, device.installed) { return :reflashed }
  if device.installed == library.newest { return :has_newest }
  if library.recalled.has(route.to) and has_done_nothing(begun, device.installed) {
    return :recalled
  }

  if route.layout != device.layout { return :other_layout }
  if route.may_splice and not device.can_splice { return :cannot_splice }
  if route.is_to_itself() and library.has_image_for(library.newest, device.layout) {
    return :overtaken
  }

  if plan_for_patch(library, begun.patch) is none { return :plan_is_gone }
  none
}

// A patch that sends the whole image has no old one to compare with.
fn has_done_nothing(begun: Progress, installed: Digest) -> Bool {
  from = begun.patch.route.from
  begun.next_step == 0 and (from is none or from == installed)
}

// Whether `installed` is a known image that the confirmed steps can't have left, as when a
// technician has restored the controller by cable. The other steps would wreck it.
fn is_reflashed(library: Library, begun: Progress, installed: Digest) -> Bool {
  // **A patch isn't dropped for a flash that's as it left it.**
  claim if result {
    any plan_for_patch(_, patch) returned some(planned) {
      patch == begun.patch
        and library.images.get(installed) is some(image)
        and not could_have_left(planned.plan, begun.next_step, image)
    }
  }

  found = library.images.get(installed) else return false
  planned = plan_for_patch(library, begun.patch) else return false

  // A controller's image keeps its old size until the last step is confirmed.
  is_resized = begun.next_step == begun.patch.step_count and found.size == begun.patch.image_size
  is_cut_short = found.size < planned.plan.old_image.size and not is_resized
  is_cut_short or not planned.plan.could_hold(found, begun.next_step)
}

// ## A new patch

// Returns none if the whole image has to be sent.
fn starting_image(
  library: Library,
  saved: Controller,
  dropped: DropReason?,
  device: Device,
) -> Digest? {
  spec is_distrusted =
    saved.is_damaged or (dropped == :recalled and saved.progress?.patch.route.from is none)

  // **A new patch starts from the installed image,** if that's here and fits, and can be trusted.
  claim result
    == if library.has_image_for(device.installed, device.layout) and not is_distrusted {
      some(device.installed)
    } else {
      none
    }

  if saved.is_damaged { return none }

  // The recalled image may have been on its way whole because the flash was damaged.
  if dropped == :recalled and saved.progress?.patch.route.from is none { return none }
  if library.has_image_for(device.installed, device.layout) { device.installed } else { none }
}

// The patch to the newest image, which splices if the controller can and that's worth it.
fn new_patch(library: Library, from: Digest?, device: Device) -> Patch? {
  proved require if from is some(digest) { library.has_image_for(digest, device.layout) }

  claim (result is not none) == library.has_image_for(library.newest, device.layout)
  claim if result is some(chosen) {
    chosen.route.from == from
      and chosen.route.to == library.newest
      and chosen.route.layout == device.layout
      and any plan_for_route returned found { found?.patch == chosen }
  }

  // **Splices never make a download larger.** They only go to those who ask, and who have an image
  // to splice from. The patch is the plain one, unless it has a SPLICE and is smaller.
  claim if result is some(chosen) and chosen.route.may_splice {
    device.can_splice and from is not none and any plan_for_route returned some(spliced) {
      spliced.patch == chosen
        and spliced.plan.has_splice()
        and any plan_for_route returned some(plain) {
          plain.patch.route == Route { ..chosen.route, may_splice: false }
            and spliced.plan.download < plain.plan.download
        }
    }
  }

  route = Route { from, to: library.newest, layout: device.layout }
  plain = try plan_for_route(library, route)
  if not device.can_splice or from is none or route.is_to_itself() { return plain.patch }
  spliced = try plan_for_route(library, Route { ..route, may_splice: true })
  is_better = spliced.plan.has_splice() and spliced.plan.download < plain.plan.download
  if is_better { spliced.patch } else { plain.patch }
}

// ## Terms for the claims
// They share no code with the decisions above, so that one slip can't change both.

spec fn is_still_wanted(library: Library, begun: Progress, device: Device) -> Bool {
  route = begun.patch.route

  // A check that found nothing to do gives way to the newest image, if that fits.
  is_overtaken = route.from == route.to and library.has_image_for(library.newest, device.layout)
  device.installed != library.newest
    and not is_called_off(library, begun, device)
    and not is_overtaken
    and route.layout == device.layout
    and (device.can_splice or not route.may_splice)
}

spec fn is_called_off(library: Library, begun: Progress, device: Device) -> Bool {
  route = begun.patch.route
  library.recalled.has(route.to)
    and begun.next_step == 0
    and (route.from == device.installed or route.from is none)
}

// What a controller that follows PROTOCOL.md could report as its image, after `done` steps.
spec fn could_have_left(plan: Plan, done: Int, image: [u8]) -> Bool {
  has_its_size = plan.old_image.size == 0
    or image.size == plan.old_image.size
    or (done == plan.steps.size and image.size == plan.new_image.size)

  has_its_size and any start: [[u8]], now: [[u8]] {
    is_ready_for(now, plan, start, done) and holds_image(now, plan.layout, image)
  }
}
