// How one saved change may alter a controller's row, whichever code makes it. `was` is none for a
// row that's added, and `now` for one that's removed.
must not panic

import ./controller { Controller }

// A session that went back a stage would take a late BEGIN or CONFIRM for a new one.
pub fn session_advances(was: Controller?, now: Controller?) -> Bool {
  after = now else return true
  before = was else return after.stage is :opened
  if after.session != before.session { return after.stage is :opened }
  match before.stage {
    :opened => true
    :patching => after.stage is not :opened
    :verified(_) | :closed => after.stage == before.stage or after.stage is :closed
  }
}

// A patch starts at its first step, and only a session that's following it moves it on, by one.
// Only a session that's just beginning may start it again.
pub fn steps_in_order(was: Controller?, now: Controller?) -> Bool {
  after = now?.progress else return true
  if was?.progress is some(before) and before.patch == after.patch {
    is_following = was?.stage == :patching and now?.stage == :patching
    is_beginning = was?.stage == :opened and now?.stage == :patching
    moved = Int(after.next_step) - before.next_step
    return moved == 0 or (moved == 1 and is_following) or (after.next_step == 0 and is_beginning)
  }

  after.next_step == 0
}

// A patch ends by being verified or given up. Only a session that's just beginning may replace it.
pub fn patch_lasts(was: Controller?, now: Controller?) -> Bool {
  begun = was?.progress?.patch else return true
  after = now else return true
  match after.progress {
    some(progress) =>
      progress.patch == begun or (was?.stage == :opened and after.stage is :patching)
    none => after.stage is :verified(_) or (after.stage is :closed and after.is_damaged)
  }
}

pub fn verifies_last(was: Controller?, now: Controller?) -> Bool {
  some(:verified(digest)) = now?.stage else return true
  if was?.stage == :verified(digest) { return true }
  before = was?.progress else return false
  before.next_step == before.patch.step_count and digest == before.patch.route.to
}

pub fn damage_lasts(was: Controller?, now: Controller?) -> Bool {
  after = now else return true
  is_sent_whole = after.progress is some(progress) and progress.patch.route.from is none
  was?.is_damaged != true or after.is_damaged or is_sent_whole
}
