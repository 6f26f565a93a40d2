// The saved data, which is a row for each controller.
import server/saved_state
import server/store
import ./controller { Controller, Session }
import ./patch { UnfinishedCounts }
import ./row_rules
import ./wire { ControllerId, Refusal }

// No controller with a saved patch is forgotten until this many have one.
const patch_capacity = 100_000

// The store only promises that `count_by` is exact up to here, so a claim can't say more. No server
// comes near it.
const max_index_count = 1 << 50

// The first two order the controllers with no saved patch, and those with one, by their
// sessions.
data Indexes {
  idle: store.Index<Moment>,
  patching: store.Index<Moment>,
  has_patch: store.Index<Bool>,
}

Indexes is store.Indexes<ControllerId, Controller> {
  fn add_keys(edit self, _id: ControllerId, known: Controller) {
    opened_at = known.session.opened_at
    if known.progress is none { @idle.add(opened_at) } else { @patching.add(opened_at) }
    @has_patch.add(known.progress is not none)
  }
}

pub type State {
  controllers: store.Table<ControllerId, Controller, store.InMemory, Indexes> = store.Table(),
}

pub State is store.Tables

pub State is saved_state.Stored {
  // These are proved for every change, including any that's added later.
  fn rules(before: State, after: State, edit tx: saved_state.Tx) {
    rows = after.controllers
    earlier = before.controllers

    sessions_advance =
      rows.all_changes(earlier, (_, was, now) => row_rules.session_advances(was, now))
    kept_sessions_advance = tx.keeps_rule("a session only moves forward", sessions_advance)
    proved require kept_sessions_advance

    steps_in_order = rows.all_changes(earlier, (_, was, now) => row_rules.steps_in_order(was, now))
    kept_steps_in_order = tx.keeps_rule("no step is skipped or undone", steps_in_order)
    proved require kept_steps_in_order

    patches_last = rows.all_changes(earlier, (_, was, now) => row_rules.patch_lasts(was, now))
    kept_patches_last = tx.keeps_rule("a patch isn't dropped or replaced in passing", patches_last)
    proved require kept_patches_last

    finished_last = rows.all_changes(earlier, (_, was, now) => row_rules.verifies_last(was, now))
    kept_finished_last = tx.keeps_rule("only a complete patch is verified", finished_last)
    proved require kept_finished_last

    damage_lasts = rows.all_changes(earlier, (_, was, now) => row_rules.damage_lasts(was, now))
    kept_damage_lasts = tx.keeps_rule("a damaged flash gets the whole image", damage_lasts)
    proved require kept_damage_lasts

    rows_last = rows.all_changes(earlier, (_, was, now) => {
      now is not none or was?.progress is none or before.rows_with_patch() >= patch_capacity
    })

    kept_rows_last =
      tx.keeps_rule("a controller in mid-patch is the last to be forgotten", rows_last)
    proved require kept_rows_last
  }
}

// Unlike `unfinished_counts`, this includes a patch from an image to itself, which takes up a row
// like any other.
fn State.rows_with_patch(self) -> Int {
  spec counted = @controllers.rows_with(it => it.has_patch, true)

  // `greet` and the rule both use this, so only these claims would notice a mistake in the index.
  claim result == min(counted.size(), max_index_count)
  claim every id: ControllerId {
    counted.has(id) == (@controllers.row(id)?.progress is not none)
  }

  @controllers.count_by(it => it.has_patch, true)
}

pub const database = saved_state.Database<State>.new()

// Returns the token of the controller's session.
pub fn State.greet(
  edit self,
  id: ControllerId,
  offered: Session,
  capacity: Size = patch_capacity,
) -> u64 {
  // Some rows are kept for controllers with no patch. Without them, a server that's full of patches
  // would forget each newcomer at the next HELLO, before its BEGIN could arrive.
  max_rows = capacity + capacity / 10

  // Forgetting a controller is safe, since its next BEGIN is planned from what its flash then
  // holds.
  if not @controllers.has(id) and @controllers.size() >= max_rows {
    oldest = if @rows_with_patch() >= capacity {
      @controllers.all_by(it => it.patching).limit(1).keys()
    } else {
      @controllers.all_by(it => it.idle).limit(1).keys()
    }

    for stale in oldest { @controllers.remove(stale) }
  }

  var known = @controllers.get(id) else Controller(offered)
  known.greet(offered)
  @controllers.put(id, known)
  known.session.caller.token
}

pub fn State.controller(self, id: ControllerId) -> Controller {
  claim if succeeds { @controllers.row(id) == result } else { @controllers.row(id) is none }

  @controllers.get(id) else fail Refusal.no_session
}

// The token of each controller's latest session.
pub fn State.tokens(self) -> Set<u64> {
  var tokens = Set<u64>()
  for row in @controllers.all() { tokens.add(row.value().session.caller.token) }

  tokens
}

pub fn State.unfinished_counts(self) -> UnfinishedCounts {
  var counts: UnfinishedCounts = Map()
  for row in @controllers.all() {
    route = row.value().progress?.patch.route else continue
    if not route.is_to_itself() { counts.increment(route.to) }
  }

  counts
}

pub fn State.change_controller<T: Owned>(
  edit self,
  id: ControllerId,
  make_change: fn(edit Controller) -> T fails Refusal,
) -> T {
  claim @controllers.differs_only_at(old @controllers, id)

  var known = @controller(id)
  outcome = make_change(edit known)
  @controllers.put(id, known)
  outcome
}
