// The saved data, which is a row for each controller.
import server/saved_state
import server/store
import ./controller { Controller, Session }
import ./wire { ControllerId, Refusal }

const max_controllers = 100_000

data Indexes { first_to_forget: store.Index<(Int, Moment)> }

Indexes is store.Indexes<ControllerId, Controller> {
  fn add_keys(edit self, _id: ControllerId, known: Controller) {
    has_progress = known.progress is not none
    @first_to_forget.add((if has_progress { 1 } else { 0 }, known.session.opened_at))
  }
}

pub type State {
  controllers: store.Table<ControllerId, Controller, store.InMemory, Indexes> = store.Table(),
}

pub State is store.Tables

pub State is saved_state.Stored {
  // Every rule is about one row, and is a claim in controller.stet.
  fn rules(_before: State, _after: State, edit _tx: saved_state.Tx) {}
}

pub const database = saved_state.Database<State>.new()

// Returns the token of the controller's session.
pub fn State.greet(
  edit self,
  id: ControllerId,
  offered: Session,
  capacity: Size = max_controllers,
) -> u64 {
  // Forgetting a controller is safe, since its next BEGIN is planned from what its flash then
  // holds.
  if not @controllers.has(id) and @controllers.size() >= capacity {
    for stale in @controllers.all_by(it => it.first_to_forget).limit(1).keys() {
      @controllers.remove(stale)
    }
  }

  var known = @controllers.get(id) else Controller(offered)
  known.greet(offered)
  @controllers.put(id, known)
  known.session.caller.token
}

pub fn State.controller(self, id: ControllerId) -> Controller {
  @controllers.get(id) else fail Refusal.no_session
}

pub fn State.change_controller<T: Owned>(
  edit self,
  id: ControllerId,
  make_change: fn(edit Controller) -> T fails Refusal,
) -> T {
  var known = @controller(id)
  outcome = make_change(edit known)
  @controllers.put(id, known)
  outcome
}
