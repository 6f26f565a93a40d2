import tasks
import ./blocks { Layout }
import ./controller { Caller }
import ./library { Patch, Route }

const caller = Caller { token: 1, address: "pump" }

// The server has room for three controllers, and each says hello at a later time than the last.
fn say_hello(edit state: State, id: ControllerId) {
  _ = state.greet(id, Session { caller, greeting: 1, opened_at: Clock.now() }, capacity: 3)
  _ = tasks.sleep(1s)
}

fn begin_patch(edit state: State, id: ControllerId) {
  layout = Layout { block_size: 4, image_blocks: 1, scratch_blocks: 0 }
  route = Route { from: none, to: [0; 32], layout }
  patch = Patch { route, fingerprint: [0; 32], step_count: 1, image_size: 4 }
  _ = state.change_controller(id, known => known.begin(caller, patch))
}

test "a full server forgets the controller that's been idle longest, and one mid-patch only if it must" {
  var state = State {}
  for id in [u64(9), 8, 7, 7] { say_hello(edit state, id) }

  expect state.controllers.all().keys() == [7, 8, 9]

  begin_patch(edit state, 9)
  say_hello(edit state, 6)
  expect state.controllers.all().keys() == [6, 7, 9]

  for id in [u64(6), 7] { begin_patch(edit state, id) }

  say_hello(edit state, 5)
  expect state.controllers.all().keys() == [5, 6, 7]
}
