import crc
import sha256 { sha256 }
import system { FakeDisk }
import tasks
import ./blocks { Layout }
import ./choosing { Device }
import ./controller { Caller }
import ./library
import ./patch { Patch, PlannedPatch, Route }
import ./plan_cache { plan_for_patch }

const caller = Caller { token: 1, address: "pump" }

// Each HELLO opens a new session, at a later time than the last.
fn say_hello(edit state: State, id: ControllerId, capacity: Size = 3) {
  now = Clock.now()
  _ = state.greet(id, Session { caller, greeting: u64(now.ms()), opened_at: now }, capacity)
  _ = tasks.sleep(1s)
}

fn begin_patch(edit state: State, id: ControllerId) {
  layout = Layout { block_size: 4, image_blocks: 1, scratch_blocks: 0 }
  route = Route { from: none, to: [0; 32], layout }
  patch = Patch { route, fingerprint: [0; 32], step_count: 1, image_size: 4 }
  _ = state.change_controller(id, known => known.begin(caller, patch))
}

test "a full server forgets the controller that's been idle longest, and one mid-patch only if it must" {
  var state = State {}
  for id in [u64(9), 8, 7, 7] { say_hello(edit state, id) }

  expect state.controllers.all().keys() == [7, 8, 9]

  begin_patch(edit state, 9)
  say_hello(edit state, 6)
  expect state.controllers.all().keys() == [6, 7, 9]

  for id in [u64(6), 7] { begin_patch(edit state, id) }

  say_hello(edit state, 5)
  expect state.controllers.all().keys() == [5, 6, 7]
}

// ## The rules
// These tests break each rule on purpose. The server never does, so nothing else would notice if
// one were weakened.

fn disk_with_images() -> FakeDisk {
  var disk = FakeDisk.new()
  for image in ["ab", "xy"] { disk.files["images/{image}"] = copy image.bytes }
  disk
}

with Fs, Disk, FileInfo, FileControl = disk_with_images()

// A patch of two steps, which write x and then y.
fn patch_from(installed: Str) -> Frozen<PlannedPatch> {
  images = library.load("images", "xy")
  layout = Layout { block_size: 1, image_blocks: 2, scratch_blocks: 0 }
  choice = choosing.choose(images, opened(), Device { installed: sha256(installed), layout })
    else panic("it fits")
  plan_for_patch(images, choice.patch) else panic("it was just planned")
}

fn session(greeting: u64) -> Session { Session { caller, greeting, opened_at: Moment.epoch() } }

fn opened() -> Controller { Controller(session(1)) }

fn at_step(steps: Size, installed: Str = "ab") -> Controller {
  planned = patch_from(installed)
  var row = opened()
  expect row.begin(caller, planned.patch) succeeds
  for step, byte in "xy".bytes[..steps] {
    expect row.confirm(caller, planned, u32(step), crc.crc32(0, [byte])) succeeds
  }

  row
}

fn ended_with(image: Str) -> Controller {
  var row = at_step(2)
  expect row.verify(caller, sha256(image)) succeeds
  row
}

fn restarted(take row: Controller) -> Controller {
  row.greet(session(2))
  row
}

fn rule_broken_by(before: State, make_edit: fn(edit State)) -> Text {
  var after = copy before, tx = saved_state.fake_tx("", Moment.epoch())
  make_edit(edit after)
  saved_state.run_rules(before, after, edit tx)
  if tx.broken_rule is some(name) { "{name}" } else { "" }
}

fn broken_rule(was: Controller?, now: Controller) -> Text {
  var before = State {}
  if was is some(row) { before.controllers.put(7, row) }
  rule_broken_by(before, after => after.controllers.put(7, now))
}

test "a session only moves forward" {
  rule = "a session only moves forward"
  expect broken_rule(none, opened()) == "" and broken_rule(at_step(1), restarted(at_step(1))) == ""
  expect broken_rule(none, at_step(0)) == rule
  expect broken_rule(restarted(at_step(1)), at_step(1)) == rule
  expect broken_rule(each(at_step(1), ended_with("xy"), ended_with("??")), opened()) == rule
  expect broken_rule(ended_with(each("xy", "??")), at_step(0, "unknown")) == rule
}

test "no step is skipped or undone" {
  rule = "no step is skipped or undone"
  expect broken_rule(opened(), at_step(0)) == "" and broken_rule(at_step(0), at_step(1)) == ""
  expect broken_rule(at_step(0), at_step(2)) == rule
  expect broken_rule(at_step(1), at_step(0)) == rule
  expect broken_rule(each(opened(), at_step(1, "unknown")), at_step(1)) == rule
  expect broken_rule(at_step(0), restarted(at_step(1))) == rule

  var reflashed = restarted(at_step(1))
  expect reflashed.begin(caller, patch_from("ab").patch, is_reflashed: true) succeeds
  expect reflashed.progress?.next_step == 0 and broken_rule(restarted(at_step(1)), reflashed) == ""
  expect broken_rule(at_step(1), restarted(at_step(0))) == rule
}

test "a patch isn't dropped or replaced in passing" {
  rule = "a patch isn't dropped or replaced in passing"
  var replaced = restarted(at_step(1))
  expect replaced.begin(caller, patch_from("unknown").patch) succeeds
  expect broken_rule(restarted(at_step(1)), replaced) == ""
  expect broken_rule(at_step(2), ended_with("??")) == ""
  expect broken_rule(at_step(1), restarted(opened())) == rule
  expect broken_rule(at_step(1), at_step(0, "unknown")) == rule
}

test "only a complete patch is verified" {
  rule = "only a complete patch is verified"
  expect broken_rule(at_step(2), ended_with("xy")) == ""
  expect broken_rule(each(opened(), at_step(1)), ended_with("xy")) == rule

  var elsewhere = opened()
  patch = patch_from("xy").patch
  expect elsewhere.begin(caller, Patch {
    ..patch,
    route: Route { ..patch.route, to: [0; 32] },
  }) succeeds

  expect broken_rule(elsewhere, ended_with("xy")) == rule
}

test "a damaged flash gets the whole image" {
  rule = "a damaged flash gets the whole image"
  damaged = restarted(ended_with("??"))
  expect broken_rule(ended_with("??"), damaged) == ""
  expect broken_rule(damaged, restarted(opened())) == rule

  var trusting = restarted(opened()), mended = copy damaged
  expect trusting.begin(caller, patch_from("ab").patch) succeeds
  expect broken_rule(damaged, trusting) == rule

  expect mended.begin(caller, patch_from("ab").patch) fails :out_of_turn
  expect mended.begin(caller, patch_from("unknown").patch) succeeds
  expect broken_rule(damaged, mended) == ""
}

test "a controller in mid-patch is the last to be forgotten" {
  set_time_limit(120s)
  rule = "a controller in mid-patch is the last to be forgotten"
  busy = at_step(1)
  var state = State {}
  for id in u64(1)..100_000 { state.controllers.put(id, busy) }

  expect rule_broken_by(state, after => after.controllers.remove(1)) == rule

  state.controllers.put(100_000, opened())
  expect rule_broken_by(state, after => after.controllers.remove(1)) == rule
  expect rule_broken_by(state, after => after.controllers.remove(100_000)) == ""

  state.controllers.put(100_000, busy)
  for id in u64(100_001)..=110_000 { state.controllers.put(id, opened()) }

  expect rule_broken_by(state, after => {
    _ = after.greet(0, session(1))
    expect not after.controllers.has(1)
  }) == ""
}

// ## A server that's full of unfinished patches

test "two controllers that start together both get to begin" {
  set_time_limit(120s)
  abandoned = at_step(1)
  var state = State {}
  for id in u64(1000)..101_000 { state.controllers.put(id, abandoned) }

  for id in [u64(1), 2] { _ = state.greet(id, session(1)) }

  for id in [u64(1), 2] { expect begin_patch(edit state, id) succeeds }
}

type Serial = u64 where it < 60
type Abandoned = u64 where 25 <= it <= 30

fn patches_in(state: State) -> Int {
  state.controllers.all().values().count(known => known.progress is not none)
}

// This server is for 30 patches, so it should have room for a tenth as many newcomers.
test "the latest callers are remembered, whatever the others have left unfinished" (
  abandoned: Abandoned,
  calls: [(Serial, Bool)],
) {
  var state = State {}, callers = List<ControllerId>()
  for id in 100..100 + u64(abandoned) {
    say_hello(edit state, id, capacity: 30)
    begin_patch(edit state, id)
  }

  for (id, goes_on) in calls {
    patches = patches_in(state)
    say_hello(edit state, id, capacity: 30)
    expect patches_in(state) >= min(patches, 29) and state.controllers.size() <= 33
    if goes_on { begin_patch(edit state, id) }

    callers.retain(earlier => earlier != id)
    callers.push(id)
    expect callers.last_items(3).all(latest => state.controllers.has(latest))
  }
}
