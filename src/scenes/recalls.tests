// The server restarts with --recall.
import random
import tasks
import server/scenarios { checkpoint, kill, start }
import ../noise { with_inserted }
import ./bad_network { BadNetwork }
import ./datagrams { Reply, begin, confirm, fetch, progress, read_reply, verify, write }
import ./images { Shape, code, cut, lettered, new_words, old_words, shifted_code, v1, v2, v3 }
import ./jobs { Exchanges, Job, Sketch, exchange_up_to, spelled }
import ./operator {
  Folder, arguments, image_line, images_logged_by, pair, pair_of, put_image, releases, restart_with,
  with_server, words,
}
import ./playing {
  ask, begin_again, confirm_steps, exchange, finish, lost_reply_to, patch_up_to, patched, pump_for,
  race_with_hello, releases_pump, reply_to, run_until_verify, run_until_written, send,
  splicing_pump, words_pump,
}
import ./pump { Pump }

with scenarios

fn recall() { restart_with("v3", ["v2"]) }

// ## What a recall covers

test "a recall goes by an image's bytes, and ends when the option is left out" {
  with_server(releases(), () => {
    var pump = releases_pump()
    confirm_steps(edit pump, 2)
    put_image("copy", v2)
    restart_with("v3", ["copy"])
    is_lifted = each(true, false)
    if is_lifted { restart_with("v3") }
    _ = patched(pump, if is_lifted { v2 } else { v3 })
  })
}

test "several images can be recalled together" {
  with_server(releases(), () => {
    restart_with("v1", ["v2", "v3"])
    expect patched(releases_pump(v2, 1), v1).steps_done == 3
    expect patched(releases_pump(v3, 2), v1).steps_done == 1
  })
}

test "a controller that installed an image before its recall is patched from it" {
  with_server(releases(), () => {
    var pump = patched(releases_pump(), v2)
    recall()
    expect begin_again(edit pump) == (0, 3)
    _ = patched(pump, v3)
  })
}

// ## A new session, with no step confirmed

test "a patch that has done nothing yet is dropped, if its image is recalled" {
  with_server(releases(), () => {
    var pump = Pump { ..releases_pump(), can_splice: each(true, false) }
    expect begin_again(edit pump) == (0, 3)
    recall()
    expect begin_again(edit pump) == (0, 1)
    expect ask(fetch(pump.token, 0)) == write(3, lettered("H")[..1024])
    expect patched(pump, v3).targets == [3]
  })
}

test "a spliced patch that has done nothing yet is dropped for another spliced one" {
  with_server(pair(code(), shifted_code()), () => {
    var pump = splicing_pump(code())
    _ = begin_again(edit pump)
    mended = with_inserted(code(), 9000, "mended")
    put_image("mended", mended)
    restart_with("mended", ["new"])
    _ = begin_again(edit pump)
    done = patched(pump, mended)
    expect done.sessions == 2 and done.fetched_size < 8000
  })
}

test "a patch with no steps is dropped, if its image is recalled" {
  with_server(releases(), () => {
    var pump = releases_pump(v2)
    expect begin_again(edit pump) == (0, 0)
    recall()
    expect begin_again(edit pump) == (0, 3)
    _ = patched(pump, v3)
  })
}

test "a whole-image patch to a recalled image is dropped, unless a step is confirmed" {
  with_server(releases(), () => {
    var pump = releases_pump(lettered("WXYZ"))
    expect begin_again(edit pump) == (0, 4)
    (written, steps_left) = each((0, 4), (1, 4), (2, 3 + 3))
    run_until_written(edit pump, written)
    recall()
    _ = begin_again(edit pump)
    expect patched(pump, v3).steps_done == written + steps_left
  })
}

test "a flash that was given up on is sent a whole image after a recall, unless it has the newest" {
  with_server(releases(), () => {
    var pump = Pump { ..releases_pump(), stuck_block: 1 }
    while pump.mismatches < 3 { exchange(edit pump) }

    expect begin_again(edit pump) == (0, 4) and pump.image() == v1
    (newest, step_count) = each(("v3", u32(4)), ("v1", u32(0)))
    restart_with(newest, ["v2"])
    expect begin_again(edit pump) == (0, step_count)
    finish(edit pump)
    expect pump.image() == if newest == "v3" { v3 } else { v1 }
  })
}

test "a patch that has done nothing is kept through a release, or the recall of another image" {
  with_server(releases(), () => {
    var pump = releases_pump()
    expect begin_again(edit pump) == (0, 3)
    restart_with("v3", each<List<Text>>([], ["v1"]))
    expect begin_again(edit pump) == (0, 3)
    _ = patched(pump, v2)
  })
}

test "a recalled patch is finished if its unconfirmed first step has changed the image" {
  with_server(releases(), () => {
    var pump = releases_pump()
    run_until_written(edit pump, 1)
    recall()
    expect begin_again(edit pump) == (0, 3)
    expect patched(pump, v3).steps_done == 1 + 3 + 3
  })
}

test "a step that only writes scratch keeps a recalled patch once it's confirmed, and not before" {
  with_server(releases(), () => {
    restart_with("swap")
    var pump = releases_pump()
    run_until_written(edit pump, 1)
    is_confirmed = each(true, false)
    if is_confirmed { confirm_steps(edit pump, 1) }
    restart_with("v3", ["swap"])
    expect pump.image() == v1
    expect begin_again(edit pump) == if is_confirmed { (1, 3) } else { (0, 1) }
    _ = patched(pump, v3)
  })
}

test "a controller that has done none of a recalled patch keeps its image, if the newest doesn't fit" {
  with_server(releases(), () => {
    var pump = releases_pump()
    _ = begin_again(edit pump)
    restart_with("big", ["v2"])
    pump.lose_power()
    exchange(edit pump)
    expect lost_reply_to(edit pump) == :refused(5)
    expect ask(fetch(pump.token, 0)) == :refused(3)
  })
}

test "a recalled patch that outlasts refusals for lack of room is resumed if the recall is lifted" {
  with_server(releases(), () => {
    var pump = waiting_pump()
    restart_with("big", ["v2"])
    for _ in 0..2 {
      pump.lose_power()
      exchange(edit pump)
      since = checkpoint()
      expect lost_reply_to(edit pump) == :refused(5)
      expect since.was_logged("controller 7: refused with reason 5")
    }

    expect images_logged_by("big").has(image_line("v2", v2, "other", 1))
    expect begin_again(edit pump) == (0, 3)
    _ = patched(pump, v2)
  })
}

// ## A session that waits through the recall, between BEGIN and its first step

fn waiting_pump(serial: u64 = 7) -> Pump {
  var pump = releases_pump(serial: serial)
  expect begin_again(edit pump) == (0, 3)
  pump
}

test "a controller that waits through a recall is patched straight to the newest image" {
  with_server(releases(), () => {
    var pump = waiting_pump()
    recall()
    expect reply_to(edit pump) == :refused(2)
    expect begin_again(edit pump) == (0, 1)
    expect patched(pump, v3).targets == [3]
  })
}

test "a controller that waits through a recall keeps its image, and is logged if it has no room" {
  with_server(releases(), () => {
    var pump = waiting_pump(serial: 90_417)
    restart_with("big", ["v2"])
    expect reply_to(edit pump) == :refused(2)
    exchange(edit pump)
    since = checkpoint()
    expect lost_reply_to(edit pump) == :refused(5)
    expect since.was_logged("controller 90417: refused with reason 5")
    expect pump.image() == v1
  })
}

test "a waiting session goes on through a release, or the recall of another image" {
  with_server(releases(), () => {
    pump = waiting_pump()
    restart_with("v3", each<List<Text>>([], ["v1"]))
    expect patched(pump, v2).sessions == 1
  })
}

test "a first step that was written before the recall is confirmed, and a torn one is resumed" {
  with_server(releases(), () => {
    var whole = waiting_pump(serial: 1), torn = waiting_pump(serial: 2)
    run_until_written(edit whole, 1)
    run_until_written(edit torn, 1)
    torn.lose_power()
    recall()

    exchange(edit whole)
    expect whole.step == 1
    run_until_verify(edit whole)
    expect whole.sessions == 1

    torn.phase = :fetch  // It tries the step again, in its old session.
    torn.download = []
    expect reply_to(edit torn) == :refused(2)
    expect begin_again(edit torn) == (0, 3)
    run_until_verify(edit torn)
    expect torn.sessions == 2

    var pumps = [whole, torn]
    for edit pump in pumps {
      expect pump.image() == v2 and reply_to(edit pump) == :refused(2)
      _ = patched(pump, v3)
    }
  })
}

test "a session dates from its HELLO, so a BEGIN after the recall doesn't get it a first step" {
  with_server(releases(), () => {
    var pump = waiting_pump()
    run_until_written(edit pump, 1)
    pump.lose_power()
    exchange(edit pump)
    recall()
    expect reply_to(edit pump) == progress(0, 3, v2) and pump.targets == [1]
    expect reply_to(edit pump) == :refused(2)

    expect begin_again(edit pump) == (0, 3)
    run_until_verify(edit pump)
    expect pump.image() == v2 and reply_to(edit pump) == :refused(2)
    expect patched(pump, v3).steps_done == 1 + 3 + 3
  })
}

test "a late copy of BEGIN doesn't swap a recalled patch under a session that's following it" {
  with_server(releases(), () => {
    var pump = releases_pump()
    exchange(edit pump)
    late = pump.next_request()
    run_until_written(edit pump, 1)
    recall()
    expect ask(late) is :progress(_, 3, _)
    expect patched(pump, v3).steps_done == 3 + 3
  })
}

test "controllers that waited through a recall go on together with others that didn't" {
  with_server(releases(), () => {
    var pumps = List.filled_by(4, n => waiting_pump(serial: u64(n)))
    exchange(edit pumps[1])  // It has only part of its first block.
    run_until_written(edit pumps[2], 1)
    confirm_steps(edit pumps[3], 1)
    recall()
    simulate(only: [], () => tasks.each(edit pumps, (_, pump) => finish(edit pump)))
    expect pumps.all(pump => pump.image() == v3 and pump.mismatches == 0)
    expect pumps.map(pump => pump.steps_done) == [1, 1, 6, 6]
  })
}

type Turn = asks | is_held_up | asks_again(back: u8) | reboots | server_restarts(clock_hours: i8)
type Turns = List<Turn> where it.size <= 12

// The recall comes after this many requests, before any FETCH has arrived.
type Greetings = Int where 0 <= it <= 2

test "a controller that fetched none of a recalled patch is sent none, and each reason 5 is logged" (
  shape: Shape,
  is_old_known: Bool,
  greetings: Greetings,
  does_newest_fit: Bool,
  turns: Turns,
) {
  with_server(pair_of(shape), () => {
    var pump = pump_for(shape, 7, 1), sent = List<List<u8>>()
    if not is_old_known { pump.flash[0] ^= 1 }
    for _ in 0..greetings {
      sent.push(pump.next_request())
      exchange(edit pump)
    }

    // No other image has a block of these.
    newest = "!".repeat(shape.block_size * if does_newest_fit { 1 } else { 7 })
    put_image("newest", newest)
    restart_with("newest", ["new"])
    old_flash = copy pump.flash
    for turn in turns + List.filled(10, Turn.asks) {
      match turn {
        :asks | :is_held_up => if pump.phase is not :done { sent.push(pump.next_request()) }
        :asks_again(back) => if sent.last_items(Int(back) + 1).first() is some(late) {
          sent.push(late)
        }
        :reboots => pump.lose_power()
        :server_restarts(clock_hours) => {
          scenarios.move_clock(1h * Int(clock_hours))
          restart_with("newest", ["new"])
        }
      }

      if turn is not :asks | :asks_again(_) { continue }
      since = checkpoint()
      datagram = send("pump-7", sent.last() else continue)
      reply = read_reply(datagram)
      expect reply is not :move(_, _) | :splice(_, _)
      if reply is :write(_, piece) { expect newest.bytes.starts_with(piece) }
      has_no_room = reply is :refused(5)
      expect since.was_logged("controller 7: refused with reason 5") == has_no_room
      if not has_no_room { _ = pump.receive(datagram) }
    }

    expect if does_newest_fit { pump.image() == newest } else { pump.flash == old_flash }
  })
}

// ## A patch that's under way

test "a patch that's under way is finished, and its recalled image is then patched to the newest" {
  with_server(releases(), () => {
    var pump = releases_pump()
    confirm_steps(edit pump, 2)
    recall()
    expect begin_again(edit pump) == (2, 3)
    run_until_verify(edit pump)
    since = checkpoint()
    expect pump.image() == v2 and reply_to(edit pump) == :refused(2)
    expect since.was_logged("recalled") and not since.was_logged("verified")

    expect begin_again(edit pump) == (0, 3)
    expect patched(pump, v3).targets[3..] == [1, 2, 3]
  })
}

test "a spliced patch to a recalled image is finished and undone in two small downloads" {
  with_server(pair(code(), shifted_code()), () => {
    var pump = splicing_pump(code())
    confirm_steps(edit pump, 10)
    restart_with("old", ["new"])
    expect begin_again(edit pump).0 == 10
    run_until_verify(edit pump)
    expect pump.image() == shifted_code() and reply_to(edit pump) == :refused(2)
    expect patched(pump, code()).fetched_size < 16_000
  })
}

test "a session from before a recall is refused INSTALLED, even across a restart" {
  with_server(releases(), () => {
    var pump = releases_pump()
    confirm_steps(edit pump, 2)
    recall()
    run_until_verify(edit pump)
    late = pump.next_request()
    expect pump.sessions == 1 and ask(late) == :refused(2)

    kill()
    start(arguments("v3", ["v2"]))
    expect ask(late) == :refused(2)
    expect begin_again(edit pump) == (0, 3)
    _ = patched(pump, v3)
  })
}

test "a controller whose INSTALLED was lost just before the recall isn't sent it again" {
  with_server(releases(), () => {
    var pump = releases_pump()
    run_until_verify(edit pump)
    expect lost_reply_to(edit pump) == :installed
    recall()
    since = checkpoint()
    expect reply_to(edit pump) == :refused(2) and since.was_logged("recalled")
    expect patched(pump, v3).steps_done == 6
  })
}

test "a recalled image that only cuts off the old one's end is refused INSTALLED" {
  with_server(Folder { ..releases(), newest: "cut" }, () => {
    var pump = releases_pump()
    exchange(edit pump)
    expect reply_to(edit pump) == :progress(0, 0, 12_288)
    expect images_logged_by("v3", ["cut"]).has(image_line("cut", cut, "recalled", 1))
    expect pump.image() == cut and reply_to(edit pump) == :refused(2)
    expect begin_again(edit pump) == (0, 1)
    _ = patched(pump, v3)
  })
}

test "a wrong SHA-256 leads to the whole of the newest image, though the patch's was recalled" {
  with_server(releases(), () => {
    var pump = releases_pump()
    confirm_steps(edit pump, 2)
    recall()
    expect begin_again(edit pump) == (2, 3)
    run_until_verify(edit pump)
    pump.flash[0] ^= 1
    expect reply_to(edit pump) == :refused(6)
    expect begin_again(edit pump) == (0, 4)
    finish(edit pump)
    expect pump.image() == v3 and pump.mismatches == 1
  })
}

test "a VERIFY that's early or wrong keeps its own refusal, though it names a recalled image" {
  with_server(words(), () => {
    token = patch_up_to(5)
    put_image("newer", "boot")
    restart_with("newer", ["old", "new"])
    expect ask(verify(token, new_words)) == :refused(3)
    expect ask(confirm(token, 5, "pump")) == progress(6, 6, new_words)
    expect ask(verify(token, old_words)) == :refused(6)
  })
}

test "a controller that the newest image doesn't fit is refused, once its recalled one is whole" {
  with_server(releases(), () => {
    var pump = releases_pump()
    confirm_steps(edit pump, 2)
    restart_with("big", ["v2"])
    expect begin_again(edit pump) == (2, 3)
    run_until_verify(edit pump)
    expect reply_to(edit pump) == :refused(2)
    exchange(edit pump)
    expect lost_reply_to(edit pump) == :refused(5)
  })
}

test "whatever fails on the server as it refuses a recalled image, the next patch is a small one" {
  with_server(words(), () => {
    var pump = words_pump(old_words)
    run_until_verify(edit pump)
    put_image("newer", "{new_words}!")
    restart_with("newer", ["new"])
    simulate(() => {
      for _ in 0..3 { exchange(edit pump) }
    })

    restart_with("newer", ["new"])
    expect patched(pump, "{new_words}!").steps_done == 6 + 1
  })
}

test "when a recalled VERIFY races with a new session, the patch still ends with the newest" {
  with_server(words(), () => {
    late = verify(patch_up_to(6), new_words)
    newer = "{new_words}!"
    put_image("newer", newer)
    restart_with("newer", ["new"])
    (verified, token) = race_with_hello(late)

    // The reason is the same whichever came first, and only one order ends the patch.
    expect verified == :refused(2)
    begun = ask(begin(token, new_words), "restarted")
    if begun == progress(6, 6, new_words) {
      expect ask(verify(token, new_words), "restarted") == :refused(2)
    } else {
      expect begun == progress(0, 1, newer)
    }

    expect patched(Pump { ..words_pump(new_words), id: 10 }, newer).steps_done == 1
  })
}

// ## At any step

test "wherever a recall finds a patch, it's dropped or finished, and the newest is installed" (
  job: Job,
  count: Exchanges,
  other: Sketch?,
) {
  old_image = spelled(job.old_image)
  bad = spelled(job.new_image)
  wanted = spelled(other else job.old_image)
  newest = if wanted == bad { concat(["c"]) } else { wanted }
  with_server(job.folder(), () => {
    var pump = job.pump(7)
    _ = begin_again(edit pump)
    exchange_up_to(edit pump, count)
    pump.lose_power()
    is_known = job.is_old_known or old_image == bad
    is_untouched = pump.step == 0 and (pump.image() == old_image or not is_known)
    is_dropped = is_untouched or pump.image() == newest

    put_image("newest", newest)
    restart_with("newest", ["new"])
    run_until_verify(edit pump)
    expect pump.image() == if is_dropped { newest } else { bad }
    expect reply_to(edit pump) == if is_dropped { Reply.installed } else { :refused(2) }
    _ = patched(pump, newest)
  })
}

test "a recalled image is never INSTALLED, while old datagrams arrive and both ends lose power" {
  shape = each(Shape.all)
  with_server(pair_of(shape), () => {
    steps_confirmed = each(0..=shape.steps_without_scratch)
    var rng = random.new(u64(steps_confirmed)), pump = pump_for(shape, 7, u16(rng.below(2)))
    var network = BadNetwork {}
    while pump.step < steps_confirmed or pump.phase is :hello | :begin {
      network.advance(edit pump, edit rng, "new")
    }

    old_image = shape.old_image()
    newer = shape.newer_image()
    put_image("newer", newer)
    newest = each("newer", "old")
    release = if newest == "old" { old_image } else { newer }
    network.recalled = ["new"]
    restart_with(newest, network.recalled)
    while pump.phase is not :done {
      network.advance(edit pump, edit rng, newest)
      expect pump.image() == release
        or not network.replies.any(reply => read_reply(reply) is :installed)
    }

    expect pump.image() == release and pump.mismatches == 0
  })
}

test "controllers that a recall finds at different steps are patched at the same time" {
  with_server(releases(), () => {
    var pumps = List.filled_by(4, n => releases_pump(serial: u64(n)))
    for steps, edit pump in pumps {
      _ = begin_again(edit pump)
      confirm_steps(edit pump, u32(steps))
      pump.lose_power()
    }

    recall()
    simulate(only: [], () => tasks.each(edit pumps, (_, pump) => finish(edit pump)))
    expect pumps.all(pump => pump.image() == v3 and pump.mismatches == 0)
    expect pumps.map(pump => pump.steps_done) == [1, 6, 6, 6]
  })
}
