// The server restarts with another newest image.
import random
import server/scenarios { send_sigterm, start }
import ./bad_network { BadNetwork }
import ./images { Shape, new_words, newer_words, old_words, v1, v3 }
import ./operator {
  arguments, image_line, images_logged_by, pair_of, put_image, releases, remove_image, restart_with,
  with_server, words,
}
import ./playing {
  begin_again, confirm_steps, exchange, finish, lost_reply_to, patched, pump_for, releases_pump,
  reply_to, run_until_written, words_pump,
}
import ./pump { Pump }

with scenarios

// ## In mid-patch

test "a patch that has begun is finished before a newer image, unless one of its own is gone" {
  with_server(words(), () => {
    var early = words_pump(old_words, 1), late = words_pump(old_words, 2)
    run_until_written(edit early, 5)
    run_until_written(edit late, 5)
    put_image("newer", newer_words)
    send_sigterm()
    start(arguments("newer"))
    finish(edit early)
    expect early.image() == new_words and early.steps_done == 6

    early.lose_power()
    finish(edit early)
    expect early.image() == newer_words

    remove_image("old")
    send_sigterm()
    start(arguments("newer"))
    finish(edit late)
    expect late.image() == newer_words and late.mismatches == 0
  })
}

test "a patch whose new image has left the folder ends its session, and the newest is sent whole" {
  with_server(releases(), () => {
    var pump = releases_pump()
    confirm_steps(edit pump, 1)
    remove_image("v2")
    lines = images_logged_by("v3")
    expect lines.size == 5 and lines.all(line => line.ends_with("unfinished patches: 0"))
    expect pump.phase is :fetch and reply_to(edit pump) == :refused(2)
    expect begin_again(edit pump) == (0, 4)
    _ = patched(pump, v3)
  })
}

test "no step goes wrong when there's a release or a rollback while old datagrams still arrive" {
  shape = each(Shape.all)
  with_server(pair_of(shape), () => {
    steps_written = each(1..=shape.steps_without_scratch)
    var rng = random.new(u64(steps_written)), pump = pump_for(shape, 7, u16(rng.below(2)))
    var network = BadNetwork {}
    while pump.step + 1 < steps_written or pump.phase is not :written(_) {
      network.advance(edit pump, edit rng, "new")
    }

    old_image = shape.old_image()
    newer = shape.newer_image()
    put_image("newer", newer)
    newest = each("newer", "old")
    release = if newest == "old" { old_image } else { newer }
    withdrawn = each<Str?>(none, "new", if newest == "old" { "newer" } else { "old" })
    if withdrawn is some(name) { remove_image(name) }
    restart_with(newest)
    while pump.phase is not :verify { network.advance(edit pump, edit rng, newest) }

    // The patch that had begun comes first, unless one of its images is gone, or the rollback finds
    // the old image still whole.
    if withdrawn == "old" or withdrawn == "new" {
      expect pump.image() == release
    } else {
      expect pump.image() == shape.new_image() or (newest == "old" and pump.image() == old_image)
    }

    while pump.phase is not :done { network.advance(edit pump, edit rng, newest) }

    pump.lose_power()
    while pump.phase is not :done { network.advance(edit pump, edit rng, newest) }

    expect pump.image() == release and pump.mismatches == 0
  })
}

// ## After a check that found nothing to do

// It has v1, which is the newest image, and its VERIFY never arrives.
fn up_to_date_pump() -> Pump {
  restart_with("v1")
  var pump = Pump { ..releases_pump(), can_splice: each(true, false) }
  expect begin_again(edit pump) == (0, 0)
  pump
}

test "a check that found nothing to do doesn't hide the next release" {
  with_server(releases(), () => {
    var pump = up_to_date_pump()
    expect images_logged_by("v3").has(image_line("v1", v1, "other", 0))
    expect begin_again(edit pump) == (0, 1)
    _ = patched(pump, v3)
  })
}

test "a check with nothing to do is resumed if the newest doesn't fit, unless it's recalled" {
  with_server(releases(), () => {
    var pump = up_to_date_pump()
    restart_with("big", ["v1"])
    pump.lose_power()
    exchange(edit pump)
    expect lost_reply_to(edit pump) == :refused(5)

    restart_with("big")
    expect begin_again(edit pump) == (0, 0)
    expect lost_reply_to(edit pump) == :installed
  })
}

test "a check that found nothing to do ends with INSTALLED in its own session, after a release" {
  with_server(releases(), () => {
    var pump = up_to_date_pump()
    restart_with("v3")
    expect lost_reply_to(edit pump) == :installed
  })
}
