// A technician gives a controller an image by cable, in the middle of its patch.
import server/scenarios
import ./datagrams { begin, fetch, progress }
import ./images { big, code, new_words, old_words, shifted_code, swap, v1 }
import ./jobs { Exchanges, Job, Sketch, exchange_up_to, spelled }
import ./operator { Folder, pair, put_image, releases, restart_with, with_server, words }
import ./playing {
  ask, begin_again, confirm_steps, exchange, finish, lost_reply_to, patch_up_to, patched,
  releases_pump, reply_to, run_until_written, splicing_pump, token_for, words_pump,
}

with scenarios

test "a controller whose old image is put back by cable starts its patch again" {
  with_server(words(), () => {
    _ = patch_up_to(4)
    token = token_for(2)
    expect ask(begin(token, old_words)) == progress(0, 6, new_words)
    expect ask(fetch(token, 0)) == :move(4, 3)
  })
}

test "a controller that's restored by cable starts its spliced patch again" {
  with_server(pair(code(), shifted_code()), () => {
    var pump = splicing_pump(code())
    confirm_steps(edit pump, 10)
    pump.reflash(code())
    pump.fetched_size = 0
    expect begin_again(edit pump).0 == 0
    expect patched(pump, shifted_code()).fetched_size < 8000
  })
}

test "a controller that's given another image by cable is patched from that one" {
  with_server(words(), () => {
    by_cable = "heatfanspumpwifi"
    put_image("by-cable", by_cable)
    restart_with("new")
    var pump = words_pump(old_words)
    run_until_written(edit pump, 1)
    pump.reflash(by_cable)
    finish(edit pump)
    expect pump.image() == new_words and pump.mismatches == 0 and pump.bytes_downloaded == 8
  })
}

test "a shorter image by cable isn't taken for the old one that begins with it" {
  with_server(words(), () => {
    put_image("by-cable", "bootpump")
    restart_with("new")
    _ = patch_up_to(0)
    token = token_for(2)
    expect ask(begin(token, "bootpump")) == progress(0, 5, new_words)
  })
}

test "a controller that's restored with its scratch erased fails three times, and is then mended" {
  with_server(Folder { ..releases(), newest: "swap" }, () => {
    var pump = releases_pump()
    expect begin_again(edit pump) == (0, 3)
    expect lost_reply_to(edit pump) == :move(4, 0)
    confirm_steps(edit pump, 1)
    pump.reflash(v1)
    pump.flash[v1.size..].fill(0xff)
    for next_step in [u32(1), 2, 2] {
      expect begin_again(edit pump) == (next_step, 3)
      confirm_steps(edit pump, 2)
      exchange(edit pump)  // It fetches step 2, and copies the erased block.
      expect reply_to(edit pump) == :refused(6)
    }

    expect begin_again(edit pump) == (0, 4)
    finish(edit pump)
    expect pump.image() == swap and pump.mismatches == 3
  })
}

test "no step goes wrong on an image that the server knows, whatever patch was unfinished" (
  job: Job,
  count: Exchanges,
  other: Sketch?,
) {
  with_server(job.folder(), () => {
    var pump = job.pump(7)
    exchange_up_to(edit pump, count)
    by_cable = spelled(other else job.old_image)
    put_image("by-cable", by_cable)
    restart_with("new")
    pump.reflash(by_cable)
    finish(edit pump)
    expect pump.image() == spelled(job.new_image) and pump.mismatches == 0
  })
}

test "a half-patched flash that happens to match a known image still resumes" (
  job: Job,
  count: Exchanges,
) {
  with_server(job.folder(), () => {
    var undisturbed = job.pump(1), pump = job.pump(2)
    finish(edit undisturbed)
    for _ in 0..2 { exchange(edit pump) }  // HELLO and BEGIN

    exchange_up_to(edit pump, count)
    repeated_steps = if pump.phase is :written(_) { 1 } else { 0 }
    pump.lose_power()

    // The newest image doesn't fit, so a dropped patch would leave the pump with nothing to run.
    put_image("half-patched", pump.image())
    put_image("big", big)
    restart_with("big")
    finish(edit pump)
    expect pump.image() == spelled(job.new_image) and pump.mismatches == 0
    expect pump.steps_done == undisturbed.steps_done + repeated_steps
  })
}
