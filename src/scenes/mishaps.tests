// Whole patches, through power cuts, a bad network, a bad disk and a bad flash.
import random
import tasks
import server/scenarios { send_sigterm, start }
import ../noise { noise }
import ./bad_network { BadNetwork }
import ./images { Shape, new_words, old_words }
import ./operator { arguments, pair_of, put_image, restart_with, with_server, words }
import ./playing { exchange, finish, pump_for, run_until_written, words_pump }
import ./pump { Pump }

with scenarios

// ## With no mishap

test "a block that's larger than a datagram arrives in pieces" {
  with_server(words(), () => {
    var pump = Pump(7, old_words, 2500, 2, 0)
    newer = noise(3700, 1)
    put_image("newer", newer)
    send_sigterm()
    start(arguments("newer"))
    finish(edit pump)
    expect pump.image() == newer and pump.flash[3700..].all(byte => byte == 0xff)
  })
}

test "controllers with different images and flashes are patched at the same time" {
  with_server(words(), () => {
    var pumps = [
      words_pump(old_words, 1),
      words_pump(old_words, 2),
      words_pump(old_words, 3, 0),
      words_pump("other", 4),
    ]
    simulate(only: [], () => tasks.each(edit pumps, (_, pump) => finish(edit pump)))
    expect pumps.all(pump => pump.image() == new_words and pump.mismatches == 0)
    expect pumps.map(pump => pump.bytes_downloaded) == [8, 8, 12, 24]
  })
}

// ## Power cuts, late datagrams and the server's faults

test "a power cut in the middle of any step costs only that step" {
  shape = each(Shape.all)
  with_server(pair_of(shape), () => {
    scratch_blocks = each(u16(0), 1)
    step_count = shape.steps_without_scratch + scratch_blocks
    for step in 1..=step_count {
      var pump = pump_for(shape, u64(step), scratch_blocks)
      run_until_written(edit pump, step)
      pump.lose_power()
      finish(edit pump)
      expect pump.image() == shape.new_image()
      expect pump.steps_done == step_count + 1 and pump.mismatches == 0
    }
  })
}

test "a power cut at either end between a block's pieces costs at most that download" {
  shape = each(Shape.large_growing, :large_shrinking)
  with_server(pair_of(shape), () => {
    var undisturbed = pump_for(shape, 1, 1), pump = pump_for(shape, 2, 1)
    finish(edit undisturbed)
    while pump.download.is_empty() { exchange(edit pump) }

    is_pump_cut = each(true, false)
    if is_pump_cut { pump.lose_power() } else { restart_with("new") }
    finish(edit pump)
    expect pump.flash == undisturbed.flash and pump.mismatches == 0
    expect pump.bytes_downloaded - undisturbed.bytes_downloaded
      == if is_pump_cut { 1024 } else { 0 }
  })
}

test "no step goes wrong when datagrams are lost, repeated and late, and both ends lose power" {
  shape = each(Shape.all)
  with_server(pair_of(shape), () => {
    var rng = random.new(u64(each(0..30))), pump = pump_for(shape, 7, u16(rng.below(2)))
    var network = BadNetwork {}
    while pump.phase is not :done { network.advance(edit pump, edit rng, "new") }

    expect pump.image() == shape.new_image() and pump.mismatches == 0
  })
}

test "whatever fails on the server, a confirmed step is kept and none is skipped" {
  shape = each(Shape.all)
  with_server(pair_of(shape), () => {
    var pump = pump_for(shape, 7, 1)
    step_count = shape.steps_without_scratch + 1
    run_until_written(edit pump, step_count - 1)
    simulate(() => {
      for _ in 0..2 { exchange(edit pump) }
    })

    restart_with("new")
    pump.lose_power()
    finish(edit pump)
    expect pump.image() == shape.new_image()
    expect pump.mismatches == 0 and pump.steps_done <= step_count + 1
  })
}

test "whatever fails on the server between a block's pieces, they make up the right block" {
  shape = each(Shape.large_shrinking, :spliced)
  with_server(pair_of(shape), () => {
    var pump = pump_for(shape, 7, 0)
    while pump.download.is_empty() or (pump.can_splice and not pump.is_splicing) {
      exchange(edit pump)
    }

    simulate(() => {
      for _ in 0..2 { exchange(edit pump) }
    })

    restart_with("new")
    finish(edit pump)
    expect pump.image() == shape.new_image()
    expect pump.mismatches == 0 and pump.steps_done == shape.steps_without_scratch
  })
}

// ## A flash that goes bad

test "a worn-out scratch block, or a block that rots mid-patch, ends in the right image" {
  with_server(words(), () => {
    var worn = Pump { ..words_pump(old_words, 1), stuck_block: 6 }
    finish(edit worn)
    expect worn.image() == new_words and worn.mismatches == 3

    var rotten = words_pump(old_words, 2)
    run_until_written(edit rotten, 2)
    rotten.flash[0] = 'B'
    finish(edit rotten)
    expect rotten.image() == new_words and rotten.mismatches == 1
  })
}

test "a spliced patch that meets a worn-out scratch block ends in the right image" {
  with_server(pair_of(:spliced), () => {
    var pump = Pump { ..pump_for(:spliced, 7, 1), stuck_block: 6 }
    finish(edit pump)
    expect pump.image() == Shape.spliced.new_image() and pump.mismatches == 3
  })
}
