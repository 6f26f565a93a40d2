// Controllers that ask for splices.
import random
import tasks
import server/scenarios
import ../blocks { Image, Layout }
import ../noise { noise }
import ../plan { Plan }
import ./bad_network { BadNetwork }
import ./datagrams { Reply, begin, fetch, progress, write }
import ./images { Shape, code, relinked_code, shifted_code }
import ./operator { pair, pair_of, restart_with, with_server }
import ./playing {
  ask, begin_again, confirm_steps, exchange, finish, patched, pump_for, run_until_written,
  splicing_pump, token_for,
}
import ./pump { Pump }

with scenarios

// ## Replies

test "a SPLICE is only sent if the session's first BEGIN asked for splices" {
  moved = "the code that a release has moved to the front"
  old_image = "{"-".repeat(128)}{moved}"
  new_image = "v2{moved}"
  with_server(pair(old_image, new_image), () => {
    token = token_for(1)
    asks_first = each(true, false)
    for can_splice in [asks_first, not asks_first] {
      expect ask(begin(token, old_image, 100, 2, can_splice: can_splice))
        == progress(0, 1, new_image)
    }

    expect ask(fetch(token, 0))
      == if asks_first {
        Reply.splice(0, [:fresh(concat(["v2"])), :copied(1, 28, 46), :erased(52)])
      } else {
        write(0, concat([new_image, List.filled(52, u8(0xff))]))
      }
  })
}

test "a SPLICE can be fetched from anywhere inside its block" {
  with_server(pair(code(), shifted_code()), () => {
    var pump = splicing_pump(code())
    while pump.phase is not :done {
      splices = pump.splices
      exchange(edit pump)
      :written(target) = pump.phase else continue
      if pump.splices == splices { continue }
      for offset in [u32(1), 2000, 4095] {
        reply = ask(fetch(pump.token, pump.step, offset))
        :splice(block, parts) = reply else panic("all of a step's replies are of one kind")
        expect block == target and pump.spliced(target, parts) == pump.block(target)[offset..]
      }

      expect ask(fetch(pump.token, pump.step, 4096)) == :refused(3)
    }

    expect pump.splices == 64 and pump.image() == shifted_code()
  })
}

// ## The size of a download

test "ten inserted bytes take a small download, and each changed block is written once" {
  with_server(pair(code(), shifted_code()), () => {
    spliced = patched(splicing_pump(code()), shifted_code())
    expect spliced.fetched_size < 8000
    expect spliced.targets.filter(target => target < 65).sorted() == List.filled_by(64, n => n + 1)

    plain = patched(Pump { ..splicing_pump(code(), serial: 8), can_splice: false }, shifted_code())
    expect plain.steps_done == 64 and plain.bytes_downloaded == 64 * 4096
    expect plain.fetched_size == 267_520
  })
}

test "ten removed bytes take a small download" {
  a = code()
  (old_image, new_image) = if each(true, false) {
    (copy a, concat([a[..5000], a[5010..]]))
  } else {
    (shifted_code(), copy a)
  }

  with_server(pair(old_image, new_image), () => {
    expect patched(splicing_pump(old_image), new_image).fetched_size < 8000
  })
}

test "shifted code whose addresses have changed is still mostly copied" {
  new_image = relinked_code()
  with_server(pair(code(), new_image), () => {
    expect patched(splicing_pump(code()), new_image).fetched_size < 40_000
  })
}

test "a rotated image is saved in scratch, or partly sent if there's too little" {
  a = code()
  new_image = concat([a[100_001..], a[..100_001]])
  with_server(pair(a, new_image), () => {
    scratch_blocks = each(u16(0), 1, 2, 16)
    limit = if scratch_blocks == 16 { 8000 } else { 80_000 }
    expect patched(splicing_pump(a, scratch_blocks), new_image).fetched_size < limit
  })
}

test "with no scratch, asking for splices costs nothing" {
  with_server(pair(code(), shifted_code()), () => {
    pump = patched(splicing_pump(code(), 0), shifted_code())
    expect pump.fetched_size <= 267_520 and pump.targets.all(target => target <= 64)
  })
}

type Length = Int where 0 <= it <= 1500
type Edit = kept(from: u16, length: Length) | added(length: Length) | erased(length: Length)
type Edits = List<Edit> where it.size <= 6
type AnyBlock = Int where 50 <= it <= 3000
type FewBlocks = u16 where it <= 2

test "asking for splices never makes a download larger, and the server counts both rightly" (
  edits: Edits,
  block_size: AnyBlock,
  scratch_blocks: FewBlocks,
) {
  old_image = noise(4000, 1)
  new_image = concat([
    "v2",
    edits.flat_map(change => match change {
      :kept(from, length) => copy old_image[Int(from) % 4000..].first_items(length)
      :added(length) => noise(length, 2)
      :erased(length) => List.filled(length, u8(0xff))
    }),
  ])

  layout = Layout { block_size, image_blocks: 200, scratch_blocks }
  from = Frozen.of<Image>(copy old_image)
  to = Frozen.of<Image>(copy new_image)
  with_server(pair(old_image, new_image), () => {
    plain = patched(Pump(1, old_image, block_size, 200, scratch_blocks), new_image)
    asking = Pump { ..Pump(2, old_image, block_size, 200, scratch_blocks), can_splice: true }
    spliced = patched(asking, new_image)
    expect spliced.fetched_size <= plain.fetched_size
    expect plain.fetched_size == Plan(from, to, layout).download
    expect spliced.splices == 0 or spliced.fetched_size == Plan.spliced(from, to, layout)?.download
  })
}

// ## Resuming, and the two kinds of BEGIN

test "a spliced patch resumes after a power cut in every step, and restarts of the server" {
  new_image = relinked_code()
  with_server(pair(code(), new_image), () => {
    var pump = splicing_pump(code())
    (_, step_count) = begin_again(edit pump)
    for step in 0..step_count {
      run_until_written(edit pump, 2 * Int(step) + 1)
      :written(target) = pump.phase else panic("it has just written a block")
      pump.lose_power()
      pump.flash[target * 4096..][..4096].copy_from(noise(4096, step))
      expect begin_again(edit pump) == (step, step_count)
      while pump.phase is not :written(_) { exchange(edit pump) }

      exchange(edit pump)
      if step % 20 == 19 { restart_with("new") }
    }

    // A refusal would have led to one more session.
    expect patched(pump, new_image).sessions == 1 + step_count
  })
}

test "BEGIN_SPLICING resumes a plain patch" {
  with_server(pair(code(), shifted_code()), () => {
    var pump = Pump { ..splicing_pump(code()), can_splice: false }
    confirm_steps(edit pump, 10)
    pump.can_splice = true
    expect begin_again(edit pump) == (10, 64)
    expect patched(pump, shifted_code()).splices == 0
  })
}

test "plain BEGIN drops a patch that has a SPLICE in it" {
  with_server(pair(code(), shifted_code()), () => {
    var pump = splicing_pump(code())
    confirm_steps(edit pump, 10)
    pump = Pump { ..pump, can_splice: false, bytes_downloaded: 0 }
    expect begin_again(edit pump) == (0, 65)
    expect patched(pump, shifted_code()).bytes_downloaded == 65 * 4096
  })
}

test "plain BEGIN resumes a patch that asked for splices and got none" {
  with_server(pair(code(), shifted_code()), () => {
    var pump = Pump { ..Pump(7, code(), 8, 33_000, 1), can_splice: true }
    confirm_steps(edit pump, 10)
    pump.can_splice = false
    expect begin_again(edit pump).0 == 10
  })
}

test "no step goes wrong when a controller keeps changing its kind of BEGIN" {
  with_server(pair_of(:spliced), () => {
    var rng = random.new(u64(each(0..30))), pump = pump_for(:spliced, 7, u16(rng.below(2)))
    var network = BadNetwork {}
    while pump.phase is not :done {
      if pump.phase is :hello { pump.can_splice = rng.below(8) > 0 }
      network.advance(edit pump, edit rng, "new")
    }

    expect pump.image() == Shape.spliced.new_image() and pump.mismatches == 0
  })
}

test "both kinds of boot loader are patched at the same time" {
  with_server(pair_of(:spliced), () => {
    var pumps = List.filled_by(4, n => Pump {
      ..pump_for(:spliced, u64(n), u16(n / 2)),
      can_splice: n % 2 == 0,
    })

    simulate(only: [], () => tasks.each(edit pumps, (_, pump) => finish(edit pump)))
    expect pumps.all(pump => pump.image() == Shape.spliced.new_image() and pump.mismatches == 0)
    expect pumps.all(pump => pump.can_splice == (pump.splices > 0))
  })
}
