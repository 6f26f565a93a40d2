// How each request is answered, one datagram at a time.
import server/scenarios { set_disk_fault }
import ./datagrams { begin, confirm, fetch, hello, progress, request, verify, write }
import ./images { new_words, old_words }
import ./operator { restart_with, with_server, words }
import ./playing { ask, patch_up_to, race_with_hello, send, token_for }

with scenarios

// ## Sessions

test "each HELLO opens a new session, but a copy of the latest one doesn't" {
  with_server(words(), () => {
    first = token_for(1)
    expect token_for(1) == first
    second = token_for(2)
    expect second != first
    expect token_for(2, "elsewhere") != second
    expect token_for(1) != first
  })
}

test "a session survives the server's power cut" {
  with_server(words(), () => {
    token = token_for(1)
    restart_with("new")
    expect token_for(1) == token
  })
}

test "a request needs the latest session's token, from that session's address" {
  with_server(words(), () => {
    expect ask(begin(0, old_words)) == :refused(2)
    earlier = token_for(1)
    token = token_for(2)
    expect ask(begin(earlier, old_words)) == :refused(2)
    expect ask(begin(token, old_words), "elsewhere") == :refused(2)
    expect ask(begin(token, old_words)) == progress(0, 6, new_words)
  })
}

test "a controller is told to try later if its session can't be saved" {
  with_server(words(), () => {
    set_disk_fault(:full)
    expect ask(hello(9)) == :refused(1)
    set_disk_fault(:ok)
    _ = token_for(9)
  })
}

test "a datagram that isn't a request gets no reply" {
  with_server(words(), () => {
    var damaged = hello(1)
    damaged[6] ^= 1
    expect send("pump-7", damaged).is_empty()
    expect send("pump-7", [0]).is_empty()
    expect send("pump-7", request(0x81, 1, 7)).is_empty()
    expect send("pump-7", request(1, 1, 7, [0])).is_empty()
  })
}

// ## BEGIN

test "BEGIN plans from the controller's image, for its flash" {
  with_server(words(), () => {
    expect ask(begin(token_for(1), old_words)) == progress(0, 6, new_words)
    expect ask(begin(token_for(2), old_words, scratch: 0)) == progress(0, 5, new_words)
    expect ask(begin(token_for(3), "unknown", block_size: 8)) == progress(0, 3, new_words)
    expect ask(begin(token_for(4), new_words)) == progress(0, 0, new_words)
  })
}

test "either kind of BEGIN is refused for a flash that's too small, or out of range" {
  with_server(words(), () => {
    token = token_for(1)
    can_splice = each(false, true)
    expect ask(begin(token, old_words, blocks: 5, can_splice: can_splice)) == :refused(5)
    expect ask(begin(token, old_words, blocks: 0, can_splice: can_splice)) == :refused(4)
    expect ask(begin(token, old_words, blocks: 65_537, can_splice: can_splice)) == :refused(4)
    expect ask(begin(token, old_words, block_size: 0, can_splice: can_splice)) == :refused(4)
    expect ask(begin(token, old_words, block_size: 1_048_577, can_splice: can_splice))
      == :refused(4)
    expect ask(begin(token, old_words, 1_048_576, 65_536, 65_535, can_splice))
      == progress(0, 1, new_words)
  })
}

test "after a power cut at both ends, the patch resumes at the first unconfirmed step" {
  with_server(words(), () => {
    _ = patch_up_to(4)
    restart_with("new")
    token = token_for(2)
    expect ask(begin(token, "bootfa??fanswifi")) == progress(4, 6, new_words)
    expect ask(fetch(token, 4)) == :move(1, 2)
  })
}

test "a late copy of BEGIN doesn't start a finished patch again" {
  with_server(words(), () => {
    token = patch_up_to(6)
    expect ask(verify(token, new_words)) == :installed
    expect ask(begin(token, old_words)) == :refused(3)

    next = token_for(2)
    expect ask(begin(token, old_words)) == :refused(2)
    expect ask(begin(next, new_words)) == progress(0, 0, new_words)
    expect ask(verify(next, new_words)) == :installed
  })
}

// ## FETCH and CONFIRM

test "only the first unconfirmed step can be fetched" {
  with_server(words(), () => {
    expect ask(fetch(token_for(2), 0)) == :refused(3)
    token = patch_up_to(1)
    for step in [u32(0), 2, 6, u32.max_value()] { expect ask(fetch(token, step)) == :refused(3) }

    for _ in 0..2 { expect ask(fetch(token, 1)) == write(3, "wifi") }

    expect ask(fetch(token, 1, offset: 3)) == write(3, "i")
    expect ask(fetch(token, 1, offset: 4)) == :refused(3)
    expect ask(fetch(token, 1), "elsewhere") == :refused(2)
  })
}

test "there's no step after the last" {
  with_server(words(), () => {
    token = patch_up_to(6)
    expect ask(fetch(token, 6)) == :refused(3)
    expect ask(confirm(token, 6, "")) == :refused(3)
  })
}

test "a copy of an earlier request changes nothing, and a step can't be skipped" {
  with_server(words(), () => {
    token = patch_up_to(2)
    expect ask(confirm(token, 1, "wifi")) == progress(2, 6, new_words)
    expect ask(begin(token, old_words)) == progress(2, 6, new_words)
    expect ask(begin(token, new_words)) == progress(2, 6, new_words)
    expect ask(confirm(token, 3, "pump")) == :refused(3)
  })
}

test "a confirmation that was sent before a power cut doesn't count after it" {
  with_server(words(), () => {
    late = confirm(patch_up_to(4), 4, "fans")
    expect ask(begin(token_for(2), "bootfansfanswifi")) == progress(4, 6, new_words)

    // The controller is now writing step 4 again, and is about to lose power a second time. Not
    // even a late copy of the first HELLO brings the first session back.
    expect ask(late) == :refused(2)
    _ = token_for(1)
    expect ask(late) == :refused(2)
    expect ask(begin(token_for(3), "bootfa??fanswifi")) == progress(4, 6, new_words)
  })
}

test "when a confirmation races with a new session, the step that's resumed is the one that's due" {
  with_server(words(), () => {
    late = confirm(patch_up_to(4), 4, "fans")
    (confirmed, token) = race_with_hello(late)

    expect confirmed == progress(5, 6, new_words) or confirmed == :refused(2)
    expect ask(begin(token, "torn"), "restarted")
      == progress(if confirmed == :refused(2) { 4 } else { 5 }, 6, new_words)
  })
}

test "a step with the wrong checksum is tried again, in a new session" {
  with_server(words(), () => {
    token = patch_up_to(1)
    expect ask(confirm(token, 1, "wife")) == :refused(6)
    expect ask(confirm(token, 1, "wifi")) == :refused(2)
    expect ask(begin(token_for(2), "bootpumpfanswife")) == progress(1, 6, new_words)
  })
}

test "after three wrong checksums in a row, the image is sent whole" {
  with_server(words(), () => {
    expect ask(confirm(patch_up_to(0), 0, "hot?")) == :refused(6)
    token = token_for(2)
    expect ask(begin(token, old_words)) == progress(0, 6, new_words)
    expect ask(confirm(token, 0, "heat")) == progress(1, 6, new_words)
    for attempt in u64(3)..6 {
      retry = token_for(attempt)
      expect ask(begin(retry, old_words)) == progress(1, 6, new_words)
      for _ in 0..2 { _ = ask(confirm(retry, 1, "wife")) }  // The copy isn't counted.
    }

    last = token_for(6)
    expect ask(begin(last, old_words)) == progress(0, 6, new_words)
    expect ask(fetch(last, 0)) == write(0, "boot")
  })
}

// ## VERIFY

test "the patch ends when the whole image is verified, after the last step" {
  with_server(words(), () => {
    token = patch_up_to(5)
    expect ask(verify(token, new_words)) == :refused(3)
    expect ask(confirm(token, 5, "pump")) == progress(6, 6, new_words)
    for _ in 0..2 { expect ask(verify(token, new_words)) == :installed }

    expect ask(verify(token, old_words)) == :refused(3)
  })
}

test "an image that fails to verify is sent whole, and the patch after that is a small one again" {
  with_server(words(), () => {
    token = patch_up_to(6)
    expect ask(verify(token, "b00tfanspumpwifiheatok")) == :refused(6)
    expect ask(verify(token, new_words)) == :refused(2)

    again = token_for(2)
    expect ask(begin(again, old_words)) == progress(0, 6, new_words)
    expect ask(fetch(again, 0)) == write(0, "boot")

    later = token_for(3)
    expect ask(begin(later, new_words)) == progress(0, 0, new_words)
  })
}
