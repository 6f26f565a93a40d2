// How the real main starts and stops, on a simulated network, disk and clock. The tests of what it
// does in between are in scenes/.
import file_details
import server/scenarios { checkpoint, kill, send_sigterm, start }
import ./scenes/images {
  big, code, cut, lettered, new_words, newer_words, old_words, shifted_code, swap, v1, v2, v3,
}
import ./scenes/jobs { Exchanges }
import ./scenes/operator {
  arguments, hex_digest, image_line, images_logged_by, put_image, releases, restart_with,
  run_to_exit, with_files, with_server, words,
}
import ./scenes/playing { confirm_steps, exchange, patched, releases_pump, token_for, words_pump }
import ./scenes/pump { Pump }

with scenarios

test "the server stops when it's told to" {
  with_server(words(), () => {
    _ = token_for(1)
    since = checkpoint()
    send_sigterm()
    expect since.exit_codes() == [0] and checkpoint().at - since.at < 1000
  })
}

test "a second server on the same data exits with code 3, and the first one's sessions go on" {
  with_server(releases(), () => {
    var pump = releases_pump()
    confirm_steps(edit pump, 1)
    expect run_to_exit(arguments("v2", port: 8091)).exit_code == 3
    expect patched(pump, v2).sessions == 1
  })
}

// ## Images that it won't start with

test "the server doesn't start without its new image, or with an empty one" {
  with_files([("old", concat([old_words]))], () => {
    missing = run_to_exit(arguments("new"))
    expect missing.exit_code == 2 and missing.stderr.contains("has no image named")
    put_image("new", "")
    empty = run_to_exit(arguments("new"))
    expect empty.exit_code == 2 and empty.stderr.contains("is empty")
  })
}

test "the server doesn't start if an image is a symbolic link" {
  with_files(releases().files, () => {
    scenarios.main_host().run_function(() => file_details.make_symlink("v1", "images/link"))
    refused = run_to_exit(arguments("v2"))
    expect refused.exit_code == 1 and refused.stderr.contains("images/link")
  })
}

test "the server doesn't start if a recalled image is missing, or has the newest one's bytes" {
  with_files(releases().files, () => {
    put_image("copy", v2)
    put_image(".hidden", "boot")
    (newest, name, reason) = each(
      ("v2", "v9", "has no image named"),
      ("v2", ".hidden", "has no image named"),
      ("v2", "v2", "same bytes"),
      ("copy", "v2", "same bytes"),
    )

    recalled = each<List<Text>>([name], ["v1", name], [name, "v1"])
    refused = run_to_exit(arguments(newest, recalled))
    expect refused.exit_code == 2
    expect refused.stderr.contains(name) and refused.stderr.contains(reason)
  })
}

// ## The new image's SHA-256

fn checked_arguments(new: Str, digest: Str) -> List<Text> {
  arguments(new) + ["--new-sha256", digest]
}

// The server has to refuse the image named latest, which holds `found`, and write nothing.
fn expect_refused(found: [u8], release: [u8]) {
  writes = scenarios.count_writes_containing("")
  refused = run_to_exit(checked_arguments("latest", hex_digest(release)))
  expect refused.exit_code == 2
  for named in ["latest", hex_digest(found), hex_digest(release)] {
    expect refused.stderr.contains(named)
  }

  expect scenarios.count_writes_containing("") == writes
}

test "a half-copied image isn't released, and the same command works once it's whole" {
  with_files([("old", code())], () => {
    release = shifted_code()
    put_image("latest", release[..100_000])
    expect_refused(release[..100_000], release)

    put_image("latest", release)
    digest = hex_digest(release)
    writes = scenarios.count_writes_containing("")
    start(checked_arguments("latest", each(digest, digest.upper_ascii())))
    _ = patched(Pump(7, code(), 4096, 65, 1), release)
    expect scenarios.count_writes_containing("") > writes
  })
}

test "an empty copy of the new image is refused for its SHA-256, and not just for being empty" {
  with_files([("latest", [])], () => expect_refused([], new_words))
}

test "the server doesn't start with a SHA-256 that isn't 64 hex digits" {
  with_files([("latest", concat([new_words]))], () => {
    right = hex_digest(new_words)
    digest = each<Text>(right[1..], right[2..], "g{right[1..]}", "{right}00", "0x{right[2..]}", "")
    refused = run_to_exit(arguments("latest") + ["--new-sha256={digest}"])
    expect refused.exit_code == 2 and refused.stderr.contains("64 hex digits")
  })
}

type Copying = whole | cut_at(size: u8) | flipped(at: u8) | padded(byte: u8) | previous_release

test "however the file was copied, the server starts only with the release, and keeps its data" (
  copying: Copying,
) {
  with_server(words(), () => {
    var pump = words_pump(old_words)
    confirm_steps(edit pump, 2)
    kill()

    // The folder has the release under another name too.
    release = concat([newer_words])
    var found = copy release
    match copying {
      :whole => {}
      :cut_at(size) => found.truncate(Int(size) % release.size)
      :flipped(at) => found[Int(at) % release.size] ^= 1
      :padded(byte) => found.push(byte)
      :previous_release => found = concat([old_words])
    }

    put_image("release", release)
    put_image("latest", found)
    if found != release { expect_refused(found, release) }

    put_image("latest", release)
    start(checked_arguments("latest", hex_digest(release)))
    expect patched(pump, new_words).steps_done == 6
    _ = patched(words_pump(old_words, 8), release)
  })
}

// ## The images that are logged at the start

test "the log shows when a recall misses, because its file was rebuilt" {
  with_server(releases(), () => {
    put_image("latest", v2)
    var pump = releases_pump()
    confirm_steps(edit pump, 1)
    put_image("v2", lettered("AEFH"))
    var lines = [
      image_line("big", big, "other", 0),
      image_line("cut", cut, "other", 0),
      image_line("latest", v2, "other", 1),
      image_line("swap", swap, "other", 0),
      image_line("v1", v1, "other", 0),
      image_line("v2", lettered("AEFH"), "recalled", 0),
      image_line("v3", v3, "newest", 0),
    ]

    expect images_logged_by("v3", ["v2"]) == lines
    lines[2] = image_line("latest", v2, "recalled", 1)
    expect images_logged_by("v3", ["v2", "latest"]) == lines
  })
}

// Three images, which five files and several controllers share between them.
type Version = Int where 0 <= it <= 2

fn version(number: Version) -> List<u8> { concat([[old_words, new_words, newer_words][number]]) }

// A controller that has one image checks while another is the newest, and may stop partway.
data Visit { has: Version, is_known: Bool, newest: Version, exchanges: Exchanges }
type Visits = List<Visit> where it.size <= 4

test "each file is logged with what its bytes are, and the patches that controllers have begun" (
  visits: Visits,
  copies: [Version; 2],
  newest: Version,
  recalled: Version,
) {
  with_files([(".hidden", concat(["boot"]))], () => {
    // They're written out of order.
    files = [("r2", 2), ("copy", copies[0]), ("r0", 0), ("z", copies[1]), ("r1", 1)]
    for (name, number) in files { put_image(name, version(number)) }

    start(arguments("r0"))
    var patches = [0; 3]
    for serial, visit in visits {
      restart_with("r{visit.newest}")
      var pump = Pump(u64(serial), version(visit.has), 4, 6, 1)
      if not visit.is_known { pump.flash[0] ^= 1 }
      is_up_to_date = pump.image() == version(visit.newest)
      for _ in 0..visit.exchanges {
        if pump.phase is not :done { exchange(edit pump) }
      }

      if not is_up_to_date and pump.phase is not :hello | :begin | :done {
        patches[visit.newest] += 1
      }
    }

    logged = images_logged_by("r{newest}", if recalled == newest { [] } else { ["r{recalled}"] })
    expect logged == files.sorted().map(((name, number)) => {
      standing = if number == newest {
        "newest"
      } else if number == recalled {
        "recalled"
      } else {
        "other"
      }

      image_line(name, version(number), standing, patches[number])
    })
  })
}
