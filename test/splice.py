#!/usr/bin/env python3
"""Splices the largest images through the built server, and times its answers to BEGIN."""
import hashlib
import random
import time

from harness import LOG, demo, flash_of, open_session, put_image, run_controller, server

LARGEST = 16 << 20
SERIAL = 1
FLASH = flash_of(SERIAL)
rng = random.Random(1)


def put_pair(old, new):
    put_image("old", old)
    put_image("new", new)


def shifted(image):
    return (image[:5000] + rng.randbytes(10) + image[5000:])[: len(image)]


def download_in(output):
    return int(output[-1].split()[-2])


def largest_download():
    old = rng.randbytes(LARGEST)
    new = shifted(old)
    put_pair(old, new)
    options = ["--splice", "--image-blocks", 4096, "--scratch-blocks", 1]
    with server("--new", "new"):
        FLASH.write_bytes(old)
        download = download_in(run_controller(SERIAL, *options))
        assert download < 500_000 and FLASH.read_bytes() == new, download

        FLASH.write_bytes(old)
        run_controller(SERIAL, *options, "--cut-at", 7000, exit_code=9)

    with server("--new", "new"):
        assert run_controller(SERIAL, *options)[0] == "7000 of 8190 steps are done"
        assert FLASH.read_bytes() == new

        # The largest blocks.
        FLASH.write_bytes(old)
        download = download_in(run_controller(SERIAL, "--splice", "--block-size", 1 << 20, "--image-blocks", 16))
        assert download < 2000 and FLASH.read_bytes() == new, download


def largest_recall():
    old = rng.randbytes(LARGEST)
    new = shifted(old)
    put_pair(old, new)
    options = ["--splice", "--image-blocks", 4096, "--scratch-blocks", 1]
    with server("--new", "new"):
        FLASH.write_bytes(old)
        run_controller(SERIAL, *options, "--cut-at", 7000, exit_code=9)

    with server("--new", "old", "--recall", "new"):
        output = run_controller(SERIAL, *options)
        assert output[:2] == ["7000 of 8190 steps are done", "starting a new session"], output
        assert download_in(output) < 500_000 and FLASH.read_bytes() == old, output

    log = LOG.read_text()
    digest = hashlib.sha256(new).hexdigest()
    assert f'image new: {LARGEST} bytes, SHA-256 "{digest}", recalled, unfinished patches: 1\n' in log, log
    assert f'controller {SERIAL}: "{digest}" is recalled' in log, log


def hard_pairs():
    """Each is hard for another part of the planner."""
    noise = rng.randbytes(LARGEST)
    yield "shifted", noise, shifted(noise)
    yield "unrelated", noise, rng.randbytes(LARGEST)

    sparse = ((bytes(999) + b"\x01") * (LARGEST // 1000 + 1))[:LARGEST]
    yield "sparse", sparse, shifted(sparse)
    yield "zeros from short stretches", ((bytes(31) + b"\x01") * (LARGEST // 32)), bytes(LARGEST)

    pieces = [noise[at : at + 32] for at in range(0, LARGEST, 32)]
    rng.shuffle(pieces)
    yield "shuffled in short runs", noise, b"".join(pieces)

    two_letters = bytes(n & 1 for n in range(256))
    yield "two letters", noise.translate(two_letters), rng.randbytes(LARGEST).translate(two_letters)

    words = [rng.randbytes(27) for _ in range(500)]
    old, new = (b"".join(rng.choices(words, k=LARGEST // 27)) for _ in range(2))
    yield "a few words", old, new


def time_to_begin(serial, old, block_size, can_splice):
    link, token = open_session(serial)
    layout = demo.Layout(block_size, LARGEST // block_size, scratch_blocks=1)
    digest = hashlib.sha256(old).digest()
    started = time.monotonic()
    demo.begin(link, token, layout, digest, can_splice)
    return time.monotonic() - started


def begin_is_quick():
    for name, old, new in hard_pairs():
        put_pair(old, new)
        with server("--new", "new"):
            for block_size in [256, 4096, 1 << 20]:
                for kind, can_splice in [("BEGIN_SPLICING", True), ("BEGIN", False)]:
                    seconds = time_to_begin(rng.getrandbits(64), old, block_size, can_splice)
                    print(f"{name}, in blocks of {block_size}: {kind} took {seconds:.2f} s")
                    assert seconds < 5


largest_download()
largest_recall()
begin_is_quick()
