#!/usr/bin/env python3
"""Splices the largest images through the built server, and times its answers to BEGIN."""
import hashlib
import os
import random
import struct
import subprocess
import sys
import time
from contextlib import contextmanager
from pathlib import Path

DEMO = Path(__file__).resolve().parent.parent / "demo"
sys.path.insert(0, str(DEMO))
sys.dont_write_bytecode = True
from controller import BEGIN, BEGIN_SPLICING, HELLO, Link

ADDRESS = f"127.0.0.1:{os.environ['PORT']}"
LARGEST = 16 << 20
rng = random.Random(1)


@contextmanager
def server(old, new, is_recalled=False):
    """Runs a server with these images, and kills it afterward. A recall rolls back to the old one."""
    Path("images/old").write_bytes(old)
    Path("images/new").write_bytes(new)
    command = [os.environ["PROGRAM"], "--listen", ADDRESS, "--images", "images"]
    command += ["--new", "old", "--recall", "new"] if is_recalled else ["--new", "new"]
    with open("log", "w") as log:
        process = subprocess.Popen(command, stdout=subprocess.PIPE, stderr=log)
    try:
        assert process.stdout.readline().startswith(b"listening")
        yield
    finally:
        process.kill()
        process.wait()

    assert "failed its check" not in Path("log").read_text()


def shifted(image):
    return (image[:5000] + rng.randbytes(10) + image[5000:])[: len(image)]


def run_controller(*options, exit_code=0):
    command = [sys.executable, DEMO / "controller.py", ADDRESS, "flash", "--splice", *options]
    done = subprocess.run(list(map(str, command)), stdout=subprocess.PIPE, text=True)
    assert done.returncode == exit_code, done.stdout
    return done.stdout.splitlines()


def largest_download():
    old = rng.randbytes(LARGEST)
    new = shifted(old)
    layout = ["--image-blocks", 4096, "--scratch-blocks", 1]
    with server(old, new):
        Path("flash").write_bytes(old)
        download = int(run_controller(*layout)[-1].split()[-2])
        assert download < 500_000 and Path("flash").read_bytes() == new, download

        Path("flash").write_bytes(old)
        run_controller(*layout, "--cut-at", 7000, exit_code=9)

    with server(old, new):
        assert run_controller(*layout)[0] == "7000 of 8190 steps are done"
        assert Path("flash").read_bytes() == new

        # The largest blocks.
        Path("flash").write_bytes(old)
        download = int(run_controller("--block-size", 1 << 20, "--image-blocks", 16)[-1].split()[-2])
        assert download < 2000 and Path("flash").read_bytes() == new, download


def largest_recall():
    old = rng.randbytes(LARGEST)
    new = shifted(old)
    layout = ["--image-blocks", 4096, "--scratch-blocks", 1]
    with server(old, new):
        Path("flash").write_bytes(old)
        run_controller(*layout, "--cut-at", 7000, exit_code=9)

    with server(old, new, is_recalled=True):
        output = run_controller(*layout)
        assert output[:2] == ["7000 of 8190 steps are done", "starting a new session"], output
        assert int(output[-1].split()[-2]) < 500_000 and Path("flash").read_bytes() == old, output

    log = Path("log").read_text()
    digest = hashlib.sha256(new).hexdigest()
    assert f'image new: {LARGEST} bytes, SHA-256 "{digest}", recalled, unfinished patches: 1\n' in log, log
    assert f'controller 1: "{digest}" is recalled' in log, log


def hard_pairs():
    """Each is hard for another part of the planner."""
    noise = rng.randbytes(LARGEST)
    yield "shifted", noise, shifted(noise)
    yield "unrelated", noise, rng.randbytes(LARGEST)

    sparse = ((bytes(999) + b"\x01") * (LARGEST // 1000 + 1))[:LARGEST]
    yield "sparse", sparse, shifted(sparse)
    yield "zeros from short stretches", ((bytes(31) + b"\x01") * (LARGEST // 32)), bytes(LARGEST)

    pieces = [noise[at : at + 32] for at in range(0, LARGEST, 32)]
    rng.shuffle(pieces)
    yield "shuffled in short runs", noise, b"".join(pieces)

    two_letters = bytes(n & 1 for n in range(256))
    yield "two letters", noise.translate(two_letters), rng.randbytes(LARGEST).translate(two_letters)

    words = [rng.randbytes(27) for _ in range(500)]
    old, new = (b"".join(rng.choices(words, k=LARGEST // 27)) for _ in range(2))
    yield "a few words", old, new


def time_to_begin(serial, kind, old, block_size):
    link = Link(ADDRESS, serial)
    link.socket.settimeout(30)
    _, token = link.ask(HELLO)
    fields = token + struct.pack(">IIH", block_size, LARGEST // block_size, 1) + hashlib.sha256(old).digest()
    started = time.monotonic()
    link.ask(kind, fields)
    return time.monotonic() - started


def begin_is_quick():
    for name, old, new in hard_pairs():
        with server(old, new):
            for block_size in [256, 4096, 1 << 20]:
                for kind in [BEGIN_SPLICING, BEGIN]:
                    seconds = time_to_begin(rng.getrandbits(64), kind, old, block_size)
                    print(f"{name}, in blocks of {block_size}: request {kind} took {seconds:.2f} s")
                    assert seconds < 5


os.mkdir("images")
largest_download()
largest_recall()
begin_is_quick()
