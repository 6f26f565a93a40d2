#!/usr/bin/env python3
"""Patches files through the built server, over real sockets, with the demo controller."""
import hashlib
import random
from pathlib import Path

from harness import flash_of, output_of, put_image, run_controller, run_to_exit, server, start_controller

rng = random.Random(1)


def half_copied_image():
    release = rng.randbytes(262_154)
    put_image("half", release[:100_000])
    found, wanted = (hashlib.sha256(image).hexdigest() for image in [release[:100_000], release])
    refused = run_to_exit("--new", "half", "--new-sha256", wanted)
    assert refused.returncode == 2 and not Path("data").exists(), refused
    assert all(named in refused.stderr for named in ["half", found, wanted]), refused


def many_controllers_and_power_cuts():
    blocks = [rng.randbytes(4096) for _ in range(40)]
    old = b"".join(blocks)

    # Ten pairs swap places, and the rest move up to make room for one new block.
    new = b"".join([blocks[i ^ 1] for i in range(20)] + [rng.randbytes(4096)] + blocks[20:]) + b"end"
    put_image("v1", old)
    put_image("v2", new)
    serials = range(24)
    for serial in serials:
        flash_of(serial).write_bytes(old)

    def start_all(options_for):
        return [start_controller(n, "--scratch-blocks", n % 3, *options_for(n)) for n in serials]

    with server("--new", "v2"):
        for controller in start_all(lambda serial: ["--cut-at", serial + 18]):
            output_of(controller, exit_code=9)

    with server("--new", "v2") as process:
        for serial, controller in enumerate(start_all(lambda _: [])):
            resumed, _ = output_of(controller)
            assert resumed == f"{serial + 18} of {52 if serial % 3 else 42} steps are done", resumed
            assert flash_of(serial).read_bytes() == new

        process.terminate()
        assert process.wait(10) == 0


def largest_image():
    """The most bytes, in the most blocks, with the most steps: every block is in a swap."""
    blocks = [rng.randbytes(256) for _ in range(65536)]
    old = b"".join(blocks)
    new = b"".join(blocks[i ^ 1] for i in range(65536))
    put_image("large-1", old)
    put_image("large-2", new)
    with server("--new", "large-2"):
        flash_of(100).write_bytes(old)
        layout = ["--block-size", 256, "--image-blocks", 65536, "--scratch-blocks", 65535]
        run_controller(100, *layout, "--cut-at", 70000, exit_code=9)
        output = run_controller(100, *layout)
        assert output[0] == "70000 of 98304 steps are done", output
        assert flash_of(100).read_bytes() == new

        # The same image in the largest blocks, none of which can be copied.
        flash_of(101).write_bytes(old)
        output = run_controller(101, "--block-size", 1 << 20, "--image-blocks", 16)
        assert output[1:] == ["verified, with 0 blocks copied and 16 downloaded"], output
        assert flash_of(101).read_bytes() == new

    put_image("too-large", new + b"!")
    refused = run_to_exit("--new", "too-large")
    assert refused.returncode == 1 and "too-large" in refused.stderr, refused


half_copied_image()
many_controllers_and_power_cuts()
largest_image()
