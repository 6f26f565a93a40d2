#!/usr/bin/env python3
"""Patches files through the built server, over real sockets, with the demo controller."""
import hashlib
import os
import random
import subprocess
import sys
from contextlib import contextmanager
from pathlib import Path

CONTROLLER = Path(__file__).resolve().parent.parent / "demo" / "controller.py"
ADDRESS = f"127.0.0.1:{os.environ['PORT']}"
rng = random.Random(1)


def server_command(new):
    return [os.environ["PROGRAM"], "--listen", ADDRESS, "--images", "images", "--new", new]


@contextmanager
def server(new):
    """Runs the server, and kills it afterward."""
    process = subprocess.Popen(server_command(new), stdout=subprocess.PIPE)
    try:
        assert process.stdout.readline().startswith(b"listening")
        yield process
    finally:
        process.kill()
        process.wait()


def start_controller(serial, *options):
    command = [sys.executable, CONTROLLER, ADDRESS, f"flash-{serial}", "--serial", serial, *options]
    return subprocess.Popen(list(map(str, command)), stdout=subprocess.PIPE, text=True)


def output_of(controller, exit_code=0):
    output, _ = controller.communicate()
    assert controller.returncode == exit_code, output
    return output.splitlines()


def half_copied_image():
    release = rng.randbytes(262_154)
    Path("images/half").write_bytes(release[:100_000])
    found, wanted = (hashlib.sha256(image).hexdigest() for image in [release[:100_000], release])
    command = server_command("half") + ["--new-sha256", wanted]
    refused = subprocess.run(command, capture_output=True, text=True, timeout=60)
    assert refused.returncode == 2 and not Path("data").exists(), refused
    assert all(named in refused.stderr for named in ["half", found, wanted]), refused


def many_controllers_and_power_cuts():
    blocks = [rng.randbytes(4096) for _ in range(40)]
    old = b"".join(blocks)

    # Ten pairs swap places, and the rest move up to make room for one new block.
    new = b"".join([blocks[i ^ 1] for i in range(20)] + [rng.randbytes(4096)] + blocks[20:]) + b"end"
    Path("images/v1").write_bytes(old)
    Path("images/v2").write_bytes(new)
    serials = range(24)
    for serial in serials:
        Path(f"flash-{serial}").write_bytes(old)

    def start_all(options_for):
        return [start_controller(n, "--scratch-blocks", n % 3, *options_for(n)) for n in serials]

    with server("v2"):
        for controller in start_all(lambda serial: ["--cut-at", serial + 18]):
            output_of(controller, exit_code=9)

    with server("v2") as process:
        for serial, controller in enumerate(start_all(lambda _: [])):
            resumed, _ = output_of(controller)
            assert resumed == f"{serial + 18} of {52 if serial % 3 else 42} steps are done", resumed
            assert Path(f"flash-{serial}").read_bytes() == new

        process.terminate()
        assert process.wait(10) == 0


def largest_image():
    """The most bytes, in the most blocks, with the most steps: every block is in a swap."""
    blocks = [rng.randbytes(256) for _ in range(65536)]
    old = b"".join(blocks)
    new = b"".join(blocks[i ^ 1] for i in range(65536))
    Path("images/large-1").write_bytes(old)
    Path("images/large-2").write_bytes(new)
    with server("large-2"):
        Path("flash-100").write_bytes(old)
        layout = ["--block-size", 256, "--image-blocks", 65536, "--scratch-blocks", 65535]
        output_of(start_controller(100, *layout, "--cut-at", 70000), exit_code=9)
        output = output_of(start_controller(100, *layout))
        assert output[0] == "70000 of 98304 steps are done", output
        assert Path("flash-100").read_bytes() == new

        # The same image in the largest blocks, none of which can be copied.
        Path("flash-101").write_bytes(old)
        output = output_of(start_controller(101, "--block-size", 1 << 20, "--image-blocks", 16))
        assert output[1:] == ["verified, with 0 blocks copied and 16 downloaded"], output
        assert Path("flash-101").read_bytes() == new

    Path("images/too-large").write_bytes(new + b"!")
    refused = subprocess.run(server_command("too-large"), capture_output=True, timeout=60)
    assert refused.returncode == 1 and b"too-large" in refused.stderr, refused


os.mkdir("images")
half_copied_image()
many_controllers_and_power_cuts()
largest_image()
