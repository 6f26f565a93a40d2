#!/usr/bin/env python3
"""Times ten of the largest spliced patches, before and after a much smaller image is released."""
import os
import random
import statistics
import struct
import subprocess
import sys
import time
import zlib
from argparse import Namespace
from contextlib import contextmanager
from pathlib import Path

sys.path.insert(0, str(Path(__file__).resolve().parent.parent / "demo"))
sys.dont_write_bytecode = True
from controller import BEGIN_SPLICING, CONFIRM, HELLO, Flash, Link, fetch_block

ADDRESS = f"127.0.0.1:{os.environ['PORT']}"
rng = random.Random(1)


@contextmanager
def server(*options):
    """Runs the server, and kills it afterward."""
    command = [os.environ["PROGRAM"], "--listen", ADDRESS, "--images", "images", *options]
    process = subprocess.Popen(command, stdout=subprocess.PIPE)
    try:
        assert process.stdout.readline().startswith(b"listening")
        yield
    finally:
        process.kill()
        process.wait()


class Controller:
    def __init__(self, serial, image):
        path = f"flash-{serial}"
        Path(path).write_bytes(image)
        self.flash = Flash(Namespace(image=path, block_size=256, image_blocks=65536, scratch_blocks=1))
        self.link = Link(ADDRESS, serial)
        self.link.socket.settimeout(30)
        self.step = 0

    def resume(self):
        _, self.token = self.link.ask(HELLO)
        layout = struct.pack(">IIH", 256, 65536, 1)
        _, progress = self.link.ask(BEGIN_SPLICING, self.token + layout + self.flash.digest())
        assert int.from_bytes(progress[:4], "big") == self.step, progress

    def do_step(self):
        _, target, block, _ = fetch_block(self.link, self.flash, self.token, self.step)
        self.flash.write(target, block)
        self.link.ask(CONFIRM, self.token + struct.pack(">II", self.step, zlib.crc32(block)))
        self.step += 1


def steps_a_second(controllers, *options):
    """Once all have begun, each does one step in each of ten rounds. Times the median round."""
    with server(*options):
        for controller in controllers:
            controller.resume()

        seconds = []
        for _ in range(10):
            started = time.monotonic()
            for controller in controllers:
                controller.do_step()
            seconds.append(time.monotonic() - started)

        speed = len(controllers) / statistics.median(seconds)
        print(f"{' '.join(options)}: {speed:.0f} steps a second")
        return speed


def patches_keep_their_speed():
    bad = rng.randbytes(16 << 20)
    Path("images/bad").write_bytes(bad)
    Path("images/rescue").write_bytes(rng.randbytes(256 << 10))
    controllers = []
    for serial in range(10):
        old = bad[:5000] + bad[5010 + serial :]
        Path(f"images/old-{serial}").write_bytes(old)
        controllers.append(Controller(serial, old))

    # Planning again for each request is hundreds of times slower. The margin is for a busy machine.
    earlier = steps_a_second(controllers, "--new", "bad")
    for recall in [["--recall", "bad"], []]:
        assert steps_a_second(controllers, "--new", "rescue", *recall) > earlier / 20


os.mkdir("images")
patches_keep_their_speed()
