#!/usr/bin/env python3
"""Times ten of the largest spliced patches, before and after a much smaller image is released."""
import random
import statistics
import struct
import time
import zlib

from harness import demo, flash_of, open_session, put_image, server

LAYOUT = demo.Layout(block_size=256, image_blocks=65536, scratch_blocks=1)
rng = random.Random(1)


class Controller:
    def __init__(self, serial, image):
        flash_of(serial).write_bytes(image)
        self.flash = demo.Flash(flash_of(serial), LAYOUT)
        self.serial = serial
        self.step = 0

    def resume(self):
        self.link, self.token = open_session(self.serial)
        step, _, _ = demo.begin(self.link, self.token, LAYOUT, self.flash.digest(), can_splice=True)
        assert step == self.step, step

    def do_step(self):
        _, target, block, _ = demo.fetch_block(self.link, self.flash, self.token, self.step)
        self.flash.write(target, block)
        self.link.ask(demo.CONFIRM, self.token + struct.pack(">II", self.step, zlib.crc32(block)))
        self.step += 1


def steps_a_second(controllers, *options):
    """Once all have begun, each does one step in each of ten rounds. Times the median round."""
    with server(*options):
        for controller in controllers:
            controller.resume()

        seconds = []
        for _ in range(10):
            started = time.monotonic()
            for controller in controllers:
                controller.do_step()
            seconds.append(time.monotonic() - started)

        speed = len(controllers) / statistics.median(seconds)
        print(f"{' '.join(options)}: {speed:.0f} steps a second")
        return speed


def patches_keep_their_speed():
    bad = rng.randbytes(16 << 20)
    put_image("bad", bad)
    put_image("rescue", rng.randbytes(256 << 10))
    controllers = []
    for serial in range(10):
        old = bad[:5000] + bad[5010 + serial :]
        put_image(f"old-{serial}", old)
        controllers.append(Controller(serial, old))

    # Planning again for each request is hundreds of times slower. The margin is for a busy machine.
    earlier = steps_a_second(controllers, "--new", "bad")
    for recall in [["--recall", "bad"], []]:
        assert steps_a_second(controllers, "--new", "rescue", *recall) > earlier / 20


patches_keep_their_speed()
