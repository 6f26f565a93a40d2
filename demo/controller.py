#!/usr/bin/env python3
"""Plays a heat pump's controller, as PROTOCOL.md describes, and patches a file in place.

The file is the image area, and its length is the image's size. The scratch blocks are in a second
file beside it. Nothing else is kept from one run to the next.
"""
import argparse
import hashlib
import os
import secrets
import socket
import struct
import sys
import time
import zlib

MAGIC = b"HPP1"
HELLO, BEGIN, FETCH, CONFIRM, VERIFY = 1, 2, 3, 4, 5
MOVE, REFUSED = 0x83, 0xFF
TRY_LATER, BAD_LAYOUT, NO_ROOM = 1, 4, 5
MAX_TRIES = 20
MAX_SESSIONS = 10
POWER_CUT_EXIT_CODE = 9


class StartAgain(Exception):
    """The server wants a new session."""


def sealed(data):
    return data + struct.pack(">I", zlib.crc32(data))


class Link:
    def __init__(self, server, serial):
        host, port = server.rsplit(":", 1)
        self.socket = socket.socket(socket.AF_INET, socket.SOCK_DGRAM)
        self.socket.connect((host, int(port)))
        self.socket.settimeout(0.5)
        self.serial = serial

    def ask(self, kind, fields=b""):
        """Sends a request until it's answered, and returns the reply's kind and fields."""
        request_id = secrets.token_bytes(8)
        request = sealed(MAGIC + bytes([kind]) + request_id + struct.pack(">Q", self.serial) + fields)
        for _ in range(MAX_TRIES):
            try:
                self.socket.send(request)
                reply = b""
                while reply[5:13] != request_id or reply != sealed(reply[:-4]):
                    reply = self.socket.recv(2048)
            except socket.timeout:
                continue
            except ConnectionRefusedError:
                time.sleep(0.5)
                continue

            if reply[4] != REFUSED:
                return reply[4], reply[13:-4]
            if reply[13] == BAD_LAYOUT:
                sys.exit("the server doesn't take this layout")
            if reply[13] == NO_ROOM:
                sys.exit("the new image doesn't fit")
            if reply[13] != TRY_LATER:
                raise StartAgain()
            time.sleep(0.5)

        sys.exit("the server didn't answer")


class Flash:
    def __init__(self, options):
        self.block_size = options.block_size
        self.image_blocks = options.image_blocks
        self.scratch_blocks = options.scratch_blocks
        self.image = os.open(options.image, os.O_RDWR)
        self.scratch = os.open(options.image + ".scratch", os.O_RDWR | os.O_CREAT, 0o666)

    def locate(self, block):
        if block < self.image_blocks:
            return self.image, block * self.block_size
        if block < self.image_blocks + self.scratch_blocks:
            return self.scratch, (block - self.image_blocks) * self.block_size
        sys.exit(f"there's no block {block}")

    def read(self, block):
        file, offset = self.locate(block)
        return os.pread(file, self.block_size, offset)

    def write(self, block, data):
        file, offset = self.locate(block)
        os.pwrite(file, data, offset)

    def digest(self):
        return hashlib.sha256(os.pread(self.image, os.fstat(self.image).st_size, 0)).digest()


def run_session(link, flash, cut_at):
    _, token = link.ask(HELLO)
    layout = struct.pack(">IIH", flash.block_size, flash.image_blocks, flash.scratch_blocks)
    _, progress = link.ask(BEGIN, token + layout + flash.digest())
    step, step_count, image_size = struct.unpack(">III", progress)
    print(f"{step} of {step_count} steps are done")
    copied = downloaded = 0
    while step < step_count:
        kind, fields = link.ask(FETCH, token + struct.pack(">II", step, 0))
        target = int.from_bytes(fields[:4], "big")
        if kind == MOVE:
            block = flash.read(int.from_bytes(fields[4:], "big"))
            copied += 1
        else:
            block = fields[4:]
            while len(block) < flash.block_size:
                block += link.ask(FETCH, token + struct.pack(">II", step, len(block)))[1][4:]
            downloaded += 1

        if step == cut_at:
            flash.write(target, block[: len(block) // 2].ljust(len(block), b"\xff"))
            print(f"the power failed halfway through step {step}")
            sys.exit(POWER_CUT_EXIT_CODE)

        flash.write(target, block)
        _, progress = link.ask(CONFIRM, token + struct.pack(">II", step, zlib.crc32(flash.read(target))))
        step = int.from_bytes(progress[:4], "big")

    os.ftruncate(flash.image, image_size)
    link.ask(VERIFY, token + flash.digest())
    print(f"verified, with {copied} blocks copied and {downloaded} downloaded")


def main():
    parser = argparse.ArgumentParser(description=__doc__)
    parser.add_argument("server", metavar="HOST:PORT")
    parser.add_argument("image", help="the file to patch")
    parser.add_argument("--serial", type=int, default=1)
    parser.add_argument("--block-size", type=int, default=4096)
    parser.add_argument("--image-blocks", type=int, default=256)
    parser.add_argument("--scratch-blocks", type=int, default=2)
    parser.add_argument("--cut-at", type=int, metavar="STEP", help="lose power while writing this step")
    options = parser.parse_args()
    link, flash = Link(options.server, options.serial), Flash(options)
    for _ in range(MAX_SESSIONS):
        try:
            return run_session(link, flash, options.cut_at)
        except StartAgain:
            print("starting a new session")

    sys.exit("the patch keeps failing")


if __name__ == "__main__":
    main()
