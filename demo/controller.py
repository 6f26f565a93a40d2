#!/usr/bin/env python3
"""Plays a heat pump's controller, as PROTOCOL.md describes, and patches a file in place.

The file is the image area, and its length is the image's size. The scratch blocks are in a second
file beside it. Nothing else is kept from one run to the next. It never runs the image, so it has
no use for the "half patched" flag.
"""
import argparse
import hashlib
import os
import secrets
import socket
import struct
import sys
import time
import zlib
from collections import namedtuple

MAGIC = b"HPP1"
HELLO, BEGIN, FETCH, CONFIRM, VERIFY, BEGIN_SPLICING = 1, 2, 3, 4, 5, 6
MOVE, WRITE, SPLICE, REFUSED = 0x83, 0x84, 0x86, 0xFF
FRESH, COPIED, ERASED = 0, 1, 2
FRAME_SIZE = 17  # of a reply, apart from its fields
TRY_LATER, BAD_LAYOUT, NO_ROOM = 1, 4, 5
MAX_TRIES = 20
MAX_SESSIONS = 10
POWER_CUT_EXIT_CODE = 9

Layout = namedtuple("Layout", "block_size image_blocks scratch_blocks")


class StartAgain(Exception):
    """The server wants a new session."""


def sealed(data):
    return data + struct.pack(">I", zlib.crc32(data))


class Link:
    def __init__(self, server, serial):
        host, port = server.rsplit(":", 1)
        self.socket = socket.socket(socket.AF_INET, socket.SOCK_DGRAM)
        self.socket.connect((host, int(port)))
        self.socket.settimeout(0.5)
        self.serial = serial

    def ask(self, kind, fields=b""):
        """Sends a request until it's answered, and returns the reply's kind and fields."""
        request_id = secrets.token_bytes(8)
        request = sealed(MAGIC + bytes([kind]) + request_id + struct.pack(">Q", self.serial) + fields)
        for _ in range(MAX_TRIES):
            try:
                self.socket.send(request)
                reply = b""
                while reply[5:13] != request_id or reply != sealed(reply[:-4]):
                    reply = self.socket.recv(2048)
            except socket.timeout:
                continue
            except ConnectionRefusedError:
                time.sleep(0.5)
                continue

            if reply[4] != REFUSED:
                return reply[4], reply[13:-4]
            if reply[13] == BAD_LAYOUT:
                sys.exit("the server doesn't take this layout")
            if reply[13] == NO_ROOM:
                sys.exit("the new image doesn't fit")
            if reply[13] != TRY_LATER:
                raise StartAgain()
            time.sleep(0.5)

        sys.exit("the server didn't answer")


class Flash:
    def __init__(self, path, layout):
        self.layout = layout
        self.block_size, self.image_blocks, self.scratch_blocks = layout
        self.image = os.open(path, os.O_RDWR)
        self.scratch = os.open(f"{path}.scratch", os.O_RDWR | os.O_CREAT, 0o666)

    def locate(self, block):
        if block < self.image_blocks:
            return self.image, block * self.block_size
        if block < self.image_blocks + self.scratch_blocks:
            return self.scratch, (block - self.image_blocks) * self.block_size
        sys.exit(f"there's no block {block}")

    def read(self, block, start=0, length=None):
        file, offset = self.locate(block)
        return os.pread(file, length or self.block_size, offset + start)

    def write(self, block, data):
        file, offset = self.locate(block)
        os.pwrite(file, data, offset)

    def digest(self):
        return hashlib.sha256(os.pread(self.image, os.fstat(self.image).st_size, 0)).digest()


def spliced(flash, parts):
    """The bytes that a SPLICE's parts give."""
    data = b""
    while parts:
        if parts[0] == FRESH:
            size = 3 + int.from_bytes(parts[1:3], "big")
            data += parts[3:size]
        elif parts[0] == COPIED:
            size = 13
            source, start, length = struct.unpack(">III", parts[1:size])
            data += flash.read(source, start, length)
        elif parts[0] == ERASED:
            size = 5
            data += b"\xff" * int.from_bytes(parts[1:size], "big")
        else:
            sys.exit(f"there's no part {parts[0]}")
        parts = parts[size:]

    return data


def begin(link, token, layout, digest, can_splice):
    """Returns the next step, the number of steps and the new image's size."""
    fields = token + struct.pack(">IIH", *layout) + digest
    _, progress = link.ask(BEGIN_SPLICING if can_splice else BEGIN, fields)
    return struct.unpack(">III", progress)


def fetch_block(link, flash, token, step):
    """Returns the step's kind, its target, the block to write there and the size of the replies."""
    block, download = bytearray(), 0
    while len(block) < flash.block_size:
        kind, fields = link.ask(FETCH, token + struct.pack(">II", step, len(block)))
        target, rest = int.from_bytes(fields[:4], "big"), fields[4:]
        download += FRAME_SIZE + len(fields)
        if kind == MOVE:
            return kind, target, flash.read(int.from_bytes(rest, "big")), download
        block += spliced(flash, rest) if kind == SPLICE else rest

    return kind, target, block, download


def run_session(link, flash, cut_at, can_splice):
    _, token = link.ask(HELLO)
    step, step_count, image_size = begin(link, token, flash.layout, flash.digest(), can_splice)
    print(f"{step} of {step_count} steps are done")
    counts, download = {MOVE: 0, WRITE: 0, SPLICE: 0}, 0
    while step < step_count:
        kind, target, block, size = fetch_block(link, flash, token, step)
        counts[kind] += 1
        download += size
        if step == cut_at:
            flash.write(target, block[: len(block) // 2].ljust(len(block), b"\xff"))
            print(f"the power failed halfway through step {step}")
            sys.exit(POWER_CUT_EXIT_CODE)

        flash.write(target, block)
        _, progress = link.ask(CONFIRM, token + struct.pack(">II", step, zlib.crc32(flash.read(target))))
        step = int.from_bytes(progress[:4], "big")

    os.ftruncate(flash.image, image_size)
    link.ask(VERIFY, token + flash.digest())
    print(f"verified, with {counts[MOVE]} blocks copied and {counts[WRITE]} downloaded")
    if can_splice:
        print(f"{counts[SPLICE]} blocks were spliced, and the download was {download} bytes")


def main():
    parser = argparse.ArgumentParser(description=__doc__)
    parser.add_argument("server", metavar="HOST:PORT")
    parser.add_argument("image", help="the file to patch")
    parser.add_argument("--serial", type=int, default=1)
    parser.add_argument("--block-size", type=int, default=4096)
    parser.add_argument("--image-blocks", type=int, default=256)
    parser.add_argument("--scratch-blocks", type=int, default=2)
    parser.add_argument("--cut-at", type=int, metavar="STEP", help="lose power while writing this step")
    parser.add_argument("--splice", action="store_true", help="ask for splices, as a newer boot loader does")
    options = parser.parse_args()
    layout = Layout(options.block_size, options.image_blocks, options.scratch_blocks)
    link, flash = Link(options.server, options.serial), Flash(options.image, layout)
    for _ in range(MAX_SESSIONS):
        try:
            return run_session(link, flash, options.cut_at, options.splice)
        except StartAgain:
            print("starting a new session")

    sys.exit("the patch keeps failing")


if __name__ == "__main__":
    main()
