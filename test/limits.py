#!/usr/bin/env python3
"""Gives the built server the most awkward files that its limits allow.

The plates and the client here are written from README.md, and share no code with the server.
"""
import os, random, socket, struct, subprocess, time, zlib
from concurrent.futures import ThreadPoolExecutor

PORT = int(os.environ["PORT"])
MIB = 1 << 20
SIDE = 1_000


class Plate:
    def __init__(self):
        self.bytes = bytearray(32)

    def add(self, tag, contents):
        """Adds a part and a byte of padding, and returns a pointer to the part."""
        pointer = struct.pack(">4sQQI", tag, len(self.bytes), len(contents), zlib.crc32(contents))
        self.bytes += contents + b"."
        return pointer

    def directory(self, pointers):
        return self.add(b"DIR ", b"".join(pointers))

    def image(self, description_size=100):
        """Adds the five sections of a good image, and returns pointers to them."""
        pixels = self.add(b"PIXL", random.randbytes(SIDE * SIDE))
        return [pixels] + self.descriptions(SIDE, description_size)

    def descriptions(self, side, description_size=100):
        credits = b"creator=Ann\ncopyright=2027\n".ljust(description_size, b"\n")
        color = b"\x01\x04Gray".ljust(description_size - 2, b"\0") + b"\xff\xff"
        rows = (description_size - 4) // 36
        preview = struct.pack(">HH", 36, rows) + b"\xff".ljust(36 * rows, b"\0")
        return [
            self.add(b"DIMS", struct.pack(">IIBB", side, side, 1, 8)),
            self.add(b"COLR", color),
            self.add(b"CRED", credits),
            self.add(b"PREV", preview),
        ]

    def finish(self, pointers):
        root = self.directory(pointers)
        return b"PLATE01\n" + root + bytes(self.bytes[32:])


def upload(name, file):
    """Returns the verdict and the number of bytes sent, none of which was asked for twice."""
    asked = bytearray(len(file))
    with socket.create_connection(("127.0.0.1", PORT), timeout=120) as server:
        server.sendall(f"UPLOAD {name} {len(file)}\n".encode())
        for line in server.makefile():
            word, *ranges = line.split()
            if word != "SEND":
                break
            answer = []
            for start, size in (map(int, text.split("+")) for text in ranges):
                assert asked[start:start + size] == bytes(size), f"{name}: {start}+{size} isn't new"
                asked[start:start + size] = b"\1" * size
                answer.append(file[start:start + size])
            server.sendall(b"".join(answer))

    if word == "PUBLISHED":
        with open(f"data/published/{name}", "rb") as published:
            assert published.read() == file, f"{name} was published with other bytes"
    return line, asked.count(1)


def deep(pointer_count):
    plate = Plate()
    pointers = plate.image()
    for _ in range(pointer_count - 5):
        pointers = [plate.directory(pointers)]
    return plate.finish(pointers)


def wide():
    plate = Plate()
    pointers = [plate.directory([plate.add(b"EXIF", b"x")]) for _ in range(4_997)] + plate.image()
    random.shuffle(pointers)
    return plate.finish(pointers)


def damaged_exif():
    plate = Plate()
    file = plate.finish(plate.image() + [plate.add(b"EXIF", b"camera=Leica")])
    return file.replace(b"Leica", b"Laica")


def damaged_first_strip():
    """Returns 64 MB of pixels in eight strips, of which the first is damaged."""
    plate = Plate()
    strips = [plate.add(b"PIXL", bytes(8 * SIDE * SIDE)) for _ in range(8)]
    plate.bytes[32] ^= 1
    return plate.finish(strips + plate.descriptions(8 * SIDE))


def largest_descriptions():
    plate = Plate()
    return plate.finish(plate.image(MIB))


def expect(name, file, verdict):
    began = time.monotonic()
    reply, bytes_sent = upload(name, file)
    assert reply.startswith(verdict), f"{name}: {reply}"
    print(f"{name}: {time.monotonic() - began:.2f} s")
    return bytes_sent


def main():
    random.seed(1)
    command = [os.environ["PROGRAM"], "--listen", f"127.0.0.1:{PORT}"]
    with subprocess.Popen(command, stdout=subprocess.PIPE) as server:
        try:
            assert server.stdout.readline().startswith(b"listening")
            expect("deepest", deep(10_000), "PUBLISHED")
            expect("too-deep", deep(10_001), "REJECTED bad-pointer")
            expect("widest", wide(), "PUBLISHED")
            expect("damaged-exif", damaged_exif(), "REJECTED damaged")

            # Besides the probing, it costs one request.
            verdict = "REJECTED damaged the part at offset 32 "
            assert expect("damaged-strip", damaged_first_strip(), verdict) < 16 * MIB + 1_000

            file = largest_descriptions()
            with ThreadPoolExecutor(50) as pool:
                replies = list(pool.map(lambda n: upload(f"crowd-{n}", file)[0], range(50)))
            assert replies == [f"PUBLISHED crowd-{n}\n" for n in range(50)], replies
        finally:
            server.terminate()


main()
