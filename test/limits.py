#!/usr/bin/env python3
"""Gives the built server the most awkward files that its limits allow, and the most uploads."""
import random, resource, time
from concurrent.futures import ThreadPoolExecutor
from helpers import MIB, Plate, Upload, published, sample, serving, wait_until

SIDE = 1_000


def add_image(plate, description_size=100):
    """Adds the five sections of a good image, and returns pointers to them."""
    pixels = plate.add(b"PIXL", random.randbytes(SIDE * SIDE))
    return [pixels] + plate.descriptions(SIDE, description_size)


def deep(pointer_count):
    plate = Plate()
    pointers = add_image(plate)
    for _ in range(pointer_count - 5):
        pointers = [plate.directory(pointers)]
    return plate.finish(pointers)


def wide():
    plate = Plate()
    pointers = [plate.directory([plate.add(b"EXIF", b"x")]) for _ in range(4_997)] + add_image(plate)
    random.shuffle(pointers)
    return plate.finish(pointers)


def damaged_exif():
    plate = Plate()
    file = plate.finish(add_image(plate) + [plate.add(b"EXIF", b"camera=Leica")])
    return file.replace(b"Leica", b"Laica")


def damaged_first_strip():
    """Returns 64 MB of pixels in eight strips, of which the first is damaged."""
    plate = Plate()
    strips = [plate.add(b"PIXL", bytes(8 * SIDE * SIDE)) for _ in range(8)]
    plate.bytes[32] ^= 1
    return plate.finish(strips + plate.descriptions(8 * SIDE))


def largest_descriptions():
    plate = Plate()
    return plate.finish(add_image(plate, MIB))


def expect(name, file, verdict):
    """Returns the number of bytes sent."""
    began = time.monotonic()
    upload = Upload(name, file)
    assert upload.finish().startswith(verdict), f"{name}: {upload.line}"
    if verdict == "PUBLISHED":
        upload.expect_published()
    print(f"{name}: {time.monotonic() - began:.2f} s")
    return upload.sent


random.seed(1)
with serving():
    expect("deepest", deep(10_000), "PUBLISHED")
    expect("too-deep", deep(10_001), "REJECTED bad-pointer")
    expect("widest", wide(), "PUBLISHED")
    expect("damaged-exif", damaged_exif(), "REJECTED damaged")

    # Besides the probing, it costs one request.
    verdict = "REJECTED damaged the part at offset 32 "
    assert expect("damaged-strip", damaged_first_strip(), verdict) < 16 * MIB + 1_000

    file = largest_descriptions()
    with ThreadPoolExecutor(50) as pool:
        list(pool.map(lambda n: Upload(f"crowd-{n}", file).expect_published(), range(50)))

# The number of uploads at once depends on the limit on open files.
dune = sample("dune.plate")
with serving(preexec_fn=lambda: resource.setrlimit(resource.RLIMIT_NOFILE, (256, 256))):
    waiting = []
    while (upload := Upload(f"waiting-{len(waiting)}", dune)).line == "SEND 0+32":
        waiting.append(upload)
        assert len(waiting) < 100
    assert upload.line == "ERROR busy the server has too many uploads in progress", upload.line
    print(f"uploads at once with 256 open files: {len(waiting)}")

    # The place may be freed a moment after the connection is closed.
    waiting.pop().hang_up()
    wait_until(lambda: Upload("dune", dune).finish() == "PUBLISHED dune")
    assert published("dune") == dune
    for upload in waiting:
        upload.close()
