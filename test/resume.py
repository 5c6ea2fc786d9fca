#!/usr/bin/env python3
"""Cuts off and resumes 144 MB uploads to the built server, with real sockets, kills and clocks."""
import os, pathlib, shutil
from helpers import (
    CUT, MIB, Plate, Server, Upload, digest_of, run_cases, sample, serving, wait_until,
)

STALE = "ERROR stale what was kept can't be used, so offer the file again"
DUNE = sample("dune.plate")
DIGEST = digest_of(DUNE)


def offer(name="dune"):
    return Upload(name, DUNE, DIGEST)


def kept_files():
    return [path for path in pathlib.Path("data/kept").rglob("*") if path.is_file()]


def has_written(offset):
    with open(next(pathlib.Path("data/kept").glob("*/draft")), "rb") as draft:
        return os.pread(draft.fileno(), 6, offset - 6) == DUNE[offset - 6:offset]


def resume_and_retry():
    with serving():
        offer().cut()
        assert all(path.parent.stat().st_mode & 0o077 == 0 for path in kept_files())
        offer().expect_resumed()
        assert kept_files() == []
        assert offer().line == "PUBLISHED dune"


def resume_after_restart():
    with serving():
        offer().cut()
    with serving():
        offer().expect_resumed()


def resume_after_stop():
    for stop, max_lost in [(Server.stop, MIB), (Server.kill, 64 * MIB)]:
        name = f"lost-{max_lost}"
        with serving() as server:
            first = offer(name).pause()
            wait_until(lambda: has_written(CUT - MIB))
            assert offer(name).line.startswith("ERROR busy ")
            stop(server)
            first.close()
        with serving():
            offer(name).expect_resumed(max_lost=max_lost)


def padded_plate(padding):
    """Returns a good file of 4 MB, with this byte just after its header."""
    plate = Plate()
    plate.bytes += padding
    return plate.finish([plate.add(b"PIXL", bytes(2_000 * 2_000))] + plate.descriptions(2_000))


def never_mix_two_files():
    original, changed = padded_plate(b"a"), padded_plate(b"b")
    digest = digest_of(original)
    with serving():
        Upload("a", original, digest).cut(33 + 3 * MIB)
        assert Upload("a", changed, digest_of(changed)).expect_published().sent == len(changed)
        assert kept_files() == []

        assert Upload("b", changed, digest).finish().startswith("REJECTED wrong-digest ")
        assert kept_files() == []
        Upload("b", changed, digest).cut(33 + 3 * MIB)
        assert Upload("b", original, digest).finish() == STALE
        assert os.listdir("data/published") == ["a"]
        assert Upload("b", original, digest).expect_published().asked[0] == (0, 32)


def judge_again():
    with serving():
        offer().cut()
    with serving({"min_side": 5_000}):
        assert offer().line == STALE
        assert offer().finish().startswith("REJECTED dimensions ")


def start_despite_damage():
    with serving():
        offer().cut()
    for path in kept_files():
        path.write_bytes(b"x" * path.stat().st_size)

    # Opening this would wait forever.
    os.mkdir(f"data/kept/{'a' * 32}")
    os.mkfifo(f"data/kept/{'a' * 32}/progress")
    with serving():
        offer().expect_published()
        assert os.listdir("data/kept") == []


def stay_within_limits():
    with serving({"max_kept_bytes": 300_000_000}):
        for name in "abc":
            offer(name).cut()
        assert offer("a").line == "SEND 0+32"
        for name in "bc":
            offer(name).expect_resumed()
    with serving({"keep_seconds": 2}):
        offer().cut()
        wait_until(lambda: kept_files() == [], 62)


def displace_nothing_for_a_lost_name():
    rival = sample("bo.plate", creator="Bo")
    for is_hang_up in [True, False]:
        shutil.rmtree("data", ignore_errors=True)
        with serving({"max_kept_bytes": 300_000_000}):
            for name in "ab":
                offer(name).cut()
            paused = offer("c").pause()
            Upload("c", rival).expect_published()
            if is_hang_up:
                paused.hang_up()
        with serving({"max_kept_bytes": 300_000_000}):
            assert len(os.listdir("data/kept")) == 2
            for name in "ab":
                offer(name).expect_resumed()


run_cases(resume_and_retry, resume_after_restart, resume_after_stop, never_mix_two_files,
          judge_again, start_despite_damage, stay_within_limits, displace_nothing_for_a_lost_name)
