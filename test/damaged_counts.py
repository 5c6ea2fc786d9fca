#!/usr/bin/env python3
"""Damages the built server's counts, where real locks and real kills decide what happens."""
import contextlib, os, pathlib, time
from helpers import Server, Upload, published, sample, serving

DISCARDED = "counts are damaged"


def overwrite_counts():
    for path in pathlib.Path("data/tallies").iterdir():
        path.write_bytes(b"x" * path.stat().st_size)


file = sample("dune.plate", width=1_000, height=1_000)

# Before each answer, the counts are overwritten and a second server is started.
with serving():
    upload = Upload("dune", file)
    while upload.unsent:
        overwrite_counts()
        with Server(port=0) as second:
            assert second.exit_code() == 3
        upload.answer()
    upload.expect_published()

# Of several servers that start together, one discards the counts and serves.
for _ in range(20):
    overwrite_counts()
    with contextlib.ExitStack() as stack:
        rivals = [stack.enter_context(Server(port=0)) for _ in range(4)]
        winners = [rival for rival in rivals if rival.has_started()]
        assert len(winners) == 1, f"{len(winners)} servers started"
        assert all(rival.exit_code() == 3 for rival in rivals if rival not in winners)
        winners[0].stop()
        assert DISCARDED in winners[0].rest_of_log()

# A server that's killed as it starts leaves data that the next one opens, and then tidies.
for delay_ms in range(20):
    overwrite_counts()
    with Server() as killed:
        time.sleep(delay_ms / 1000)
        killed.kill()
    with serving():
        pass
    assert sorted(os.listdir("data")) == ["incoming", "published", "tallies"]

with serving() as last:
    pass
assert DISCARDED not in last.rest_of_log()
assert published("dune") == file
