#!/usr/bin/env python3
"""Checks who can get at the server's files, wherever its data is and whatever its umask is."""
import os, pathlib, stat
from helpers import run_client, sample, serving


def expect_mode(path, expected):
    mode = stat.S_IMODE(os.stat(path).st_mode)
    assert mode == expected, f"{path} has mode {mode:o}, and not {expected:o}"


def publish(umask, data):
    with serving(data=data, umask=umask):
        assert run_client("dune.plate")[0] == 0


sample("dune.plate", width=1_000, height=1_000)

for umask in [0o022, 0o027, 0o077]:
    for data in map(pathlib.Path, [f"flat-{umask:o}", f"nested-{umask:o}/site/data"]):
        publish(umask, data)

        # The umask alone decides who can read the file, and enter each folder on the way to it.
        file = data / "published/dune.plate"
        expect_mode(file, 0o666 & ~umask)
        for folder in file.parents[:-1]:
            expect_mode(folder, 0o777 & ~umask)

        for other in data.iterdir():
            if other.name != "published":
                expect_mode(other, 0o700)

# A folder that the operator made is left as it is.
os.mkdir("own")
os.chmod("own", 0o710)
publish(0o022, "own")
expect_mode("own", 0o710)
