#!/usr/bin/env python3
"""Takes the name of a 144 MB upload to the built server, during each of its requests in turn."""
import itertools, os, shutil
from helpers import Upload, published, run_client, sample, serving

NAME_TAKEN = "REJECTED name-taken a file with that name is already published"

file = sample("master.plate")
rival = sample("rival.plate", width=1_000, height=1_000)

for answered in itertools.count():
    with serving():
        upload = Upload("dune", file)
        for _ in range(answered):
            upload.answer()
        assert upload.unsent, (answered, upload.line)
        assert run_client("rival.plate", "--name", "dune")[0] == 0

        upload.answer()
        assert upload.line == NAME_TAKEN, (answered, upload.line)
        assert answered > 0 or upload.sent == 32
        assert published("dune") == rival
        assert os.listdir("data/incoming") == []

    shutil.rmtree("data")
    if upload.sent == len(file):
        break
