#!/usr/bin/env python3
"""Runs the built server, client and sample writer together, on files of a real master's size."""
import fnmatch, os
from concurrent.futures import ThreadPoolExecutor
from helpers import Server, published, run_client, sample, serving


def expect_upload(path, code, pattern, *flags):
    found, output = run_client(path, *flags)
    assert found == code and fnmatch.fnmatchcase(output.strip(), pattern), (path, found, output)


with serving():
    # A bad file of over 100 MB is rejected after a few hundred bytes, or a few thousand.
    for options, pattern in [
        (dict(width=999, height=20_000), "dimensions *sent 186 of 119,*"),
        (dict(color="CMYK"), "color *sent 2,282 of 144,*"),
        (dict(flaw="loop-back"), "pointer-loop the pointer at offset 144067822 *sent 152 of *"),
        (dict(flaw="outside"), "pointer-outside the pointer at offset 144067822 *sent 152 of *"),
    ]:
        sample("bad.plate", **options)
        expect_upload("bad.plate", 3, f"REJECTED {pattern}")

    # Several good files arrive at once, and each is sent just once.
    def send_good(name):
        pattern = f"PUBLISHED {name}*sent 144,067,822 of 144,067,822 bytes"
        expect_upload("good.plate", 0, pattern, "--name", name)

    good = sample("good.plate")
    with ThreadPoolExecutor(4) as pool:
        list(pool.map(send_good, "abcd"))
    assert all(published(name) == good for name in "abcd")

    with open("good.plate", "r+b") as file:
        os.pwrite(file.fileno(), b"damage", 100_000_000)
    expect_upload("good.plate", 3, "REJECTED damaged the part at offset 32 *")
    assert len(os.listdir("data/published")) == 4, "a rejected file was published"
    assert os.listdir("data/incoming") == os.listdir("data/kept") == [], "a draft was left behind"

    with Server(port=0) as second:
        assert second.exit_code() == 3

# The counts are fresh here, so the credits are read just after the dimensions.
with serving(data="fresh"):
    open("empty.plate", "w").close()
    reason = "not-a-plate the file doesn't begin with a plate's header"
    expect_upload("empty.plate", 3, f"REJECTED {reason}\nsent 0 of 0 bytes")

    sample("bad.plate", creator="")
    reason = "credits the credits don't give the creator"
    expect_upload("bad.plate", 3, f"REJECTED {reason}\nsent 225 of 144,067,819 bytes", "--retries", "2")

    # A server whose port is in use says so, and the first goes on.
    with Server(data="other") as second:
        assert not second.has_started() and second.exit_code() == 1
        second.expect_logged("already in use")
    sample("good.plate")
    send_good("dune")
