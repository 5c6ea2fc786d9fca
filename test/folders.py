#!/usr/bin/env python3
"""Runs the built server among an operator's own files, and moves its folders, around uploads of
144 MB."""
import os, pathlib, subprocess
from helpers import PORT, Server, Upload, digest_of, run_cases, sample, serving

MOVED = "the data folder has been moved or replaced"
DUNE = sample("dune.plate")
DIGEST = digest_of(DUNE)


def offer(name, digest=DIGEST, port=PORT):
    return Upload(name, DUNE, digest, port)


def expect_no_storage(upload):
    assert upload.line.startswith("ERROR storage "), upload.line


def shell(command):
    subprocess.run(command, shell=True, check=True)


def identity(path):
    """Differs once the file or folder has been changed in any way."""
    found = path.lstat()
    return found.st_ino, found.st_mode, found.st_size, found.st_mtime_ns, found.st_ctime_ns


def inventory():
    data = pathlib.Path("data")
    return {path: identity(path) for path in [data, *data.rglob("*")]}


def leave_photographs_alone():
    names = ["incoming/wedding/one.plate", "incoming/two.plate", "kept/one.plate"]
    photographs = [pathlib.Path("site", name) for name in names]
    for path in photographs:
        path.parent.mkdir(0o755, parents=True, exist_ok=True)
        path.write_text("mine")
    before = [*map(identity, photographs)]

    with serving({}, "site") as server:
        offer("a").cut()
        _paused = offer("b", digest="").pause()
        drafts = [*pathlib.Path("site").rglob("draft")]
        assert [draft.parent.stat().st_mode & 0o077 for draft in drafts] == [0, 0]
        server.kill()
    with serving({}, "site") as server:
        assert sorted(os.listdir("site/incoming")) == ["two.plate", "wedding"]
        offer("a").expect_resumed("site")
        server.reload(keep_seconds=0)
    assert [*map(identity, photographs)] == before


def refuse_what_is_no_folder():
    os.mkdir("site")
    os.mkdir("outside")
    for path in map(pathlib.Path, ["site/incoming", "site/kept"]):
        for make in [path.touch, lambda: os.mkfifo(path), lambda: path.symlink_to("nowhere"),
                     lambda: path.symlink_to("../outside")]:
            make()
            before = identity(path)
            with Server(data="site") as server:
                assert server.exit_code() == 1
            server.expect_logged(str(path))
            assert identity(path) == before
            path.unlink()


def refuse_to_publish_outside():
    shell("mkdir data outside; ln -s ../outside data/published")
    with Server() as server:
        assert server.exit_code() == 1
    server.expect_logged("data/published")


def leave_the_new_folder_to_a_second_server():
    for prepare, swap in [("", "mv data old"), ("", "rm -rf data"),
                          ("mkdir a b; ln -s a data", "ln -sfn b data"),
                          ("mkdir a b; ln -s $PWD/a data", "ln -sfn $PWD/b data")]:
        shell(f"rm -rf data old a b; {prepare}")
        with serving() as first:
            shell(swap)
            with serving(port=PORT + 1):
                expect_no_storage(offer("one"))
                first.expect_logged(MOVED)
                offer("two", port=PORT + 1).expect_published()
                first.stop()
                assert os.listdir("data/published") == ["two"]
                offer("three", digest="", port=PORT + 1).expect_published()


def swap_for_a_copy():
    """Copies the data folder while "a" is kept and "b" is under way, and returns the latter."""
    offer("a").cut()
    paused = offer("b").pause()
    shell("mv data old; cp -a old data")
    return paused


def give_up_everything(server, paused):
    """Gives a server whose folder was swapped every reason to remove its uploads."""
    paused.answer()
    expect_no_storage(paused)
    server.expect_logged(MOVED)
    server.reload(keep_seconds=0)
    server.stop()


def leave_a_copy_alone():
    with serving({}) as first:
        paused = swap_for_a_copy()
        before = inventory()
        give_up_everything(first, paused)
        assert inventory() == before
    with serving():
        offer("a").expect_resumed()


def leave_a_second_servers_kept_uploads_alone():
    with serving({}) as first:
        paused = swap_for_a_copy()
        with serving(port=PORT + 1):
            give_up_everything(first, paused)
            offer("a", port=PORT + 1).expect_resumed()


def publish_after_archiving():
    with serving():
        offer("x").expect_published()
        paused = offer("y").pause()
        shell("mv data/published archive")
        before = identity(pathlib.Path("archive/x"))
        assert paused.expect_published().sent == len(DUNE)
        assert os.stat("data/published").st_mode == os.stat("archive").st_mode
        assert offer("x").expect_published().sent == len(DUNE)
        assert identity(pathlib.Path("archive/x")) == before


def refuse_offers_with_nowhere_to_publish():
    with serving() as server:
        shell("rmdir data/published; echo mine > data/published")
        before = inventory()
        expect_no_storage(offer("dune"))
        server.expect_logged("data/published")
        assert inventory() == before
        os.remove("data/published")
        offer("dune").expect_published()


def empty_kept_while_running():
    with serving():
        offer("x").expect_published()
        before = identity(pathlib.Path("data/published/x"))
        with_digest, without = offer("a").pause(), offer("b", digest="").pause()
        shell("rm -r data/kept/*")
        with_digest.finish()
        expect_no_storage(with_digest)
        without.expect_published()
        assert offer("a").expect_published().asked[0] == (0, 32)
        assert identity(pathlib.Path("data/published/x")) == before


os.umask(0o022)
run_cases(leave_photographs_alone, refuse_what_is_no_folder, refuse_to_publish_outside,
          leave_the_new_folder_to_a_second_server, leave_a_copy_alone,
          leave_a_second_servers_kept_uploads_alone, publish_after_archiving,
          refuse_offers_with_nowhere_to_publish, empty_kept_while_running)
