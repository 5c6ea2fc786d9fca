#!/usr/bin/env python3
"""Runs the built server among an operator's own files, and moves its folders, around uploads of
144 MB."""
import contextlib, hashlib, json, os, pathlib, queue, signal, socket, subprocess, tempfile
import threading, time

PORT = int(os.environ["PORT"])
MIB = 1 << 20
CUT = 32 + 100_000_000
MOVED = "the data folder has been moved or replaced"

subprocess.run([f"{os.environ['BIN']}/sample", "dune.plate"], check=True)
DUNE = pathlib.Path("dune.plate").read_bytes()
DIGEST = hashlib.sha256(DUNE).hexdigest()


class Server:
    """Runs until it's stopped or its `with` ends."""

    def __init__(self, data="data", port=PORT):
        self.policy = pathlib.Path(f"policy-{port}.json")
        self.policy.write_text("{}")
        command = [os.environ["PROGRAM"], "--listen", f"127.0.0.1:{port}", "--data", data,
                   "--policy", self.policy]
        self.process = subprocess.Popen(command, stdout=subprocess.PIPE, stderr=subprocess.PIPE,
                                        text=True, umask=0o022)
        self.log = queue.Queue()
        threading.Thread(target=lambda: [*map(self.log.put, self.process.stderr)]).start()

    def __enter__(self):
        assert self.process.stdout.readline().startswith("listening")
        return self

    def __exit__(self, *_):
        self.process.kill()
        self.process.wait()

    def stop(self):
        self.process.terminate()
        assert self.process.wait(60) == 0

    def expect_logged(self, text):
        while text not in self.log.get(timeout=60):
            pass

    def reload(self, **policy):
        self.policy.write_text(json.dumps(policy))
        self.process.send_signal(signal.SIGHUP)
        self.expect_logged("policy reloaded")


class Upload:
    """`line` is the server's latest, `asked` is the ranges of it that are still to be sent, and
    `sent` counts the bytes so far."""

    def __init__(self, name, digest=DIGEST, port=PORT):
        self.name, self.sent = name, 0
        self.socket = socket.create_connection(("127.0.0.1", port), timeout=120)
        self.lines = self.socket.makefile()
        self.socket.sendall(f"UPLOAD {name} {len(DUNE)} {digest}".strip().encode() + b"\n")
        self.read_line()

    def read_line(self):
        self.line = self.lines.readline().strip()
        ranges = self.line.split()[1:] if self.line.startswith("SEND ") else []
        self.asked = [tuple(map(int, text.split("+"))) for text in ranges]

    def send(self, start, size):
        self.socket.sendall(memoryview(DUNE)[start:start + size])
        self.sent += size

    def answer(self):
        for start, size in self.asked:
            self.send(start, size)
        self.read_line()

    def pause(self):
        while not self.asked[0][0] <= CUT < sum(self.asked[0]):
            self.answer()
        start, size = self.asked[0]
        self.send(start, CUT - start)
        self.asked[0] = (CUT, start + size - CUT)
        return self

    def cut(self):
        self.pause().socket.shutdown(socket.SHUT_WR)
        with contextlib.suppress(ConnectionResetError):
            assert self.lines.read() == ""

    def expect_published(self, data="data"):
        while self.asked:
            self.answer()
        assert self.line == f"PUBLISHED {self.name}", self.line
        assert pathlib.Path(data, "published", self.name).read_bytes() == DUNE
        return self

    def expect_no_storage(self):
        assert self.line.startswith("ERROR storage "), self.line

    def expect_resumed(self, data="data"):
        assert self.expect_published(data).sent <= len(DUNE) - CUT + MIB


def identity(path):
    """Differs once the file or folder has been changed in any way."""
    found = path.lstat()
    return found.st_ino, found.st_mode, found.st_size, found.st_mtime_ns, found.st_ctime_ns


def leave_photographs_alone():
    names = ["incoming/wedding/one.plate", "incoming/two.plate", "kept/one.plate"]
    photographs = [pathlib.Path("site", name) for name in names]
    for path in photographs:
        path.parent.mkdir(0o755, parents=True, exist_ok=True)
        path.write_text("mine")
    before = [*map(identity, photographs)]

    with Server("site"):
        Upload("a").cut()
        _paused = Upload("b", digest="").pause()
        drafts = [*pathlib.Path("site").rglob("draft")]
        assert [draft.parent.stat().st_mode & 0o077 for draft in drafts] == [0, 0]
    with Server("site") as server:
        assert sorted(os.listdir("site/incoming")) == ["two.plate", "wedding"]
        Upload("a").expect_resumed("site")
        server.reload(keep_seconds=0)
        server.stop()
    assert [*map(identity, photographs)] == before


def refuse_what_is_no_folder():
    os.mkdir("site")
    os.mkdir("outside")
    for path in map(pathlib.Path, ["site/incoming", "site/kept"]):
        for make in [path.touch, lambda: os.mkfifo(path), lambda: path.symlink_to("nowhere"),
                     lambda: path.symlink_to("../outside")]:
            make()
            before = identity(path)
            server = Server("site")
            try:
                assert server.process.wait(60) == 1
            finally:
                server.process.kill()
            server.expect_logged(str(path))
            assert identity(path) == before
            path.unlink()


def shell(command):
    subprocess.run(command, shell=True, check=True)


def inventory():
    data = pathlib.Path("data")
    return {path: identity(path) for path in [data, *data.rglob("*")]}


def leave_the_new_folder_to_a_second_server():
    for prepare, swap in [("", "mv data old"), ("", "rm -rf data"),
                          ("mkdir a b; ln -s a data", "ln -sfn b data"),
                          ("mkdir a b; ln -s $PWD/a data", "ln -sfn $PWD/b data")]:
        shell(f"rm -rf data old a b; {prepare}")
        with Server() as first:
            shell(swap)
            with Server(port=PORT + 1):
                Upload("one").expect_no_storage()
                first.expect_logged(MOVED)
                Upload("two", port=PORT + 1).expect_published()
                first.stop()
                assert os.listdir("data/published") == ["two"]
                Upload("three", digest="", port=PORT + 1).expect_published()


def leave_a_copy_alone():
    with Server() as first:
        Upload("a").cut()
        paused = Upload("b").pause()
        shell("mv data old; cp -a old data")
        before = inventory()
        paused.answer()
        paused.expect_no_storage()
        first.expect_logged(MOVED)
        first.reload(keep_seconds=0)
        first.stop()
        assert inventory() == before
    with Server():
        Upload("a").expect_resumed()


def leave_a_second_servers_kept_uploads_alone():
    with Server() as first:
        Upload("a").cut()
        paused = Upload("b").pause()
        shell("mv data old; cp -a old data")
        with Server(port=PORT + 1):
            paused.answer()
            paused.expect_no_storage()
            first.reload(keep_seconds=0)
            first.stop()
            Upload("a", port=PORT + 1).expect_resumed()


def publish_after_archiving():
    with Server():
        Upload("x").expect_published()
        paused = Upload("y").pause()
        shell("mv data/published archive")
        before = identity(pathlib.Path("archive/x"))
        assert paused.expect_published().sent == len(DUNE)
        assert os.stat("data/published").st_mode == os.stat("archive").st_mode
        assert Upload("x").expect_published().sent == len(DUNE)
        assert identity(pathlib.Path("archive/x")) == before


def refuse_offers_with_nowhere_to_publish():
    with Server() as server:
        shell("rmdir data/published; echo mine > data/published")
        before = inventory()
        Upload("dune").expect_no_storage()
        server.expect_logged("data/published")
        assert inventory() == before
        os.remove("data/published")
        Upload("dune").expect_published()


os.umask(0o022)
for case in [leave_photographs_alone, refuse_what_is_no_folder,
             leave_the_new_folder_to_a_second_server, leave_a_copy_alone,
             leave_a_second_servers_kept_uploads_alone, publish_after_archiving,
             refuse_offers_with_nowhere_to_publish]:
    began = time.monotonic()
    with tempfile.TemporaryDirectory(dir=os.getcwd()) as folder, contextlib.chdir(folder):
        case()
    print(f"{case.__name__}: {time.monotonic() - began:.2f} s")
