#!/usr/bin/env python3
"""Cuts off and resumes 144 MB uploads to the built server, with real sockets, kills and clocks."""
import contextlib, hashlib, json, os, pathlib, shutil, socket, struct, subprocess, time, zlib

PORT = int(os.environ["PORT"])
BIN = os.environ["BIN"]
MIB = 1 << 20
PIXELS_END = 32 + 144_000_000
CUT = 32 + 100_000_000
STALE = "ERROR stale what was kept can't be used, so offer the file again"

subprocess.run([f"{BIN}/sample", "dune.plate"], check=True)
DUNE = pathlib.Path("dune.plate").read_bytes()
DUNE_DIGEST = hashlib.sha256(DUNE).hexdigest()


@contextlib.contextmanager
def server(**policy):
    pathlib.Path("policy.json").write_text(json.dumps(policy))
    command = [os.environ["PROGRAM"], "--listen", f"127.0.0.1:{PORT}", "--policy", "policy.json"]
    with subprocess.Popen(command, stdout=subprocess.PIPE) as process:
        try:
            assert process.stdout.readline().startswith(b"listening")
            yield process
        finally:
            process.terminate()


class Upload:
    """`line` is the server's latest, and `asked` is the ranges that it has asked for."""

    def __init__(self, name="dune", file=DUNE, digest=DUNE_DIGEST):
        self.file, self.asked = memoryview(file), []
        self.socket = socket.create_connection(("127.0.0.1", PORT), timeout=120)
        self.lines = self.socket.makefile()
        self.socket.sendall(f"UPLOAD {name} {len(file)} {digest}\n".encode())
        self.line = self.lines.readline().strip()

    def answer(self, stop=None):
        """Answers until there's a verdict, or the next byte would be the one at offset `stop`."""
        while self.line.startswith("SEND "):
            for start, size in (map(int, text.split("+")) for text in self.line.split()[1:]):
                self.asked.append((start, start + size))
                if stop is not None and start <= stop < start + size:
                    self.socket.sendall(self.file[start:stop])
                    return self
                self.socket.sendall(self.file[start:start + size])
            self.line = self.lines.readline().strip()
        self.close()
        return self

    def cut(self, stop=CUT):
        self.answer(stop).hang_up()

    def hang_up(self):
        """Waits for the server to have seen that."""
        self.socket.shutdown(socket.SHUT_WR)
        with contextlib.suppress(ConnectionResetError):
            assert self.lines.read() == ""
        self.close()

    def close(self):
        self.lines.close()
        self.socket.close()


def kept_files():
    return [path for path in pathlib.Path("data/kept").rglob("*") if path.is_file()]


def wait_until(is_done, seconds=60):
    deadline = time.monotonic() + seconds
    while not is_done():
        assert time.monotonic() < deadline, "it never happened"
        time.sleep(0.05)


def expect_published(upload, name="dune"):
    assert upload.line == f"PUBLISHED {name}", upload.line
    assert pathlib.Path("data/published", name).read_bytes() == upload.file.obj


def expect_resumed(earliest, name="dune"):
    upload = Upload(name).answer()
    expect_published(upload, name)
    starts, ends = zip(*upload.asked)
    assert earliest <= starts[0] <= CUT and starts[1:] == ends[:-1] and ends[-1] == PIXELS_END


def has_written(offset):
    with open(next(pathlib.Path("data/kept").glob("*/draft")), "rb") as draft:
        return os.pread(draft.fileno(), 6, offset - 6) == DUNE[offset - 6:offset]


def resume_and_retry():
    with server():
        Upload().cut()
        assert all(path.parent.stat().st_mode & 0o077 == 0 for path in kept_files())
        expect_resumed(CUT - MIB)
        assert kept_files() == []
        again = Upload().answer()
        assert again.line == "PUBLISHED dune" and again.asked == []


def resume_after_restart():
    with server():
        Upload().cut()
    with server():
        expect_resumed(CUT - MIB)


def resume_after_stop():
    for stop, lost in [(subprocess.Popen.terminate, MIB), (subprocess.Popen.kill, 64 * MIB)]:
        with server() as process:
            first = Upload(f"lost-{lost}").answer(CUT)
            wait_until(lambda: has_written(CUT - MIB))
            assert Upload(f"lost-{lost}").answer().line.startswith("ERROR busy ")
            stop(process)
            process.wait(60)
            first.close()
        with server():
            expect_resumed(CUT - lost, f"lost-{lost}")


def padded_plate(padding):
    """Returns a good file of 4 MB, with this byte just after its header."""
    body, root = bytearray(padding), b""
    for tag, part in [
        (b"PIXL", bytes(2_000 * 2_000)),
        (b"DIMS", struct.pack(">IIBB", 2_000, 2_000, 1, 8)),
        (b"COLR", b"\x01\x04Gray\0\0\xff\xff"),
        (b"CRED", b"creator=Ann\ncopyright=2027\n"),
        (b"PREV", b"\0\x02\0\x01\0\xff"),
    ]:
        root += struct.pack(">4sQQI", tag, 32 + len(body), len(part), zlib.crc32(part))
        body += part
    pointer = struct.pack(">4sQQI", b"DIR ", 32 + len(body), len(root), zlib.crc32(root))
    file = b"PLATE01\n" + pointer + body + root
    return file, hashlib.sha256(file).hexdigest()


def never_mix_two_files():
    (original, digest), (changed, changed_digest) = padded_plate(b"a"), padded_plate(b"b")
    with server():
        Upload("a", original, digest).cut(33 + 3 * MIB)
        upload = Upload("a", changed, changed_digest).answer()
        expect_published(upload, "a")
        assert sum(end - start for start, end in upload.asked) == len(changed)
        assert kept_files() == []

        assert Upload("b", changed, digest).answer().line.startswith("REJECTED wrong-digest ")
        assert kept_files() == []
        Upload("b", changed, digest).cut(33 + 3 * MIB)
        assert Upload("b", original, digest).answer().line == STALE
        assert os.listdir("data/published") == ["a"]
        upload = Upload("b", original, digest).answer()
        expect_published(upload, "b")
        assert upload.asked[0] == (0, 32)


def judge_again():
    with server():
        Upload().cut()
    with server(min_side=5_000):
        upload = Upload().answer()
        assert upload.line == STALE and upload.asked == []
        assert Upload().answer().line.startswith("REJECTED dimensions ")


def start_despite_damage():
    with server():
        Upload().cut()
    for path in kept_files():
        path.write_bytes(b"x" * path.stat().st_size)

    # Opening this would wait forever.
    os.mkdir(f"data/kept/{'a' * 32}")
    os.mkfifo(f"data/kept/{'a' * 32}/progress")
    with server():
        expect_published(Upload().answer())
        assert os.listdir("data/kept") == []


def stay_within_limits():
    with server(max_kept_bytes=300_000_000):
        for name in "abc":
            Upload(name).cut()
        assert Upload("a").line == "SEND 0+32"
        for name in "bc":
            expect_resumed(CUT - MIB, name)
    with server(keep_seconds=2):
        Upload().cut()
        wait_until(lambda: kept_files() == [], 62)


def displace_nothing_for_a_lost_name():
    subprocess.run([f"{BIN}/sample", "bo.plate", "--creator", "Bo"], check=True)
    rival = pathlib.Path("bo.plate").read_bytes()
    for is_hang_up in [True, False]:
        shutil.rmtree("data", ignore_errors=True)
        with server(max_kept_bytes=300_000_000):
            for name in "ab":
                Upload(name).cut()
            paused = Upload("c").answer(CUT)
            expect_published(Upload("c", rival, "").answer(), "c")
            if is_hang_up:
                paused.hang_up()
        with server(max_kept_bytes=300_000_000):
            assert len(os.listdir("data/kept")) == 2
            for name in "ab":
                expect_resumed(CUT - MIB, name)


for case in [resume_and_retry, resume_after_restart, resume_after_stop, never_mix_two_files,
             judge_again, start_despite_damage, stay_within_limits,
             displace_nothing_for_a_lost_name]:
    began = time.monotonic()
    case()
    print(f"{case.__name__}: {time.monotonic() - began:.2f} s")
    shutil.rmtree("data")
