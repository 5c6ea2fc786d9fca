#!/usr/bin/env python3
"""Changes the built server's policy with real signals and files, around uploads of 144 MB."""
import contextlib, hashlib, json, os, pathlib, queue, shutil, signal, socket, subprocess
import threading, time

PORT = int(os.environ["PORT"])
MIB = 1 << 20
CUT = 32 + 100_000_000
POLICY = pathlib.Path("policy.json")
ONLY_CMYK = "REJECTED color the color space is sRGB, but the site takes CMYK"
TOO_SMALL = "REJECTED dimensions the image is 6000x4000, but each side must be 5000 to 100000 pixels"


def sample(*options):
    subprocess.run([f"{os.environ['BIN']}/sample", "sample.plate", *options], check=True)
    return pathlib.Path("sample.plate").read_bytes()


DUNE = sample()
DIGEST = hashlib.sha256(DUNE).hexdigest()
CMYK = sample("--color", "CMYK", "--width", "1000", "--height", "1000")


class Server:
    """Runs until the end of its `with`, and has to stop cleanly then."""

    def __init__(self, policy):
        command = [os.environ["PROGRAM"], "--listen", f"127.0.0.1:{PORT}"]
        if policy is not None:
            POLICY.write_text(json.dumps(policy))
            command += ["--policy", POLICY]
        self.process = subprocess.Popen(command, stdout=subprocess.PIPE, stderr=subprocess.PIPE,
                                        text=True, env={**os.environ, "STET_MEMORY": "300M"})
        self.reload_lines = queue.Queue()
        threading.Thread(target=self.read_log, daemon=True).start()
        assert self.process.stdout.readline().startswith("listening")

    def __enter__(self):
        return self

    def __exit__(self, *_):
        self.process.terminate()
        try:
            assert self.process.wait(60) == 0
        finally:
            self.process.kill()

    def read_log(self):
        for line in self.process.stderr:
            if line.startswith("policy "):
                self.reload_lines.put(line.strip())

    def signal(self):
        self.process.send_signal(signal.SIGHUP)
        return self.reload_lines.get(timeout=60)

    def reload(self, **policy):
        pathlib.Path("new.json").write_text(json.dumps(policy))
        os.replace("new.json", POLICY)
        assert self.signal() == "policy reloaded"


class Upload:
    """`line` is the server's latest, and `sent` counts the bytes that it has asked for."""

    def __init__(self, name="dune", file=DUNE, digest=""):
        self.name, self.file, self.sent = name, memoryview(file), 0
        self.socket = socket.create_connection(("127.0.0.1", PORT), timeout=120)
        self.lines = self.socket.makefile()
        self.socket.sendall(f"UPLOAD {name} {len(file)} {digest}".strip().encode() + b"\n")
        self.line = self.lines.readline().strip()

    def finish(self, at_cut=lambda: True):
        """Returns the verdict, or hangs up if `at_cut` returns False in the middle of the pixels."""
        with self.socket, self.lines:
            while self.line.startswith("SEND "):
                for start, size in (map(int, text.split("+")) for text in self.line.split()[1:]):
                    self.sent += size
                    middle = CUT if start <= CUT < start + size else start
                    self.socket.sendall(self.file[start:middle])
                    if middle == CUT and at_cut() is False:
                        self.socket.shutdown(socket.SHUT_WR)
                        with contextlib.suppress(ConnectionResetError):
                            assert self.lines.read() == ""
                        return None
                    self.socket.sendall(self.file[middle:start + size])
                self.line = self.lines.readline().strip()
        return self.line

    def expect_published(self, **options):
        assert self.finish(**options) == f"PUBLISHED {self.name}", self.line
        assert pathlib.Path("data/published", self.name).read_bytes() == self.file.obj
        return self


def change_only_at_the_signal():
    with Server({}) as server:
        assert Upload("print", CMYK).finish().startswith("REJECTED color ")
        POLICY.write_text('{"color_spaces": ["CMYK"]}')
        assert Upload("print", CMYK).finish().startswith("REJECTED color ")
        assert server.signal() == "policy reloaded"
        Upload("print", CMYK).expect_published()
        assert Upload().finish() == ONLY_CMYK


def go_back_to_defaults():
    with Server({"min_side": 5_000}) as server:
        assert Upload().finish() == TOO_SMALL
        server.reload(max_file_bytes=144_067_821)
        assert Upload().line.startswith("REJECTED too-large ")
        server.reload(max_file_bytes=144_067_822)
        Upload().expect_published()


def write_zeros(size):
    with POLICY.open("wb") as file:
        file.truncate(size)


def outlast_bad_files():
    texts = ['{"min_side": ', '{"min_side": 1000, "min_sid": 5}', '{"min_side": 10, "max_side": 5}',
             "", '{"bit_depths":' + "[" * 1_000_000]
    makers = [lambda text=text: POLICY.write_text(text) for text in texts] + [
        lambda: None,
        lambda: os.mkfifo(POLICY),
        lambda: POLICY.symlink_to("/dev/zero"),
        lambda: POLICY.symlink_to("."),
        lambda: POLICY.symlink_to(POLICY),
        lambda: write_zeros(900 * MIB),  # This is more than the server's memory.
        lambda: write_zeros(16 << 30),
    ]
    with Server({"min_side": 5_000}) as server:
        for make in makers:
            POLICY.unlink(missing_ok=True)
            make()
            assert server.signal().startswith("policy not reloaded: ")
            assert Upload().finish() == TOO_SMALL
        server.reload()
        Upload().expect_published()


def take_only_a_list_of_depths():
    with Server({"bit_depths": [8]}) as server:
        for depths in ["8/16", "8bit", "1632", "CBA=", "", "16", 16]:
            POLICY.write_text(json.dumps({"bit_depths": depths}))
            line = server.signal()
            assert line.startswith("policy not reloaded: ") and line.endswith("bit_depths must be a list")
            assert Upload().finish() == "REJECTED depth the image has 16 bits per channel, but the site takes 8"
            assert subprocess.run(server.process.args, timeout=60).returncode == 2
        server.reload(bit_depths=[8, 16])
        Upload().expect_published()


def keep_connections_open():
    with Server({}) as server:
        upload = Upload().expect_published(at_cut=lambda: server.reload(color_spaces=["sRGB", "CMYK"]))
        assert upload.sent == len(DUNE)


def rule_out_an_upload_under_way():
    with Server({}) as server:
        upload = Upload()
        assert upload.finish(at_cut=lambda: server.reload(color_spaces=["CMYK"])) == ONLY_CMYK
        assert upload.sent < CUT + 16 * MIB and os.listdir("data/published") == []


def limit_what_is_kept():
    with Server({}) as server:
        for name in "abc":
            Upload(name, digest=DIGEST).finish(at_cut=lambda: False)
        server.reload(max_kept_bytes=300_000_000)
        assert len(os.listdir("data/kept")) == 2
        first = Upload("a", digest=DIGEST)
        assert first.line == "SEND 0+32"
        first.expect_published()
        assert Upload("b", digest=DIGEST).expect_published().sent <= len(DUNE) - CUT + MIB
        assert len(os.listdir("data/kept")) == 1
        server.reload(keep_seconds=0)
        assert os.listdir("data/kept") == []


def go_on_without_a_policy():
    with Server(None) as server:
        for _ in range(3):
            assert server.signal().startswith("policy not reloaded: ")
        assert Upload("print", CMYK).finish().startswith("REJECTED color ")
        Upload().expect_published()


for case in [change_only_at_the_signal, go_back_to_defaults, outlast_bad_files,
             take_only_a_list_of_depths, keep_connections_open, rule_out_an_upload_under_way,
             limit_what_is_kept, go_on_without_a_policy]:
    began = time.monotonic()
    case()
    print(f"{case.__name__}: {time.monotonic() - began:.2f} s")
    shutil.rmtree("data")
