"""What the scripts share: files, a running server and a client.

The plates and the client here are written from README.md, and share no code with the server. The
test runner sets PROGRAM, BIN and PORT, and doesn't run this file, which has no #! line.
"""
import bisect, contextlib, hashlib, json, os, pathlib, queue, signal, socket, struct, subprocess
import tempfile, threading, time, zlib

PORT = int(os.environ["PORT"])
BIN = os.environ["BIN"]
MIB = 1 << 20

# The offset that follows the default sample's first 100,000,000 bytes of pixels.
CUT = 32 + 100_000_000


def run_cases(*cases):
    """Runs each in an empty folder of its own."""
    for case in cases:
        began = time.monotonic()
        with tempfile.TemporaryDirectory(dir=os.getcwd()) as folder, contextlib.chdir(folder):
            case()
        print(f"{case.__name__}: {time.monotonic() - began:.2f} s")


def wait_until(is_done, seconds=60):
    deadline = time.monotonic() + seconds
    while not is_done():
        assert time.monotonic() < deadline, "it never happened"
        time.sleep(0.05)


def sample(path, **options):
    """Runs the built sample writer, and returns the bytes that it wrote."""
    flags = [word for name, value in options.items() for word in [f"--{name}", str(value)]]
    subprocess.run([f"{BIN}/sample", path, *flags], check=True)
    return pathlib.Path(path).read_bytes()


def start_client(path, *flags, port=PORT):
    """Starts the built client."""
    command = [f"{BIN}/send", path, "--to", f"127.0.0.1:{port}", *flags]
    return subprocess.Popen(command, stdout=subprocess.PIPE, stderr=subprocess.PIPE, text=True)


def run_client(path, *flags):
    """Returns the built client's exit code and output."""
    with start_client(path, *flags) as client:
        output, _ = client.communicate()
    return client.returncode, output


def digest_of(file):
    return hashlib.sha256(file).hexdigest()


def published(name, data="data"):
    return pathlib.Path(data, "published", name).read_bytes()


class Plate:
    """Builds a file, a part at a time."""

    def __init__(self):
        self.bytes = bytearray(32)

    def add(self, tag, contents):
        """Adds a part and a byte of padding, and returns a pointer to the part."""
        pointer = struct.pack(">4sQQI", tag, len(self.bytes), len(contents), zlib.crc32(contents))
        self.bytes += contents + b"."
        return pointer

    def directory(self, pointers):
        return self.add(b"DIR ", b"".join(pointers))

    def descriptions(self, side, description_size=100):
        """Adds the four descriptions of a gray square, and returns pointers to them."""
        credits = b"creator=Ann\ncopyright=2027\n".ljust(description_size, b"\n")
        color = b"\x01\x04Gray".ljust(description_size - 2, b"\0") + b"\xff\xff"
        rows = (description_size - 4) // 36
        preview = struct.pack(">HH", 36, rows) + b"\xff".ljust(36 * rows, b"\0")
        return [
            self.add(b"DIMS", struct.pack(">IIBB", side, side, 1, 8)),
            self.add(b"COLR", color),
            self.add(b"CRED", credits),
            self.add(b"PREV", preview),
        ]

    def finish(self, pointers):
        root = self.directory(pointers)
        return b"PLATE01\n" + root + bytes(self.bytes[32:])


class Server:
    """A server that may or may not start. If it's still running when its `with` ends, it's killed.

    With no `policy`, it gets no --policy. Any other options are for `subprocess.Popen`.
    """

    def __init__(self, policy=None, data="data", port=PORT, **options):
        command = [os.environ["PROGRAM"], "--listen", f"127.0.0.1:{port}", "--data", data]
        self.policy_file = pathlib.Path(f"policy-{port}.json")
        if policy is not None:
            self.policy_file.write_text(json.dumps(policy))
            command += ["--policy", self.policy_file]
        self.process = subprocess.Popen(command, stdout=subprocess.PIPE, stderr=subprocess.PIPE,
                                        text=True, **options)
        self.was_killed = False
        self.log = queue.Queue()
        self.log_reader = threading.Thread(target=lambda: [*map(self.log.put, self.process.stderr)])
        self.log_reader.start()

    def __enter__(self):
        return self

    def __exit__(self, *_):
        self.kill()

    def has_started(self):
        """Waits until it listens or exits. Ask just once."""
        return self.process.stdout.readline().startswith("listening")

    def exit_code(self):
        return self.process.wait(60)

    def stop(self):
        self.process.terminate()
        assert self.exit_code() == 0

    def kill(self):
        self.was_killed = True
        self.process.kill()
        self.process.wait()

    def expect_logged(self, text):
        """Reads the log as far as the next line that has this text, and returns that line."""
        while text not in (line := self.log.get(timeout=60)):
            pass
        return line.strip()

    def rest_of_log(self):
        """Waits for the server to exit."""
        self.log_reader.join(60)
        return "".join(self.log.queue)

    def signal_reload(self):
        """Sends SIGHUP, and returns the server's line about it."""
        self.process.send_signal(signal.SIGHUP)
        return self.expect_logged("reloaded")

    def reload(self, **policy):
        pathlib.Path("new.json").write_text(json.dumps(policy))
        os.replace("new.json", self.policy_file)
        assert self.signal_reload() == "policy reloaded"


@contextlib.contextmanager
def serving(*arguments, **options):
    """A `Server` that has to start, and to stop cleanly at the end unless the script kills it."""
    with Server(*arguments, **options) as server:
        assert server.has_started(), server.rest_of_log()
        yield server
        if not server.was_killed:
            server.stop()


class Upload:
    """One offer, whose requests all have to be for new bytes that the file has.

    `line` is the server's latest, and `sent` counts the bytes so far. `asked` has the start and the
    end of each range so far, and `unsent` has what's left of the latest request.
    """

    def __init__(self, name, file, digest="", port=PORT):
        self.name, self.file = name, file
        self.sent, self.asked, self.asked_in_order = 0, [], []
        self.socket = socket.create_connection(("127.0.0.1", port), timeout=120)
        self.lines = self.socket.makefile()
        self.socket.sendall(f"UPLOAD {name} {len(file)} {digest}".strip().encode() + b"\n")
        self._read_line()

    def _read_line(self):
        self.line, self.unsent = self.lines.readline().removesuffix("\n"), []
        if not self.line.startswith("SEND "):
            return self.close()
        for start, size in (map(int, text.split("+")) for text in self.line.split()[1:]):
            self._add_range(start, start + size)

    def _add_range(self, start, end):
        index = bisect.bisect(self.asked_in_order, (start, end))
        neighbors = self.asked_in_order[max(index - 1, 0):index + 1]
        is_new = all(end <= other[0] or other[1] <= start for other in neighbors)
        assert is_new and start < end <= len(self.file), f"{self.name} heard {self.line}"
        self.asked_in_order.insert(index, (start, end))
        self.asked.append((start, end))
        self.unsent.append((start, end))

    def _send(self, ranges):
        self.socket.sendall(b"".join(memoryview(self.file)[start:end] for start, end in ranges))
        self.sent += sum(end - start for start, end in ranges)

    def answer(self):
        """Sends the rest of the latest request, and reads the next line."""
        self._send(self.unsent)
        self._read_line()

    def finish(self):
        """Answers every request, and returns the verdict."""
        while self.unsent:
            self.answer()
        return self.line

    def pause(self, offset=CUT):
        """Answers until the next byte would be the one at this offset."""
        while not (found := [span for span in self.unsent if span[0] <= offset < span[1]]):
            assert self.unsent, self.line
            self.answer()
        [(start, end)] = found
        index = self.unsent.index((start, end))
        self._send(self.unsent[:index] + [(start, offset)])
        self.unsent[:index + 1] = [(offset, end)]
        return self

    def hang_up(self):
        """Waits for the server to have seen that."""
        self.socket.shutdown(socket.SHUT_WR)
        with contextlib.suppress(ConnectionResetError):
            assert self.lines.read() == ""
        self.close()

    def cut(self, offset=CUT):
        self.pause(offset).hang_up()

    def close(self):
        self.lines.close()
        self.socket.close()

    def expect_published(self, data="data"):
        assert self.finish() == f"PUBLISHED {self.name}", self.line
        assert published(self.name, data) == self.file, f"{self.name} has other bytes"
        return self

    def expect_resumed(self, data="data", max_lost=MIB):
        """For a default sample that was cut at `CUT`, and so lacks just the rest of its pixels."""
        starts, ends = zip(*self.expect_published(data).asked)
        assert CUT - max_lost <= starts[0] <= CUT, starts[0]
        assert starts[1:] == ends[:-1] and ends[-1] == 32 + 144_000_000
