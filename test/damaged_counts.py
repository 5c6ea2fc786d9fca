#!/usr/bin/env python3
"""Damages the built server's counts, where real locks and real kills decide what happens."""
import contextlib, filecmp, os, pathlib, socket, subprocess, time

PORT = int(os.environ["PORT"])
BIN = os.environ["BIN"]
DISCARDED = b"counts are damaged"


@contextlib.contextmanager
def server(port=PORT):
    command = [os.environ["PROGRAM"], "--listen", f"127.0.0.1:{port}"]
    with subprocess.Popen(command, stdout=subprocess.PIPE, stderr=subprocess.PIPE) as process:
        try:
            yield process
        finally:
            process.terminate()


def is_listening(process):
    return process.stdout.readline().startswith(b"listening")


def log_of(process):
    process.terminate()
    return process.communicate(timeout=60)[1]


def overwrite_counts():
    for path in pathlib.Path("data/tallies").iterdir():
        path.write_bytes(b"x" * path.stat().st_size)


subprocess.run([f"{BIN}/sample", "dune.plate", "--width", "1000", "--height", "1000"], check=True)
file = pathlib.Path("dune.plate").read_bytes()

# Before each answer, the counts are overwritten and a second server is started.
with server() as first:
    assert is_listening(first)
    with socket.create_connection(("127.0.0.1", PORT), timeout=60) as connection:
        connection.sendall(f"UPLOAD dune {len(file)}\n".encode())
        lines = connection.makefile()
        while (line := lines.readline()).startswith("SEND "):
            overwrite_counts()
            with server(0) as second:
                assert second.wait(60) == 3
            for start, size in (map(int, text.split("+")) for text in line.split()[1:]):
                connection.sendall(file[start:start + size])
    assert line == "PUBLISHED dune\n", line

# Of several servers that start together, one discards the counts and serves.
for _ in range(20):
    overwrite_counts()
    with contextlib.ExitStack() as stack:
        rivals = [stack.enter_context(server(0)) for _ in range(4)]
        winners = [rival for rival in rivals if is_listening(rival)]
        assert len(winners) == 1, f"{len(winners)} servers started"
        assert all(rival.wait(60) == 3 for rival in rivals if rival not in winners)
        assert DISCARDED in log_of(winners[0])

# A server that's killed as it starts leaves data that the next one opens, and then tidies.
for delay_ms in range(20):
    overwrite_counts()
    with server() as killed:
        time.sleep(delay_ms / 1000)
        killed.kill()
    with server() as restarted:
        assert is_listening(restarted), log_of(restarted)
    assert sorted(os.listdir("data")) == ["incoming", "published", "tallies"]

with server() as last:
    assert is_listening(last) and DISCARDED not in log_of(last)
assert filecmp.cmp("dune.plate", "data/published/dune", shallow=False)
