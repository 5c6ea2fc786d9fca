#!/usr/bin/env python3
"""Sends 144 MB files by the built client, through a relay that drops connections."""
import contextlib, filecmp, os, socket, subprocess, threading

PORT = int(os.environ["PORT"])
BIN = os.environ["BIN"]
MIB = 1 << 20
WHOLE = (1 << 30, False)


def relay(listener, max_bytes, drops_verdict, carried):
    """Carries one connection, until the client has sent `max_bytes`, and counts what it sent."""
    with listener.accept()[0] as client, socket.create_connection(("127.0.0.1", PORT)) as upstream:
        def carry_lines():
            with contextlib.suppress(OSError), upstream.makefile("rb") as lines:
                for line in lines:
                    if drops_verdict and line.startswith(b"PUBLISHED"):
                        break
                    client.sendall(line)
                client.shutdown(socket.SHUT_WR)

        replies = threading.Thread(target=carry_lines)
        replies.start()
        total = 0
        while total < max_bytes and (chunk := client.recv(min(MIB, max_bytes - total))):
            upstream.sendall(chunk)
            total += len(chunk)
        with contextlib.suppress(OSError):
            upstream.shutdown(socket.SHUT_WR)
        replies.join()
        carried.append(total)


def send_through_relay(file, connections):
    """Returns the client's exit code and output, and the bytes that each connection carried."""
    with socket.create_server(("127.0.0.1", 0)) as listener:
        listener.settimeout(60)
        address = f"127.0.0.1:{listener.getsockname()[1]}"
        command = [f"{BIN}/send", file, "--to", address, "--retries", "3"]
        with subprocess.Popen(command, stdout=subprocess.PIPE, stderr=subprocess.PIPE, text=True) as client:
            carried = []
            for max_bytes, drops_verdict in connections:
                relay(listener, max_bytes, drops_verdict, carried)
            output, errors = client.communicate(timeout=60)
    assert len(errors.splitlines()) == len(connections) - 1, errors
    return client.returncode, output, carried


subprocess.run([f"{BIN}/sample", "dune.plate"], check=True)
subprocess.run([f"{BIN}/sample", "print.plate", "--color", "CMYK"], check=True)
command = [os.environ["PROGRAM"], "--listen", f"127.0.0.1:{PORT}"]
with subprocess.Popen(command, stdout=subprocess.PIPE) as server:
    try:
        assert server.stdout.readline().startswith(b"listening")
        code, output, carried = send_through_relay("dune.plate", [(100_000_000, False), WHOLE])
        assert code == 0 and output.startswith("PUBLISHED dune.plate\n") and carried[1] < 46_000_000
        assert filecmp.cmp("dune.plate", "data/published/dune.plate", shallow=False)

        os.remove("data/published/dune.plate")
        code, output, _ = send_through_relay("dune.plate", [(1 << 30, True), WHOLE])
        assert (code, output) == (0, "PUBLISHED dune.plate\nsent 144,067,822 of 144,067,822 bytes\n")

        assert send_through_relay("print.plate", [WHOLE])[0] == 3
    finally:
        server.terminate()
