#!/usr/bin/env python3
"""Sends 144 MB files by the built client, through a relay that drops connections."""
import contextlib, os, socket, threading
from helpers import MIB, PORT, published, sample, serving, start_client

WHOLE = (1 << 30, False)


def relay(listener, max_bytes, drops_verdict, carried):
    """Carries one connection, until the client has sent `max_bytes`, and counts what it sent."""
    with listener.accept()[0] as client, socket.create_connection(("127.0.0.1", PORT)) as upstream:
        def carry_lines():
            with contextlib.suppress(OSError), upstream.makefile("rb") as lines:
                for line in lines:
                    if drops_verdict and line.startswith(b"PUBLISHED"):
                        break
                    client.sendall(line)
                client.shutdown(socket.SHUT_WR)

        replies = threading.Thread(target=carry_lines)
        replies.start()
        total = 0
        while total < max_bytes and (chunk := client.recv(min(MIB, max_bytes - total))):
            upstream.sendall(chunk)
            total += len(chunk)
        with contextlib.suppress(OSError):
            upstream.shutdown(socket.SHUT_WR)
        replies.join()
        carried.append(total)


def send_through_relay(file, connections):
    """Returns the client's exit code and output, and the bytes that each connection carried."""
    with socket.create_server(("127.0.0.1", 0)) as listener:
        listener.settimeout(60)
        with start_client(file, "--retries", "3", port=listener.getsockname()[1]) as client:
            carried = []
            for max_bytes, drops_verdict in connections:
                relay(listener, max_bytes, drops_verdict, carried)
            output, errors = client.communicate(timeout=60)
    assert len(errors.splitlines()) == len(connections) - 1, errors
    return client.returncode, output, carried


dune = sample("dune.plate")
sample("print.plate", color="CMYK")
with serving():
    code, output, carried = send_through_relay("dune.plate", [(100_000_000, False), WHOLE])
    assert code == 0 and output.startswith("PUBLISHED dune.plate\n") and carried[1] < 46_000_000
    assert published("dune.plate") == dune

    os.remove("data/published/dune.plate")
    code, output, _ = send_through_relay("dune.plate", [(1 << 30, True), WHOLE])
    assert (code, output) == (0, "PUBLISHED dune.plate\nsent 144,067,822 of 144,067,822 bytes\n")

    assert send_through_relay("print.plate", [WHOLE])[0] == 3
