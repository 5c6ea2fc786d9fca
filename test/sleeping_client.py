#!/usr/bin/env python3
"""Hangs up on the built client while it's suspended, as it is when a laptop's lid is shut."""
import os, signal, socket
from helpers import PORT, start_client

LINE = "ERROR timeout nothing arrived for too long\n"

with open("dune.plate", "wb") as file:
    file.truncate(16 << 20)

with socket.create_server(("127.0.0.1", PORT)) as server:
    server.settimeout(30)
    with start_client("dune.plate") as client:
        with server.accept()[0] as connection:
            connection.recv(100)
            connection.sendall(b"SEND 0+16777216\n")
            connection.recv(100)
            client.send_signal(signal.SIGSTOP)
            os.waitpid(client.pid, os.WUNTRACED)
            connection.sendall(LINE.encode())

        client.send_signal(signal.SIGCONT)
        output, _ = client.communicate(timeout=30)

assert output.startswith(LINE) and client.returncode == 1, (output, client.returncode)
