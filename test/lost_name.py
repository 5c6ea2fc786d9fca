#!/usr/bin/env python3
"""Takes the name of a 144 MB upload to the built server, during each of its requests in turn."""
import filecmp, itertools, os, shutil, socket, subprocess

PORT = int(os.environ["PORT"])
ADDRESS = f"127.0.0.1:{PORT}"
BIN = os.environ["BIN"]
NAME_TAKEN = "REJECTED name-taken a file with that name is already published\n"


def lose_name_after(answered, file):
    """Returns the number of bytes that were sent, and the line that followed the last of them."""
    with socket.create_connection(("127.0.0.1", PORT), timeout=120) as server:
        lines = server.makefile()
        server.sendall(f"UPLOAD dune {len(file)}\n".encode())
        bytes_sent = 0
        for index in range(answered + 1):
            word, *ranges = lines.readline().split()
            assert word == "SEND", word
            if index == answered:
                subprocess.run([f"{BIN}/send", "rival.plate", "--to", ADDRESS, "--name", "dune"],
                               check=True, stdout=subprocess.DEVNULL)
            for start, size in (map(int, text.split("+")) for text in ranges):
                server.sendall(file[start:start + size])
                bytes_sent += size
        return bytes_sent, lines.readline()


subprocess.run([f"{BIN}/sample", "master.plate"], check=True)
subprocess.run([f"{BIN}/sample", "rival.plate", "--width", "1000", "--height", "1000"], check=True)
with open("master.plate", "rb") as master:
    file = master.read()

for answered in itertools.count():
    with subprocess.Popen([os.environ["PROGRAM"], "--listen", ADDRESS], stdout=subprocess.PIPE) as server:
        try:
            assert server.stdout.readline().startswith(b"listening")
            bytes_sent, line = lose_name_after(answered, file)
            assert line == NAME_TAKEN, (answered, line)
            assert answered > 0 or bytes_sent == 32
            assert filecmp.cmp("rival.plate", "data/published/dune", shallow=False)
            assert os.listdir("data/incoming") == []
        finally:
            server.terminate()

    shutil.rmtree("data")
    if bytes_sent == len(file):
        break
