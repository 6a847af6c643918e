# How the scripts here and in slow/ start the built server and talk to it. The test runner names the
# program and the port in PROGRAM and PORT. A script that's run by hand takes them as arguments.
import contextlib
import os
import pathlib
import re
import resource
import socket
import struct
import subprocess
import sys
import tempfile

PROGRAM, PORT = sys.argv[1:] or (os.environ["PROGRAM"], os.environ["PORT"])
HOST, PORT = "127.0.0.1", int(PORT)
MAX_PLAYERS = 100_000
MAX_BODIES = 1000
TIMEOUT = 30  # seconds

# Enough for a crowd, both here and in a server that isn't given a limit of its own.
resource.setrlimit(resource.RLIMIT_NOFILE, (4096, resource.getrlimit(resource.RLIMIT_NOFILE)[1]))


# Runs a server for the length of a `with`, and then kills it. Without `data`, it has a new game.
@contextlib.contextmanager
def serving(data=None, tick="2s", joins_per_hour=1_000_000, memory=None, files=None, log=None):
    with tempfile.TemporaryDirectory() as folder:
        server = subprocess.Popen(
            [PROGRAM, "--listen", f"{HOST}:{PORT}", "--data", data or folder,
             "--tick", tick, "--joins-per-hour", str(joins_per_hour)],
            env={**os.environ, "STET_MEMORY": memory} if memory else None,
            preexec_fn=files and (lambda: resource.setrlimit(resource.RLIMIT_NOFILE, (files, files))),
            stdout=subprocess.PIPE, stderr=log)
        try:
            assert server.stdout.readline().startswith(b"listening on")
            yield server
        finally:
            server.kill()
            server.wait()


def peak_memory(server):
    return re.search(r"VmHWM.*", pathlib.Path(f"/proc/{server.pid}/status").read_text())[0]


class Client:
    # `address` is the local one that it connects from.
    def __init__(self, address=None, line_end="\n"):
        self.socket = socket.create_connection((HOST, PORT), TIMEOUT, address and (address, 0))
        self.lines = self.socket.makefile()
        self.line_end = line_end

    def send(self, *lines):
        self.socket.sendall("".join(line + self.line_end for line in lines).encode())

    # Skips to the next line that matches, and returns the match.
    def expect(self, pattern):
        for line in self.lines:
            if found := re.search(pattern, line):
                return found
        raise AssertionError(f"the connection ended before {pattern}")

    # Returns the first line of the reply.
    def ask(self, line):
        self.send(line)
        return self.expect("^(ok:|no:|error:|bye:|Tick).*")[0]

    def tick(self):
        return int(re.match(r"Tick (\d+)", self.ask("sea"))[1])

    # Closing by a reset frees the local port at once. There aren't enough of them for every name.
    def close(self):
        self.socket.setsockopt(socket.SOL_SOCKET, socket.SO_LINGER, struct.pack("ii", 1, 0))
        self.lines.close()
        self.socket.close()


# Sends each list of lines on a connection of its own, and returns the lines of each one's replies.
def ask_at_once(scripts):
    clients = [Client() for _ in scripts]
    for client, lines in zip(clients, scripts):
        client.send("news off", *lines, "quit")
    replies = []
    for client in clients:
        client.expect("^ok: News is off")
        *heard, last = client.lines.read().splitlines()
        assert last == "ok: Goodbye.", last
        replies.append(heard)
        client.close()
    return replies


# Returns the line that signs a player in again, from the reply to their `join`.
def login_line(reply):
    assert reply.startswith("ok:"), reply
    return reply.split("come back with: ")[1]
