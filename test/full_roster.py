#!/usr/bin/env python3
# Takes every name that the built server has room for. The next is refused, and after a crash the
# first and the last can still sign in. The test runner sets PROGRAM and PORT.
import os
import socket
import struct
import subprocess

PORT = int(os.environ["PORT"])
MAX_PLAYERS = 100_000
AT_ONCE = 200


def start():
    server = subprocess.Popen(
        [os.environ["PROGRAM"], "--listen", f"127.0.0.1:{PORT}", "--data", "roster",
         "--joins-per-hour", "1000000"],
        stdout=subprocess.PIPE)
    assert server.stdout.readline().startswith(b"listening on")
    return server


# Sends each line on a connection of its own, and returns the replies.
def ask(lines):
    clients = [socket.create_connection(("127.0.0.1", PORT), timeout=30) for _ in lines]
    for client, line in zip(clients, lines):
        client.sendall(line.encode() + b"\n")
    replies = []
    for client in clients:
        # Closing by a reset frees the local port at once. There aren't 100,000 of them.
        client.setsockopt(socket.SOL_SOCKET, socket.SO_LINGER, struct.pack("ii", 1, 0))
        with client, client.makefile() as heard:
            replies.append(next(line for line in heard if line.startswith(("ok:", "no:", "error:"))))
    return replies


server = start()
try:
    logins = []
    for first in range(0, MAX_PLAYERS, AT_ONCE):
        for reply in ask([f"join p{i:015}" for i in range(first, first + AT_ONCE)]):
            assert reply.startswith("ok:"), reply
            logins.append(reply.split("come back with: ")[1].strip())

    server.kill()
    server.wait()
    server = start()
    assert ask(["join late", logins[0], logins[-1]]) == [
        "no: There's no room for more players.\n",
        "ok: Welcome back, p000000000000000. To see what happened while you were away: diary\n",
        "ok: Welcome back, p000000000099999. To see what happened while you were away: diary\n",
    ]
finally:
    server.kill()
