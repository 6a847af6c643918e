#!/usr/bin/env python3
# Every one of the 100,000 names has had a body and follows, so they all stand in line for the few
# that come open. Ticks have to keep the pace that they have in an empty game.
# Usage: slow/all_following.py PROGRAM PORT
import contextlib
import re
import socket
import struct
import subprocess
import sys
import tempfile
import time

PROGRAM, PORT = sys.argv[1], int(sys.argv[2])
MAX_PLAYERS = 100_000
LARVA = 13


@contextlib.contextmanager
def serving(data, tick):
    server = subprocess.Popen(
        [PROGRAM, "--listen", f"127.0.0.1:{PORT}", "--data", data, "--tick", tick,
         "--joins-per-hour", "1000000"],
        stdout=subprocess.PIPE)
    try:
        assert server.stdout.readline().startswith(b"listening on")
        yield server
    finally:
        server.kill()
        server.wait()


# Sends each list of lines on a connection of its own, and returns all that each is told.
def ask(scripts):
    clients = [socket.create_connection(("127.0.0.1", PORT), timeout=30) for _ in scripts]
    for client, lines in zip(clients, scripts):
        client.sendall("".join(f"{line}\n" for line in ["news off", *lines, "quit"]).encode())
    replies = []
    for client in clients:
        # Closing by a reset frees the local port at once. There aren't 100,000 of them.
        client.setsockopt(socket.SOL_SOCKET, socket.SO_LINGER, struct.pack("ii", 1, 0))
        with client, client.makefile() as heard:
            replies.append(heard.read())
    return replies


def tick():
    return int(re.search(r"Tick (\d+)", ask([["sea"]])[0])[1])


# Returns how many ms a tick and its pause take.
def pace():
    first, began = tick(), time.monotonic()
    time.sleep(10)
    return 1000 * (time.monotonic() - began) / (tick() - first)


with tempfile.TemporaryDirectory() as folder:
    with serving(f"{folder}/empty", "10ms"):
        usual = pace()

    with serving(f"{folder}/full", "1h"):
        for first in range(0, MAX_PLAYERS, LARVA):
            for reply in ask([
                [f"join p{i:015}", f"inhabit {1 + i % LARVA}", "leave", "follow on"]
                for i in range(first, min(first + LARVA, MAX_PLAYERS))
            ]):
                assert reply.count("\nok:") == 6, reply

    with serving(f"{folder}/full", "10ms") as server:
        crowded = pace()
        print(f"a tick and its pause take {crowded:.1f} ms, and {usual:.1f} ms in an empty game")
        print(re.search(r"VmHWM.*", open(f"/proc/{server.pid}/status").read())[0])
        assert "Crew: p0000000000" in ask([["chart"]])[0]
        assert crowded < 1.5 * usual
