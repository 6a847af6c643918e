#!/usr/bin/env python3
# Strangers ask for more than the server has memory for, and never read it. The game has to go on
# for a player who's already there. The test runner sets PROGRAM and PORT.
import contextlib
import os
import pathlib
import re
import resource
import socket
import subprocess
import time

PORT = int(os.environ["PORT"])
STRANGERS = 400
FULL_CREW = 1000


def start(data, memory, tick):
    server = subprocess.Popen(
        [os.environ["PROGRAM"], "--listen", f"127.0.0.1:{PORT}", "--data", data,
         "--tick", tick, "--joins-per-hour", str(FULL_CREW)],
        env={**os.environ, "STET_MEMORY": memory},
        stdout=subprocess.PIPE, stderr=open("log", "w"))
    assert server.stdout.readline().startswith(b"listening on")
    return server


# One address can't fill the server, so ten clients come from each.
def address_of(number):
    return (f"127.0.1.{1 + number // 10}", 0)


class Client:
    def __init__(self, address=None):
        self.socket = socket.create_connection(("127.0.0.1", PORT), 30, address)
        self.lines = self.socket.makefile()

    # Returns the first line of the reply.
    def ask(self, line):
        self.socket.sendall(line.encode() + b"\n")
        return next(heard for heard in self.lines if re.match("ok:|no:|error:|bye:|Tick", heard))

    def tick(self):
        return int(re.match(r"Tick (\d+)", self.ask("sea"))[1])


def deaf_stranger(address, line):
    stranger = socket.socket()
    stranger.bind(address)
    stranger.settimeout(30)
    # These keep the kernel from taking the replies off the server's hands.
    stranger.setsockopt(socket.SOL_SOCKET, socket.SO_RCVBUF, 1024)
    stranger.setsockopt(socket.IPPROTO_TCP, socket.TCP_MAXSEG, 100)
    with contextlib.suppress(ConnectionError):  # A full server may turn them away.
        stranger.connect(("127.0.0.1", PORT))
        stranger.send(f"{line}\n".encode() * 10_000)
    return stranger


def play_through_flood(line):
    server = start(f"data-{line}", "32M", "100ms")
    try:
        player = Client()
        assert player.ask("join ann").startswith("ok:")
        assert player.ask("inhabit stinger").startswith("ok:")
        strangers = [deaf_stranger(address_of(i), line) for i in range(STRANGERS)]
        last, deadline = player.tick() + 40, time.monotonic() + 60
        while player.tick() < last:
            assert time.monotonic() < deadline, "time has stopped"
            assert player.ask("signal hello").startswith("ok:")
            time.sleep(0.2)

        log = pathlib.Path("log").read_text()
        trouble = re.findall("(?:a tick failed|listener: memory is short|task stopped).*", log)
        assert not trouble, sorted(trouble)[0]
        for stranger in strangers:
            stranger.close()
    finally:
        server.kill()
        server.wait()


# What keeps the strangers out mustn't keep out a player for every body.
def admit_full_crew():
    server = start("data", "256M", "1h")
    try:
        crew = []
        for i in range(FULL_CREW):
            crew.append(Client(address_of(i)))
            assert crew[i].ask(f"join p{i}").startswith("ok:")
        assert all(player.ask("news off").startswith("ok:") for player in crew)
    finally:
        server.kill()


resource.setrlimit(resource.RLIMIT_NOFILE, (4096, resource.getrlimit(resource.RLIMIT_NOFILE)[1]))
play_through_flood("help")
play_through_flood("chart")
admit_full_crew()
