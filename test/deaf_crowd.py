#!/usr/bin/env python3
# Strangers ask for more than the server has memory for, and never read it. The game has to go on
# for a player who's already there.
import contextlib
import pathlib
import re
import socket
import time

from harness import HOST, MAX_BODIES, PORT, TIMEOUT, Client, serving

STRANGERS = 400


# One address can't fill the server, so ten clients come from each.
def address_of(number):
    return f"127.0.1.{1 + number // 10}"


def deaf_stranger(address, line):
    stranger = socket.socket()
    stranger.bind((address, 0))
    stranger.settimeout(TIMEOUT)
    # These keep the kernel from taking the replies off the server's hands.
    stranger.setsockopt(socket.SOL_SOCKET, socket.SO_RCVBUF, 1024)
    stranger.setsockopt(socket.IPPROTO_TCP, socket.TCP_MAXSEG, 100)
    with contextlib.suppress(ConnectionError):  # A full server may turn them away.
        stranger.connect((HOST, PORT))
        stranger.send(f"{line}\n".encode() * 10_000)
    return stranger


def play_through_flood(line):
    with open("log", "w") as log, serving(tick="100ms", memory="32M", log=log):
        player = Client()
        assert player.ask("join ann").startswith("ok:")
        assert player.ask("inhabit stinger").startswith("ok:")
        strangers = [deaf_stranger(address_of(i), line) for i in range(STRANGERS)]
        last, deadline = player.tick() + 40, time.monotonic() + 60
        while player.tick() < last:
            assert time.monotonic() < deadline, "time has stopped"
            assert player.ask("signal hello").startswith("ok:")
            time.sleep(0.2)

        logged = pathlib.Path("log").read_text()
        trouble = re.findall("(?:a tick failed|listener: memory is short|task stopped).*", logged)
        assert not trouble, sorted(trouble)[0]
        for stranger in strangers:
            stranger.close()


# What keeps the strangers out mustn't keep out a player for every body.
def admit_full_crew():
    with serving(tick="1h", memory="256M"):
        crew = []
        for i in range(MAX_BODIES):
            crew.append(Client(address_of(i)))
            assert crew[i].ask(f"join p{i}").startswith("ok:")
        assert all(player.ask("news off").startswith("ok:") for player in crew)


play_through_flood("help")
play_through_flood("chart")
admit_full_crew()
