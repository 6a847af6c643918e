#!/usr/bin/env python3
# One address takes all the connections that it can. Other addresses have to get in, and nobody may
# be dropped for them. The test runner sets PROGRAM and PORT.
import contextlib
import os
import re
import socket
import subprocess
import tempfile

PORT = int(os.environ["PORT"])
GREEDY = "127.0.0.1"
FULL = "bye: The server is full.\n"


@contextlib.contextmanager
def serving(memory):
    server = subprocess.Popen(
        [os.environ["PROGRAM"], "--listen", f"127.0.0.1:{PORT}", "--data", tempfile.mkdtemp(dir=".")],
        env={**os.environ, "STET_MEMORY": memory},
        stdout=subprocess.PIPE)
    try:
        assert server.stdout.readline().startswith(b"listening on")
        yield
    finally:
        server.kill()
        server.wait()


class Client:
    def __init__(self, address):
        self.socket = socket.create_connection(("127.0.0.1", PORT), 30, (address, 0))
        self.lines = self.socket.makefile()
        greeting = self.lines.readline()
        assert greeting in ["THE LONGEST ANIMAL\n", FULL], greeting
        self.is_in = greeting != FULL

    # Returns the first line of the reply.
    def ask(self, line):
        self.socket.sendall(line.encode() + b"\n")
        return next(heard for heard in self.lines if re.match("ok:|no:|error:|bye:|Tick", heard))


# Returns the connections that an address gets before its tenth refusal.
def take_all(address, use):
    held, refusals = [], 0
    while refusals < 10:
        client = Client(address)
        if client.is_in:
            use(client)
            held.append(client)
        else:
            refusals += 1
    return held


def admit_newcomers():
    newcomers = [Client(f"127.0.1.{i}") for i in range(1, 11)]
    for i, client in enumerate(newcomers):
        assert client.is_in, f"newcomer {i + 1} was kept out"
        assert client.ask(f"join p{i}").startswith("ok:")
    return newcomers


def expect_answers(clients):
    for client in clients:
        reply = client.ask("sea")
        assert reply.startswith("Tick"), reply


def sign_in_everywhere():
    first = Client(GREEDY)
    login = first.ask("join ann").split("come back with: ")[1].strip()

    def sign_in(client):
        assert client.ask(login).startswith("ok:")

    held = [first] + take_all(GREEDY, sign_in)
    expect_answers(held + admit_newcomers())


with serving("32M"):
    sign_in_everywhere()
