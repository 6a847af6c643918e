#!/usr/bin/env python3
# One address takes all the connections that it can. Other addresses have to get in, and nobody may
# be dropped for them. The test runner sets PROGRAM and PORT.
import contextlib
import os
import re
import resource
import socket
import subprocess
import tempfile

PORT = int(os.environ["PORT"])
GREEDY = "127.0.0.1"
FULL = "bye: The server is full.\n"


@contextlib.contextmanager
def serving(memory, files):
    server = subprocess.Popen(
        [os.environ["PROGRAM"], "--listen", f"127.0.0.1:{PORT}", "--data", tempfile.mkdtemp(dir=".")],
        env={**os.environ, "STET_MEMORY": memory},
        preexec_fn=lambda: resource.setrlimit(resource.RLIMIT_NOFILE, (files, files)),
        stdout=subprocess.PIPE)
    try:
        assert server.stdout.readline().startswith(b"listening on")
        yield
    finally:
        server.kill()
        server.wait()


class Client:
    def __init__(self, address):
        self.socket = socket.create_connection(("127.0.0.1", PORT), 30, (address, 0))
        self.lines = self.socket.makefile()
        greeting = self.lines.readline()
        assert greeting in ["THE LONGEST ANIMAL\n", FULL], greeting
        self.is_in = greeting != FULL

    # Returns the first line of the reply.
    def ask(self, line):
        self.socket.sendall(line.encode() + b"\n")
        return next(heard for heard in self.lines if re.match("ok:|no:|error:|bye:|Tick", heard))


# Returns the connections that an address gets before its tenth refusal.
def take_all(address, use):
    held, refusals = [], 0
    while refusals < 10:
        assert len(held) < 2000, "it's never refused, so somebody is being dropped"
        client = Client(address)
        if client.is_in:
            use(client)
            held.append(client)
        else:
            refusals += 1
    return held


def admit_newcomers():
    newcomers = [Client(f"127.0.1.{i}") for i in range(1, 11)]
    for i, client in enumerate(newcomers):
        assert client.is_in, f"newcomer {i + 1} was kept out"
        assert client.ask(f"join p{i}").startswith("ok:")
    return newcomers


# Each of these returns the connections that the greedy address then holds.

def sign_in_everywhere():
    first = Client(GREEDY)
    login = first.ask("join ann").split("come back with: ")[1].strip()

    def sign_in(client):
        assert client.ask(login).startswith("ok:")

    return [first] + take_all(GREEDY, sign_in)


def send_blank_lines():
    return take_all(GREEDY, lambda client: client.socket.sendall(b"\n"))


def leave_lines_unfinished():
    return take_all(GREEDY, lambda client: client.socket.sendall(b" "))


def send_nothing():
    return take_all(GREEDY, lambda client: None)


# A full server is where a listener would drop somebody.
def fill_up():
    return [client for i in range(1, 4) for client in take_all(f"127.0.2.{i}", expect_answer)]


def expect_answer(client):
    reply = client.ask("sea")
    assert reply.startswith("Tick"), reply


def try_lockout(grab):
    held = grab()
    others = admit_newcomers()
    assert not Client(GREEDY).is_in
    others += fill_up()
    assert len(others) <= len(held) <= 3 * len(others), (len(held), len(others))
    for client in held + others:
        expect_answer(client)


resource.setrlimit(resource.RLIMIT_NOFILE, (4096, resource.getrlimit(resource.RLIMIT_NOFILE)[1]))

# In the last, it's files that the server runs out of.
for memory, files in [("32M", 4096), ("17M", 4096), ("256M", 4096), ("256M", 200)]:
    for grab in [sign_in_everywhere, send_blank_lines, leave_lines_unfinished, send_nothing]:
        print(f"{grab.__name__} with {memory} and {files} files", flush=True)
        with serving(memory, files):
            try_lockout(grab)
