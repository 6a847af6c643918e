#!/usr/bin/env python3
# One address takes all the connections that it can. Other addresses have to get in, and nobody may
# be dropped for them.
from harness import Client, login_line, serving

GREEDY = "127.0.0.1"
FULL = "bye: The server is full.\n"


# Returns None if the server says that it's full.
def connect(address):
    client = Client(address)
    greeting = client.lines.readline()
    assert greeting in ["THE LONGEST ANIMAL\n", FULL], greeting
    return None if greeting == FULL else client


# Returns the connections that an address gets before its tenth refusal.
def take_all(address, use):
    held, refusals = [], 0
    while refusals < 10:
        assert len(held) < 2000, "it's never refused, so somebody is being dropped"
        if client := connect(address):
            use(client)
            held.append(client)
        else:
            refusals += 1
    return held


def admit_newcomers():
    newcomers = [connect(f"127.0.1.{i}") for i in range(1, 11)]
    for i, client in enumerate(newcomers):
        assert client, f"newcomer {i + 1} was kept out"
        assert client.ask(f"join p{i}").startswith("ok:")
    return newcomers


# Each of these returns the connections that the greedy address then holds.

def sign_in_everywhere():
    first = connect(GREEDY)
    login = login_line(first.ask("join ann"))

    def sign_in(client):
        assert client.ask(login).startswith("ok:")

    return [first] + take_all(GREEDY, sign_in)


def send_blank_lines():
    return take_all(GREEDY, lambda client: client.socket.sendall(b"\n"))


def leave_lines_unfinished():
    return take_all(GREEDY, lambda client: client.socket.sendall(b" "))


def send_nothing():
    return take_all(GREEDY, lambda client: None)


# A full server is where a listener would drop somebody.
def fill_up():
    return [client for i in range(1, 4) for client in take_all(f"127.0.2.{i}", expect_answer)]


def expect_answer(client):
    reply = client.ask("sea")
    assert reply.startswith("Tick"), reply


def try_lockout(grab):
    held = grab()
    others = admit_newcomers()
    assert not connect(GREEDY)
    others += fill_up()
    assert len(others) <= len(held) <= 3 * len(others), (len(held), len(others))
    for client in held + others:
        expect_answer(client)


# In the last, it's files that the server runs out of.
for memory, files in [("32M", 4096), ("17M", 4096), ("256M", 4096), ("256M", 200)]:
    for grab in [sign_in_everywhere, send_blank_lines, leave_lines_unfinished, send_nothing]:
        print(f"{grab.__name__} with {memory} and {files} files", flush=True)
        with serving(memory=memory, files=files):
            try_lockout(grab)
