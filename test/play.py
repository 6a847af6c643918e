#!/usr/bin/env python3
# Plays the built server over real sockets: a crowd rushes for the same bodies, the server is
# killed, and everyone comes back. Lines end as telnet's do.
import pathlib

from harness import Client, serving

CROWD = 300

with serving("data", tick="1h", joins_per_hour=CROWD):
    crowd = [Client(line_end="\r\n") for _ in range(CROWD)]
    for i, client in enumerate(crowd):
        client.send(f"join p{i}", f"inhabit {i % 13 + 1}")
    logins = [client.expect(r"login p\d+ \w+")[0] for client in crowd]
    replies = [client.expect(r"^ok: .* place (\d+)|^no: That body is taken") for client in crowd]
    winners = {int(reply[1]): i for i, reply in enumerate(replies) if reply[1]}
    assert sum(1 for reply in replies if reply[1]) == len(winners) == 13

    head = crowd[winners[1]]
    head.send("always signal hello")
    head.expect("^ok: Your first reflex")

# The names are saved, and the keys aren't.
saved = b"".join(path.read_bytes() for path in pathlib.Path("data").rglob("*") if path.is_file())
keys = {login.split()[2] for login in logins}
assert b"p299" in saved and len(keys) == CROWD
assert not any(key.encode() in saved or bytes.fromhex(key) in saved for key in keys)

with serving("data", tick="20ms", joins_per_hour=CROWD) as server:
    # The head's player stays away, and their reflex speaks for them.
    returned = {i: Client(line_end="\r\n") for i in range(CROWD) if i != winners[1]}
    for i, client in returned.items():
        client.send(logins[i])
    for i, client in returned.items():
        client.expect(f"^ok: Welcome back, p{i}")
    returned[winners[2]].expect('^~ You hear "hello" from the head side')

    server.terminate()
    assert server.wait(10) == 0
    returned[winners[2]].expect("^bye: The server is stopping")
