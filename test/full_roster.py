#!/usr/bin/env python3
# Takes every name that the built server has room for. The next is refused, and after a crash the
# first and the last can still sign in.
from harness import MAX_PLAYERS, ask_at_once, login_line, serving

AT_ONCE = 200

logins = []
with serving("roster"):
    for first in range(0, MAX_PLAYERS, AT_ONCE):
        for [reply] in ask_at_once([[f"join p{i:015}"] for i in range(first, first + AT_ONCE)]):
            logins.append(login_line(reply))

with serving("roster"):
    assert ask_at_once([["join late"], [logins[0]], [logins[-1]]]) == [
        ["no: There's no room for more players."],
        ["ok: Welcome back, p000000000000000. To see what happened while you were away: diary"],
        ["ok: Welcome back, p000000000099999. To see what happened while you were away: diary"],
    ]
