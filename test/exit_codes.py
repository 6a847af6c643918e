#!/usr/bin/env python3
# The built server refuses to start with a bad option, or on a game that's already being served.
import subprocess

from harness import HOST, PORT, PROGRAM, TIMEOUT, serving

LISTEN = ["--listen", f"{HOST}:{PORT + 1}"]


def exit_code(options):
    return subprocess.run([PROGRAM, *options], capture_output=True, timeout=TIMEOUT).returncode


for option in [["--tick", "9ms"], ["--tick", "61m"], ["--joins-per-hour", "0"]]:
    assert exit_code(LISTEN + option) == 2, option
assert exit_code([]) == 2

with serving("data"):
    assert exit_code(LISTEN + ["--data", "data"]) == 3
