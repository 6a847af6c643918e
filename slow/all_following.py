#!/usr/bin/env python3
# Every one of the 100,000 names has had a body and follows, so they all stand in line for the few
# that come open. Ticks have to keep the pace that they have in an empty game.
# Usage: slow/all_following.py PROGRAM PORT
import pathlib
import sys
import tempfile
import time

sys.path.insert(0, str(pathlib.Path(__file__).resolve().parent.parent / "test"))
from harness import MAX_PLAYERS, Client, ask_at_once, peak_memory, serving

LARVA = 13


# Returns how many ms a tick and its pause take.
def pace():
    watcher = Client()
    first, began = watcher.tick(), time.monotonic()
    time.sleep(10)
    return 1000 * (time.monotonic() - began) / (watcher.tick() - first)


with serving(tick="10ms"):
    usual = pace()

with tempfile.TemporaryDirectory() as data:
    with serving(data, tick="1h"):
        for first in range(0, MAX_PLAYERS, LARVA):
            for replies in ask_at_once([
                [f"join p{i:015}", f"inhabit {1 + i % LARVA}", "leave", "follow on"]
                for i in range(first, min(first + LARVA, MAX_PLAYERS))
            ]):
                assert [reply[:3] for reply in replies] == ["ok:"] * 4, replies

    with serving(data, tick="10ms") as server:
        crowded = pace()
        print(f"a tick and its pause take {crowded:.1f} ms, and {usual:.1f} ms in an empty game")
        print(peak_memory(server))
        [chart] = ask_at_once([["chart"]])
        assert any(line.startswith("Crew: p0000000000") for line in chart)
        assert crowded < 1.5 * usual
