#!/usr/bin/env python3
# The first game in README.md runs as it's shown there.
import pathlib
import re
import textwrap

from harness import Client, serving


def without_key(text):
    return re.sub("[0-9a-f]{32}", "KEY", text)


readme = (pathlib.Path(__file__).resolve().parent.parent / "README.md").read_text()
section = readme.split("## A first game\n")[1].split("\n## ")[0]
_, typed, shown = [textwrap.dedent(block).strip() for block in re.findall(r"\n(?:\n+    .*)+", section)]

with serving(tick="1h"):
    player = Client()
    player.send(*typed.splitlines(), "quit")
    heard = player.lines.read()
    assert without_key(heard) == without_key(shown) + "\nok: Goodbye.\n", heard
