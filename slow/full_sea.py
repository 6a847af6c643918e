#!/usr/bin/env python3
# A crew of bots grows the colony until the sea is full, with a connected player in most bodies, and
# then times ticks and commands. It shows that teamwork pays, and what the largest game costs.
# Usage: slow/full_sea.py PROGRAM PORT
import asyncio
import pathlib
import re
import sys
import time

sys.path.insert(0, str(pathlib.Path(__file__).resolve().parent.parent / "test"))
from harness import HOST, MAX_BODIES, PORT, TIMEOUT, peak_memory, serving

DEADLINE = time.monotonic() + 540
END_OF_LOOK = "Next you will"  # In that line, it may come after "You would ...".

# Nobody flees or calls for the swarm. The stingers fight, and one scout does the steering.
REFLEXES = {
    "S": ["always spread", "when moving furl", "when tangled furl", "when predator sting"],
    "W": ["when heard rise swim up", "when heard sink swim down"],
    "D": ["always digest"],
    "B": ["when fed bud"],
}


# Unlike a harness.Client, a bot keeps reading its news while the others act.
class Bot:
    kind = None

    async def join(self, name):
        self.reader, self.writer = await asyncio.open_connection(HOST, PORT)
        self.lines = asyncio.Queue()
        self.listener = asyncio.create_task(self.listen())
        await self.ask(f"join {name}")
        return self

    async def listen(self):
        while line := (await self.reader.readline()).decode():
            if not line.startswith("~"):
                self.lines.put_nowait(line)

    # Returns the reply, up to the line that has `last` in it, or a refusal.
    async def ask(self, line, last="ok:"):
        self.writer.write(line.encode() + b"\n")
        reply = ""
        while True:
            part = await asyncio.wait_for(self.lines.get(), TIMEOUT)
            assert not part.startswith("error:"), part
            reply += part
            if last in part or part.startswith("no:"):
                return reply

    async def settle(self, kind):
        if (await self.ask(f"inhabit {kind}")).startswith("no:"):
            return False
        for line in ["forget all"] + REFLEXES[{"swimmer": "W"}.get(kind, kind[0].upper())]:
            await self.ask(line)
        self.kind = kind
        return True

    # Returns the tick, and the length of each piece.
    async def sea(self):
        self.writer.write(b"sea\n")
        reply = await self.ask("news on")
        return int(re.search(r"Tick (\d+)", reply)[1]), [int(n) for n in re.findall(r": (\d+) bod", reply)]


async def steer(scout):
    while True:
        seen = await scout.ask("look", END_OF_LOOK)
        if seen.startswith("no:"):
            await scout.settle("stinger")
        elif (far := re.search(r"swarm (\d+) m (above|below)", seen)) and int(far[1]) > 30:
            await scout.ask(f"signal {'rise' if far[2] == 'above' else 'sink'} 6")
        await asyncio.sleep(2)


# Every bud makes another now and then, so that a break can't leave the main stem short of them.
async def tend(bud):
    while True:
        await asyncio.sleep(6)
        await bud.ask("bud bud 12")


async def play(server):
    watcher, scout = [await Bot().join(name) for name in ["watcher", "scout"]]
    await scout.settle("stinger")
    helpers = [asyncio.create_task(steer(scout))]

    bots = []

    async def fill(kind):
        spare = None
        while True:
            if spare is None:
                spare = Bot()
                bots.append(spare)
                await spare.join(f"bot{len(bots)}")
            if await spare.settle(kind):
                if kind == "bud":
                    helpers.append(asyncio.create_task(tend(spare)))
                spare = None
            else:
                await asyncio.sleep(0.2)

    helpers += [asyncio.create_task(fill(kind))
                for kind in ["stinger"] * 12 + ["swimmer", "digester", "bud"] * 4]
    while sum((await watcher.sea())[1]) < MAX_BODIES:
        assert time.monotonic() < DEADLINE, f"it only grew to {await watcher.sea()}"
        await asyncio.sleep(1)

    first, _ = await watcher.sea()
    await asyncio.sleep(10)
    last, lengths = await watcher.sea()
    print(f"pieces {lengths} at tick {last}, with {len(bots)} bots")
    print(f"a tick and its pause of 30 ms take {10_000 / (last - first):.0f} ms")
    for line, end in [("chart", "Growing"), ("look", END_OF_LOOK), ("stop", "ok:")]:
        began = time.monotonic()
        await bots[0].ask(line, end)
        print(f"{line} takes {1000 * (time.monotonic() - began):.0f} ms")

    digesters = [bot for bot in bots if bot.kind == "digester"]
    orders = [bot.ask(f"always feed {['head', 'tail'][i % 2]}") for i, bot in enumerate(digesters)]
    feeding = sum(reply.startswith("ok:") for reply in await asyncio.gather(*orders))
    first, _ = await watcher.sea()
    await asyncio.sleep(3)
    last, lengths = await watcher.sea()
    print(f"with {feeding} digesters feeding in {sum(lengths)} bodies, they take {3_000 / (last - first):.0f} ms")
    print(peak_memory(server))
    assert not any(helper.done() for helper in helpers)


with serving(tick="30ms") as server:
    asyncio.run(play(server))
