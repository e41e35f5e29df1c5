#!/usr/bin/env python3
"""Has players' sockets drop every packet, for good or for a while, against the built server."""
import asyncio
import random
import sys

from harness import Player, meet, run, skip


async def check_cut_off(port, holder):
    ann, _, _, di = await meet(port, f"Dead{holder}", holder)
    di.lose_network()
    await ann.read_to(r"^Di leaves\.$", within=60)

    back = await Player.connect(port)
    assert "3 evidence, 1 quarrel, 1 bargain" in await back.ask(di.way_back, "Di is back")


async def check_outage(port):
    ann, bob, cy, _ = await meet(port, "Outage", "Ann")
    bob.lose_network()
    ann.send("say hello")
    await asyncio.sleep(10)
    bob.regain_network()
    await bob.read_to("Ann says: hello")

    # Cy has typed nothing since the meeting began.
    await asyncio.sleep(35)
    ann.send("say still here")
    for player in [bob, cy]:
        assert " leaves." not in await player.read_to("Ann says: still here")


async def talk(speaker, times):
    for before, time in zip([0] + times, times):
        await asyncio.sleep(time - before)
        speaker.send(f"say {time}")


async def check_drawn_death(port, village, rng):
    """However long the line had been quiet, and whatever is sent later, Bob is gone in a minute."""
    ann, bob, _, _ = await meet(port, village, "Ann")
    await asyncio.sleep(rng.uniform(0, 5))
    bob.lose_network()
    times = sorted(rng.uniform(0, 30) for _ in range(rng.randint(0, 2)))
    await asyncio.gather(talk(ann, times), ann.read_to(r"^Bob leaves\.$", within=60))


async def check_drawn_outage(port, village, rng):
    """Whenever a short outage comes, and whatever is sent in it, Bob misses nothing."""
    ann, bob, _, _ = await meet(port, village, "Ann")
    await asyncio.sleep(rng.uniform(0, 15))
    bob.lose_network()
    length = rng.choice([10, rng.uniform(0, 10)])
    times = sorted(rng.uniform(0, length) for _ in range(rng.randint(0, 2)))
    await asyncio.gather(talk(ann, times), asyncio.sleep(length))
    bob.regain_network()

    await asyncio.sleep(25)
    ann.send("say done")
    heard = await bob.read_to("Ann says: done")
    assert heard.endswith("".join(f"Ann says: {words}\n" for words in times + ["done"])), heard
    assert " leaves." not in await ann.read_to("Ann says: done")


async def check(port):
    await asyncio.gather(
        check_cut_off(port, "Di"),
        check_cut_off(port, "Ann"),
        check_outage(port),
        *(check_drawn_death(port, f"Death{n}", random.Random(n)) for n in range(80)),
        *(check_drawn_outage(port, f"Outage{n}", random.Random(n)) for n in range(80)),
    )


if sys.platform == "linux":
    run(check)
else:
    skip("it needs Linux's socket filters")
