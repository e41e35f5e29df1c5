#!/usr/bin/env python3
"""Has players' sockets drop every packet, for good or for a while, against the built server."""
import asyncio
import sys

from harness import Player, meet, run, skip


async def check_cut_off(port, holder):
    ann, _, _, di = await meet(port, f"Dead{holder}", holder)
    di.lose_network()
    await ann.read_to(r"^Di leaves\.$", within=60)

    back = await Player.connect(port)
    assert "3 evidence, 1 quarrel, 1 bargain" in await back.ask(di.way_back, "Di is back")


async def check_outage(port):
    ann, bob, cy, _ = await meet(port, "Outage", "Ann")
    bob.lose_network()
    ann.send("say hello")
    await asyncio.sleep(10)
    bob.regain_network()
    await bob.read_to("Ann says: hello")

    # Cy has typed nothing since the meeting began.
    await asyncio.sleep(35)
    ann.send("say still here")
    for player in [bob, cy]:
        assert " leaves." not in await player.read_to("Ann says: still here")


async def check(port):
    await asyncio.gather(check_cut_off(port, "Di"), check_cut_off(port, "Ann"), check_outage(port))


if sys.platform == "linux":
    run(check)
else:
    skip("it needs Linux's socket filters")
