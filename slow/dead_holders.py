#!/usr/bin/env python3
"""Follows two holders whose networks die, with the default limits. It takes six minutes.

Run it on Linux after `stet build`, as: PROGRAM=tmp/main slow/dead_holders.py
"""
import asyncio
import pathlib
import sys

sys.path.append(str(pathlib.Path(__file__).parent.parent / "test"))
from harness import Player, meet, run, timed


async def check_table(port):
    ann, _, _, di = await meet(port, "Table", "Di")
    di.lose_network()
    noticed = await timed(ann.read_to(r"^Di leaves\.$", within=60))
    waited = await timed(ann.read_to("Di has run out of time", within=32))
    print(f"Di left after {noticed:.1f} s, and ran out of time {waited:.1f} s later")
    assert waited >= 29

    back = await Player.connect(port)
    assert "3 evidence, 1 quarrel, 1 bargain" in await back.ask(di.way_back, "Di is back")


async def check_alone(port):
    ann = await Player.join(port, "Ann", "Alone", computers=3)
    await ann.ask("start", "You have 120s")
    board = await ann.ask("board", "You hold the stick")
    ann.lose_network()
    await asyncio.sleep(270)

    back = await Player.connect(port)
    assert await back.ask(ann.way_back, "Ann") == board + "Ann is back.\n"
    left = await timed(back.read_to("Ann has run out of time", within=122))
    print(f"Ann came back to {left:.1f} s of her turn")
    assert left >= 60


async def check(port):
    await asyncio.gather(check_table(port), check_alone(port))


run(check)
