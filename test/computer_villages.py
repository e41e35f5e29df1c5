#!/usr/bin/env python3
"""Has 500 villages of one person and seven computers meet at once, over real sockets."""
import asyncio
import re
import time

from harness import Player, run, timed

VILLAGES = 500


async def meet(ann):
    """Passes promptly until the scores, and returns how long each computer's turn took."""
    ann.send("start")
    began, turns = time.monotonic(), []
    while True:
        text = await ann.read_to("^> You hold the stick| (hands|lays down) the stick| wins")
        assert not re.search("(?m)^!|run out of time", text), text
        line = text.splitlines()[-1]
        if line.startswith("> You hold the stick."):
            choice = re.search(r"pass to ([A-Z]\w*)", line)
            ann.send(f"pass {choice[1] if choice else ''}")
        elif " wins" in line:
            return turns
        else:
            now = time.monotonic()
            if not line.startswith("Ann "):
                turns.append(now - began)
            began = now


async def check(port):
    onlooker = await Player.join(port, "Ann", "Quiet", computers=7)
    hosts = [await Player.join(port, "Ann", f"V{n}", computers=7) for n in range(VILLAGES)]
    meetings = asyncio.gather(*map(meet, hosts))
    replies = []
    while not meetings.done():
        replies.append(await timed(onlooker.ask("who", "^In Quiet")))
        await asyncio.sleep(0.02)

    turns = [turn for meeting in await meetings for turn in meeting]
    print(f"turns took {min(turns):.2f} to {max(turns):.2f} s, and who up to {max(replies):.3f} s")
    assert len(turns) == VILLAGES * 28 and max(turns) <= 3 and max(replies) <= 1


run(lambda port: asyncio.wait_for(check(port), 120))
