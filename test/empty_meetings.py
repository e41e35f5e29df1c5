#!/usr/bin/env python3
"""Leaves one more meeting empty than the built server keeps, over real sockets."""
from harness import Player, meet, run


async def leave_ann_alone(port, village):
    """Starts a meeting, and cuts off all its players but Ann, who is returned."""
    ann, *others = await meet(port, village, "Ann")
    for player in others:
        await player.hang_up()
    return ann


async def check(port):
    stayer = await leave_ann_alone(port, "Old")
    ways_back = []
    for n in range(1001):
        last = await leave_ann_alone(port, f"V{n}")
        await last.hang_up()
        ways_back.append(last.way_back)

    for n, way_back in enumerate(ways_back):
        player = await Player.connect(port)
        reply = await player.ask(way_back, "Ann is back|^!")
        assert ("No seat is being kept" if n == 0 else "Your cards") in reply, (n, reply)
        await player.hang_up()

    assert "holds the stick" in await stayer.ask("who", "  Di  ")


run(check, "--turn", "1h")
