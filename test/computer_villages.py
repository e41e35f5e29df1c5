#!/usr/bin/env python3
"""Has 500 villages of one person and seven computers meet at once, over real sockets."""
import asyncio
import os
import re
import subprocess
import time

VILLAGES = 500
PORT = int(os.environ["PORT"])


async def ask(connection, line, marker):
    reader, writer = connection
    writer.write(f"{line}\n".encode())
    await reader.readuntil(marker.encode())


async def seat(village):
    connection = await asyncio.open_connection("127.0.0.1", PORT)
    await ask(connection, f"join Ann {village}" + "\ninvite" * 7, "Ivy (computer).\n")
    return connection


async def meet(connection):
    """Passes promptly until the scores, and returns how long each computer's turn took."""
    reader, writer = connection
    writer.write(b"start\n")
    began, turns = time.monotonic(), []
    async for raw in reader:
        line = raw.decode()
        assert not line.startswith("!") and "run out of time" not in line, line
        if line.startswith("> You hold the stick."):
            choice = re.search(r"pass to ([A-Z]\w*)", line)
            writer.write(f"pass {choice[1] if choice else ''}\n".encode())
        elif " hands the stick " in line or " lays down the stick" in line:
            now = time.monotonic()
            if not line.startswith("Ann "):
                turns.append(now - began)
            began = now
        elif " wins" in line:
            return turns
    raise EOFError


async def check():
    onlooker = await seat("Quiet")
    tables = [await seat(f"V{n}") for n in range(VILLAGES)]
    meetings = asyncio.gather(*map(meet, tables))
    replies = []
    while not meetings.done():
        asked = time.monotonic()
        await ask(onlooker, "who", "\n")
        replies.append(time.monotonic() - asked)
        await asyncio.sleep(0.02)

    turns = [turn for meeting in await meetings for turn in meeting]
    print(f"turns took {min(turns):.2f} to {max(turns):.2f} s, and who up to {max(replies):.3f} s")
    assert len(turns) == VILLAGES * 28 and max(turns) <= 3 and max(replies) <= 1


def main():
    command = [os.environ["PROGRAM"], "--listen", f"127.0.0.1:{PORT}"]
    server = subprocess.Popen(command, stdout=subprocess.PIPE)
    try:
        assert server.stdout.readline().startswith(b"listening")
        asyncio.run(asyncio.wait_for(check(), 120))
    finally:
        server.terminate()
        server.wait(10)


main()
