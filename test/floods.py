#!/usr/bin/env python3
"""Times two honest meetings while a stranger floods thousands of others, over real sockets."""
import asyncio
import random
import resource
import socket

from harness import Player, meet, run, seat_four, skip, timed

FILES_NEEDED = 12_000  # The server keeps a quarter of its files in reserve.

# Lines that are answered, refused, too long or never ended, and that are cheap or costly to run.
LINES = [
    b"\n", b"xyzzy\n", b"\xff\n", b"x" * 600 + b"\n", b"x" * 5000, b"help\n", b"rules\n", b"who\n",
    b"board\n", b"start\n", b"invite\n", b"dismiss Alder\n", b"join Y\n", b"rejoin F0 0\n",
    b"say " + "é".encode() * 250 + b"\n", b"play quarrel A\nundo\n", b"pass Alder\npass Birch\n",
]


def draw_flood(rng):
    text = b"".join(rng.choices(LINES, k=rng.randint(1, 3)))
    return text * (60_000 // len(text))


def flood(port, texts):
    """Starts a meeting for each text, and sends it. Returns the connections, which stay open."""
    connections = [socket.create_connection(("127.0.0.1", port), timeout=20) for _ in texts]
    for connection in connections:
        assert connection.recv(1000).startswith(b"Welcome")
    for n, (connection, text) in enumerate(zip(connections, texts)):
        connection.sendall(f"join X F{n}\ninvite\ninvite\ninvite\nstart\n".encode() + text)
    return connections


async def computers_turn(ann):
    if "You hold" in await ann.ask("start", "holds? the stick"):
        await ann.ask("pass Alder", "Ann hands the stick")
    return await timed(ann.read_to("hands the stick"))


async def silent_turn(table):
    await table[0].ask("start", "Your cards")
    return await timed(table[0].read_to("has run out of time"))


async def pasted_lines(player):
    player.send("\n".join(["who"] * 20))
    for _ in range(20):
        await player.read_to("^In Quiet")


def check_flood(title, texts):
    async def check(port):
        ann = await Player.join(port, "Ann", "Alone", computers=3)
        table = await seat_four(port, "Four")
        onlooker = await Player.join(port, "Eve", "Quiet")
        connections = flood(port, texts)
        await asyncio.sleep(3)
        computer, turn = await asyncio.gather(computers_turn(ann), silent_turn(table))
        print(f"{title}: a computer took {computer:.2f} s, and a 5 s turn {turn:.2f} s")
        assert computer <= 3 and turn <= 7  # A time limit may run a second over, even when quiet.

        paste = await timed(pasted_lines(onlooker))
        print(f"{title}: twenty pasted lines took {paste:.2f} s")
        assert paste <= 1
        for connection in connections:
            connection.close()

    run(check, "--turn", "5s", stop_gently=False)


async def check_hang_up(port):
    """A long paste is read to its last line, even if its sender doesn't stay for the replies."""
    ann, bob, _, _ = await meet(port, "Hasty", "Ann")
    await bob.ask("say bye", "Bob says: bye")
    bob.send("who\n" * 100 + "quit")
    bob.writer.close()
    assert "A computer stands in for Bob." in await ann.read_to("Bob leaves")


def main():
    run(check_hang_up)
    _, most_files = resource.getrlimit(resource.RLIMIT_NOFILE)
    if 0 <= most_files < FILES_NEEDED:
        return skip(f"it needs {FILES_NEEDED} open files")

    resource.setrlimit(resource.RLIMIT_NOFILE, (FILES_NEEDED, most_files))
    check_flood("blank lines", [b"\n" * 60_000] * 8000)
    check_flood("mistyped lines", [b"xyzzy\n" * 10_000] * 3000)
    rng = random.Random(0)
    check_flood("drawn lines", [draw_flood(rng) for _ in range(8000)])


main()
