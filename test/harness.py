"""Starts the built server, and plays people over real sockets, for all the Python scripts."""
import asyncio
import contextlib
import ctypes
import os
import re
import socket
import struct
import subprocess
import time

# From Linux's headers. The filter is one instruction, which keeps no bytes of any packet.
SO_ATTACH_FILTER, SO_DETACH_FILTER = 26, 27
DROP_EVERYTHING = ctypes.create_string_buffer(struct.pack("HBBI", 0x06, 0, 0, 0))


def run(check, *options, stop_gently=True):
    """Calls `check` with the port of a new server, which then has to stop when it's asked to.

    A flooded server takes seconds over that, so without `stop_gently` it's just killed.
    """
    command = [os.environ["PROGRAM"], "--listen", "127.0.0.1:0", *options]
    server = subprocess.Popen(command, stdout=subprocess.PIPE)
    try:
        asyncio.run(check(int(server.stdout.readline().split(b":")[-1])))
        if stop_gently:
            server.terminate()
            server.wait(10)
    finally:
        server.kill()
        server.wait(10)


async def timed(work):
    began = time.monotonic()
    await work
    return time.monotonic() - began


class Player:
    everyone = []  # Python would hang up for a player whom nothing refers to.

    @classmethod
    async def connect(cls, port):
        self = cls()
        cls.everyone.append(self)
        self.socket = socket.create_connection(("127.0.0.1", port))
        self.reader, self.writer = await asyncio.open_connection(sock=self.socket)
        await self.read_to("Take a seat")
        return self

    @classmethod
    async def join(cls, port, name, village, computers=0):
        self = await cls.connect(port)
        self.name = name
        reply = await self.ask(f"join {name} {village}", "Here now")
        self.way_back = re.search(r"rejoin .*", reply)[0]
        for _ in range(computers):
            await self.ask("invite", "Here now")
        return self

    def send(self, line):
        self.writer.write(f"{line}\n".encode())

    async def read_to(self, pattern, within=20):
        """Returns all that's sent, up to the end of the first line that matches."""
        lines = []

        async def read():
            while not (lines and re.search(pattern, lines[-1])):
                lines.append((await self.reader.readuntil()).decode())

        try:
            await asyncio.wait_for(read(), within)
        except asyncio.TimeoutError:
            raise AssertionError(f"no {pattern!r} in {within:.0f} s, only {lines}") from None
        return "".join(lines)

    async def ask(self, line, pattern):
        self.send(line)
        return await self.read_to(pattern)

    async def hang_up(self):
        """Returns once the server has noticed."""
        with contextlib.suppress(ConnectionError):
            self.writer.write_eof()
            await asyncio.wait_for(self.reader.read(), 20)
        self.writer.close()

    def lose_network(self):
        program = struct.pack("HP", 1, ctypes.addressof(DROP_EVERYTHING))
        self.socket.setsockopt(socket.SOL_SOCKET, SO_ATTACH_FILTER, program)

    def regain_network(self):
        self.socket.setsockopt(socket.SOL_SOCKET, SO_DETACH_FILTER, 0)


async def seat_four(port, village):
    return [await Player.join(port, name, village) for name in ["Ann", "Bob", "Cy", "Di"]]


async def meet(port, village, holder):
    """Returns Ann, Bob, Cy and Di, once the one who's named has just been given the stick."""
    table = await seat_four(port, village)
    table[0].send("start")
    [opener] = [each for each in table if "You hold" in await each.read_to("holds? the stick")]
    if opener.name != holder:
        opener.send(f"pass {holder}")
        for each in table:
            await each.read_to("You hold the stick" if each.name == holder else "hands the stick")
    return table


def skip(reason):
    with open(os.environ["SKIP_FILE"], "w") as file:
        file.write(reason)
