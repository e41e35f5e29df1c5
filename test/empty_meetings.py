#!/usr/bin/env python3
"""Leaves one more meeting empty than the built server keeps, over real sockets."""
import os
import re
import socket
import subprocess

PORT = int(os.environ["PORT"])


class Player:
    def __init__(self):
        self.socket = socket.create_connection(("127.0.0.1", PORT), timeout=30)
        self.lines = self.socket.makefile(encoding="utf-8")

    def ask(self, line, marker):
        """Returns all that's sent up to the marker's line, or until the server hangs up."""
        self.socket.sendall(f"{line}\n".encode())
        text = ""
        for reply in self.lines:
            text += reply
            if marker in reply:
                break
        return text

    def hang_up(self):
        self.socket.shutdown(socket.SHUT_WR)
        try:
            self.lines.read()  # This returns once the server has noticed.
        except ConnectionResetError:
            pass
        self.lines.close()
        self.socket.close()


def open_meeting(village):
    """Cuts off all but the first player, who is returned with their way back."""
    players = [Player() for _ in range(4)]
    replies = [each.ask(f"join P{seat} {village}", "Here now") for seat, each in enumerate(players)]
    players[0].ask("start", "Your cards")
    for player in players[1:]:
        player.hang_up()
    return players[0], re.search(r"(?m)^  (rejoin .*)$", replies[0])[1]


def check():
    stayer, _ = open_meeting("Old")
    tickets = []
    for n in range(1001):
        last, ticket = open_meeting(f"V{n}")
        last.hang_up()
        tickets.append(ticket)

    for n, ticket in enumerate(tickets):
        player = Player()
        reply = player.ask(ticket, "P0 is back.")
        assert ("No seat is being kept" if n == 0 else "Your cards") in reply, (n, reply)
        player.hang_up()

    assert "holds the stick" in stayer.ask("who", "  P3  ")


def main():
    command = [os.environ["PROGRAM"], "--listen", f"127.0.0.1:{PORT}", "--turn", "1h"]
    server = subprocess.Popen(command, stdout=subprocess.PIPE)
    try:
        assert server.stdout.readline().startswith(b"listening")
        check()
    finally:
        server.terminate()
        server.wait(10)


main()
