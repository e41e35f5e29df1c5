#!/usr/bin/env python3
"""Plays many whole meetings at once against the built server, over real sockets.

Each board and score is compared with a referee that's written from the spec's words. The
harness only carries lines, and the judging and scoring here use nothing of the program's.
"""
import asyncio
import copy
import random
import re

from harness import Player, run

VILLAGES = 40
PROPOSALS = list("ABCD")
RESULTS = {"stands": "stands", "falls": "fallen", "is deadlocked": "deadlocked"}
VERBS = {result: verb for verb, result in RESULTS.items()}


def judge(objectors):
    standing, fallen = set(), set()
    for _ in objectors:
        standing = {point for point, against in objectors.items() if against <= fallen}
        fallen = {point for point, against in objectors.items() if against & standing}
    return {
        point: "stands" if point in standing else "fallen" if point in fallen else "deadlocked"
        for point in objectors
    }


class Villager(Player):
    """A player who keeps track of their own cards and hopes, and makes only legal moves."""

    def __init__(self):
        self.cards = ["evidence"] * 3 + ["quarrel", "bargain"]
        self.hopes = None

    async def read_to(self, pattern):
        text = await super().read_to(f"^!|{pattern}")
        assert not re.search("(?m)^!", text), text
        return text

    async def check_board(self, objectors):
        text = await self.read_to("> You hold the stick.")
        board = {point: state for state, point in re.findall(r"(?m)^  ([a-z]+) +(\w+)\. ", text)}
        assert board == judge(objectors), text
        hopes = re.findall(r"\((\d) to you if it (.*)\)", text)[-4:]
        assert self.hopes in (None, hopes)
        assert sorted(points for points, _ in hopes) == list("3567"), text
        self.hopes = hopes

    def play(self, objectors, target, rng):
        card = self.cards.pop(rng.randrange(len(self.cards)))
        unless = rng.choice([point for point in PROPOSALS if point != target])
        number = str(len(objectors) - len(PROPOSALS) + 1)
        objectors[target].add(number)
        objectors[number] = {"evidence": set(), "quarrel": {target}, "bargain": {unless}}[card]
        line = f"play {card} {target} " + (f"unless {unless} " if card == "bargain" else "")
        self.send(rng.choice([line, line.ljust(512, "x")]))
        return card

    async def play_and_take_back(self, objectors, rng):
        trial = copy.deepcopy(objectors)
        self.cards.append(self.play(trial, rng.choice(list(objectors)), rng))
        await self.read_to("> Now")

        before, after = judge(trial), judge(objectors)
        changes = [f"{p} {VERBS[after[p]]}." for p in reversed(after) if after[p] != before[p]]
        news = [f"{self.name} takes back argument {list(trial)[-1]}."]
        if changes:
            news.append("  " + " ".join(changes))
        self.send("undo\nboard")
        text = await self.read_to("> You hold the stick.")
        assert text.splitlines()[:-1] == news, text
        await self.check_board(objectors)


async def play_meeting(port, seed):
    rng = random.Random(seed)
    names = [f"Villager{seat:08}" for seat in range(4 + seed % 5)]
    players = [await Villager.join(port, name, f"v{seed}") for name in names]
    players[0].send("start")
    for player in players:
        await player.read_to("Your cards")
    [holder] = [each for each in players if (await each.read_to("the stick")).startswith("> You")]
    holder.send("board")

    objectors = {point: set() for point in PROPOSALS}
    for round_number in range(1, 5):
        heard = []
        for _ in players:
            heard.append(holder)
            await holder.check_board(objectors)
            if rng.random() < 0.5:
                await holder.play_and_take_back(objectors, rng)

            # The first five villages always answer the latest argument, for the deepest debates.
            points = list(objectors)
            holder.play(objectors, points[-1] if seed < 5 else rng.choice(points), rng)
            waiting = [player for player in players if player not in heard]
            chosen = rng.choice(waiting or heard[:-1])
            holder.send(f"pass {chosen.name}" if waiting or round_number < 4 else "pass")
            holder = chosen

    await check_scores(heard, judge(objectors))


async def check_scores(last_round, final):
    wanted = {tuple(result for _, result in player.hopes) for player in last_round}
    assert len(wanted) == len(last_round)
    scores = {
        player.name: sum(
            int(points)
            for proposal, (points, result) in zip(PROPOSALS, player.hopes)
            if final[proposal] == RESULTS[result]
        )
        for player in last_round
    }

    # The sort is stable, so those who tie stay in the order of the last round.
    placings = sorted(scores.items(), key=lambda placing: -placing[1])
    is_tied = placings[0][1] == placings[1][1]
    for player in last_round:
        text = await player.read_to(" wins")
        shown = re.findall(r"(?m)^  (Villager\d+) +(\d+) ", text)
        assert [(name, int(score)) for name, score in shown] == placings, text
        assert f"{max(scores, key=scores.get)} wins" in text, text
        assert ("wins the tie" in text) == is_tied, text
        for other in last_round:
            [row] = re.findall(rf"(?m)^  {other.name} +\d+ +(.*)$", text)
            assert re.split("  +", row) == revealed(other.hopes, final), text


def revealed(hopes, final):
    return [
        f"{proposal} {RESULTS[result]} "
        + (f"+{points}" if final[proposal] == RESULTS[result] else f"({points})")
        for proposal, (points, result) in zip(PROPOSALS, hopes)
    ]


async def check(port):
    await asyncio.gather(*(play_meeting(port, seed) for seed in range(VILLAGES)))


run(check)
