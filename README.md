# Who Holds the Stick

A village debate game for four to eight players, served over TCP to any line-by-line client.

    stet build
    tmp/main --listen 127.0.0.1:9000 --turn 90s

`--turn` is how long a player may hold the stick, and is two minutes by default. Each player connects, say with `nc 127.0.0.1 9000`, and types `join NAME`, or `join NAME VILLAGE` for a separate table. Once four are seated, any of them can type `start`. Nothing is saved or encrypted.

## The game
There are four proposals, A to D. You secretly hope that two will stand (7 and 5 points), one will fall (6) and one will be deadlocked (3). Everyone holds the stick once in each of four rounds. The holder may play one card, against a proposal or a numbered argument, and then chooses who is heard next with `pass NAME`.

| You have | Play it with | What it does |
|-|-|-|
| 3 evidence | `play evidence A` | Objects to A. |
| 1 quarrel | `play quarrel 1` | Objects to argument 1, which objects back. That's a circle. |
| 1 bargain | `play bargain B unless A` | Objects to B, while A objects to it. If A falls, it takes B along. |

After those three plays, your board might begin:

    deadlocked  A. Move market day to Tuesday    (3 to you if it is deadlocked)
    deadlocked     1. Bob's evidence
    deadlocked       2. Ann's quarrel, and 1 objects back
    deadlocked  B. Raise a statue to the founder (7 to you if it stands)
    deadlocked     3. Cy's bargain, unless A

The most points win, and a tie goes to whoever spoke earlier in the last round. Use `say` to plead or lie, `board` and `who` to look around, and `rules` and `help` for the rest.

## What's proved
- A proposal or an argument stands exactly when every objection to it has fallen, and falls exactly when a standing one attacks it.
- The judge leaves any circle with no outside answer undecided.
- Everyone holds the stick exactly once in each round, and a meeting ends only after its last turn. The stick goes to whoever the holder chose, if they may have it, and there's always someone who may.
- Only the holder can play: once in a turn, against a proposal or an earlier argument. A refused play or pass changes nothing.
- No two villagers hope for the same results.
- A score is the sum of the hopes that came true. Everyone is placed, and never below someone with fewer points.

## What's only tested
- Which objections each kind of card makes, the counting of cards left, and the breaking of ties.
- Reading commands, matching a connection to its seat, and all that players are shown. test/referee.py plays 40 meetings over real sockets, and compares their boards and scores with a separate referee's.
- That what you're told before the scores doesn't depend on anyone else's hopes, and that only your key gets your seat back.
- That silent, absent, slow and noisy players can't hold up a meeting.

Indexes and arithmetic that the compiler can't prove safe are checked at run time.

## The code
The rules are in src/standing.stet, debate.stet, stick.stet, hopes.stet and meeting.stet. village.stet seats the players and decides who is told what, in the words of view.stet and lore.stet. state.stet, talk.stet and timekeeper.stet connect that to the network and the clock.
