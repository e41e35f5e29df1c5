# Who Holds the Stick

A village debate game for four to eight villagers, served over TCP to any line-by-line client. Computers can fill the seats, so one person can play.

    stet build
    tmp/main --listen 127.0.0.1:9000 --turn 90s --keep 10m --idle 1h

`--turn` is how long a player may hold the stick, and is two minutes by default. Each player connects, say with `nc 127.0.0.1 9000`, and types `join NAME`, or `join NAME VILLAGE` for a separate table. Once four are seated, any of them can type `start`. Nothing is saved or encrypted.

A player who's cut off in a meeting comes back with the `rejoin` line that `join` gave them. If nobody is connected, the meeting's clocks stand still, and it's kept for five minutes, or as `--keep` says, unless everyone left by `quit`. At most 1,000 empty meetings are kept, and past that the one that has been empty longest is forgotten.

For as long as `--keep` after a meeting ends, the `rejoin` line of anyone who sat in it first shows its decisions, scores and winner. Then they get their seat if they still have one, and otherwise the usual refusal. That holds even if they quit or the village has been forgotten, until their key is in another meeting. Only the latest 1,000 meetings' results are kept.

A player whose network goes dead counts as cut off within 60 seconds. It takes about 25, or up to about 50 if they're first sent something partway through. An outage of ten seconds or less costs nothing, and nobody has to type or be sent anything to stay connected in a meeting. These times are for a server on Linux.

Outside a meeting, a seated player who sends no line for 30 minutes, or as `--idle` says, is disconnected, which frees their seat. A blank line is enough to keep it. Each of the three times has to be at least 1s.

A connection may send 32 lines at once, and then one a second. Past that it's read more slowly, taking turns with all the others that are past it, but none of its lines is lost or reordered. So a flood of lines doesn't hold up other villages. While many are flooding, such a connection may be sent nothing, and its end may go unnoticed, until the lines that it has sent have been read.

The limit that remains for other villages is that one core plans every computer's turn. On the machine where this was measured, a computer still moved within three seconds after 8,000 meetings with computers had begun at once. With 8,000 meetings of seven computers being played to the end, it took up to six, and time limits wait for the same work. A reply can wait for some of it too, which was about half a second then, and a tenth with 500 meetings.

## The game
There are four proposals, A to D. You secretly hope that two will stand, one will fall and one will be deadlocked. Those hopes are worth 7, 6, 5 and 3 points, in a random order that's drawn for you alone, so a deadlock may be worth 7 to you and 3 to someone else. Your board shows your points, and the final scores show everyone's.

Everyone holds the stick once in each of four rounds. The holder may play one card, against a proposal or a numbered argument, and then chooses who is heard next with `pass NAME`.

| You have | Play it with | What it does |
|-|-|-|
| 3 evidence | `play evidence A` | Objects to A. |
| 1 quarrel | `play quarrel 1` | Objects to argument 1, which objects back. That's a circle. |
| 1 bargain | `play bargain B unless A` | Objects to B, while A objects to it. If A falls, it takes B along. |

After those three plays, your board might begin:

    deadlocked  A. Move market day to Tuesday    (3 to you if it is deadlocked)
    deadlocked     1. Bob's evidence
    deadlocked       2. Ann's quarrel, and 1 objects back
    deadlocked  B. Raise a statue to the founder (7 to you if it stands)
    deadlocked     3. Cy's bargain, unless A

You may add your own words after a play. Only a bargain has a condition, so evidence or a quarrel is refused if its words begin with the word "unless", in any case.

Until the stick moves on, `undo` takes back the card that you played in this turn. It returns to your hand, everyone is told, and you may play any card or none. That gives you no more time. So that nobody can flood the table, `undo` is refused for a moment after about forty in a rush, or fewer if the plays had long speeches. A turn's first is never held back.

The most points win, and a tie goes to whoever spoke earlier in the last round. Use `say` to plead or lie, `board` and `who` to look around, and `rules` and `help` for the rest.

## Computer villagers
Between meetings, any seated player can type `invite` or `invite NAME` to seat a computer, and `dismiss NAME` to remove one. So to play alone, type `join NAME`, `invite` three times, and `start`. A person who joins a full village displaces its most recently invited computer. Computers stay between meetings, but they never count as connected, and never move while nobody is.

A computer takes its whole turn one to three seconds after it gets the stick, and never runs out of time. It knows only its own hopes, and never takes back a card.
- It plays the card that would give it the highest score if the meeting ended then, and no card if none would raise its score. Among equals it prefers a bargain, then a quarrel, then evidence; then the earliest target; then the earliest condition.
- It adds up what each villager's cards did to its score as they were played, and passes to whoever has the lowest total, at random among equals. A card that was taken back counts for nothing.

If you type `quit` in a meeting, a computer stands in with your name, hopes and remaining cards, and the score is yours. Its moves hint at your hopes, as your own would. If you have a card on the board from this turn, it only passes. Your `rejoin` line takes the seat back, with the cards that are left. If you're cut off or silent, you get no stand-in and your cards aren't spent.

## What's proved
The proofs don't rule out a panic. A command that panics is undone.

**The debate**
- A proposal or an argument stands exactly when every objection to it has fallen, and falls exactly when a standing one attacks it. Each card makes just the objections in the table above.
- A circle with no outside answer is undecided. So neither side wins a quarrel, unless something else that stands objects to one of them.

**Turns and cards**
- Everyone holds the stick exactly once in each of four rounds, and a meeting is scored only after its last turn.
- The stick goes to the villager whom the holder names, if they may have it, and there's always someone who may.
- Only the holder can play: while they have no card on the board from this turn, against a proposal or an earlier argument, with a card that they still have. A bargain can't name its own target.
- Nobody has more than three evidence, one quarrel and one bargain on the board.
- A play adds just the card that was named, and a pass begins the next turn or ends the last. A refused play, `undo` or pass changes nothing in the meeting, and neither does talking or looking around.
- `undo` removes just the holder's own card from this turn, and leaves the board and everyone's cards exactly as they were before it was played. Once the stick has moved on, nobody can take that card back.
- Only the connection in the holder's seat can play, take back a card or pass.

That the server accepts every legal move, apart from a flood of `undo`, is only tested. So is where it sends a `pass` with no name.

**Time, and coming and going**
- While somebody is connected, a holder whose time is up loses the stick when the clock is next checked. Apart from a computer's turn, the clock changes nothing else in a meeting.
- Leaving, rejoining, playing and taking back don't restart the time that `--turn` allows.
- Nobody runs out of time while nobody is connected. A return changes no hopes, cards or arguments, and the meeting's clocks go on from where they stopped.
- An empty meeting is due to be forgotten exactly when its time is up or every person last left by `quit`.
- No village is forgotten while somebody is connected to it. For the limit of 1,000, that's checked each time, and not proved.
- Nobody counts as idle during a meeting. Outside one, a person does exactly when their last line and the village's last meeting were both at least `--idle` ago.
- Once the server has sent a connection away, its commands change nothing.

What feeds these rules is only tested: recording when turns begin, when players type or leave, and whether they typed `quit`. So is acting on them: checking the clock every second, forgetting just the meetings that are due or over the limit, and sending away a connection that's idle or whose seat was taken over.

**Hopes and scores**
- No two villagers hope for the same results, even for different points.
- Everyone's four hopes are worth 7, 6, 5 and 3 points. That every order is as likely, whatever the others have, is only tested.
- Your hopes and their points are read only to write your own board, to plan a computer's turn in your seat, and to give the final scores. Your board is addressed to you alone. The proof trusts src/hopes.stet to give hopes out only by `hopes_of`, and wouldn't notice code that compared a whole deal with a guess. Your own hopes do hint at the others', as NOTES.md explains.
- During a meeting, a seat can be taken only with its key, and that key always gets it back until the meeting ends or is forgotten. That keys are random and stay private is only tested.
- A score is the sum of that villager's hopes that came true. Everyone is placed, and never below someone with fewer points. Of two who tie, the one who spoke earlier in the last round is placed higher.
- Results are written only for a meeting that's over, and are marked with the keys of just those who sat in it. Looking them up finds them only with one of those keys and that village's name, less than `--keep` after the end that they record. That `rejoin` shows just what's found, that it's found whenever it should be, and that a new meeting hides it, are only tested.

**Computers**
- A computer reads no hopes but those of the seat that it plays, with the same trust in src/hopes.stet as above.
- Its card and its pass are always legal, and it never takes back a card.
- It chooses a card exactly when one would raise its score, and no legal card would raise it more. Its choice among equal cards, and of who gets the stick, is only tested.
- The card that it chose is on the board when it passes, even on a meeting's last turn. That the scores then count that card is only tested.
- When the clock is checked, a computer moves exactly if the holder is a computer or has quit, somebody is connected, and it has waited a second. It never runs out of time. Coming back, or a second `quit` in the same turn, doesn't restart its wait. This rests on the same records of turns and quits as above.
- Between meetings, a village refuses a join only for a name that's taken or a table full of people. A refused join displaces nobody, and neither `join` nor `dismiss` unseats a person.
- A village with only computers is due to be forgotten, and no key opens a computer's seat.

## What's only tested
- Reading commands, finding a connection's village, delivering letters, and all that players are shown. test/referee.py plays 40 meetings over real sockets, and compares their boards, news of `undo`, scores and ties with a separate referee's.
- That nothing you're told before the scores depends on anyone else's hopes or points, apart from a computer's moves for them, all the way from typed lines to outboxes. src/state.tests plays the same meeting with different hopes, with every command, time-outs, returns and each refusal that a meeting can give. It doesn't compare how long a reply takes.
- That evidence or a quarrel is refused if its words begin with "unless".
- How long meetings and seats are kept, from typed lines to outboxes. src/state.tests compares drawn departures, returns and silences with plain models, and test/empty_meetings.py leaves 1,001 meetings empty over real sockets.
- Which results a key shows. src/state.tests tries every key after each step of drawn meetings, and ends 1,002 meetings.
- That silent, absent and slow players can't hold up a meeting.
- That a village that panics spares the others' clocks, in src/timekeeper.tests.
- That a dead network is noticed in time, and a short outage costs nothing. test/dead_networks.py has real sockets drop every packet at drawn moments. slow/dead_holders.py follows two holders for the minutes after that, and is run by hand.
- That nobody can flood the others by talking, by leaving and coming back, by inviting and dismissing, or by playing and taking back.
- Which names computers get, and which of them is displaced.
- That a computer moves within three seconds. test/computer_villages.py times 500 meetings of one person and seven computers at once.
- That a flood of lines holds up no other village. test/floods.py times a computer, a silent holder and twenty pasted lines, while up to 8,000 connections send lines of every kind.

Indexes and arithmetic that the compiler can't prove safe are checked at run time.

## The code
The rules are in src/standing.stet, debate.stet, stick.stet, hopes.stet and meeting.stet, and computer.stet chooses a computer's moves. village.stet seats the players and decides who is told what, in the words of view.stet and lore.stet. archive.stet keeps the latest results. state.stet, session.stet and timekeeper.stet connect that to the network and the clock.
