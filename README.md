# Who Holds the Stick

Who Holds the Stick is a debate game for four to eight villagers, who meet to settle four proposals. Each villager secretly hopes for different results. Only the holder of the speaking stick may play an argument, which can knock down a proposal or an earlier argument, and the holder then chooses who is heard next.

This program is the game's server. Players reach it over TCP with any line-by-line client, such as `nc`. Computers can fill the other seats, so you can play alone.

## Your first game
Build the server and start it, from the project's top folder:

    stet build
    tmp/main --listen 127.0.0.1:9000

Then connect from a second terminal:

    nc 127.0.0.1 9000

Take a seat, invite three computers, and start the meeting. You type the lines that are marked here with `you:`, without that mark.

         Welcome to Who Holds the Stick.
         One person can play, by inviting computer villagers.
         Take a seat with `join NAME`, or type `rules` or `help`.
    you: join Ann
         If you're cut off in a meeting, come back with:
           rejoin Greenhollow d3d50e2956f3228e88c0cbff7cbe7610
         Ann joins Greenhollow. Here now: Ann.
    you: invite
         Alder joins Greenhollow. Here now: Ann, Alder (computer).
    you: invite
         Birch joins Greenhollow. Here now: Ann, Alder (computer), Birch (computer).
    you: invite
         Cedar joins Greenhollow. Here now: Ann, Alder (computer), Birch (computer), Cedar (computer).
    you: start
         Ann calls the meeting to order. Your secret hopes are in brackets.
         == Round 1 of 4 ==
           stands      A. Drain the haunted marsh       (7 to you if it falls)
           stands      B. Build a bridge over the brook (5 to you if it stands)
           stands      C. Move market day to Tuesday    (6 to you if it is deadlocked)
           stands      D. Buy a louder church bell      (3 to you if it stands)
         Your cards: 3 evidence, 1 quarrel, 1 bargain.
         > You hold the stick. Play a card if you like, then pass to Alder or Birch or Cedar.
         > You have 120s.
    you: play evidence A
         Ann plays evidence against A: "The ghosts would have to live somewhere."
           Argument 1 stands. A falls.
         > Now pass to Alder or Birch or Cedar.
    you: pass Alder
         Ann hands the stick to Alder.

Some of this is drawn at random, and will differ in your game: the key in the `rejoin` line, the four proposals (and so the words of your card), your hopes and their points, and who holds the stick first. If a computer opens, wait a few seconds for "> You hold the stick." There may be arguments on the board by then, so yours may get another number and another result. Pass to one of the names that the prompt offers.

The computers then take their turns, and the stick comes back to you once in each round. When the fourth round ends, everyone's hopes are revealed and the winner is named. Type `start` to meet again, or `quit` to leave.

To play with friends, have each of them connect and type `join NAME`, or `join NAME VILLAGE` for a separate table. Once four are seated, any of them can type `start`.

## The game
There are four proposals, A to D. You secretly hope that two will stand, one will fall and one will be deadlocked. Those hopes are worth 7, 6, 5 and 3 points, in a random order that's drawn for you alone, so a deadlock may be worth 7 to you and 3 to someone else. Your board shows your points, and the final scores show everyone's.

A proposal or an argument stands when every objection to it has fallen, so one that nobody objects to stands. It falls when a standing one objects to it. A circle of objections with no outside answer is deadlocked, and circles come only from quarrels and bargains.

Everyone holds the stick once in each of four rounds. The holder may play one card, against a proposal or a numbered argument, and then chooses who is heard next with `pass NAME`.

| You have | Play it with | What it does |
|-|-|-|
| 3 evidence | `play evidence A` | Objects to A. |
| 1 quarrel | `play quarrel 1` | Objects to argument 1, which objects back. That's a circle. |
| 1 bargain | `play bargain B unless A` | Objects to B, while A objects to it. If A falls, it takes B along. A bargain can't name its own target. |

If Bob, Ann and Cy make those three plays, your board might begin like this:

    deadlocked  A. Move market day to Tuesday    (3 to you if it is deadlocked)
    deadlocked     1. Bob's evidence
    deadlocked       2. Ann's quarrel, and 1 objects back
    deadlocked  B. Raise a statue to the founder (7 to you if it stands)
    deadlocked     3. Cy's bargain, unless A

You may add your own words after a play. Only a bargain has a condition, so evidence or a quarrel is refused if its words begin with the word "unless", in any case.

Until the stick moves on, `undo` takes back the card that you played in this turn. It returns to your hand, everyone is told, and you may play any card or none. That gives you no more time. So that nobody can flood the table, `undo` is refused for a moment after about forty in a rush, or fewer if the plays had long speeches. A turn's first is never held back.

The most points win, and a tie goes to whoever spoke earlier in the last round. Use `say` to plead or lie, `board` and `who` to look around, and `rules` and `help` for the rest.

## Computer villagers
Between meetings, any seated player can type `invite` or `invite NAME` to seat a computer, and `dismiss NAME` to remove one. A person who joins a full village displaces its most recently invited computer. Computers stay between meetings, but they never count as connected, and never move while nobody is.

A computer takes its whole turn one to three seconds after it gets the stick, and never runs out of time. It knows only its own hopes, and never takes back a card.
- It plays the card that would give it the highest score if the meeting ended then, and no card if none would raise its score. Among equals it prefers a bargain, then a quarrel, then evidence; then the earliest target; then the earliest condition.
- It adds up what each villager's cards did to its score as they were played, and passes to whoever has the lowest total, at random among equals. A card that was taken back counts for nothing.

If you type `quit` in a meeting, a computer stands in with your name, hopes and remaining cards, and the score is yours. Its moves hint at your hopes, as your own would. If you have a card on the board from this turn, it only passes. Your `rejoin` line takes the seat back, with the cards that are left. If you're cut off or silent, you get no stand-in and your cards aren't spent.

## Leaving and coming back
If you're cut off in a meeting, connect again and type the `rejoin` line that `join` gave you. While nobody is connected, all of the meeting's clocks stand still, and it's kept for five minutes. It's forgotten at once if every person last left by `quit`.

For five minutes after a meeting ends, the `rejoin` line of anyone who sat in it first shows its decisions, scores and winner. Then they get their seat if they still have one, and are otherwise refused. That holds even if they quit or the village has been forgotten, until their key is in another meeting.

Outside a meeting, you're disconnected and lose your seat after 30 silent minutes, counted from your last line or the end of your last meeting, whichever is later. A blank line is enough to keep the seat.

Whoever runs the server can change these times, as "Running a server" explains below.

## What's proved
`stet prove` proves the rules below for every input. The proofs don't rule out a panic, and a command that panics is undone. Indexes and arithmetic that the compiler can't prove safe are checked at run time. The code that leads from a typed line to these rules, and from them to a reply, is only tested, and the next section lists it.

**The debate**
- A proposal or an argument stands exactly when every objection to it has fallen, and falls exactly when a standing one attacks it. Each card makes just the objections in the table above.
- A circle with no outside answer is undecided. So neither side wins a quarrel, unless something else that stands objects to one of them.

**Turns and cards**
- Everyone holds the stick exactly once in each of four rounds, and a meeting is scored only after its last turn.
- The stick goes to the villager whom the holder names, if they may have it, and there's always someone who may.
- Only the holder can play: while they have no card on the board from this turn, against a proposal or an earlier argument, with a card that they still have. A bargain can't name its own target.
- Nobody has more than three evidence, one quarrel and one bargain on the board.
- A play adds just the card that was named, and a pass begins the next turn or ends the last. A refused play, `undo` or pass changes nothing in the meeting, and neither does talking or looking around.
- `undo` removes just the holder's own card from this turn, and leaves the board and everyone's cards exactly as they were before it was played. Once the stick has moved on, nobody can take that card back.
- Only the connection in the holder's seat can play, take back a card or pass.

**Time, and coming and going**

These rules, and the one on when a computer moves, go by the times and departures that the village has recorded.
- While somebody is connected, a holder whose time is up loses the stick when the clock is next checked. Apart from a computer's turn, the clock changes nothing else in a meeting.
- Leaving, rejoining, playing and taking back don't restart the time that `--turn` allows.
- Nobody runs out of time while nobody is connected. A return changes no hopes, cards or arguments, and the meeting's clocks go on from where they stopped.
- An empty meeting is due to be forgotten exactly when its time is up or every person last left by `quit`.
- No village is forgotten while somebody is connected to it. Where a meeting is forgotten because too many are empty, this rule is checked on every call instead.
- Nobody counts as idle during a meeting. Outside one, a person does exactly when their last line and the village's last meeting were both at least `--idle` ago.
- Once the server has sent a connection away, its commands change nothing.

**Hopes and scores**
- No two villagers hope for the same results, even for different points.
- Everyone's four hopes are worth 7, 6, 5 and 3 points.
- Your hopes and their points are read only to write your own board, to plan a computer's turn in your seat, and to give the final scores. Your board is addressed to you alone. The proof trusts src/hopes.stet to give hopes out only by `hopes_of`, and wouldn't notice code that compared a whole deal with a guess. Your own hopes do hint at the others', as NOTES.md explains.
- During a meeting, a seat can be taken only with its key, and that key always gets it back until the meeting ends or is forgotten.
- A score is the sum of that villager's hopes that came true. Everyone is placed, and never below someone with fewer points. Of two who tie, the one who spoke earlier in the last round is placed higher.
- Results are written only for a meeting that's over, and are marked with the keys of just those who sat in it. Looking them up finds them only with one of those keys and that village's name, less than `--keep` after the end that they record.

**Computers**
- A computer reads no hopes but those of the seat that it plays, with the same trust in src/hopes.stet as above.
- Its card and its pass are always legal, and it never takes back a card.
- It chooses a card exactly when one would raise its score, and no legal card would raise it more.
- The card that it chose is on the board when it passes, even on a meeting's last turn.
- When the clock is checked, a computer moves exactly if the holder is a computer or has quit, somebody is connected, and it has waited a second. It never runs out of time. Coming back, or a second `quit` in the same turn, doesn't restart its wait.
- Between meetings, a village refuses a join only for a name that's taken or a table full of people. A refused join displaces nobody, and neither `join` nor `dismiss` unseats a person.
- A village with only computers is due to be forgotten, and no key opens a computer's seat.

## What's only tested
`stet test --thorough --scripts` runs the tests in src/, and then the scripts in test/, which play against the built server over real sockets.

**Playing**
- Reading commands, finding a connection's village, delivering replies, and all that players are shown are only tested. test/referee.py plays 40 meetings, and compares their boards, news of `undo`, scores and ties with a separate referee's.
- Tests show that the server accepts every legal move, apart from a flood of `undo`, and that a `pass` with no name goes to the right villager.
- They show that evidence or a quarrel is refused if its words begin with "unless".

**Time, and coming and going**
- Recording when turns begin, when players type or leave, and whether they typed `quit` is only tested. So is acting on those records: checking the clock every second, forgetting just the meetings that are due or over the limit, and sending away a connection that's idle or whose seat was taken over. src/state.tests compares drawn departures, returns and silences with plain models, and test/empty_meetings.py leaves 1,001 meetings empty.
- Tests show that silent, absent and slow players can't hold up a meeting, and that a village that panics spares the others' clocks.
- test/dead_networks.py shows that a dead network is noticed in time, and that a short outage costs nothing, by having sockets drop every packet at drawn moments. slow/dead_holders.py follows two holders for the minutes after that, and is run by hand.

**Hopes, keys and results**
- Tests show that every order of your points is as likely, whatever the others have, and that keys are random and stay private.
- They show that nothing you're told before the scores depends on anyone else's hopes or points, apart from a computer's moves for them. src/state.tests plays the same meeting with different hopes, with every command, time-outs, returns and each refusal that a meeting can give. It doesn't compare how long a reply takes.
- They show that `rejoin` gives just the results that it should, whenever it should, and that a new meeting hides them. src/state.tests tries every key after each step of drawn meetings, and ends 1,002 meetings.

**Computers**
- A computer's choice among equal cards, and of who gets the stick, is only tested. So are the names that computers get, which of them is displaced, and that the scores count a computer's card from the last turn.
- test/computer_villages.py shows that a computer moves within three seconds, in 500 meetings of one person and seven computers at once.

**Floods**
- Tests show that nobody can flood the others by talking, by leaving and coming back, by inviting and dismissing, or by playing and taking back.
- test/floods.py shows that a flood of lines holds up no other village. It times a computer, a silent holder and twenty pasted lines, while up to 8,000 connections send lines of every kind.

## Running a server
    tmp/main --listen 127.0.0.1:9000 --turn 90s --keep 10m --idle 1h

| Option | What it sets | Default |
|-|-|-|
| `--listen` | The address where players connect. Other machines can't reach 127.0.0.1. | It's required. |
| `--turn` | How long a player may hold the stick. | 2m |
| `--keep` | How long an empty meeting is kept, and how long results are shown after a meeting ends. | 5m |
| `--idle` | How long a seated player may be silent outside a meeting. | 30m |

Each of the three times has to be at least 1s. The server has these limits:
- Nothing is saved or encrypted, so a restart ends every meeting. There are no accounts, so anyone who can connect may use up the limits below, or keep a village closed by keeping a meeting going there.
- At most 1,000 empty meetings are kept, and past that the one that has been empty longest is forgotten. Only the latest 1,000 meetings' results are kept.
- A player whose network goes dead counts as cut off within 60 seconds. It takes about 25, or up to about 50 if they're first sent something partway through. An outage of ten seconds or less costs nothing, and nobody has to type or be sent anything to stay connected in a meeting. These times are for a server on Linux.
- A connection may send 32 lines at once, and then one a second. Past that it's read more slowly, taking turns with all the others that are past it, but none of its lines is lost or reordered. So a flood of lines doesn't hold up other villages. While many are flooding, such a connection may be sent nothing, and its end may go unnoticed, until the lines that it has sent have been read.
- One core plans every computer's turn. On the machine where this was measured, a computer still moved within three seconds after 8,000 meetings with computers had begun at once. With 8,000 meetings of seven computers being played to the end, it took up to six, and time limits wait for the same work. A reply can wait for some of it too, which was about half a second then, and a tenth with 500 meetings.

## The code
These files are in src/, and a module's tests are in the .tests file of the same name. NOTES.md has the rules that must always hold.

| Files | What they do |
|-|-|
| standing.stet, debate.stet, stick.stet, hopes.stet, meeting.stet | They hold the rules of one meeting, with no clock or network. |
| computer.stet | It chooses a computer's moves. |
| village.stet | It holds one village's state, and runs a seated player's commands. |
| village/ | These are the parts of that module. seats.stet has people's comings and goings, moves.stet a meeting from start to scores, clock.stet the time limits, computers.stet their seats and turns, and terms.stet the terms of the claims. |
| villager.stet, turn.stet, pacing.stet, mail.stet | A village is made of these: who is in a seat, the turn that's under way, the three limits on floods of news, and what it has to tell. |
| command.stet, refusal.stet | They read a typed line, and list the reasons to refuse one. |
| view.stet, lore.stet, help.stet | They have the words for a meeting, for its proposals and cards, and for a newcomer. |
| state.stet, archive.stet | They hold all the villages, each connection's outbox, and the latest results. |
| main.stet, session.stet, timekeeper.stet | They start the server, handle one connection, and look at the clock once a second. |

src/deals.tests has the fixed deals that tests share, and test/harness.py has the client that the Python scripts share.
