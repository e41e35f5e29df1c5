# Reviews

## 2027-01-08, at 7f989b1
No bug was found.

### What was tried
All of this ran against the built server, over real sockets.
- 300 meetings of four to eight, against a referee written for this review. It agreed on the standings after each of 6,428 plays and 1,116 undos, on the card and the pass in 4,115 turns of computers and stand-ins, and on every score and tie. Players quit, were cut off and took over their own seats in mid-turn.
- Lines of 512 and 513 bytes, a command hidden behind an overlong line, a play cut short by a lost connection, and half a line left for over ten minutes. Bad UTF-8, control characters, emoji, huge argument numbers, and players named To, Undo, A and 1.
- `undo` twice, out of turn, after a time-out, and from five connections to one seat at once. `quit` followed at once by a close or a reset. Time limits from 999ms to 292 years, and a restart.
- Seven players flooding with talk, plays and undos, boards, blank lines and an endless line. The eighth stayed connected, and was answered within 3 ms.
- 500, 2,000 and 5,000 meetings at once, with seven computers each. All finished, and the slowest computer's turn took 2.2, 2.7 and 3.4 s. 18,000 idle players were all dropped.

### For the owner to decide
Each of these was seen. README.md or NOTES.md allows it, but it could hurt a player.
1. **A stranger can wipe out every kept meeting.** Four players were cut off in a meeting. One client then sent `join`, three `invite`s and `start` to each of 1,000 new villages, and hung up each time. That took 0.2 s, and a key to the first meeting then got "No seat is being kept for that key." Should one caller be able to use up the whole limit?
2. **A stranger can keep Greenhollow closed.** They start a meeting there with three computers, hang up, and rejoin for an instant before each `--keep` runs out. The clocks stand still meanwhile, so the meeting doesn't advance. With `--keep 3s --turn 2s`, it was still in round 1 after 50 s, and `join Eve` was refused. A stranger can also join someone who's waiting for friends, and type `invite` twice, `start` and `quit`, which shuts the friends out of that meeting. Is "found another village" enough of an answer?
3. **The limit on `undo` can cost a card** (the open question in NOTES.md). The 49th `undo` in a rush was refused. When `undo`, `play evidence B` and `pass` were then sent together, only the pass was accepted, so the unwanted card became final. The limit is the whole table's, so the next holder's second `undo` was refused too. It took a script's speed to see either.
4. **A player who's cut off just before the end never learns the result.** One was cut off during the last turn, and came back just after the scores. They got only "No seat is being kept for that key.", and were disconnected.
5. **A restart ends every meeting.** Players are told that the server is shutting down, and no key works afterwards, since nothing is saved.

### Where the checks say too little
In a scratch copy, all 142 claims were still proved with these slips. The committed program has none of them.
- A computer plays no card on a meeting's last turn. **Every test and script passed with this one too**, though that card can decide the game.
- A `pass` with no name always goes to the first seat.
- Looking at a village's clock panics, and the timekeeper doesn't contain the panic.
- A connection whose seat is taken over isn't sent away.
