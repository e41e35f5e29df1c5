# Reviews

## 2027-01-08, at 7f989b1
No bug was found.

### What was tried
All of this ran against the built server, over real sockets.
- 300 meetings of four to eight, against a referee written for this review. It agreed on the standings after each of 6,428 plays and 1,116 undos, on the card and the pass in 4,115 turns of computers and stand-ins, and on every score and tie. Players quit, were cut off and took over their own seats in mid-turn.
- Lines of 512 and 513 bytes, a command hidden behind an overlong line, a play cut short by a lost connection, and half a line left for over ten minutes. Bad UTF-8, control characters, emoji, huge argument numbers, and players named To, Undo, A and 1.
- `undo` twice, out of turn, after a time-out, and from five connections to one seat at once. `quit` followed at once by a close or a reset. Time limits from 999ms to 292 years, and a restart.
- Seven players flooding with talk, plays and undos, boards, blank lines and an endless line. The eighth stayed connected, and was answered within 3 ms.
- 500, 2,000 and 5,000 meetings at once, with seven computers each. All finished, and the slowest computer's turn took 2.2, 2.7 and 3.4 s. 18,000 idle players were all dropped.

### For the owner to decide
Each of these was seen. README.md or NOTES.md allows it, but it could hurt a player.
1. **A stranger can wipe out every kept meeting.** Four players were cut off in a meeting. One client then sent `join`, three `invite`s and `start` to each of 1,000 new villages, and hung up each time. That took 0.2 s, and a key to the first meeting then got "No seat is being kept for that key." Should one caller be able to use up the whole limit?
2. **A stranger can keep Greenhollow closed.** They start a meeting there with three computers, hang up, and rejoin for an instant before each `--keep` runs out. The clocks stand still meanwhile, so the meeting doesn't advance. With `--keep 3s --turn 2s`, it was still in round 1 after 50 s, and `join Eve` was refused. A stranger can also join someone who's waiting for friends, and type `invite` twice, `start` and `quit`, which shuts the friends out of that meeting. Is "found another village" enough of an answer?
3. **The limit on `undo` can cost a card** (the open question in NOTES.md). The 49th `undo` in a rush was refused. When `undo`, `play evidence B` and `pass` were then sent together, only the pass was accepted, so the unwanted card became final. The limit is the whole table's, so the next holder's second `undo` was refused too. It took a script's speed to see either.
4. **A player who's cut off just before the end never learns the result.** One was cut off during the last turn, and came back just after the scores. They got only "No seat is being kept for that key.", and were disconnected.
5. **A restart ends every meeting.** Players are told that the server is shutting down, and no key works afterwards, since nothing is saved.

### Where the checks say too little
In a scratch copy, all 142 claims were still proved with these slips. The committed program has none of them.
- A computer plays no card on a meeting's last turn. **Every test and script passed with this one too**, though that card can decide the game.
- A `pass` with no name always goes to the first seat.
- Looking at a village's clock panics, and the timekeeper doesn't contain the panic.
- A connection whose seat is taken over isn't sent away.

## 2027-01-08, at ea1c47b
One bug was found. This review looked at connections, load and long runs, and left the game's rules to the one above.

### Bug: a stranger's blank lines stop every village's clock
**Input.** Run the server with `--turn 5s`. Seat Ann with three computers in one village, and four people in another. A stranger opens 8,000 connections, and sends this once on each, with a different N. That takes 0.2 s over loopback.

    join X FN
    invite
    invite
    invite
    start
    (60,000 blank lines)

Three seconds later both honest villages type `start`. Ann passes to Alder if she has the stick, and the four people stay silent.

**The right answer.** The computer moves within three seconds, as README.md says ("one to three seconds after it gets the stick"). The silent holder loses the stick within about six, since NOTES.md lets a time limit run "up to a second over". Rules 7 and 14 say that neither a silent player nor a computer holds up a meeting.

**What it did.** Both meetings stood still for over two minutes, with no word to the players, while the server went on answering commands promptly.

| Stranger's connections | Blank lines on each | The computer's turn | The 5 s turn | Slowest `who` in a third village |
|-|-|-|-|-|
| 1,000 | 60,000 | 2.4 s | 5.8 s | 0.10 s |
| 3,000 | 60,000 | 15 s | 15 s | 0.10 s |
| 8,000 | 60,000 | 132 s | 132 s | 0.21 s |
| 8,000 | none | 1.4 s | 5.9 s | 0.02 s |

README.md warns that computers come later when there are very many meetings, but the last row has the same meetings and is on time. In another run, where the 8,000 kept sending, both turns took 105 s, and the next time-out came 183 s after the stranger had hung up. With 1,000 connections that kept sending `board` in meetings of eight, a lone player's computers took up to 6.7 s. With 300 they were on time.

### For the owner to decide
1. **A player whose network just goes dead isn't treated as cut off.** I had a client's socket drop every packet, as when a laptop loses its wifi, with the default limits. A solo player who rejoined 4.5 minutes later, within `--keep`, had lost two turns and was in round 3. One who rejoined after 9 minutes found the meeting over, and was shown no scores. At a table of four, such a holder kept the stick for the whole 120 s, and not 30, and the others still hadn't been told that they'd left after 16 minutes. NOTES.md counts only the end of a connection as being cut off, so this is allowed, but a player would expect rule 11 to cover it. Should the server try to notice a dead connection sooner?

### What else was tried
All of this ran against the built server, over real sockets, and went as the docs say.
- 90,000 random joins, invites, dismissals, starts, quits, lost connections and rejoins, against a model of the seats. They included 2,020 displaced computers, 3,700 takeovers, and 5,580 keys that were stale or for another village.
- 30,000 random steps around the limit of 1,000 empty meetings, against a model of which is forgotten, with returns and refused joins between them.
- 8,440 meetings on the same eight connections, each with 32 cards in one chain and long speeches, and then 205,000 short connections. Memory levelled off at 6 MB.
- A server with 256 files, or 64 or 16 MB. It said when it was full, and still took 1,100 meetings that were left empty. A full server turns away a player with a good key too.
- A player who stopped reading was dropped after 61 s, and their key worked. A silent visitor was dropped after 600 s.
- First lines that resemble HTTP, or begin with a byte order mark or telnet's options. Text sent a byte at a time, lines near 512, 1,024 and 1,536 bytes split at the limit with either ending, and 5,000 commands followed by a half-close.
- Near misses of a bargain. `play evidence A (unless B)` and `play evidence A - unless B` spend evidence, since their words don't begin with "unless", but `undo` returns it.
