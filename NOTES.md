# Notes

## Open questions
None.

## Rules that must always hold
1. An argument stands exactly when every objection to it has fallen, and falls exactly when a standing one attacks it. A circle with no outside answer stays undecided.
2. Everyone holds the stick exactly once in each round, and it goes to whoever the speaker chose.
3. Only the holder of the stick plays: from their own hand, against a proposal or an earlier argument, and with one card at most on the board from each turn. A refused play costs them nothing.
4. After `undo`, the board and everyone's cards are exactly as they were before that card was played. Nobody else can take back my card, not even my stand-in, and neither can I once the stick has left me.
5. Everyone plays for 7, 6, 5 and 3 points, and no two villagers hope for the same results, even for different points.
6. Nobody learns my hopes, or where my points lie, before the scores. A computer's moves, even as my stand-in, are all that shows of the hopes that it plays for.
7. I score for just those of my hopes that came true, and nobody with fewer points beats me, nor anyone with as many who spoke after me in the last round.
8. A meeting's results are shown only once it's over, and only to those who sat in it.
9. Nobody takes my seat before the scores. My key returns it, with my hopes and unplayed cards, while my meeting is kept, and I lose no time while nobody is connected.
10. A dead network counts as being cut off, and silence alone never does during a meeting.
11. Nothing holds up my meeting: not a player who goes silent, leaves or stops reading, not a computer, and not anything that's typed in another village or goes wrong there.
12. No player can flood the others off the server, by talking, by coming and going, or by taking back cards.
13. A computer never cheats: its moves depend on no hopes but those of the seat that it plays, and it obeys every rule of the stick and the cards that I do. It never moves for me unless I left by `quit` and haven't come back.
14. Computers never keep an empty village alive, or keep a person from a seat between meetings.

## Other rules
These are the ones that neither SPEC.md nor README.md gives.

### Hopes, cards and the stick
- Wanted results are dealt as the four rotations of one pattern, and then of a second, so that every proposal is fought over. That hints at the others' results, and is uneven with five to seven players.
- The scores show the points of every hope: `+7` if it came true, and `(7)` if it didn't.
- A card may be played against anything earlier, even if it has fallen or is the speaker's own.
- If a play has no words of the player's own, the server supplies some. Words never affect the result. The word "unless" ends at anything but a letter or a digit, so evidence can't begin "Unless, of course" either.
- Everyone can see how many cards the others have left.
- The first holder is chosen at random. The last speaker of a round chooses anyone else to open the next.
- `pass` needs no name when only one villager is left to be heard. On the last turn it closes the meeting, whichever villager it names.

### Time
- When a holder's time runs out, the stick goes at random to someone who may have it. A holder who was cut off gets 30 seconds at most.
- An empty meeting is kept from its latest departure.
- Outside a meeting, any line ends a player's silence once the line has ended, even a refused or overlong one.
- Time limits are looked at once a second, so each may run up to a second over.

### Seats
- A name of a player or a village is 1 to 16 ASCII letters or digits, in any case. The default village is Greenhollow. Anyone who knows a village's name may join it.
- Nobody joins a village during its meeting, even one that nobody is connected to. Outside a meeting, a village is forgotten as soon as its last person goes.
- Villagers are listed in the order that they came, so a person who displaces a computer is listed last. Only a person's arrival brings the reminder to type `start`.
- Someone who leaves during a meeting keeps their seat, their turns and their score until it ends. Any end of a connection but `quit` counts as being cut off, and so does a reset that arrives before its `quit` has been read.
- `rejoin` closes any older connection to that seat, whose waiting lines are ignored. A wrong key closes the connection. A connection that already has a seat is refused `rejoin`, and shown no results.
- A key's results are gone from the `start` of its next meeting, even if that one is forgotten before its end. Every meeting that ends counts toward the latest 1,000, even once no key shows it.

### Computers
- A computer uses the server's words for its cards.
- A stand-in never runs out of time, even if its player quit at the last moment. A player who comes back after their time is up loses the stick as usual.
- Only `who` marks a stand-in. The scores give that player's plain name, and "Here now" leaves them out. Plays, passes and the winner's line give a computer's plain name.

### Refusals and floods
- A refusal begins with `!`. A mistyped line, one with control characters and one over 512 bytes are refused without closing the connection, since people type them by hand.
- A player may `say` ten lines at once, and then one a second. A newcomer who takes a seat that a person has just given up starts with what that person had left.
- A village announces sixteen comings and goings at once, and then one a second. Past that, players still come and go freely, and the others are told once a second who is there now, and who has a stand-in. A computer that's invited, dismissed or displaced counts toward that limit.
- A village announces 6 KB about cards that are taken back at once, counting each play and its `undo`, and then 1 KB a second. That's about forty cards with the server's words, or ten with the longest. Past that, `undo` is refused and the card stays, until it's typed again up to two seconds later.
- A client is disconnected if it falls 64 KB behind, has no room for what it's sent for about 25 seconds, or is silent for ten minutes without a seat.
