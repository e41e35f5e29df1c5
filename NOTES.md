# Notes

## Open questions
None.

## Rules that must always hold
1. An argument stands exactly when every objection to it has fallen, and falls exactly when a standing one attacks it.
2. A circle with no outside answer stays undecided.
3. Everyone holds the stick exactly once in each round, and it goes to whoever the speaker chose.
4. Only the holder of the stick plays: from their own hand, against a proposal or an earlier argument, and with one card at most on the board from each turn.
5. No two villagers hope for the same results, even for different points, and nobody learns my hopes, or takes my seat, before the scores. A computer's moves, even as my stand-in, are all that shows of the hopes that it plays for.
6. I score for just those of my hopes that came true, and nobody with fewer points beats me, nor anyone with as many who spoke after me in the last round.
7. Nobody can hold up a meeting by going silent, leaving or not reading.
8. No player can flood the others off the server, by talking, by coming and going, or by taking back cards.
9. Everyone plays for 7, 6, 5 and 3 points, and nobody learns where mine lie before the scores.
10. A refused play costs me nothing.
11. My key returns my seat, hopes and unplayed cards while my meeting is kept, and I lose no time while nobody is connected.
12. A computer never cheats: its moves depend on no hopes but those of the seat that it plays, and it obeys every rule of the stick and the cards that I do.
13. A computer never moves for me unless I left by `quit` and haven't come back.
14. Computers never hold up a meeting, keep an empty village alive, or keep a person from a seat between meetings.
15. After `undo`, the board and everyone's cards are exactly as they were before that card was played.
16. Nobody else can take back my card, not even my stand-in, and neither can I once the stick has left me.
17. Nothing that's typed in another village, or goes wrong there, holds up my meeting.
18. A dead network counts as being cut off, and silence alone never does during a meeting.
19. A meeting's results are shown only once it's over, and only to those who sat in it.

## Other rules
- A proposal stands, falls and objects just as an argument does, so one that nobody objects to stands. Circles come only from quarrels and bargains.
- The first holder is chosen at random. The last speaker of a round chooses anyone else to open the next.
- Wanted results are dealt as the four rotations of one pattern, and then of a second, so that every proposal is fought over. That hints at the others' results, and is uneven with five to seven players.
- Each villager's points are spread over their hopes separately, with every order equally likely. The scores show the points of every hope: `+7` if it came true, and `(7)` if it didn't.
- A card may be played against anything earlier, even if it has fallen or is the speaker's own. A bargain can't name its own target as its condition.
- A player's own words may follow a play. Otherwise the server supplies some. Words never affect the result. The word "unless" ends at anything but a letter or a digit, so evidence can't begin "Unless, of course" either.
- Everyone can see how many cards the others have left.
- `pass` needs no name when only one villager is left to be heard. On the last turn it closes the meeting, whichever villager it names.
- When a holder's time runs out, the stick goes at random to someone who may have it. A holder who was cut off gets 30 seconds at most.
- Someone who leaves during a meeting keeps their seat, their turns and their score until it ends. `rejoin` with the key from `join` gets the seat back, and closes any older connection to it, whose waiting lines are ignored. A wrong key closes the connection.
- A connection that already has a seat is refused `rejoin`, and shown no results. A key's results are gone from the `start` of its next meeting, even if that one is forgotten before its end. Every meeting that ends counts toward the latest 1,000, even once no key shows it.
- Nobody joins a village during its meeting, even one that nobody is connected to. Outside a meeting, a village is forgotten as soon as its last person goes.
- An empty meeting is kept from its latest departure, and an absent holder's 30 seconds and a computer's wait stand still with the turn's clock. It's forgotten at once if every person last left by `quit`. Any other end of a connection counts as being cut off, and so does a reset that arrives before its `quit` has been read.
- Outside a meeting, a seated player's silence is counted from their last line or the end of their last meeting, whichever is later. Any line counts once it has ended, even a blank, refused or overlong one.
- Time limits are looked at once a second, so each may run up to a second over.
- A name of a player or a village is 1 to 16 ASCII letters or digits, in any case. The default village is Greenhollow. Anyone who knows a village's name may join it.
- A refusal begins with `!`. A mistyped line, one with control characters and one over 512 bytes are refused without closing the connection, since people type them by hand.
- A player may `say` ten lines at once, and then one a second. A newcomer who takes a seat that was just given up starts with what its last owner had left.
- A village announces sixteen comings and goings at once, and then one a second. Past that, players still come and go freely, and the others are told once a second who is there now, and who has a stand-in. A computer that's invited, dismissed or displaced counts toward that limit.
- A village announces 6 KB about cards that are taken back at once, counting each play and its `undo`, and then 1 KB a second. That's about forty cards with the server's words, or ten with the longest. Past that, `undo` is refused and the card stays, until it's typed again up to two seconds later. A turn's first `undo` is never refused for this.
- `undo` gives the holder no more time.
- Villagers are listed in the order that they came, so a person who displaces a computer is listed last. Only a person's arrival brings the reminder to type `start`.
- A computer moves the first time that the clock is looked at once it has waited a second, and uses the server's words for its cards.
- A stand-in never runs out of time either, even if its player quit at the last moment. A player who comes back after their time is up loses the stick as usual.
- Only `who` marks a stand-in. The scores give that player's plain name, and "Here now" leaves them out. Plays, passes and the winner's line give a computer's plain name.
- A client is disconnected if it falls 64 KB behind, has no room for what it's sent for about 25 seconds, or is silent for ten minutes without a seat.
