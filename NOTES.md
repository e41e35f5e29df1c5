# Notes

## Open questions
- **How does a circle arise?** A card only objects to something earlier, which alone can never make one. So two kinds of card are open to an objection from the moment they're played: a quarrel from its own target, and a bargain from a proposal that the speaker names. For this, a proposal stands, falls and objects just as an argument does.
- **Who opens the next round?** Everyone has had the stick by then. The last speaker chooses, and may choose anyone else.
- **What is an undecided proposal worth?** A deadlock is a third result, which villagers can hope for and score.
- **Should ties be this common?** In simulated meetings of greedy players, the top score was tied in about 35% with four players and in 70% to 90% with eight. A tie goes to whoever spoke earlier in the last round, so the order of that round decides most large meetings. Dealing hopes wholly at random hardly helps (45% and 68%). The alternatives are a shared win, or points that differ between players.
- **Should my hopes say so much about the others'?** They're dealt as the four rotations of a pattern, so that every proposal is fought over. With four players, my own therefore tell me what the other three sets are, though not who has which. With eight, they leave two possibilities. The alternative is to deal any of the twelve sets, but then everyone might agree about a proposal.
- **Should every set of hopes be as easy to win with?** With five to seven players, the second pattern is only partly dealt. In simulated meetings of five greedy players, the odd set won 29% and three others 15% each. Every player is as likely to be dealt it. The alternative is a table of balanced deals for each size.
- **May a silent player keep a seat forever?** Outside a meeting they do, so eight idle connections close Greenhollow, and enough of them fill the server. The alternative is to drop them after an hour or so, along with anyone who waits that long for friends.
- **Should a meeting outlast its last connection?** It's forgotten at once, so if everyone's connection is reset together, no key works. The alternative is to keep it for a few minutes, with a limit on how many are kept.
- **Should `play evidence A unless B` be refused?** It spends an evidence card, with "unless B" as the player's own words, though they probably meant a bargain. The alternative is to refuse words that begin that way.

## Rules that must always hold
1. An argument stands exactly when every objection to it has fallen, and falls exactly when a standing one attacks it.
2. A circle with no outside answer stays undecided.
3. Everyone holds the stick exactly once in each round, and it goes to whoever the speaker chose.
4. Only the holder of the stick plays: one card at most, from their own hand, against a proposal or an earlier argument.
5. No two villagers hope for the same results, and nobody learns my hopes, or takes my seat, before the scores.
6. I score for just those of my hopes that came true, and nobody with fewer points beats me, nor anyone with as many who spoke after me in the last round.
7. Nobody can hold up a meeting by going silent, leaving or not reading.
8. No player can flood the others off the server, by talking or by coming and going.

## Other rules
- A proposal that nobody objects to stands. The first holder is chosen at random.
- A card may be played against anything earlier, even if it has fallen or is the speaker's own. A bargain can't name its own target as its condition.
- A player's own words may follow a play. Otherwise the server supplies some. Words never affect the result.
- Everyone can see how many cards the others have left.
- `pass` needs no name when only one villager is left to be heard. On the last turn it closes the meeting, whichever villager it names.
- When a holder's time runs out, the stick goes at random to someone who may have it. A holder who isn't connected gets 30 seconds at most.
- Someone who leaves during a meeting keeps their seat, their turns and their score until it ends. `rejoin` with the key from `join` gets the seat back, and closes any older connection to it, whose waiting lines are ignored. A wrong key closes the connection.
- Nobody joins a village during its meeting. A village, and its meeting, are forgotten once nobody is connected to it.
- A name of a player or a village is 1 to 16 ASCII letters or digits, in any case. The default village is Greenhollow. Anyone who knows a village's name may join it.
- A refusal begins with `!`. A mistyped line, one with control characters and one over 512 bytes are refused without closing the connection, since people type them by hand.
- A player may `say` ten lines at once, and then one a second. A newcomer who takes a seat that was just given up starts with what its last owner had left.
- A village announces sixteen comings and goings at once, and then one a second. Past that, players still come and go freely, and the others are told once a second who is there now.
- A client is disconnected if it falls 64 KB behind, blocks the server's writes for a minute, or is silent for ten minutes without a seat.
