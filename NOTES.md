# Notes

## Open questions
- **How does a circle arise?** A card only objects to something earlier, which alone can never make one. So two kinds of card are open to an objection from the moment they're played: a quarrel from its own target, and a bargain from a proposal that the speaker names. For this, a proposal stands, falls and objects just as an argument does.
- **Who opens the next round?** Everyone has had the stick by then. The last speaker chooses, and may choose anyone else.
- **What is an undecided proposal worth?** A deadlock is a third result, which villagers can hope for and score.

## Rules that must always hold
1. An argument stands exactly when every objection to it has fallen, and falls exactly when a standing one attacks it.
2. A circle with no outside answer stays undecided.
3. Everyone holds the stick exactly once in each round, and it goes to whoever the speaker chose.
4. Only the holder of the stick plays: one card at most, from their own hand, against a proposal or an earlier argument.
5. No two villagers hope for the same results, and nobody learns my hopes, or takes my seat, before the scores.
6. I score for just those of my hopes that came true, and nobody with fewer points beats me.
7. Nobody can hold up a meeting by going silent, leaving or not reading.
