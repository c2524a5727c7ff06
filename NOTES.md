# Notes

## Rules that must always hold
1. Each note gets exactly one grade.
2. A press counts toward at most one note, which means that it hits at most one. A hold that an
   earlier press began only asks that its pad be down, whichever step put it down.
3. A press between two open notes goes to the nearer, with ties going to the earlier.
4. At any display rate, the same steps earn the same score, set off the same mines, and give the
   same life, combos and moment of failure. Those last three follow the order in which things
   happened, even when a hold waits out a bounce.
5. The notes never drift from the music, however many tempo changes and stops come before them.
6. A bouncing contact is one step and no lift, so it never costs me a hold, however small the grace.
7. Lifting my foot several times buys me no more time off a hold than lifting it once.
8. The grace has no say in which notes my steps hit, in their errors or in any tap's grade.
9. Mines, strays, failing and asking for the correction never change a grade, the order of grades,
   the score or the correction.
10. A mine goes off at most once, and the game is told of it once.
11. Life is within 0 to 100. Once it's 0 the song is failed, and it stays 0.
12. With the default rules, if I press once for each note and am always late, by less than 365ms,
    I'm never told that I'm early. The same goes the other way round.
13. Nothing that the game calls during a song allocates memory, and nor does asking for the
    correction. That's so however many strays there are, and however much happens while holds wait.

## Other rules
These are the ones that neither SPEC.md nor README.md gives.

### Charts
- A chart's lists may be in any order. A note may start just as a hold in its lane ends, and a hold
  of no length is a tap.
- A note on a stop's beat is due as the stop begins, and stops on the same beat add up.
- A beat that falls halfway between two ticks gets the later one.
- A chart is refused for a zero tempo, two different tempo changes on one beat, a negative stop, a
  lane that it doesn't have, a hold that ends before it starts, notes that overlap in a lane, or a
  time too large for a Duration, even a mine's. Beats and tempos can't be negative.
- Notes and mines of one lane may share a tick, so long as their beats don't overlap.

### Steps
- Every limit includes its edge.
- A contact that's closed for a single scan is a press. Staying on a pad hits no further note.
- A hold whose start was missed can't be joined. One that's pressed after its end is graded at once.
- A lift uses the grace of every hold that's being held in its lane, however little of the lift
  comes before the hold's end.
- A pad is down on a tick if the last scan up to and including that tick has it down. So a bounce
  that closes on a mine's very tick is standing on it, and counts after that tick's presses.
- The delays, rules, reach, gains and costs are fixed for a song.

### Arrows
- An arrow vanishes once it has earned points, and a missed or dropped one scrolls on.
- Each end of a held arrow scrolls as far as its target and stays there, even after an early press.
- An arrow is drawn while any part of it is in view, so a held one stays until it's graded.
