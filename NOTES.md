# Notes

## Open questions
None.

## Rules that must always hold
1. Each note gets exactly one grade.
2. A press counts toward at most one note, which means that it hits at most one. A hold that an
   earlier press began only asks that its pad be down, whichever step put it down.
3. The same steps earn the same score at any display rate.
4. A press between two open notes goes to the nearer, with ties going to the earlier.
5. The notes never drift from the music, however many tempo changes and stops come before them.
6. A bouncing contact is one step, and never costs me a hold, however small the grace.
7. Nothing that the game calls during a song allocates memory, however many strays there are, and
   however much happens while holds wait.
8. With the default rules, if I press once for each note and am always late, by less than 365ms, I'm
   never told that I'm early. The same goes the other way round.
9. Asking for the correction changes no grade and allocates nothing.
10. The same steps set off the same mines, and give the same life, combos and moment of failure, at
    any display rate.
11. Mines, strays and failing never change a grade, the order of grades, the score or the
    correction.
12. A mine goes off at most once, and the game is told of it once.
13. Life is within 0 to 100. Once it's 0 the song is failed, and it stays 0.
14. Lifting my foot several times buys me no more time off a hold than lifting it once. A bounce
    isn't a lift.
15. The grace has no say in which notes my steps hit, in their errors or in any tap's grade.
16. Life, the combos and the moment of failure follow the order in which things happened, at any
    display rate, even when a hold waits out a bounce.

## Other rules
- A tick is one microsecond.
- A press while no lane has an open note costs nothing, unless it sets off a mine.
- A note that a press passed over stays open. A hold that's being held is no longer open.
- Every limit includes its edge, so a note is missed by the first scan after its window's last tick.
- A contact that's closed for a single scan is a press. Staying on a pad hits no further note.
- A pad that's down in the first scan is a press.
- A pad that was up for longer than a bounce makes a new press when it closes, also during a hold.
- A hold gets one grade: `dropped` if its lifts add up to more than the grace, from the press that
  hit it until its end, and otherwise its press's. Each hold has a grace of its own.
- A drop's moment is the tick on which that total reaches the grace, during the last lift.
- A lift that's longer than a bounce counts from its first tick, however little of it comes before
  the hold's end. One lift uses the grace of every hold that's being held in its lane.
- When a song is ended early, each miss counts on its window's last tick, even if that's after the
  player quit.
- A hold whose start was missed can't be joined. One that's pressed after its end is graded at once.
- A note on a stop's beat is due as the stop begins, and stops on the same beat add up.
- Two notes in a lane may fall on the same tick. A press then goes to the one on the earlier beat.
- A beat that falls halfway between two ticks gets the later one.
- A chart's lists may be in any order. A note may start just as a hold in its lane ends, and a hold
  of no length is a tap.
- A chart is refused for a zero tempo, two different tempo changes on one beat, a negative stop, a
  lane that it doesn't have, a hold that ends before it starts, notes that overlap in a lane, or a
  time too large for a Duration. Beats and tempos can't be negative.
- It's also refused for a mine that has no lane, is too late for a Duration, or is on the beat of a
  note, a mine or any part of a hold in its lane. Sharing only a tick with one is allowed.
- A pad is down on a tick if the last scan up to and including that tick has it down. So a bounce
  that closes on a mine's very tick is standing on it, and counts after that tick's presses.
- A press sets off at most one mine as it lands, but the same step can go on to stand on others.
- A miss and a dropped hold each have their own cost. Life always starts at 50.
- An arrow vanishes once it has earned points. A missed or dropped one scrolls on. Each end of a
  held one scrolls as far as its target and stays there, even if it was pressed early.
- An arrow is drawn while any part of it is in view, so a held one stays until it's graded.
- The delays, rules, reach, gains and costs are fixed for a song.
- The correction is only suggested, and never applied.
- There's one correction, and the game chooses which delay to add it to.
