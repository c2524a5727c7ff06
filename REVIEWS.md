# Reviews

## 2027-01-08, at fa89129
**No bug found.**

### What I tried
All of it went through a separate program that added the package as README.md says.
- 20,000 random songs, against a new tick-by-tick model of README.md and NOTES.md. They had tempo
  changes, stops, holds end to end, mines, chattering pads, several scans on a tick, early quits, and
  random delays, rules and stakes. Grades, errors, mines, life, combos, strays and failure were
  compared after every scan, and drawing after one in ten. All agree. Six differed at first, since
  my model lacked the rule that the very next scan grades a hold that waited out a bounce.
- 300 songs with known errors, at tempos with six decimal places. Every error and correction was
  exact.
- A million notes and a million mines on one tick (0.9s), and 20,000 tempos and stops (2.9s).
- An empty chart, a stale scan, finishing twice, scanning after that, and the largest delays, windows
  and costs. README.md's example prints what it says, and the demo plays through.

### For the owner to decide
These follow from rules or gaps that the project already names, but could hurt a player. Times are
in ms, at 120 bpm with the defaults. "The hold" is in lane 0, from beat 1 to 5 (500 to 2,500).

1. **A drop that waits out a bounce can count after a later tap.** The hold's pad is down from 500 to
   1,000 and from 1,115 to 1,500. A tap in lane 1 on beat 3 is pressed at 1,508. By the ticket, the
   drop counts at 1,505, so the combo ends at 1, and with `drop_cost: 50` the song fails then. The
   program counts the tap first: the combo is 0, and with that cost the song is cleared with life 2.
   Pressing at 1,511 does fail it. This is the second open question in NOTES.md.
2. **The same wait lets a bounce fail a song.** With `miss_cost: 50`, the hold's pad is down from 500
   to 1,000 and from 1,118 to 2,600, and a tap in lane 1 on beat 71/15 is missed. The song is cleared
   with life 2. Add a bounce from 2,496 to 2,504, and the hold is still perfect, but the miss counts
   first and fails the song at 2,501.667.
3. **Very fast pats still keep a hold.** Closing the contact for 1 in every 11 keeps a four-second
   hold perfect, with the pad up for 91% of it. That takes a machine or a loose contact, and not a
   foot. This is the first open question in NOTES.md.
4. **Pads that are read less often than every 10ms get no bounce filter.** At 60 scans a second, one
   scan that catches the contact open is a lift of 16.7. Eight of those drop the hold. With taps on
   beats 1 and 5/4, scans of closed at 500, open at 516.667 and closed at 533.333 hit both. Such a
   game has to raise `Rules.bounce`.
5. **A lag of 365 or more can reverse the correction.** On 30 taps, one on each beat, a player who is
   always 400 late gets a correction of -100, with no sign that it's doubtful.
6. **A grace under 10 panics unless the bounce limit is lowered too,** as `Rules { hold_grace: 5ms }`
   does. README.md says only that limits which are "out of order" panic, and not that these two have
   an order.
