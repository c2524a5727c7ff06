# Reviews

## 2027-01-08, at fa89129
**No bug found.**

### What I tried
All of it went through a separate program that added the package as README.md says.
- 20,000 random songs, against a new tick-by-tick model of README.md and NOTES.md. They had tempo
  changes, stops, holds end to end, mines, chattering pads, several scans on a tick, early quits, and
  random delays, rules and stakes. Grades, errors, mines, life, combos, strays and failure were
  compared after every scan, and drawing after one in ten. All agree. Six differed at first, since
  my model lacked the rule that the very next scan grades a hold that waited out a bounce.
- 300 songs with known errors, at tempos with six decimal places. Every error and correction was
  exact.
- A million notes and a million mines on one tick (0.9s), and 20,000 tempos and stops (2.9s).
- An empty chart, a stale scan, finishing twice, scanning after that, and the largest delays, windows
  and costs. README.md's example prints what it says, and the demo plays through.

### For the owner to decide
These follow from rules or gaps that the project already names, but could hurt a player. Times are
in ms, at 120 bpm with the defaults. "The hold" is in lane 0, from beat 1 to 5 (500 to 2,500).

1. **A drop that waits out a bounce can count after a later tap.** The hold's pad is down from 500 to
   1,000 and from 1,115 to 1,500. A tap in lane 1 on beat 3 is pressed at 1,508. By the ticket, the
   drop counts at 1,505, so the combo ends at 1, and with `drop_cost: 50` the song fails then. The
   program counts the tap first: the combo is 0, and with that cost the song is cleared with life 2.
   Pressing at 1,511 does fail it. This is the second open question in NOTES.md.
2. **The same wait lets a bounce fail a song.** With `miss_cost: 50`, the hold's pad is down from 500
   to 1,000 and from 1,118 to 2,600, and a tap in lane 1 on beat 71/15 is missed. The song is cleared
   with life 2. Add a bounce from 2,496 to 2,504, and the hold is still perfect, but the miss counts
   first and fails the song at 2,501.667.
3. **Very fast pats still keep a hold.** Closing the contact for 1 in every 11 keeps a four-second
   hold perfect, with the pad up for 91% of it. That takes a machine or a loose contact, and not a
   foot. This is the first open question in NOTES.md.
4. **Pads that are read less often than every 10ms get no bounce filter.** At 60 scans a second, one
   scan that catches the contact open is a lift of 16.7. Eight of those drop the hold. With taps on
   beats 1 and 5/4, scans of closed at 500, open at 516.667 and closed at 533.333 hit both. Such a
   game has to raise `Rules.bounce`.
5. **A lag of 365 or more can reverse the correction.** On 30 taps, one on each beat, a player who is
   always 400 late gets a correction of -100, with no sign that it's doubtful.
6. **A grace under 10 panics unless the bounce limit is lowered too,** as `Rules { hold_grace: 5ms }`
   does. README.md says only that limits which are "out of order" panic, and not that these two have
   an order.

## 2027-01-08, at 1cb2df9
**No bug found.**

### What I tried
I looked where the review above didn't, again from separate programs that added the package.
- 12,000 timelines, against Python's exact fractions. They had parts near the largest u32, tempos
  such as 0.001 and 9,999,999, and stops on tempo changes. Every tick agrees, including 2,374 beats
  that fall halfway between two, and so does every refusal for a time that's too large. On a third
  of them I checked the beat on screen too, and it was right to a tick.
- 4,000 songs, each written in two ways. The second had shuffled notes and mines, scaled beats and
  tempos, split stops, repeated tempo changes, taps as holds of no length, lanes up to 31 with noise
  in the bits past them, and another offset and delays. It was also copied, finished and restored
  from the copy partway. Both always gave the same results, in the same order.
- 26,679 frames of those songs, up to 3s before or after the last scan, with views of 0 to 1,000
  beats. Each had the arrows and mines that it should.
- 1,620 of those charts in native, JavaScript and Wasm builds. The output is identical.
- Shipping a game. `stet prove` (32s), `stet prove deps` (58s) and `stet release` pass on README.md's
  example, and a game's own frame passes `claim never allocates`.
- Long charts. 15,000 random tempos load in 1s, and 2,000 tempos with 50,000 stops in 2.5s. A ramp
  through 100,000 different tempos takes 22s, which is the growth that README.md warns of. One hold
  beside 200,000 taps and as many mines loads and plays in 0.2s.

### For the owner to decide
These follow from the project's rules, but could hurt a player. I saw each one. Times are in ms, at
120 bpm with the defaults, and notes are in lane 0 unless it says otherwise.

1. **Steps during a pause are judged.** A pause stops the song clock, and README.md says to keep
   scanning, with no word on pauses. With a tap on beat 2, pause at 900, step on lane 1 and then on
   lane 0, resume, and press at 1,000. The first step is a stray, and the second takes the tap as a
   `good`, 100 early.
2. **A song clock that moves a buffer at a time can defeat the bounce filter,** however often the
   pads are read. With taps on beats 1 and 5/4, a contact that closes at 518, opens at 519 and closes
   at 520 hits one. If the audio position moves in steps of 20, those scans are stamped 500, 500 and
   520, and hit both. README.md asks for smoothing only if the position can jitter backward.
3. **A song can't be started partway,** as for practice. With a tap on each beat from 1 on, a first
   scan at 10,250 gives 20 misses and a failure at 3,635. One scan that's wrongly stamped 5,400
   fails it too, and the true scan after it is refused as stale.
4. **Stepping back onto a hold can take the next note.** There's a hold from beat 1 to 5, and a jump
   in lanes 0 and 1 on beat 41/8. Played exactly, that scores 9. Add a lift from 2,420 to 2,440,
   well within the grace, and it scores 7. The step back takes the tap as a `good`, and the exact
   step on that tap is then a stray.
5. **A late player's correction can be too small,** since the latest presses hit nothing. On 41 taps
   a second apart, with errors of 100, 102 and so on up to 180, the correction is 116, with no sign
   that it's doubtful. The player's median is 140, which README.md's `good: 450ms` does find.
6. **One step can set off every mine in a skipped stretch.** A chart skips beats 2 to 6 by a tempo
   of 9,999,999, and has five mines there. Being on their pad from 900 to 1,010 sets off all five
   within 15µs, and fails the song.
