# rhythm

This Stet package is the judge for a dance cabinet. You give it a step chart with tempo changes and
stops, raw scans of the floor pads, and the delays of your sound and screen. It gives back where to
draw the arrows, a grade for each note, the mines that go off, the player's life and combo, and a
suggested correction to the delays. It reads no clock or device, and allocates nothing once the
chart is loaded.

## Playing a song
Add the package to your game with `stet add PATH/TO/THIS/FOLDER cabinet/rhythm`. For each song, make
a `Judge` from its chart, and pass it each **scan**, which is one reading of all the pads. In each
frame, ask it what's new and what to draw. This program plays a tap, a hold and a mine:

```stet
import cabinet/rhythm { Chart, Delays, Fraction, Judge, Mine, Note, Stop, TempoChange, View }

fn main() {
  chart = Chart {
    bpm: Fraction(120),
    tempo_changes: [TempoChange { beat: Fraction(2), bpm: Fraction(1725, 10) }],
    stops: [Stop { beat: Fraction(3), length: 400ms }],
    notes: [
      Note { lane: 0, beat: Fraction(1) },
      Note { lane: 3, beat: Fraction(7, 3), hold_until: Fraction(4) },
    ],
    mines: [Mine { lane: 0, beat: Fraction(2) }],
  }

  var judge = Judge(chart, Delays { sound: 40ms, screen: 16ms })

  // Pass on each raw scan, with the time when it was taken and a bit for each lane.
  judge.scan(548ms, 0b0001)
  judge.scan(549ms, 0b0000)  // The contact bounces.
  judge.scan(550ms, 0b0001)

  // In each frame, show the new grades and draw the arrows.
  while judge.next_judgment() is some(judgment) {
    Console.print("note {judgment.note}: {judgment.grade.name}")
  }

  judge.each_arrow(550ms, View { ahead: 4.0 }, arrow => {
    Console.print("lane {arrow.lane}: {arrow.head.to_fixed(2)} beats from the target")
  })

  judge.each_mine(550ms, View { ahead: 4.0 }, mine => {
    Console.print("lane {mine.lane}: a mine in {mine.position.to_fixed(2)} beats")
  })

  // The player stays on the pad for too long.
  judge.scan(1100ms, 0b0001)
  while judge.next_exploded_mine() is some(mine) { Console.print("mine {mine} went off") }

  judge.finish(5s)
  Console.print("score: {judge.score()}, life: {judge.life()}, best combo: {judge.best_combo()}")
}
```

It prints:

```text
note 0: perfect
lane 3: 1.28 beats from the target
lane 0: a mine in 0.95 beats
mine 0 went off
score: 3, life: 34, best combo: 1
```

[demo/main.stet](demo/main.stet) is a whole game loop to start from. To see it play, run
`stet run demo/main.stet`.

## Calls
Every time that you pass in is on the **song clock**, which is the position in the music that you're
sending to the speakers at that moment. It may be negative during a lead-in. A **tick** is one
microsecond. Beats and tempos are exact fractions, such as `Fraction(7, 3)`, whose parts are u32s. A
note's time is worked out exactly, and rounded once to the nearest tick.

| Call | What it does |
|-|-|
| `Judge(chart, delays, rules, stakes)` | Starts one player's song. It fails with a `ChartError` that names the beat of a mistake. The delays, rules and stakes are optional. |
| `scan(time, contacts)` | Takes a raw reading of the pads. Bit n is lane n, for up to 32 lanes. |
| `next_judgment()` | Returns the next new grade, with its note's position in `chart.notes` and how late the press was. |
| `next_exploded_mine()` | Returns the next mine that has gone off, as its position in `chart.mines`. |
| `each_arrow(time, view, visit)` | Visits the arrows in view. Each has a `head` and a `tail` in beats from the target, and is `waiting`, `held` or `lost`. Multiply by your pixels per beat. |
| `each_mine(time, view, visit)` | Visits the mines in view, earliest first. Each has a `position` in beats from the target. One that went off vanishes, and one that `is_passed` scrolls on. |
| `beat_on_screen(time)`, `timeline.time_of(beat)` | Convert between beats and times, for bar lines and effects. |
| `finish(time)` | Ends the song, as if the player stepped off then. It grades every note that's left, and passes the mines. |
| `score()`, `judgments()`, `exploded_mines()` | Give the results so far. |
| `life()`, `combo()`, `best_combo()` | Say how the player stands now. |
| `strays()` | Returns how many [strays](#life-the-combo-and-strays) there have been. A stray is a step on the wrong pad. |
| `failed_at()` | Returns the moment on the song clock at which life reached 0, or none. |
| `is_finished()` | Is true once every note has its grade, and every mine has gone off or been passed. |
| `suggested_correction()` | Returns the median error on [clear notes](#calibrating), or none until 16 of them have been pressed and graded. |

## How a song is judged
The times in this section are the defaults, which you can change in [`Rules`](play/rules.stet) and
[`Stakes`](play/stakes.stet).

### Presses, lifts and bounces
A pad's contact closes when it's stepped on, but can flicker as the foot lands or leaves. A gap of
at most 10ms, from the scan that finds the contact open to the one that finds it closed again, is a
**bounce**. `Rules.bounce` sets that limit. A bounce is part of the same step, so it hits no note,
takes nothing from a hold and dodges no mine. Very fast pats look just the same.

Any longer gap is a **lift**, which counts from its first tick. A contact that closes after a lift,
or for the first time, is a **press**. It counts from that very scan, so the filter adds no delay.

### Grades
A note is **open** from 135ms before its time until 135ms after, or until a press hits it. A press
goes to the nearest open note in its lane, and a tie goes to the earlier. A note that it passes over
stays open.

| Grade | When | Points |
|-|-|-|
| `perfect` | It was pressed within 30ms. | 3 |
| `great` | It was pressed within 70ms. | 2 |
| `good` | It was pressed within 135ms. | 1 |
| `dropped` | It's a hold that was pressed, and then let go for too long. | 0 |
| `miss` | It was never pressed. | 0 |

### Holds
Each hold has its own **grace** of 120ms, which is how long its pad may be up in all.
`Rules.hold_grace` sets it. The pad's lifts are added up, from the press that hit the hold until its
end, and it's dropped when that total goes over the grace. Exactly the grace is allowed. So two
lifts of 60ms cost the same as one of 120ms. A hold that isn't dropped gets its press's grade when
it ends.

If the grace runs out in a gap that could still be a bounce, the hold **waits**, even past its end,
until the gap turns out to be a bounce or a lift. If a bounce keeps it past its end, the scan in
which the contact closes counts the hold toward life and the combo, and the next scan grades it.

### Mines
A mine has a lane and a beat, and is timed like a note, but gets no grade. A chart is refused if a
mine's lane doesn't exist, or if in its lane it's on the beat of a note, another mine or any part of
a hold, ends included.

A press is **idle** if it hits no note, and no hold is being held in its lane. A mine goes off at
most once, in one of three ways:

- **An idle press** sets off the nearest remaining mine of its lane within the **reach**, which is
  70ms either way, edges included. A tie goes to the earlier beat.
- **Its pad is down on its tick,** whatever that step hit. Lifting on that very tick is in time.
- **Its contact was only bouncing on its tick.** It then goes off as the contact closes again.

Otherwise it's passed, once the longer of the reach and the bounce limit has gone by.

### Life, the combo and strays
An idle press that sets off no mine as it lands is a **stray** if another lane has an open note,
counting any that the same scan hits. Other idle presses are free.

| What happens | Life | In `Stakes` | Combo |
|-|-|-|-|
| `perfect` | +2 | `perfect_gain` | +1 |
| `great` | +1 | `great_gain` | +1 |
| `good` | 0 | `good_gain` | Back to 0 |
| `dropped` | -8 | `drop_cost` | Back to 0 |
| `miss` | -8 | `miss_cost` | Back to 0 |
| A mine goes off | -10 | `mine_cost` | Back to 0 |
| A stray | -2 | `stray_cost` | Unchanged |

To change those or the reach, write `Judge(chart, stakes: Stakes { mine_cost: 25, reach: 50ms })`.
None of them can be negative.

Life starts at 50, and is kept within 0 to 100 after each change. **When it reaches 0 the song is
failed,** and it stays 0. Everything else goes on, so watch `failed_at()` if your game stops there.

Things count in the order in which they happened, whichever scan reveals them:

| What | When it counts |
|-|-|
| A press, or a contact closing again | At its scan |
| A miss | On its window's last tick |
| A dropped hold | On its grace's last tick, when the total reaches the grace during the last lift |
| A kept hold | Once, at its end |
| A mine that's stood on | On its tick |

On one tick, what closing contacts cause comes first, scan by scan, and then the rest. Within each,
lower lanes go first, then notes before mines, then earlier beats.

**While a hold [waits out a bounce](#holds),** whatever would count after its drop has no effect yet
on life, the combos or failure. The scan that ends the wait counts all that, in order, except what
another waiting hold still holds back, and `finish` leaves nothing uncounted. Grades, the score,
mines that go off and the number of strays aren't held back, so life can briefly trail them.

The grades that `finish` gives count in the same way. So quitting can fail a song, at a moment later
than the one at which the player quit.

## Scanning the pads
- **Stamp each scan with when the pads were read,** and read them at their own rate. If you only
  read them once a frame, the steps are rounded to frames before the judge sees them.
- **Keep scanning while the song plays,** at least once a frame, even if nothing changes. Only a
  scan moves the judge on, so that's what reveals a miss, the end of a hold or a mine that's stood
  on.
- **Scan from the lead-in until `is_finished()`.** A pad that's down in the first scan counts as a
  press. And the player is still hearing the music after you've sent its end, so calling `finish`
  then can cost them the last notes.
- **Scans have to be in order.** One that's older than the last fails with `StaleScan`, and changes
  nothing. If your audio position can jitter backward, smooth it first.

### How fine the stamps have to be
The judge measures a gap only by its stamps. If those are coarse, a
[bounce](#presses-lifts-and-bounces) can look like a lift and a second press.

- **Don't use a clock that moves in steps of over 10ms,** as an audio position may. With steps of
  20ms, a gap from 519 to 520ms is stamped 500 and 520, however often you read the pads. So stamp
  each scan with the latest audio position plus the time since it moved, by a steady timer that
  stops during a pause. Never let a stamp go backward.
- **Don't read the pads more than 10ms apart,** or every gap that a scan catches is a lift. Once a
  frame at 60 frames a second is too slow. So read them apart from the frames, about every
  millisecond, and pass on each scan with its own stamp.

If you can't, raise `Rules.bounce` to your longest bounce, rounded up to whole steps of the clock or
gaps between scans, such as 20ms for either case above. A real lift that's stamped as no longer than
that is then taken for a bounce too.

### Pausing
The judge can't see a pause, and judges every scan that it accepts, even if the song clock hasn't
moved. So a step in your pause menu could take a note, set off a mine or be a stray. Throw away what
you read from the pads while paused, and scan again once the music goes on from where it stopped.

The first scan afterward is compared with the last one before, and only the song clock counts:

- **A pad that's the same in both** hasn't moved. A hold under it goes on and has used no grace,
  even if the player stepped off in between. If it's up in both, its lift goes on where it left off.
- **A pad that was down and is now up** is lifted at that scan, and its hold uses grace from then
  on. So give the player time to get back on before you resume.
- **A pad that was up and is now down** is a press at that scan, like any other, unless the song
  clock makes its gap a bounce.

## Calibrating
The judge only suggests a correction, and never applies it. You choose which delay it goes to.

Have the player step to the music without looking, and add the correction to `Delays.sound`. Then
have them step to the arrows in silence, and add that correction to `Delays.screen`. If you know the
pads' own delay, subtract it from each scan's time.

Steps can't show which of two close notes the player meant, so only clear notes are measured. A note
is **clear** when no other note of its lane starts less than 500ms before or after its own start.
Exactly 500ms is far enough. That goes by the ticks on which the notes start, after tempo changes
and stops, and depends on the chart alone. Other lanes and the ends of holds make no difference.

The correction is the median error of the presses on clear notes that have been graded, or the lower
of the middle two. A dropped hold's press counts too. With fewer than 16 such presses there's none.

**When there's no correction,** keep the delays as they are. It doesn't mean that they're right: the
chart had too few clear notes, or the player hit too few of them. Offer a calibration song, with
30 or so notes, one each second. Only presses that hit a note are measured, so for equipment that
may be far out, play it with `Rules { good: 450ms }`.

## Limits
These follow from the rules, but can surprise a player.

- **Stepping back onto a hold can take the next note.** That step is a press like any other. If the
  lane's next note is already open, it's hit early, and the step that was meant for it can be a
  stray.
- **One step can set off every mine in a skipped stretch.** If a chart skips some beats by a huge
  tempo, their mines all fall within an instant. Standing on their pad then can fail the song.
- **A song can't be started partway,** as for practice. The first scan misses every note whose
  window is already over, which can fail the song. So can one scan that's stamped far too late.
- **A late player's correction can be too small,** since their latest presses hit nothing. Presses
  that are from 100 to 180ms late give 116ms, though their median is 140ms. With
  `Rules { good: 450ms }`, the correction is 140ms.
- **A large lag can reverse the correction.** That takes 500ms less the `good` window, or more,
  which is 365ms by default. A press that far out can hit the next clear note, or the one before. A
  wider window lowers that limit, and wider gaps between the notes raise it, so on the calibration
  song above it's 550ms.

## What's proved
These hold for every chart that loads, and for any delays, rules, stakes and scans. The claims are
on the calls in [rhythm.stet](rhythm.stet), and those about a whole song are in
[proved.stet](proved.stet).

They're about the steps as your scans show them, so stamping each scan correctly is up to you.

- **Each note gets exactly one grade.** Each of the chart's notes is in its own lane once. If you
  call `finish` and read `next_judgment` until it's empty, each has come out exactly once over the
  song. A grade is never changed, and the score is the sum of the grades' points.
- **A press goes to the nearest open note in its lane, and hits no other,** with a tie going to the
  earlier note, even of two that share a tick. It's judged at its scan's time less the sound delay,
  and its error and the `Rules` decide its grade. A hold that has begun only needs its pad down, so
  the same press can also keep one going.
- **A note that no press hits is missed** by the first scan after its window, and by no earlier
  scan.
- **The same steps earn the same grades, in the same order, and the same score at any display
  rate.** The results depend only on the scans in which a contact changed, and on the time that you
  pass to `finish`. Other scans make no difference, and nor does when you ask for grades.
- **The same steps also set off the same mines,** in the same order, and end with the same life,
  combos, strays and moment of failure, at any display rate.
- **Mines, strays and failing never change a grade,** the order of grades, the score or the
  correction. Those are the same, at the end or partway, with no mines and with any other stakes.
- **A scan sets off and passes exactly the mines that the [rules above](#mines) say.** A tie goes to
  the earlier tick, and on one tick to the earlier beat. No mine goes off unless its own pad is down
  on or near its tick. Near means within the reach, or the bounce limit if that's longer.
- **A mine goes off at most once,** and `next_exploded_mine` returns each that did once, and no
  other. `finish` leaves none armed, and sets off none after the player has stepped off.
- **Life is from 0 to 100, and is 0 exactly when the song has failed.** The moment of failure never
  changes. The best combo never falls, and is never less than the combo.
- **There's always room for what a waiting hold holds back,** however much happens during the wait,
  and `finish` leaves nothing held back.
- **The notes never drift.** A beat, and so each note's start and end, gets the tick that's nearest
  to its [exact time](song/exact_time.stet), through any tempo changes and stops.
- **A bouncing contact is one step, and never costs a hold,** however small the grace. What's proved
  is that a bounce hits no note and uses no grace. That it's never a stray is only tested.
- **Several lifts buy no more time off a hold than one.** In a finished song, a hold that was
  pressed is dropped exactly when its lifts, from that press until its end, add up to more than the
  grace. Bounces add nothing, however many there are. No tap is ever dropped, and a hold that's kept
  gets its press's grade.
- `scan` and `finish` always end, and never panic. Each is refused exactly when its time is before
  the last scan's, and then changes nothing.
- **A player who is always late is never told that they're early,** or the other way round. The
  correction is between the least and the most that they were out by. This covers only songs where
  every press, even a stray, is less than 365ms from the note of its lane that it was meant for.
  With other rules, that limit is 500ms less the `good` window.
- The correction is the median error of the graded presses on clear notes, and there's one exactly
  when there are at least 16 of them. Asking for it only reads the judge, so it changes no grade.

The compiler also checks that no call in the table above allocates in a native build, apart from
`Judge(…)` itself, and that `Fraction(…)` doesn't. Your `visit` closure is up to you.

The proofs rely on the claims of Stet's own sorts and big integers. Sums of times stop at the limits
of a Duration, which is about 36,000 years, in the claims as in the code. The count of strays stops
at the largest Int. Your game's first `stet prove` repeats some of these proofs, which takes about
a minute.

## What's only tested
Tests check these, but no proof covers them.

- **Which charts load.** Generated charts are refused just when they have a mistake, whose beat is
  named. Playable ones with extreme numbers load without a panic, unless a time is too large.
- **The arrows.** Placing one arrow is proved: each end is as far from the target as its beat, and
  a held one never passes it. Choosing the arrows in view, with their lanes and states, is only
  tested, and so are finding the beat that's on screen and turning a beat into a float.
- **Drawing the mines.**
- **The order of grades and mines** that one scan reveals.
- **What life and the combos come to.** Applying one gain, cost or change of combo is proved. Which
  presses are strays, which amount goes with what, which things a waiting hold holds back, and that
  each thing counts once, in order and at its own moment, are only tested.
- **That a long song makes no scan or frame slow,** since each only searches a lane's window, and
  the mines of any lane that are near its time.
- **That the grace changes no note's error,** and no grade except by dropping a hold.
- The default windows, grace, points and stakes.

Random songs with tempo changes, stops and fractional beats are played at five display rates and
with uneven frames. Their grades, scores, arrows, mines, strays, life and combos are compared with
those of a plain judge that looks at every note and mine on every tick. Some are played on pads that
chatter, so that holds often wait out a bounce, with graces on both sides of the bounce limit.
Others, at real tempos, have their correction compared after each scan with a plain one that looks
at every pair of notes.

## What's checked at run time
These settings panic as they're made, and no others do:

- `Rules` with a negative value, with `perfect` over `great`, or with `great` over `good`. The
  fields that you leave out keep their defaults, so a `good` of 50ms needs a lower `great` too. Any
  `hold_grace` of 0 or more goes with any `bounce` of 0 or more.
- `Stakes` with a negative gain, cost or `reach`.
- A `View` whose `ahead` or `behind` is negative or NaN.
- A `Fraction` with a zero denominator, or a `Chart` whose `lane_count` is outside 1 to 32. For
  numbers from a file, `Denominator.of(n)` and `LaneCount.of(n)` return none instead.

Every load also checks three things that the proofs build on, and would panic if one were false:
that a lane's notes start and end in order, that a greatest common divisor divides exactly, and that
an exact sum fits in 128 bits. Loading, drawing and finding the correction keep checks on some
indexes and sums too.

## Speed
[bench/main.stet](bench/main.stet) measured about 4ns for an average scan, and at most 0.5µs for a
frame of 36 arrows. Loading took 0.3ms for 2,000 notes, and 0.6s for a million notes with 10,000
different tempos. That grows with the square of the number of unrelated tempos: 32,000 of them, each
with six decimal places, took 8s. [test/minefield.stet](test/minefield.stet) loads, plays and draws
a million mines in 0.4s, and [test/backlog.stet](test/backlog.stet) loads two million notes and
mines and plays them all within one hold's wait in about a second.

A scan with news looks at each hold that's being held, which is usually at most one in a lane. With
32 lanes of 4ms holds, pressed early every 2ms, a scan took about 10µs.

## Where things are
- [rhythm.stet](rhythm.stet) has every name that a game uses, and [proved.stet](proved.stet) has the
  claims about whole songs.
- song/ checks a chart, and turns its beats into ticks.
- play/ judges the steps. Start at [stage.stet](play/stage.stet), which runs a playfield of lanes, a
  minefield, and a ledger that counts life and the combo. [order.stet](play/order.stet) defines the
  order in which things are revealed, and the one in which they count.
- song/proofs/ and play/proofs/ hold lemmas, and proofs/ holds the searches that the prover saved.
- rhythm.tests and tests/ test the package as a game sees it, with the helpers in tests/steps.tests.
  tests/model/ compares it with a [plain judge](tests/model/plain_judge.tests). A module's own tests
  are beside it.
- test/ has scripts that play the largest songs, demo/ has a game loop, and bench/ has the timings.
- [NOTES.md](NOTES.md) lists the rules that must always hold, and the finer ones that aren't here.

To check a change, run `stet prove --thorough` and then `stet test --thorough --scripts`.
