# rhythm

The judge for a dance cabinet, as a Stet package. Give it a step chart with tempo changes and stops,
raw scans of the floor pads, and the sound and screen delays. It gives back arrow positions, a grade
for each note and a suggested delay correction. It reads no clock or device, and allocates nothing
once the chart is loaded.

Add it to your game with `stet add PATH/TO/THIS/FOLDER cabinet/rhythm`, and then:

```stet
import cabinet/rhythm { Chart, Delays, Fraction, Judge, Note, Stop, TempoChange, View }

fn main() {
  chart = Chart {
    bpm: Fraction(120),
    tempo_changes: [TempoChange { beat: Fraction(2), bpm: Fraction(1725, 10) }],
    stops: [Stop { beat: Fraction(3), length: 400ms }],
    notes: [
      Note { lane: 0, beat: Fraction(1) },
      Note { lane: 3, beat: Fraction(7, 3), hold_until: Fraction(4) },
    ],
  }

  var judge = Judge(chart, Delays { sound: 40ms, screen: 16ms })

  // Pass on each raw scan, with the time when it was taken and a bit for each lane.
  judge.scan(548ms, 0b0001)
  judge.scan(549ms, 0b0000)  // The contact bounces.
  judge.scan(550ms, 0b0001)

  // In each frame, show the new grades and draw the arrows.
  while judge.next_judgment() is some(judgment) {
    Console.print("note {judgment.note}: {judgment.grade.name}")
  }

  judge.each_arrow(550ms, View { ahead: 4.0 }, arrow => {
    Console.print("lane {arrow.lane}: {arrow.head.to_fixed(2)} beats from the target")
  })

  judge.finish(5s)
  Console.print("score: {judge.score()}")
}
```

```text
note 0: perfect
lane 3: 1.28 beats from the target
score: 3
```

[demo/main.stet](demo/main.stet) is a whole game loop to start from. To see it play, run
`stet run demo/main.stet`.

## Time
Every time that you pass in is on the **song clock**: the position in the music that you're sending
to the speakers at that moment. It may be negative during a lead-in. A tick is one microsecond.

- **Stamp each scan with when the pads were read,** and read them at their own rate. If you only read
  them once a frame, the steps are rounded to frames before the judge sees them.
- **Keep scanning while nothing changes,** at least once a frame. Only a scan moves the judge on, so
  that's what reveals a miss or the end of a hold.
- **Scans have to be in order.** One that's older than the last fails with `StaleScan`, and changes
  nothing. If your audio position can jitter backward, smooth it first.

Beats and tempos are exact fractions, such as `Fraction(7, 3)`, whose parts are u32s. A note's time
is worked out exactly, and rounded once to the nearest tick.

## Calls
| Call | What it does |
|-|-|
| `Judge(chart, delays, rules)` | Starts one player's song. It fails with a `ChartError` that names the beat of a mistake. The delays and rules are optional. |
| `scan(time, contacts)` | Takes a raw reading of the pads. Bit n is lane n, for up to 32 lanes. |
| `next_judgment()` | Returns the next new grade, with its note's position in `chart.notes` and how late the press was. |
| `each_arrow(time, view, visit)` | Visits the arrows in view. Each has a `head` and a `tail` in beats from the target, and is `waiting`, `held` or `lost`. Multiply by your pixels per beat. |
| `beat_on_screen(time)`, `timeline.time_of(beat)` | Convert between beats and times, for bar lines and effects. |
| `finish(time)` | Ends the song, as if the player stepped off then, and grades every note that's left. |
| `score()`, `judgments()`, `is_finished()` | Give the results so far. |
| `suggested_correction()` | Returns the median error, once 16 pressed notes have been graded. |

## Grades
A press goes to the nearest open note in its lane, and a tie goes to the earlier. The times below
are the defaults of [`Rules`](play/rules.stet).

| Grade | When | Points |
|-|-|-|
| `perfect` | Pressed within 30ms | 3 |
| `great` | Within 70ms | 2 |
| `good` | Within 135ms, which is as long as a note is open | 1 |
| `dropped` | A hold was pressed, but its pad was then up for over 120ms at a stretch before its end | 0 |
| `miss` | Never pressed | 0 |

A hold that isn't dropped gets its press's grade when it ends. A press counts from its first edge,
and a contact that closes again within 10ms of opening has only bounced.

## Calibrating
Have the player step to the music without looking, and add the correction to `Delays.sound`. Then
have them step to the arrows in silence, and add that correction to `Delays.screen`. Only presses
that hit a note are measured, so for equipment that may be far out, use a note each second and
`Rules { good: 450ms }`. If you know the pads' own delay, subtract it from each scan's time.

## Speed
[bench/main.stet](bench/main.stet) measured about 4ns for an average scan, and at most 0.5µs for a
frame of 36 arrows. Loading took 0.3ms for 2,000 notes, and 0.6s for a million notes with 10,000
different tempos.

## What's proved
These hold for every call that returns.
- In a lane, a press changes the nearest open note, with ties going to the earlier, and no other.
  A contact that closes again within the bounce time changes none.
- A lane never changes a grade, and reports each one as it gives it.
- The judge records as many grades as its lanes have given, and after `finish`, every note in its
  lanes has one.
- A lane never schedules a miss before the note's window ends, or the loss of a hold before its pad
  has been up for the bounce time.
- A scan is refused exactly when it's older than the last, and then changes nothing.
- The correction is the median of the recorded errors, and there's one exactly when there are at
  least 16 of them.

The compiler also checks that scanning, finishing, `next_judgment`, placing arrows, converting times
and finding the correction never allocate in a native build. Your `visit` closure is up to you.

## What's only tested
- **The same steps earn the same grades, in the same order, at any display rate.** Random songs are
  played at five rates, and compared with a plain judge that looks at every note on every tick. That
  also covers getting each note and scan to its lane, acting on the schedule at the right tick,
  which grade a press earns, and the score.
- Beats become the right ticks. That's compared with a plain sum of big fractions.
- Arrow positions, the two delays, and the refusal of bad charts.

A zero denominator, a lane count outside 1 to 32, a negative `View`, or `Rules` whose limits are out
of order is checked at run time, and panics. For numbers from a file, `Denominator.of(n)` and
`LaneCount.of(n)` return none instead. Some indexes and sums also keep run-time checks.
