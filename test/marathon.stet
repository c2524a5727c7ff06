// Plays and draws a million holds in one lane, which takes under a second. If a press, the end of a
// hold or a frame searched the whole lane and not just its window, it would take many minutes.

import rhythm { Chart, Fraction, Judge, Note, View }

const note_count = 1_000_000
const time_limit = 30s

fn main() -> u8 {
  // A beat is a second, and each hold lasts for half of one.
  notes = List.filled_by(note_count, index => {
    beat = u32(index)
    Note { lane: 0, beat: Fraction(beat), hold_until: Fraction(2 * beat + 1, 2) }
  })

  var judge = Judge(Chart { bpm: Fraction(60), notes })
  start = Clock.monotonic()
  for beat in 0..note_count {
    var drawn = 0
    judge.scan(beat * 1s, 1)
    judge.each_arrow(beat * 1s, View { ahead: 3.5 }, _ => { drawn += 1 })
    judge.scan(beat * 1s + 600ms, 0)
    if drawn != min(4, note_count - beat) or judge.score() != 3 * (beat + 1) {
      Log.line("beat {beat} had {drawn} arrows, and left a score of {judge.score()}")
      return 1
    }

    if Clock.monotonic() - start > time_limit {
      Log.line("only {beat} notes were played in {time_limit}")
      return 1
    }
  }

  if judge.suggested_correction() != 0s {
    Log.line("a perfect run didn't get a correction of zero")
    return 1
  }

  0
}
