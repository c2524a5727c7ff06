// Plays and draws a million mines, with a quarter as many notes and strays, which takes about a
// second. If loading, a press, a bounce or a frame searched them all, it would take many minutes.

import rhythm { Chart, Fraction, Judge, Mine, Note, View }

const beat_count = 250_000
const time_limit = 30s

fn main() -> u8 {
  // A beat is a second, and has mines in lanes 0 to 3 and a tap in lane 4.
  notes = List.filled_by(beat_count, beat => Note { lane: 4, beat: Fraction(u32(beat)) })
  mines = List.filled_by(4 * beat_count, id => Mine { lane: id % 4, beat: Fraction(u32(id / 4)) })
  start = Clock.monotonic()
  var judge = Judge(Chart { bpm: Fraction(60), lane_count: 6, notes, mines })
  for beat in 0..beat_count {
    // Lane 0 is pressed, 1 is stood on, 2 bounces, 3 is left alone, 4 is hit and 5 is a stray.
    time = beat * 1s
    judge.scan(time - 200ms, 0b000110)
    judge.scan(time, 0b110011)
    judge.scan(time + 5ms, 0b110111)
    judge.scan(time + 100ms, 0)

    var drawn = 0
    judge.each_mine(time + 100ms, View { ahead: 0.5 }, _ => { drawn += 1 })
    exploded = judge.exploded_mines()[3 * beat..].map(id => id - 4 * beat)
    if drawn != 1 or exploded != [0, 1, 2] or judge.strays() != beat + 1 {
      Log.line(
        "beat {beat} drew {drawn} mines, set off {exploded} and left {judge.strays()} strays"
      )
      return 1
    }

    if Clock.monotonic() - start > time_limit {
      Log.line("only {beat} beats were played in {time_limit}")
      return 1
    }
  }

  if not judge.is_finished() or judge.score() != 3 * beat_count {
    Log.line("the song didn't end with a perfect score")
    return 1
  }

  0
}
