// Fills one hold's wait with a million misses, a million mines and 29 strays, which takes about a
// second. If holding one back searched the rest, it would take many minutes.

import rhythm { Chart, Fraction, Judge, Mine, Note, Rules, Stakes }

const count = 1_000_000
const time_limit = 60s

fn main() -> u8 {
  // A beat is a millisecond. The taps are missed from 1,005ms, and the mines stood on from 1,006ms.
  var notes = List.filled_by(count, index => {
    Note { lane: 1, beat: Fraction(u32(870 * 4 * count + index), 4 * count) }
  })

  notes.push(Note { lane: 0, beat: Fraction(0), hold_until: Fraction(1002) })
  mines = List.filled_by(count, index => {
    Mine { lane: 2, beat: Fraction(u32(1006 * 4 * count + index), 4 * count) }
  })

  start = Clock.monotonic()
  chart = Chart { bpm: Fraction(60_000), lane_count: 32, notes, mines }
  var judge = Judge(chart, rules: Rules { hold_grace: 0s }, stakes: Stakes { stray_cost: 1 })
  judge.scan(0s, 0b001)
  judge.scan(500ms, 0b101)
  judge.scan(1000ms, 0b100)
  for tick in 1000..=10_000 { judge.scan(1s + tick * 1us, 0xffff_fffc) }
  reported = (judge.judgments().size, judge.exploded_mines().size, judge.strays())
  if reported != (count, count, 29) or judge.life() != 50 {
    Log.line(
      "the wait reported {reported} grades, mines and strays, and left life at {judge.life()}"
    )
    return 1
  }

  judge.scan(1010ms, 0xffff_fffd)
  if judge.failed_at() != 1005ms or judge.best_combo() != 1 or judge.combo() != 0 {
    Log.line("the end of the wait didn't count the strays, then the hold, and then the rest")
    return 1
  }

  if Clock.monotonic() - start > time_limit {
    Log.line("it took over {time_limit}")
    return 1
  }

  0
}
