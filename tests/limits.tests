// The limits that README.md lists, which follow from the rules but can surprise a player.

import rhythm { Chart, Fraction, Judge, Judgment, Mine, Note, Rules, TempoChange }
import ./steps { chart_of, down, grades, hold, played, played_until, press, tap, taps }

test "stepping back onto a hold can take the next note of its lane" {
  jump = List.filled_by(2, lane => Note { lane, beat: Fraction(41, 8) })
  steps = down([(500, 2420), (2440, 2510), (2563, 2600)]) + down([(2563, 2600)], lane: 1)
  judge = played(Judge(chart_of(jump + [hold(0, 1, 5)])), steps)
  expect judge.judgments() == [
    Judgment { note: 0, grade: :good, error: -122_500us },
    Judgment { note: 2, grade: :perfect, error: 0s },
    Judgment { note: 1, grade: :perfect, error: 500us },
  ]

  expect judge.strays() == 1 and judge.score() == 7 and judge.life() == 52 and judge.combo() == 2
}

test "one step sets off every mine in a stretch that a huge tempo skips" {
  chart = Chart {
    ..chart_of([]),
    tempo_changes: [
      TempoChange { beat: Fraction(2), bpm: Fraction(9_999_999) },
      TempoChange { beat: Fraction(6), bpm: Fraction(120) },
    ],
    mines: List.filled_by(5, index => Mine { lane: 0, beat: Fraction(u32(index + 2)) }),
  }

  judge = played(Judge(chart), down([(900, 1010)]))
  expect judge.exploded_mines() == [0, 1, 2, 3, 4] and judge.failed_at() == 1_000_024us
}

test "a late player's correction is too small, unless the window takes in all their presses" {
  (rules, score, correction) = each((Rules {}, 18, 116ms), (Rules { good: 450ms }, 41, 140ms))
  notes = List.filled_by(41, index => tap(0, u32(2 * index + 2)))
  steps = List.filled_by(41, index => press(0, (index + 1) * 1s + 100ms + index * 2ms))
  judge = played(Judge(chart_of(notes), rules: rules), steps)
  expect judge.score() == score and judge.suggested_correction() == correction
}

test "a first scan that's partway through a song misses every note before it" {
  judge = played_until(Judge(chart_of(taps(0, 30))), [], 10_250ms)
  expect grades(judge).size == 20 and grades(judge).all(grade => grade is :miss)
  expect judge.failed_at() == 3635ms and not judge.is_finished()
}
