// How a hold begins and ends, and how it shares steps with the notes beside it. Its lifts are in
// grace.tests, and what happens while it waits out a bounce is in waiting.tests.

import rhythm {
  Chart, Delays, Fraction, Judge, Judgment, Mine, Note, Rules, Stakes, Stop, TempoChange,
}
import ./steps { chart_in_ms, chart_of, down, grades, grades_by_note, hold, played, stand, tap }

test "a hold gets its press's grade, but only once it has ended" {
  var judge = Judge(chart_of([hold(0, 2, 6)]))
  judge.scan(1050ms, 1)
  expect judge.next_judgment() is none
  judge.scan(3s, 1)
  expect judge.next_judgment() is none
  judge.scan(3001ms, 1)
  expect judge.next_judgment() == Judgment { note: 0, grade: :great, error: 50ms }
  expect judge.next_judgment() is none
}

test "a hold that's held to its end counts once, with the first scan after that" {
  var judge = Judge(chart_of([hold(0, 1, 3)]))
  judge.scan(500ms, 1)
  judge.scan(1500ms, 1)
  expect judge.life() == 50 and judge.combo() == 0
  judge.scan(1501ms, 1)
  expect judge.life() == 52 and judge.combo() == 1
}

test "a hold ends on its exact beat, after the tempo change and the stop inside it" {
  var judge = Judge(Chart {
    ..chart_of([Note { lane: 0, beat: Fraction(1, 2), hold_until: Fraction(8, 3) }], bpm: 60),
    tempo_changes: [TempoChange { beat: Fraction(1), bpm: Fraction(120) }],
    stops: [Stop { beat: Fraction(5, 2), length: 400ms }],
  })

  // A beat of a second, five thirds of a beat of 500ms, and the stop.
  judge.scan(500ms, 1)
  expect judge.next_judgment() is none
  judge.scan(2_233_333us, 1)
  expect judge.next_judgment() is none
  judge.scan(2_233_334us, 1)
  expect grades(judge) == [:perfect]
}

test "a hold whose start was missed can't be joined" {
  new = Judge(chart_in_ms([hold(0, 1000, 3000)]))
  expect grades_by_note(played(new, down([(1200, 6000)]))) == [:miss]
}

test "a short hold can be hit after its end" {
  new = Judge(chart_in_ms([hold(0, 1000, 1020)]))
  expect grades_by_note(played(new, down([(1050, 1051)]))) == [:great]
}

test "an early press for the next hold doesn't cost the one before it" {
  new = Judge(chart_in_ms([hold(0, 1000, 2000), hold(0, 2000, 3000)]))
  expect grades_by_note(played(new, down([(1000, 1870), (1950, 6000)]))) == [:perfect, :great]
}

test "a press that hits the next note also keeps a hold that would have been dropped" {
  new = Judge(chart_in_ms([hold(0, 1000, 2000), tap(0, 2000)]))
  expect grades_by_note(played(new, down([(1000, 1870)]))) == [:dropped, :miss]
  expect grades_by_note(played(new, down([(1000, 1870), (1980, 6000)]))) == [:perfect, :perfect]
  expect grades_by_note(played(new, down([(1000, 1870), (2000, 6000)]))) == [:dropped, :perfect]
}

test "a pad that's up for longer than a bounce during a hold makes a new press" {
  new = Judge(chart_in_ms([hold(0, 1000, 2000), tap(0, 2000)]))
  expect grades_by_note(played(new, down([(1000, 1890), (1900, 6000)]))) == [:perfect, :miss]
  expect grades_by_note(played(new, [stand(0, 1s, 1890ms), stand(0, 1_900_001us, 6s)]))
    == [:perfect, :good]
}

test "a late player whose two steps swap a tap and a hold still keeps the hold" {
  new = Judge(chart_in_ms([tap(0, 1000), hold(0, 1100, 5000)]))
  expect grades_by_note(played(new, down([(1060, 1090), (1120, 6000)]))) == [:good, :great]
}

test "of two holds in a lane that settle on one tick, the earlier beat is graded and counted first" {
  notes: List<Note> = [
    Note { lane: 0, beat: Fraction(1), hold_until: Fraction(6, 5) },
    Note { lane: 0, beat: Fraction(6, 5), hold_until: Fraction(4) },
  ]

  new = Judge(chart_of(notes), rules: Rules { hold_grace: 30ms })
  judge = played(new, down([(555, 556), (570, 584)]))
  expect judge.judgments() == [
    Judgment { note: 0, grade: :great, error: 70ms },
    Judgment { note: 1, grade: :dropped, error: -45ms },
  ]

  expect judge.life() == 43 and judge.combo() == 0 and judge.best_combo() == 1
}

test "a hold counts before a mine of its lane that shares the tick of its end" {
  mine = Mine { lane: 0, beat: Fraction(4_000_001, 2_000_000) }
  chart = Chart { ..chart_of([hold(0, 1, 2)]), mines: [mine] }
  judge = played(Judge(chart, stakes: Stakes { mine_cost: 50 }), down([(500, 1100)]))
  expect grades(judge) == [:perfect] and judge.failed_at() is none
  expect judge.life() == 2 and judge.combo() == 0 and judge.best_combo() == 1
}

test "finishing as the music's end is sent drops a hold that the player is still hearing" {
  var judge = Judge(chart_of([hold(0, 2, 4)]), Delays { sound: 200ms })
  judge.scan(1200ms, 1)
  var cut_short = copy judge
  cut_short.finish(2s)
  expect grades(cut_short) == [:dropped]
  judge.scan(2201ms, 1)
  expect grades(judge) == [:perfect] and judge.is_finished()
}

test "quitting during a hold drops it" {
  var judge = Judge(chart_of([hold(0, 2, 6)]))
  judge.scan(1s, 1)
  judge.finish(2s)
  expect grades(judge) == [:dropped]
}
