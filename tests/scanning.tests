// What README.md tells a game about when to scan and how to stamp its scans.

import rhythm { Fraction, Grade, Judge, Note, Rules }
import ./steps { chart_of, grades, hold, tap }

// Lane 0's hold is being held, and the game has paused 100ms before lane 1's tap.
fn paused() -> Judge {
  var judge = Judge(chart_of([hold(0, 1, 5), tap(1, 2)]))
  judge.scan(500ms, 0b01)
  judge.scan(900ms, 0b01)
  judge
}

// Passes on the scans, whose times are in milliseconds, and finishes the song.
fn after(start: Judge, scans: [(Int, u32)]) -> Judge {
  var judge = start
  for (time, contacts) in scans { judge.scan(time * 1ms, contacts) }
  judge.finish(1m)
  judge
}

test "a pause with no scans changes nothing, if the pads are the same afterward" {
  judge = after(paused(), [(900, 0b01), (1000, 0b11), (2600, 0b10)])
  expect grades(judge) == [:perfect, :perfect] and judge.strays() == 0 and judge.life() == 54
}

test "a scan is judged even if the song clock has stopped" {
  judge = after(paused(), [(900, 0b101), (900, 0b011)])
  expect grades(judge) == [:good, :perfect] and judge.strays() == 1
}

test "a pad that's up in the first scan after a pause begins its lift then" {
  (back, grade) = each((1021, Grade.perfect), (1022, Grade.dropped))
  expect grades(after(paused(), [(901, 0), (1000, 0b10), (back, 0b01)])) == [:perfect, grade]
}

test "a pad that's newly down after a pause is a press, unless the song clock makes it a bounce" {
  (lifted, grade) = each((889, Grade.good), (890, Grade.miss))
  judge = after(Judge(chart_of([tap(0, 2)])), [(500, 1), (lifted, 0), (900, 0), (900, 1)])
  expect grades(judge) == [grade]
}

test "a bounce that's stamped as longer than the limit is two steps, unless the limit is raised" {
  chart = chart_of([tap(0, 1), Note { lane: 0, beat: Fraction(5, 4) }])
  expect grades(after(Judge(chart), [(518, 1), (519, 0), (520, 1)])) == [:perfect, :miss]

  (bounce, second) = each((10ms, Grade.good), (20ms, Grade.miss))
  judge = after(Judge(chart, rules: Rules { bounce }), [(500, 1), (500, 0), (520, 1)])
  expect grades(judge) == [:perfect, second]
}
