// What README.md tells a game about when to scan and how to stamp its scans. The scans themselves
// are the subject here, so each is written out.

import rhythm { Fraction, Grade, Judge, Note, Rules }
import ./steps { chart_of, grades, hold, tap }

// Lane 0's hold is being held, and the game has paused 100ms before lane 1's tap.
fn paused() -> Judge {
  var judge = Judge(chart_of([hold(0, 1, 5), tap(1, 2)]))
  judge.scan(500ms, 0b01)
  judge.scan(900ms, 0b01)
  judge
}

test "a pause with no scans changes nothing, if the pads are the same afterward" {
  var judge = paused()
  judge.scan(900ms, 0b01)
  judge.scan(1s, 0b11)
  judge.scan(2600ms, 0b10)
  judge.finish(1m)
  expect grades(judge) == [:perfect, :perfect] and judge.strays() == 0 and judge.life() == 54
}

test "a scan is judged even if the song clock has stopped" {
  var judge = paused()
  judge.scan(900ms, 0b101)
  judge.scan(900ms, 0b011)
  judge.finish(1m)
  expect grades(judge) == [:good, :perfect] and judge.strays() == 1
}

test "a pad that's up in the first scan after a pause begins its lift then" {
  (back, grade) = each((1021ms, Grade.perfect), (1022ms, Grade.dropped))
  var judge = paused()
  judge.scan(901ms, 0)
  judge.scan(1s, 0b10)
  judge.scan(back, 0b01)
  judge.finish(1m)
  expect grades(judge) == [:perfect, grade]
}

test "a pad that's newly down after a pause is a press, unless the song clock makes it a bounce" {
  (lifted, grade) = each((889ms, Grade.good), (890ms, Grade.miss))
  var judge = Judge(chart_of([tap(0, 2)]))
  judge.scan(500ms, 1)
  judge.scan(lifted, 0)
  judge.scan(900ms, 0)
  judge.scan(900ms, 1)
  judge.finish(1m)
  expect grades(judge) == [grade]
}

test "a bounce that's stamped as longer than the limit is two steps, unless the limit is raised" {
  chart = chart_of([tap(0, 1), Note { lane: 0, beat: Fraction(5, 4) }])
  (pressed, opened, rules, second) = each(
    (518ms, 519ms, Rules {}, Grade.miss),
    (500ms, 500ms, Rules { bounce: 10ms }, Grade.good),
    (500ms, 500ms, Rules { bounce: 20ms }, Grade.miss),
  )

  var judge = Judge(chart, rules: rules)
  judge.scan(pressed, 1)
  judge.scan(opened, 0)
  judge.scan(520ms, 1)
  judge.finish(1m)
  expect grades(judge) == [:perfect, second]
}
