// Life and the combo, as a game sees them.

import rhythm { Delays, Judge, Stakes }
import ./steps { chart_of, hold, played, press, stand, tap, taps }

test "a song is failed at a miss's own moment on the song clock, and judging goes on" {
  new = Judge(chart_of(taps(0, 10)), Delays { sound: 40ms })
  expect new.life() == 50 and new.failed_at() is none

  judge = played(new, [press(0, 4040ms), press(0, 4540ms), press(0, 5040ms)])
  expect judge.failed_at() == 3675ms
  expect judge.life() == 0 and judge.score() == 9 and judge.combo() == 3
}

test "a hold counts once, when it's graded" {
  var judge = Judge(chart_of([hold(0, 1, 3)]))
  judge.scan(500ms, 1)
  judge.scan(1500ms, 1)
  expect judge.life() == 50 and judge.combo() == 0
  judge.scan(1501ms, 1)
  expect judge.life() == 52 and judge.combo() == 1
}

test "a drop counts on its grace's last tick" {
  new = Judge(chart_of([hold(0, 1, 4)]), stakes: Stakes { drop_cost: 50 })
  expect played(new, [stand(0, 500ms, 900ms)]).failed_at() == 1020ms
}

test "on one tick, a press counts before a miss in a lower lane" {
  new = Judge(chart_of([tap(0, 2), tap(1, 2)]), stakes: Stakes { good_gain: 1, miss_cost: 50 })
  expect played(new, [press(1, 1135ms)]).life() == 1
}

test "the misses from ending a song early count as usual" {
  var judge = Judge(chart_of(taps(0, 10)))
  judge.scan(500ms, 1)
  judge.finish(600ms)
  expect judge.life() == 0 and judge.failed_at() == 4135ms
  expect judge.combo() == 0 and judge.best_combo() == 1
}
