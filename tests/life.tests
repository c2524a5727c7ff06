// Life, the combo and strays, as a game sees them.

import rhythm { Delays, Judge, Stakes }
import ./steps { chart_of, hold, played, press, presses, stand, tap, taps }

test "a song is failed at a miss's own moment on the song clock, and judging goes on" {
  new = Judge(chart_of(taps(0, 10)), Delays { sound: 40ms })
  expect new.life() == 50 and new.failed_at() is none

  judge = played(new, [press(0, 4040ms), press(0, 4540ms), press(0, 5040ms)])
  expect judge.failed_at() == 3675ms
  expect judge.life() == 0 and judge.score() == 9 and judge.combo() == 3
}

test "on one tick, a press counts before a miss in a lower lane" {
  new = Judge(chart_of([tap(0, 2), tap(1, 2)]), stakes: Stakes { good_gain: 1, miss_cost: 50 })
  expect played(new, [press(1, 1135ms)]).life() == 1
}

test "the misses from ending a song early count as usual" {
  var judge = Judge(chart_of(taps(0, 10)))
  judge.scan(500ms, 1)
  judge.finish(600ms)
  expect judge.life() == 0 and judge.failed_at() == 4135ms
  expect judge.combo() == 0 and judge.best_combo() == 1
}

test "stamping on all four pads hits every note, and loses the song" {
  steps = [0, 1, 2, 3].flat_map(lane => presses(lane, 20))
  judge = played(Judge(chart_of(taps(0, 20))), steps)
  expect judge.score() == 60 and judge.combo() == 20 and judge.strays() == 60
  expect judge.life() == 0 and judge.failed_at() == 6500ms
}

test "stamping blindly every 140ms misses none of 400 notes, and loses the song" {
  var judge = Judge(chart_of(List.filled_by(400, index => tap(index % 4, u32(index + 1)))))
  for stamp in 0..1500 {
    judge.scan(stamp * 140ms, 0b1111)
    judge.scan(stamp * 140ms + 50ms, 0)
  }

  expect judge.judgments().count(judgment => judgment.grade.points > 0) == 400
  expect judge.failed_at() is some(time) and time < 5s
}

test "a step back onto a hold is free, and another is a stray only while a note is open" {
  (time, strays, life) = each((1010ms, 0, 54), (990ms, 1, 52))
  steps = [stand(0, 500ms, 900ms), stand(0, 950ms, 2050ms), press(1, 1s), press(2, time)]
  judge = played(Judge(chart_of([hold(0, 1, 4), tap(1, 2)])), steps)
  expect judge.strays() == strays and judge.life() == life and judge.combo() == 2
}

test "a stray needs a note's window, edges included" {
  (time, strays) = each((864_999us, 0), (865ms, 1), (1135ms, 1), (1_135_001us, 0))
  expect played(Judge(chart_of([tap(0, 2)])), [press(1, time)]).strays() == strays
}

test "a stray that bounces counts once" {
  steps = [stand(1, 990ms, 992ms), stand(1, 1002ms, 1050ms)]
  expect played(Judge(chart_of([tap(0, 2)])), steps).strays() == 1
}

test "a bit past the chart's lanes is no stray" {
  expect played(Judge(chart_of([tap(0, 2)])), [press(4, 1s)]).strays() == 0
}

test "two scans on one tick count in turn, and the second can't see a note that the first hit" {
  var judge = Judge(chart_of([tap(1, 2)]), stakes: Stakes { stray_cost: 50 })
  (first, life) = each((u32(0b010), 52), (u32(0b100), 0), (u32(0b110), 2))
  judge.scan(1s, first)
  judge.scan(1s, 0b110)
  expect judge.life() == life
}
