// A hold's one grace in all, as a game sees it.

import rhythm { Chart, Delays, Fraction, Grade, Judge, Judgment, Note, Rules, Stakes }
import ./steps {
  Step, chart_in_ms, chart_of, down, grades, grades_by_note, hold, played, press, stand, tap,
}

// It lasts from 500ms to 2,500ms.
fn one_hold() -> Chart { chart_of([hold(0, 1, 5)]) }

fn pats(start: Duration, length: Duration, period: Duration) -> List<Step> {
  List.filled_by(2100ms / period + 1, index => {
    stand(0, start + index * period, start + index * period + length)
  })
}

test "a hold is dropped if its pad is up for longer than the grace" {
  new = Judge(chart_in_ms([hold(0, 1000, 3000)]))
  expect grades_by_note(played(new, down([(1000, 2000), (2120, 6000)]))) == [:perfect]
  expect grades_by_note(played(new, [stand(0, 1s, 2s), stand(0, 2_120_001us, 6s)])) == [:dropped]
  expect grades_by_note(played(new, down([(1000, 2880)]))) == [:perfect]
  expect grades_by_note(played(new, [stand(0, 1s, 2_879_999us)])) == [:dropped]
}

test "a hold's lifts may add up to exactly the grace" {
  (back, grade, score, life) = each((1560, Grade.perfect, 3, 52), (1561, Grade.dropped, 0, 42))
  judge = played(Judge(one_hold()), down([(500, 1000), (1060, 1500), (back, 2600)]))
  expect grades(judge) == [grade] and judge.score() == score and judge.life() == life
}

test "a drop counts on its grace's last tick" {
  new = Judge(chart_of([hold(0, 1, 4)]), stakes: Stakes { drop_cost: 50 })
  expect played(new, [stand(0, 500ms, 900ms)]).failed_at() == 1020ms
}

test "patting a hold drops it, on the tick when its lifts add up to the grace" {
  sound = each(0s, 40ms)
  new = Judge(one_hold(), Delays { sound }, stakes: Stakes { drop_cost: 50 })
  judge = played(new, pats(500ms + sound, 30ms, 130ms))
  expect grades(judge) == [:dropped] and judge.failed_at() == 680ms + sound
}

test "a pat of 1ms every 120ms doesn't keep a hold" {
  expect grades(played(Judge(one_hold()), pats(500ms, 1ms, 120ms))) == [:dropped]
}

test "a hold's last lift counts only until its end" {
  (lift, grade) = each((2460, Grade.perfect), (2459, Grade.dropped))
  expect grades(played(Judge(one_hold()), down([(500, 1000), (1080, lift)]))) == [grade]
}

test "a hold's lifts count from its press, even an early one" {
  (back, grade, life) = each((1080, Grade.great, 51), (1081, Grade.dropped, 42))
  judge = played(Judge(one_hold()), down([(440, 460), (500, 1000), (back, 2600)]))
  expect judge.judgments() == [Judgment { note: 0, grade, error: -60ms }] and judge.life() == life
}

test "each hold has a grace of its own" {
  steps = down([(500, 1000), (1100, 1500), (2000, 2500), (2600, 3000)])
  judge = played(Judge(chart_of([hold(0, 1, 3), hold(0, 4, 6)])), steps)
  expect grades(judge) == [:perfect, :perfect] and judge.life() == 54 and judge.combo() == 2
}

test "the game sets the grace" {
  (back, grade) = each((2100, Grade.perfect), (2101, Grade.dropped))
  steps = down([(500, 1000), (1100, 1500), (1600, 2000), (back, 2600)])
  expect grades(played(Judge(one_hold(), rules: Rules { hold_grace: 300ms }), steps)) == [grade]
}

test "a step back onto a hold that has run out of grace is a stray" {
  steps = down([(500, 600), (700, 800), (900, 2600)]) + [press(1, 1s)]
  judge = played(Judge(chart_of([hold(0, 1, 5), tap(1, 2)])), steps)
  expect grades(judge) == [:dropped, :perfect] and judge.strays() == 1
  expect judge.score() == 3 and judge.life() == 42 and judge.combo() == 1
}

test "of two holds that are held at once, the one that was pressed first is dropped first" {
  notes: List<Note> = [hold(0, 1000, 1100), hold(0, 1100, 2000)]
  new = Judge(chart_in_ms(notes), rules: Rules { hold_grace: 30ms })
  expect played(new, down([(1051, 1052), (1072, 1073), (1090, 2000)])).judgments() == [
    Judgment { note: 1, grade: :dropped, error: -49ms },
    Judgment { note: 0, grade: :good, error: 72ms },
  ]
}

test "a chattering contact uses no grace, but all of a slightly longer gap counts" {
  expect grades(played(Judge(one_hold()), pats(500ms, 20ms, 30ms))) == [:perfect]

  (back, grade) = each((1_609_999us, Grade.perfect), (1610ms, Grade.dropped))
  steps = [stand(0, 500ms, 1s), stand(0, 1_010_001us, 1500ms), stand(0, back, 2600ms)]
  expect grades(played(Judge(one_hold()), steps)) == [grade]
}

test "with no grace left, a bounce still keeps a hold, even across its end, and a lift drops it" {
  opened = each(2000ms, 2490ms, 2495ms, 2_499_999us)
  (gap, grade) = each((10ms, Grade.perfect), (10_001us, Grade.dropped))
  steps = [stand(0, 500ms, 1s), stand(0, 1120ms, opened), stand(0, opened + gap, 2600ms)]
  expect grades(played(Judge(one_hold()), steps)) == [grade]
}

fn strict(hold_grace: Duration) -> Judge {
  Judge(one_hold(), rules: Rules { hold_grace }, stakes: Stakes { drop_cost: 50 })
}

test "with no grace, a bounce keeps a hold, and a lift drops it on its first tick" {
  new = strict(0s)
  bounced = played(new, down([(500, 1000), (1010, 2500)]))
  expect grades(bounced) == [:perfect] and bounced.life() == 52

  lifted = played(new, down([(500, 1000), (1011, 2500)]))
  expect grades(lifted) == [:dropped] and lifted.failed_at() == 1s
}

test "a grace that's shorter than a bounce still includes its edge" {
  new = strict(5ms)
  expect grades(played(new, down([(500, 2495)]))) == [:perfect]

  early = played(new, down([(500, 2494)]))
  expect grades(early) == [:dropped] and early.failed_at() == 2499ms
}

test "with any grace and any bounce limit, a pad that only bounces keeps its hold" (
  grace: u32,
  limit: u16,
  bounces: List<(u16, u16)>,
) {
  rules = Rules { bounce: Int(limit) * 1us, hold_grace: Int(grace) * 1us }
  var judge = Judge(one_hold(), rules: rules), time = each(500ms, 2_499_999us)
  judge.scan(500ms, 1)
  for (open_for, closed_for) in bounces {
    judge.scan(time, 0)
    time += Int(min(open_for, limit)) * 1us
    judge.scan(time, 1)
    time += Int(closed_for) * 1us
  }

  judge.finish(time + 2s)
  expect grades(judge) == [:perfect] and judge.life() == 52 and judge.combo() == 1
}
