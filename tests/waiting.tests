// When a hold waits out a bounce, and the order in which things then count, as a game sees it.

import rhythm { Chart, Fraction, Grade, Judge, Mine, Note, Rules, Stakes }
import ./steps { Step, chart_in_ms, chart_of, down, grades, hold, played, played_until, press, tap }

// Lane 0 has a hold from 500ms to 2,500ms.
fn hold_and(notes: List<Note>) -> Chart { chart_of(notes + [hold(0, 1, 5)]) }

// The hold's grace runs out at 1,505ms, and until 1,510ms that may only be a bounce.
fn letting_go() -> List<Step> { down([(500, 1000), (1115, 1500)]) }

test "a hold that ends during what may be a bounce waits only if its grade depends on that" {
  (back, at_its_end) = each((1115ms, 1), (1116ms, 0))
  var judge = Judge(hold_and([]))
  for (time, contacts) in [(500ms, 1), (1s, 0), (back, 1), (2495ms, 0), (2501ms, 0)] {
    judge.scan(time, u32(contacts))
  }

  expect judge.judgments().size == at_its_end
  judge.scan(2503ms, 1)
  judge.scan(2504ms, 1)
  expect grades(judge) == [:perfect] and judge.is_finished()
}

test "a drop that had to wait out a bounce still fails the song on its grace's last tick" {
  (back, lift, failed_at) = each((1120, 2000, 2000ms), (1115, 2000, 2005ms), (1118, 2495, 2497ms))
  new = Judge(hold_and([]), stakes: Stakes { drop_cost: 50 })
  expect played(new, down([(500, 1000), (back, lift)])).failed_at() == failed_at
}

test "a press while a hold waits is graded before its drop, but counted after it" {
  (time, first) = each((2010ms, Grade.perfect), (2_010_001us, Grade.dropped))
  steps = down([(500, 1000), (1120, 2000)]) + [press(1, time)]
  judge = played(Judge(chart_of([hold(0, 1, 5), tap(1, 4)])), steps)
  expect grades(judge)[0] == first and judge.combo() == 1
}

test "a hold that's kept by a bounce across its end counts before a miss during that bounce" {
  new = Judge(hold_and([Note { lane: 1, beat: Fraction(71, 15) }]), stakes: Stakes {
    miss_cost: 50,
  })

  judge = played(new, down([(500, 1000), (1118, 2496), (2504, 2600)]))
  expect grades(judge) == [:miss, :perfect]
  expect judge.life() == 2 and judge.combo() == 0 and judge.failed_at() is none
}

test "a hold that's kept past its end counts as its bounce closes, and not again when it's graded" {
  new = Judge(hold_and([Note { lane: 1, beat: Fraction(71, 15) }]))
  var judge = played_until(new, down([(500, 1000), (1118, 2496)]), 2503ms)
  expect grades(judge) == [:miss] and judge.life() == 50
  judge.scan(2504ms, 1)
  expect grades(judge) == [:miss] and judge.life() == 44 and judge.best_combo() == 1
  judge.scan(each(2504ms, 3s), each(0, 1))
  expect grades(judge) == [:miss, :perfect] and judge.life() == 44 and judge.combo() == 0
}

test "a waiting drop counts before a later tap, and after one on its own tick" {
  new = Judge(hold_and([tap(1, 3)]), stakes: Stakes { drop_cost: 50 })
  later = played(new, letting_go() + [press(1, 1508ms)])
  expect later.failed_at() == 1505ms and later.combo() == 1

  tied = played(new, letting_go() + [press(1, 1505ms)])
  expect tied.life() == 2 and tied.combo() == 0
}

test "a tap while a hold waits is reported at once, and counted by the scan that ends the wait" {
  var judge = played_until(Judge(hold_and([tap(1, 3)])), letting_go(), 1500ms)
  judge.scan(1508ms, 0b10)
  expect grades(judge) == [:perfect] and judge.score() == 3
  expect judge.life() == 50 and judge.combo() == 0 and judge.best_combo() == 0

  var bounced = copy judge
  bounced.scan(1509ms, 0b11)
  expect bounced.life() == 52 and bounced.combo() == 1

  judge.scan(1510ms, 0b10)
  expect grades(judge) == [:perfect] and judge.life() == 50 and judge.combo() == 0
  judge.scan(1511ms, 0b10)
  expect judge.life() == 44 and judge.combo() == 1
}

test "finishing while a hold waits leaves nothing uncounted" {
  var judge = played_until(Judge(hold_and([tap(1, 3)])), letting_go() + [press(1, 1508ms)], 1508ms)
  judge.finish(1508ms)
  expect judge.life() == 44 and judge.combo() == 1
}

test "two drops count in their own order, and not that in which their waits end" {
  (drop_cost, failed_at) = each((50, 1503ms), (25, 1505ms))
  new = Judge(hold_and([hold(1, 1, 5)]), stakes: Stakes { drop_cost })
  steps = letting_go() + down([(500, 1000), (1119, 1502)], lane: 1)
  judge = played(new, steps)
  expect grades(judge) == [:dropped, :dropped] and judge.failed_at() == failed_at

  // Lane 1's hold is still waiting, and holds back lane 0's drop.
  partway = played_until(new, steps, 1511ms)
  expect grades(partway) == [:dropped] and partway.life() == 50
}

test "a mine goes off at once while a hold waits, and counts after its drop" {
  chart = Chart { ..hold_and([]), mines: [Mine { lane: 2, beat: Fraction(3) }] }
  new = Judge(chart, stakes: Stakes { drop_cost: 40 })
  steps = letting_go() + [press(2, 1507ms)]
  expect played(new, steps).failed_at() == 1507ms

  partway = played_until(new, steps, 1507ms)
  expect partway.exploded_mines() == [0] and partway.life() == 50
}

test "a stray while a hold waits is reported at once, and counts after its drop" {
  new = Judge(hold_and([tap(1, 3)]), stakes: Stakes { drop_cost: 48 })
  steps = letting_go() + [press(2, 1507ms)]
  expect played(new, steps).failed_at() == 1507ms

  partway = played_until(new, steps, 1507ms)
  expect partway.strays() == 1 and partway.life() == 50
}

test "two scans on one tick of a hold's wait count in turn, whatever their lanes" {
  (first, life) = each((u32(0b0010), 0), (u32(0b0100), 2))
  new = Judge(hold_and([tap(2, 3), tap(3, 3)]), stakes: Stakes { drop_cost: 48 })
  var judge = played_until(new, letting_go(), 1500ms)
  judge.scan(1507ms, first)
  judge.scan(1507ms, 0b0110)
  judge.scan(1511ms, 0b0110)
  expect judge.life() == life
}

test "a waiting drop keeps its lane's turn among the deadlines on its tick" {
  // Lane 1's drop and the other lane's kept hold are both on 1,505ms.
  (lane, life_during, combo) = each((0, 52, 0), (2, 50, 1))
  kept = Note { lane, beat: Fraction(1), hold_until: Fraction(301, 100) }
  new = Judge(chart_of([hold(1, 1, 5), kept]))
  steps = down([(500, 1000), (1115, 1500)], lane: 1) + down([(500, 2000)], lane)
  expect played_until(new, steps, 1506ms).life() == life_during
  expect played(new, steps).combo() == combo
}

test "a waiting drop counts after an earlier beat of its lane that's missed on its tick" {
  // The hold is pressed past the tap, whose window ends as the pad is lifted.
  notes: List<Note> = [tap(0, 1000), hold(0, 1100, 2000)]
  new = Judge(chart_in_ms(notes), rules: Rules { hold_grace: 0s })
  expect played_until(new, down([(1100, 1135)]), 1136ms).life() == 42
}

test "waits that overlap without a break count every stray, each at its own moment" {
  // Lanes 0 and 1 bounce by turns, lane 2's tap is open throughout, and the other 29 are stamped
  // on.
  chart = Chart { ..hold_and([hold(1, 1, 5), tap(2, 5)]), lane_count: 32 }
  rules = Rules { good: 3s, hold_grace: 0s }
  var judge = Judge(chart, rules: rules, stakes: Stakes { stray_cost: 1 })
  judge.scan(500ms, 0b11)
  for round in 0..100 {
    start = 600ms + round * 12ms
    judge.scan(start, 0)
    judge.scan(start + 1ms, 0b10)
    judge.scan(start + 6ms, 0)
    judge.scan(start + 7ms, 0xffff_fff9)
    judge.scan(start + 8ms, 0b01)
    expect judge.strays() == 29 * (round + 1) and judge.life() == max(50 - 29 * round, 0)
  }

  expect judge.judgments().is_empty() and judge.failed_at() == 619ms
}
