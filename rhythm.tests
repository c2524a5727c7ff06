import ./tests/steps {
  chart_in_ms, chart_of, down, grades, grades_by_note, hold, played, stand, tap,
}

// Returns the judgments that a scan leads to, after any that haven't been reported.
fn Judge.news(edit self, time: Duration, contacts: u32) -> List<Judgment> {
  @scan(time, contacts)
  var judgments = List<Judgment>()
  while @next_judgment() is some(judgment) { judgments.push(judgment) }
  judgments
}

fn Judge.new_grades(edit self, time: Duration, contacts: u32) -> List<Grade> {
  @news(time, contacts).map(judgment => judgment.grade)
}

test "each arrow of a jump gets its own grade" {
  var judge = Judge(chart_of([tap(3, 2), tap(0, 2)]))
  expect judge.news(990ms, 0b0001) == [Judgment { note: 1, grade: :perfect, error: -10ms }]
  expect not judge.is_finished()
  expect judge.news(1040ms, 0b1001) == [Judgment { note: 0, grade: :great, error: 40ms }]
  expect judge.score() == 5 and judge.is_finished()
}

test "a step is judged against the music as it's heard" {
  var judge = Judge(chart_of([tap(0, 2)]), Delays { sound: 200ms })
  expect judge.news(1200ms, 1) == [Judgment { note: 0, grade: :perfect, error: 0s }]
}

test "a note is missed only after its window's last tick" {
  var judge = Judge(chart_of([tap(0, 2), tap(1, 2)]))
  expect judge.news(1135ms, 0).is_empty()
  expect judge.new_grades(1135ms, 0b01) == [:good]
  expect judge.new_grades(1_135_001us, 0b11) == [:miss]
}

test "standing on a pad hits nothing" {
  var judge = Judge(chart_of([tap(0, 2)]))
  for ms in 0..2000 { judge.scan(ms * 1ms, 1) }
  expect grades(judge) == [:miss]
}

test "a pad that's down in the first scan is a press" {
  var judge = Judge(chart_of([tap(0, 0)]))
  expect judge.new_grades(0s, 1) == [:perfect]
}

test "after a long gap, misses come in the order of the music" {
  var judge = Judge(chart_of([tap(0, 6), tap(1, 4), tap(0, 2)]))
  expect judge.news(1m, 0).map(judgment => judgment.note) == [2, 1, 0]
}

test "a stale scan is refused, and changes nothing" {
  var judge = Judge(chart_of([tap(0, 2)]))
  judge.scan(1s, 0)
  expect judge.scan(999ms, 1) fails StaleScan { time: 999ms, latest: 1s }
  expect judge.finish(998ms) fails StaleScan { time: 998ms, latest: 1s }
  expect judge.new_grades(1s, 1) == [:perfect]
}

test "quitting early grades the notes that are left, and only once" {
  var judge = Judge(chart_of([tap(0, 2), tap(1, 18)]))
  judge.scan(1s, 1)
  judge.finish(2s)
  expect judge.is_finished()
  judge.scan(9s, 0b10)
  judge.finish(10s)
  expect grades(judge) == [:perfect, :miss]
}

test "the last of 32 lanes works, and bits past a chart's lanes are ignored" {
  var wide = Judge(Chart { ..chart_of([tap(31, 2)]), lane_count: 32 })
  expect wide.new_grades(1s, 0x8000_0000) == [:perfect]

  var narrow = Judge(chart_of([tap(0, 2)]))
  expect narrow.news(1s, 0xffff_fff0).is_empty()
}

test "a chart with no notes is finished from the start" {
  var judge = Judge(chart_of([]))
  expect judge.is_finished()
  judge.finish(0s)
  expect judge.score() == 0
}

test "a contact that closes again within 10ms has only bounced" {
  new = Judge(chart_in_ms([tap(0, 1000), tap(0, 1030)]))
  expect grades_by_note(played(new, down([(1000, 1020), (1030, 6000)]))) == [:perfect, :miss]
  expect grades_by_note(played(new, [stand(0, 1s, 1020ms), stand(0, 1_030_001us, 6s)]))
    == [:perfect, :perfect]
}

// Returns each arrow's note, its two ends in thousandths of a beat, and its state.
fn Judge.picture(self, time: Duration) -> List<(Int, F64, F64, ArrowState)> {
  var seen = List<(Int, F64, F64, ArrowState)>()
  @each_arrow(time, View { ahead: 4.0, behind: 1.0 }, arrow => {
    seen.push((arrow.note, (arrow.head * 1e3).round(), (arrow.tail * 1e3).round(), arrow.state))
  })

  seen
}

test "an arrow is seen on its target just as its note is heard, whatever the delays" {
  sound = each(-20ms, 0s, 150ms)
  screen = each(0s, 45ms, 300ms)
  judge = Judge(chart_of([tap(0, 1)], bpm: 60), Delays { sound, screen })
  expect judge.picture(1s + sound - screen) == [(0, 0.0, 0.0, :waiting)]
}

test "only the arrows in view are drawn, including a hold with neither end in view" {
  judge = Judge(chart_of([tap(0, 3), tap(0, 4), tap(0, 8), tap(0, 9), hold(1, 0, 20)], bpm: 60))
  expect judge.picture(4500ms) == [
    (1, -500.0, -500.0, :waiting),
    (2, 3500.0, 3500.0, :waiting),
    (4, -4500.0, 15_500.0, :waiting),
  ]
}

test "a hit vanishes, a miss scrolls on, and a hold stays on its target until it's dropped" {
  var judge = Judge(chart_of([tap(0, 1), tap(1, 1), hold(2, 1, 3)], bpm: 60))
  judge.scan(1s, 0b101)
  judge.scan(1500ms, 0)
  expect judge.picture(1500ms) == [(1, -500.0, -500.0, :lost), (2, 0.0, 1500.0, :held)]
  judge.scan(2500ms, 0)
  expect judge.picture(2500ms) == [(2, -1500.0, 500.0, :lost)]
}

test "each arrow is in its note's lane" {
  var seen = List<(Int, Int)>()
  judge = Judge(chart_of([tap(3, 1), hold(1, 2, 3), tap(0, 2)], bpm: 60))
  judge.each_arrow(0s, View {}, arrow => seen.push((arrow.note, arrow.lane)))
  expect seen == [(2, 0), (1, 1), (0, 3)]
}

test "every lane of a wide chart is drawn" {
  notes = List.filled_by(32, lane => tap(lane, 1))
  judge = Judge(Chart { ..chart_of(notes, bpm: 60), lane_count: 32 })
  var lanes = List<Int>()
  judge.each_arrow(0s, View {}, arrow => lanes.push(arrow.lane))
  expect lanes == notes.map(note => note.lane)
}

type OutOfSprites {}

test "a visit that fails ends the frame, and its failure reaches the game" {
  judge = Judge(chart_of([tap(0, 1), tap(0, 2), tap(1, 1)], bpm: 60))
  var visits = 0
  expect judge.each_arrow(0s, View {}, _ => {
    visits += 1
    fail OutOfSprites {}
  }) fails OutOfSprites {}

  expect visits == 1
}

test "by default a chart has four lanes, and a view has eight beats ahead and one behind" {
  expect chart_of([]).lane_count == 4
  expect View {} == View { ahead: 8.0, behind: 1.0 }
}

test "a hold that's pressed early scrolls on to its target" {
  var judge = Judge(chart_of([hold(0, 1, 3)], bpm: 60))
  judge.scan(900ms, 1)
  expect judge.picture(900ms) == [(0, 100.0, 2100.0, :held)]
  expect judge.picture(1100ms) == [(0, 0.0, 1900.0, :held)]
}

test "a held tail stops at the target, though a slow screen is drawn ahead of the judge" {
  var judge = Judge(chart_of([hold(0, 1, 3)], bpm: 60), Delays { screen: 100ms })
  judge.scan(1s, 1)
  judge.scan(2950ms, 1)
  expect judge.picture(2950ms) == [(0, 0.0, 0.0, :held)]
}

test "a held arrow is drawn until it's graded, even with no room behind the targets" {
  var judge = Judge(chart_of([hold(0, 1, 3)], bpm: 60), Delays { screen: 100ms })
  var seen = List<Arrow>()
  judge.scan(1s, 1)
  judge.scan(2950ms, 1)
  judge.each_arrow(2950ms, View { behind: 0.0 }, arrow => seen.push(arrow))
  expect seen == [Arrow { note: 0, lane: 0, head: 0.0, tail: 0.0, state: :held }]
}

test "arrows freeze during a stop, and the note after it is due that much later" {
  stops: List<Stop> = [Stop { beat: Fraction(1), length: 500ms }]
  var judge = Judge(Chart { ..chart_of([tap(0, 2)], bpm: 60), stops })
  expect judge.picture(each(1s, 1250ms, 1500ms)) == [(0, 1000.0, 1000.0, :waiting)]
  expect judge.news(2500ms, 1) == [Judgment { note: 0, grade: :perfect, error: 0s }]
}

// Plays a note on each second, and steps at that time plus `lag` on the song clock.
fn correction_for(delays: Delays, lag: Duration) -> Duration {
  chart = chart_of(List.filled_by(16, beat => tap(0, u32(beat))), bpm: 60)
  steps = List.filled_by(16, beat => stand(0, beat * 1s + lag, beat * 1s + lag + 80ms))
  judge = played(Judge(chart, delays), steps)
  judge.suggested_correction() else panic("there's no suggestion")
}

test "the correction finds the sound delay of a player who follows the music" {
  assumed = Delays { sound: 20ms, screen: 15ms }
  actual = each(0s, 95ms)
  expect assumed.sound + correction_for(assumed, actual) == actual
}

test "the correction finds the screen delay of a player who follows the arrows" {
  assumed = Delays { sound: 20ms, screen: 15ms }
  actual = each(0s, 95ms)
  drawn_on_target = assumed.sound - assumed.screen
  expect assumed.screen + correction_for(assumed, drawn_on_target + actual) == actual
}
