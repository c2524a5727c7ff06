// Mines, as a game sees them.

import rhythm { Chart, ChartError, Delays, Fraction, Judge, Mine, MineMarker, Note, Stakes, View }
import ./steps { chart_of, grades, hold, played, press, presses, stand, tap, taps }

fn mine(lane: Int, beat: u32, per: u32 = 1) -> Mine { Mine { lane, beat: Fraction(beat, per) } }

fn mined(mines: List<Mine>, notes: List<Note> = []) -> Chart { Chart { ..chart_of(notes), mines } }

fn refusal(chart: Chart) -> ChartError? {
  _ = Judge(chart) catch error { return error }
  none
}

test "a mine is refused on any part of a hold in its lane, and loads beside it" {
  notes: List<Note> = [hold(0, 1, 3)]
  beat: u32 = each(1, 2, 3)
  expect refusal(mined([mine(0, beat)], notes)) == :overlapping_mine(Fraction(beat))
  expect refusal(mined([mine(0, 13, 4), mine(1, 2)], notes)) is none
}

test "a mine is refused on top of another, or in a lane that doesn't exist" {
  expect refusal(mined([mine(1, 2), mine(0, 2), mine(1, 2)])) == :overlapping_mine(Fraction(2))
  expect refusal(mined([mine(each(-1, 4), 2)])) == :no_lane_for_mine(Fraction(2))
}

test "a mine's refusal names its beat" {
  beat = Fraction(9, 4)
  error = each(ChartError.no_lane_for_mine(beat), ChartError.overlapping_mine(beat))
  expect "{error}".starts_with("a mine at beat 9/4 is ")
}

test "a mine that's too late for a Duration is refused" {
  chart = Chart { bpm: Fraction(1, u32.max_value()), mines: [mine(0, 5)] }
  expect refusal(chart) == :too_late(Fraction(5))
}

test "a mine may be so near a note or a mine that their beats are the same float" {
  most = u32.max_value()
  note = Note { lane: 0, beat: Fraction(most, most - 1) }
  mines: List<Mine> = [mine(0, most - 1, most - 2), mine(0, most - 2, most - 3)]
  expect mines.all(each => each.beat.to_float() == note.beat.to_float())
  expect refusal(mined(mines, [note])) is none
}

test "a press sets off a mine within its reach, edges included" {
  (time, life) = each((930ms, 40), (1070ms, 40), (1_070_001us, 50), (929_999us, 50))
  judge = played(Judge(mined([mine(0, 2)])), [press(0, time)])
  expect judge.life() == life and judge.strays() == 0
}

test "a mine goes off under a foot, unless it's lifted by that very tick" {
  (lift, life) = each((1000ms, 50), (1001ms, 40))
  expect played(Judge(mined([mine(0, 2)])), [stand(0, 500ms, lift)]).life() == life
}

test "a bounce doesn't dodge a mine, and the game is told of it once" {
  var judge = played(Judge(mined([mine(0, 2)])), [stand(0, 500ms, 998ms), stand(0, 1003ms, 1200ms)])
  expect judge.life() == 40
  expect judge.next_exploded_mine() == 0
  expect judge.next_exploded_mine() is none
}

test "a mine waits for a bounce that's longer than its reach, and counts as that ends" {
  new = Judge(mined([mine(0, 2)]), stakes: Stakes { reach: 0s, mine_cost: 50 })
  expect played(new, [stand(0, 500ms, 1s), press(0, 1010ms)]).failed_at() == 1010ms
  expect played(new, [stand(0, 500ms, 1s), press(0, 1_010_001us)]).life() == 50
}

test "a press that hits a note sets off a mine only by staying on it" {
  (lift, life) = each((1120ms, 50), (1150ms, 40))
  judge = played(Judge(mined([mine(0, 9, 4)], [tap(0, 2)])), [stand(0, 1100ms, lift)])
  expect grades(judge) == [:good] and judge.score() == 1 and judge.life() == life
}

test "a mine that's stood on counts after its tick's presses, and a pressed one by its lane" {
  new = Judge(mined([mine(0, 30)], taps(1, 30)))
  stood = played(new, presses(1, 30) + [stand(0, 14_750ms, 15_050ms)])
  expect stood.life() == 90 and stood.combo() == 0 and stood.best_combo() == 30

  pressed = played(new, presses(1, 30) + [press(0, 15s)])
  expect pressed.life() == 92 and pressed.combo() == 1 and pressed.best_combo() == 29
}

test "a bounce that ends on a mine's tick is standing on it" {
  steps = [stand(0, 500ms, 998ms), press(0, 1s), press(1, 1s)]
  judge = played(Judge(mined([mine(0, 2)], [tap(1, 2)])), steps)
  expect judge.life() == 42 and judge.combo() == 0
}

test "a press sets off only the nearer of two mines, and a tie goes to the earlier beat" {
  (time, nearest) = each((1_062_500us, 1), (1_062_501us, 0))
  judge = played(Judge(mined([mine(0, 9, 4), mine(0, 2)])), [press(0, time)])
  expect judge.exploded_mines() == [nearest]
}

test "a press that sets off a mine is no stray, and the next one on that spot is" {
  steps = [stand(0, 940ms, 950ms), press(0, 990ms)]
  judge = played(Judge(mined([mine(0, 2)], [tap(1, 2)])), steps)
  expect judge.exploded_mines() == [0] and judge.strays() == 1
}

test "a step back onto a hold doesn't set off the mine just after it" {
  steps = [stand(0, 500ms, 950ms), stand(0, 995ms, 1010ms)]
  expect played(Judge(mined([mine(0, 17, 8)], [hold(0, 1, 2)])), steps).life() == 52
}

test "a mine is timed by the music as it's heard" {
  new = Judge(mined([mine(0, 2)]), Delays { sound: 200ms }, stakes: Stakes { mine_cost: 50 })
  expect played(new, [stand(0, 500ms, 1200ms)]).failed_at() is none
  expect played(new, [stand(0, 500ms, 2s)]).failed_at() == 1200ms
}

test "a song isn't finished until its last mine is passed" {
  var judge = Judge(mined([mine(0, 2)]))
  judge.scan(1070ms, 0)
  expect not judge.is_finished()
  judge.scan(1_070_001us, 0)
  expect judge.is_finished() and judge.judgments().is_empty()
}

test "ending a song early passes the mines ahead, but not one that was already stood on" {
  var judge = Judge(mined([mine(0, 1), mine(0, 2), mine(0, 3)]))
  judge.scan(0s, 1)
  judge.finish(1s)
  expect judge.is_finished()
  judge.scan(1001ms, 1)
  judge.scan(2s, 1)
  expect judge.exploded_mines() == [0] and judge.life() == 40
}

fn markers(judge: Judge, time: Duration) -> List<MineMarker> {
  var seen = List<MineMarker>()
  judge.each_mine(time, View { ahead: 4.0, behind: 1.0 }, marker => seen.push(marker))
  seen
}

test "a mine is seen on its target just as it's heard, and isn't among the arrows" {
  judge = Judge(mined([mine(3, 2)]), Delays { sound: 150ms, screen: 45ms })
  expect markers(judge, 1105ms)
    == [MineMarker { mine: 0, lane: 3, position: 0.0, is_passed: false }]
  judge.each_arrow(1105ms, View {}, _ => panic("a mine was drawn as an arrow"))
}

test "a mine that went off vanishes, and a passed one scrolls on until it's out of view" {
  var judge = Judge(mined([mine(0, 8), mine(0, 7), mine(0, 2), mine(1, 2), mine(1, 1)]))
  judge.scan(1s, 0b01)
  judge.scan(1500ms, 0)
  expect markers(judge, 1500ms) == [
    MineMarker { mine: 3, lane: 1, position: -1.0, is_passed: true },
    MineMarker { mine: 1, lane: 0, position: 4.0, is_passed: false },
  ]
}
