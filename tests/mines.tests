// Mines, as a game sees them.

import rhythm { Chart, ChartError, Fraction, Judge, Mine, Note }
import ./steps { chart_of, hold }

fn mine(lane: Int, beat: u32, per: u32 = 1) -> Mine { Mine { lane, beat: Fraction(beat, per) } }

fn mined(mines: List<Mine>, notes: List<Note> = []) -> Chart { Chart { ..chart_of(notes), mines } }

fn refusal(chart: Chart) -> ChartError? {
  _ = Judge(chart) catch error { return error }
  none
}

test "a mine is refused on any part of a hold in its lane, and loads beside it" {
  notes: List<Note> = [hold(0, 1, 3)]
  beat: u32 = each(1, 2, 3)
  expect refusal(mined([mine(0, beat)], notes)) == :overlapping_mine(Fraction(beat))
  expect refusal(mined([mine(0, 13, 4), mine(1, 2)], notes)) is none
}

test "a mine is refused on top of another, or in a lane that doesn't exist" {
  expect refusal(mined([mine(1, 2), mine(0, 2), mine(1, 2)])) == :overlapping_mine(Fraction(2))
  expect refusal(mined([mine(each(-1, 4), 2)])) == :no_lane_for_mine(Fraction(2))
}

test "a mine's refusal names its beat" {
  beat = Fraction(9, 4)
  error = each(ChartError.no_lane_for_mine(beat), ChartError.overlapping_mine(beat))
  expect "{error}".starts_with("a mine at beat 9/4 is ")
}

test "a mine that's too late for a Duration is refused" {
  chart = Chart { bpm: Fraction(1, u32.max_value()), mines: [mine(0, 5)] }
  expect refusal(chart) == :too_late(Fraction(5))
}

test "a mine may be so near a note or a mine that their beats are the same float" {
  most = u32.max_value()
  note = Note { lane: 0, beat: Fraction(most, most - 1) }
  mines: List<Mine> = [mine(0, most - 1, most - 2), mine(0, most - 2, most - 3)]
  expect mines.all(each => each.beat.to_float() == note.beat.to_float())
  expect refusal(mined(mines, [note])) is none
}
