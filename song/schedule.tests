import ../tests/steps { chart_of, hold, tap }

// Returns each note's id, start and end, at one beat a second.
fn times(notes: List<Note>) -> List<List<(Int, Int, Int)>> {
  chart = Chart { ..chart_of(notes, bpm: 60), lane_count: 2 }
  lanes = by_lane(chart, Timeline(chart))
  lanes.map(lane => lane.map(note => (Int(note.id), note.time.seconds(), note.end.seconds())))
}

test "notes are sorted into lanes, and remember their place in the chart" {
  lanes = times([tap(0, 5), tap(1, 2), hold(0, 1, 5)])
  expect lanes[0] == [(2, 1, 5), (0, 5, 5)]
  expect lanes[1] == [(1, 2, 2)]
}

test "a note that's too late for a Duration is refused, and its beat is named" {
  // A beat lasts about 8,000 years.
  chart = Chart { bpm: Fraction(1, u32.max_value()), notes: [each(tap(0, 5), hold(0, 4, 5))] }
  _ = by_lane(chart, Timeline(chart)) catch refusal {
    expect refusal == :too_late(Fraction(5))
    return
  }

  panic("the chart was accepted")
}

test "notes that can't be played are refused" {
  expect times([tap(each(-1, 2), 0)]) fails :no_such_lane(_)
  expect times([hold(0, 3, 2)]) fails :backward_hold(_)
  expect times([tap(0, 3), tap(0, 3)]) fails :overlapping_notes(_)
  expect times([tap(0, each(1, 2)), hold(0, 1, 3)]) fails :overlapping_notes(_)
}
