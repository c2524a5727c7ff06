const usual = Rules {}

fn lane_of(spans: [(Duration, Duration)]) -> Lane {
  Lane(0, List.filled_by(spans.size, id => {
    TimedNote { id, time: spans[id].0, end: spans[id].1, beat: 0.0, end_beat: 0.0 }
  }))
}

fn taps(times: [Duration]) -> Lane { lane_of(times.map(time => (time, time))) }

fn Lane.step(edit self, now: Duration) -> Judgment? {
  judgment = @close(@landing(now, usual), now, usual)
  @open(now + 1ms)
  judgment
}

test "a press between two open notes goes to the nearer, and a tie to the earlier" {
  for (now, note) in [(1_049_999us, 0), (1050ms, 0), (1_050_001us, 1)] {
    var lane = taps([1000ms, 1100ms])
    expect lane.step(now)?.note == note
    expect lane.statuses()[1 - note] == :unpressed
  }
}

test "a note that was passed over can still be hit, but none is hit twice" {
  var lane = taps([1000ms, 1100ms])
  expect lane.step(1080ms) == Judgment { note: 1, grade: :perfect, error: -20ms }
  expect lane.step(1100ms) == Judgment { note: 0, grade: :good, error: 100ms }
  expect lane.step(1120ms) is none
  expect lane.next_deadline(usual) is none
}

test "a press outside the window counts for nothing, and its note is missed once" {
  var lane = taps([1s])
  expect lane.step(each(864_999us, 1_135_001us)) is none
  deadline = lane.next_deadline(usual) else panic("the note has no deadline")
  expect deadline.time == 1135ms
  expect lane.expire(deadline) == Judgment { note: 0, grade: :miss, error: none }
  expect lane.next_deadline(usual) is none
}

test "a bounce doesn't hit the next note" {
  var lane = taps([1000ms, 1100ms])
  expect lane.step(1000ms)?.note == 0
  expect lane.step(1005ms) is none
}
