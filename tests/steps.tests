// The helpers with which tests write a small chart, and play a few steps through it.

import rhythm { Chart, Fraction, Grade, Judge, Note }

pub fn tap(lane: Int, beat: u32) -> Note { Note { lane, beat: Fraction(beat) } }

pub fn hold(lane: Int, beat: u32, until: u32) -> Note {
  Note { lane, beat: Fraction(beat), hold_until: Fraction(until) }
}

// Returns evenly spaced taps, of which the first is on beat 1.
pub fn taps(lane: Int, count: Size, per_beat: u32 = 1) -> List<Note> {
  List.filled_by(count, index => Note { lane, beat: Fraction(per_beat + u32(index), per_beat) })
}

// At the usual tempo, a beat lasts 500ms.
pub fn chart_of(notes: List<Note>, bpm: u32 = 120) -> Chart { Chart { bpm: Fraction(bpm), notes } }

// A beat lasts a millisecond, so a note's beat is also its time.
pub fn chart_in_ms(notes: List<Note>) -> Chart { chart_of(notes, bpm: 60_000) }

pub data Step { lane: Int, down: Duration, up: Duration }

pub fn stand(lane: Int, down: Duration, up: Duration) -> Step { Step { lane, down, up } }

pub fn press(lane: Int, time: Duration) -> Step { stand(lane, time, time + 50ms) }

// Returns presses that are exactly on beats 1 to `count`, at the usual tempo.
pub fn presses(lane: Int, count: Size) -> List<Step> {
  List.filled_by(count, index => press(lane, (index + 1) * 500ms))
}

// The pad is down from the first of each pair of milliseconds until the second.
pub fn down(spans: [(Int, Int)], lane: Int = 0) -> List<Step> {
  spans.map(((from, to)) => stand(lane, from * 1ms, to * 1ms))
}

// Every song is long over by then.
pub const long_after = 1h

// Returns the time and the contacts of a scan at each end of each step, and of a last one at `end`.
pub fn scans_until(steps: [Step], end: Duration) -> List<(Duration, u32)> {
  changes = steps.map(step => step.down) + steps.map(step => step.up)
  times = changes.filter(time => time < end).sorted() + [end]
  times.map(time => {
    var contacts: u32 = 0
    for step in steps {
      if step.down <= time < step.up { contacts |= u32(1) << step.lane }
    }

    (time, contacts)
  })
}

pub fn played_until(new: Judge, steps: [Step], end: Duration) -> Judge {
  var judge = new
  for (time, contacts) in scans_until(steps, end) { judge.scan(time, contacts) }
  judge
}

// Plays the whole song, as a game does: it scans until that's over, and only then finishes it.
pub fn played(new: Judge, steps: [Step]) -> Judge {
  var judge = played_until(new, steps, long_after)
  expect judge.is_finished()
  judge.finish(long_after)
  judge
}

// Returns the grades in the order in which they were revealed.
pub fn grades(judge: Judge) -> List<Grade> { judge.judgments().map(judgment => judgment.grade) }

// Returns the grades in the order of the chart's notes.
pub fn grades_by_note(judge: Judge) -> List<Grade> {
  judge.judgments().sorted_by(judgment => judgment.note).map(judgment => judgment.grade)
}
