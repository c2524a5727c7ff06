// Plays a few steps through a small chart, as the owner's cases describe them.

import rhythm { Chart, Fraction, Grade, Judge, Note }

pub data Step { lane: Int, down: Duration, up: Duration }

pub fn stand(lane: Int, down: Duration, up: Duration) -> Step { Step { lane, down, up } }

pub fn press(lane: Int, time: Duration) -> Step { stand(lane, time, time + 50ms) }

// The pad is down from the first of each pair of milliseconds until the second.
pub fn down(spans: [(Int, Int)], lane: Int = 0) -> List<Step> {
  spans.map(((from, to)) => stand(lane, from * 1ms, to * 1ms))
}

pub fn tap(lane: Int, beat: u32) -> Note { Note { lane, beat: Fraction(beat) } }

pub fn hold(lane: Int, beat: u32, until: u32) -> Note {
  Note { lane, beat: Fraction(beat), hold_until: Fraction(until) }
}

// Returns taps on beats 1 to `count`.
pub fn taps(lane: Int, count: Size) -> List<Note> {
  List.filled_by(count, index => tap(lane, u32(index + 1)))
}

// Returns presses that are exactly on beats 1 to `count`.
pub fn presses(lane: Int, count: Size) -> List<Step> {
  List.filled_by(count, index => press(lane, (index + 1) * 500ms))
}

// Beat 2 is at one second.
pub fn chart_of(notes: List<Note>) -> Chart { Chart { bpm: Fraction(120), notes } }

// Scans only when a contact changes, and once more at `end`.
pub fn played_until(new: Judge, steps: [Step], end: Duration) -> Judge {
  var judge = new
  changes = steps.map(step => step.down) + steps.map(step => step.up)
  for time in changes.filter(time => time < end).sorted() + [end] {
    var contacts: u32 = 0
    for step in steps {
      if step.down <= time < step.up { contacts |= u32(1) << step.lane }
    }

    judge.scan(time, contacts)
  }

  judge
}

// Plays until the song is long over.
pub fn played(new: Judge, steps: [Step]) -> Judge {
  judge = played_until(new, steps, 1h)
  expect judge.is_finished()
  judge
}

pub fn grades(judge: Judge) -> List<Grade> { judge.judgments().map(judgment => judgment.grade) }
