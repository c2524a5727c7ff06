// Mashes all 32 pads through a million notes, with thousands open in each lane at once.

import random
import rhythm { Chart, Fraction, Judge, Note, Rules }

const note_count = 1_000_000

fn main() -> u8 {
  // A beat is 100 microseconds, and every other row is of holds.
  notes = List.filled_by(note_count, index => {
    row = u32(index / 32)
    Note { lane: index % 32, beat: Fraction(row), hold_until: Fraction(row + row % 2) }
  })

  // The usual filter would take nearly all of this mashing for bounce.
  rules = Rules { bounce: 0s }
  var judge = Judge(Chart { bpm: Fraction(600_000), lane_count: 32, notes }, rules: rules)
  var rng = random.new(1)
  for ms in 0..4000 { judge.scan(ms * 1ms, u32.wrap(rng.next())) }

  var grade_counts = List.filled(note_count, 0)
  while judge.next_judgment() is some(judgment) { grade_counts[judgment.note] += 1 }
  if grade_counts.find_where(count => count != 1) is some(note) {
    Log.line("note {note} got {grade_counts[note]} grades")
    return 1
  }

  // A pad closes in about a quarter of its scans, and most of those are during the song.
  pressed = judge.judgments().count(judgment => judgment.error is not none)
  if pressed < 20_000 {
    Log.line("only {pressed} notes were pressed")
    return 1
  }

  if judge.suggested_correction() is some(correction) {
    Log.line("no note is clear, but there's a correction of {correction}")
    return 1
  }

  0
}
