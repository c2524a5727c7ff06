// A game loop to start from. It scans the pads 1,000 times a second and runs 60 frames a second,
// while a simulated dancer plays on speakers that are slower than the cabinet thinks.

import rhythm { Chart, Delays, Fraction, Judge, Mine, Note, Stop, TempoChange, View }
import ./dancer { Dancer }

const glyphs: [Str; 4] = ["<", "v", "^", ">"]
const rows_per_beat = 4.0
const row_count = 17
const real_sound_delay = 45ms

fn sample_chart() -> Chart {
  // Four taps, a hold with triplets beside it, and a run after the tempo change and the stop.
  // The triplets are too close together to count toward the correction.
  var notes = List<Note>()
  for lane in 0..4 { notes.push(Note { lane, beat: Fraction(u32(lane)) }) }
  notes.push(Note { lane: 0, beat: Fraction(4), hold_until: Fraction(7) })
  for third in 15..21 {
    notes.push(Note { lane: 2 + third % 2, beat: Fraction(u32(third), 3) })
  }

  for half in 16..32 {
    notes.push(Note { lane: half % 4, beat: Fraction(u32(half), 2) })
  }

  Chart {
    bpm: Fraction(120),
    offset: 1s,
    tempo_changes: [TempoChange { beat: Fraction(8), bpm: Fraction(1725, 10) }],
    stops: [Stop { beat: Fraction(8), length: 400ms }],
    notes,
    mines: [Mine { lane: 1, beat: Fraction(6) }, Mine { lane: 3, beat: Fraction(25, 2) }],
  }
}

// The dancer strays onto a second pad at one note, and later treads on the second mine.
fn slips() -> List<Note> {
  [Note { lane: 0, beat: Fraction(23, 8) }, Note { lane: 3, beat: Fraction(25, 2) }]
}

// Prints a frame, with the targets in its top row.
fn draw(judge: Judge, now: Duration) {
  var rows: [[Str; 4]; row_count] = [["."; 4]; row_count]
  rows[0] = ["_"; 4]
  view = View { ahead: 4.0, behind: 0.0 }
  judge.each_arrow(now, view, arrow => {
    for row in row_of(arrow.head)..=row_of(arrow.tail) { rows[row][arrow.lane] = "|" }
    rows[row_of(arrow.head)][arrow.lane] = glyphs[arrow.lane]
  })

  judge.each_mine(now, view, mine => { rows[row_of(mine.position)][mine.lane] = "*" })

  for row in rows { Console.print("    {row.join(" ")}") }
  Console.print("    life {judge.life()}, combo {judge.combo()}")
}

fn row_of(beats: F64) -> Int {
  (beats * rows_per_beat).round().to_int_clamped(0, row_count - 1)
}

fn main() {
  chart = sample_chart()
  delays = Delays { sound: 20ms, screen: 16ms }
  dancer = Dancer(chart, slips(), real_sound_delay)
  var judge = Judge(chart, delays), now = 0s, frame = 0
  while not judge.is_finished() {
    // Each frame passes on the scans that were taken since the last one, with their own times.
    frame += 1
    while now < 1s * frame / 60 {
      now += 1ms
      judge.scan(now, dancer.contacts_at(now))
    }

    while judge.next_judgment() is some(judgment) {
      note = chart.notes[judgment.note]
      timing = if judgment.error is some(error) { " ({error.ms()}ms)" } else { "" }
      Console.print("{glyphs[note.lane]} beat {note.beat}: {judgment.grade.name}{timing}")
    }

    while judge.next_exploded_mine() is some(mine) {
      Console.print("* beat {chart.mines[mine].beat}: a mine goes off, and life is {judge.life()}")
    }

    if frame == 195 { draw(judge, now) }  // A real game draws every frame.
  }

  Console.print("Score: {judge.score()}")
  Console.print("Life: {judge.life()}, best combo: {judge.best_combo()}, strays: {judge.strays()}")
  if judge.failed_at() is some(time) {
    Console.print("The song was failed at {time}.")
  } else {
    Console.print("The song was cleared.")
  }

  if judge.suggested_correction() is some(correction) {
    Console.print("Try a sound delay of {(delays.sound + correction).ms()}ms.")
  } else {
    Console.print("Too few clear notes were pressed to check the delay.")
  }
}
