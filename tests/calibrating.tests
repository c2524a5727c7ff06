// Plays whole songs at real tempos, and checks the correction that each one ends with.

import rhythm { Chart, Delays, Fraction, Judge, Note, Rules, Stop, Timeline }

const press_length = 50ms

// Its time is a position in the music as it's heard.
type Press { lane: Int, time: Duration }

fn presses_for(chart: Chart, lag: Duration) -> List<Press> {
  timeline = Timeline(chart)
  chart.notes.map(note => Press { lane: note.lane, time: timeline.time_of(note.beat) + lag })
}

// Returns the time and the contacts of a scan at each end of each press, in order.
fn scans_of(presses: [Press]) -> List<(Duration, u32)> {
  edges = presses.map(press => press.time) + presses.map(press => press.time + press_length)
  edges.sorted().map(time => {
    var contacts: u32 = 0
    for press in presses {
      if press.time <= time < press.time + press_length { contacts |= u32(1) << press.lane }
    }

    (time, contacts)
  })
}

fn play(chart: Chart, presses: [Press]) -> Judge {
  var judge = Judge(chart)
  for (time, contacts) in scans_of(presses) { judge.scan(time, contacts) }
  judge.finish(1h)
  judge
}

// A beat lasts 500ms.
fn chart_of(notes: List<Note>) -> Chart { Chart { bpm: Fraction(120), notes } }

fn taps(lane: Int, count: Size, per_beat: u32) -> List<Note> {
  List.filled_by(count, index => Note { lane, beat: Fraction(u32(index), per_beat) })
}

test "late steps on close notes give no correction" {
  chart = chart_of(taps(0, 32, per_beat: 2))
  judge = play(chart, presses_for(chart, 140ms))
  expect judge.score() == 31
  expect judge.suggested_correction() is none
}

test "close notes don't outvote the clear ones in another lane" {
  chart = chart_of(taps(0, 32, per_beat: 2) + taps(1, 16, per_beat: 1))
  judge = play(chart, presses_for(chart, 130ms))
  expect judge.score() == 47
  expect judge.suggested_correction() == 130ms
}

test "notes that are 500ms apart are clear, and two that are a tick closer aren't" {
  var chart = chart_of(taps(0, 16, per_beat: 1))
  expect play(chart, presses_for(chart, 40ms)).suggested_correction() == 40ms

  chart.notes[15].beat = Fraction(7_499_999, 500_000)
  expect play(chart, presses_for(chart, 40ms)).suggested_correction() is none

  // That leaves 14 clear notes, so it takes two more.
  chart.notes += taps(1, 1, per_beat: 1)
  expect play(chart, presses_for(chart, 40ms)).suggested_correction() is none
  chart.notes += taps(2, 1, per_beat: 1)
  expect play(chart, presses_for(chart, 40ms)).suggested_correction() == 40ms
}

test "a note is clear however close the notes of other lanes are" {
  notes = List.filled_by(16, index => Note { lane: index % 4, beat: Fraction(u32(index), 4) })
  chart = chart_of(notes)
  expect play(chart, presses_for(chart, -20ms)).suggested_correction() == -20ms
}

test "stops count toward the time between notes" {
  notes = taps(0, 16, per_beat: 2)
  stops = notes.map(note => Stop { beat: note.beat, length: 250ms })
  chart = Chart { ..chart_of(notes), stops }
  expect play(chart, presses_for(chart, 25ms)).suggested_correction() == 25ms
}

test "a note isn't clear just because its neighbors were never pressed" {
  presses = List.filled_by(16, index => Press { lane: 0, time: index * 500ms + 10ms })
  judge = play(chart_of(taps(0, 32, per_beat: 2)), presses)
  expect judge.score() == 48
  expect judge.suggested_correction() is none
}

test "holds are clear by their starts, and a dropped one's press counts" {
  chart = chart_of(List.filled_by(16, beat => {
    Note { lane: 0, beat: Fraction(u32(beat)), hold_until: Fraction(u32(beat + 1)) }
  }))

  judge = play(chart, presses_for(chart, 60ms))
  expect judge.score() == 0
  expect judge.suggested_correction() == 60ms
}
