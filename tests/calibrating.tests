// Plays whole songs at real tempos, and checks the correction that each one ends with.

import random { Rng }
import rhythm {
  Chart, Delays, Fraction, Judge, Mine, Note, Rules, Stakes, Stop, TempoChange, Timeline,
}
import ./steps { Step, chart_of, long_after, played, press, scans_until, taps }

// Returns a press for each note, all equally late.
fn presses_for(chart: Chart, lag: Duration) -> List<Step> {
  timeline = Timeline(chart)
  chart.notes.map(note => press(note.lane, timeline.time_of(note.beat) + lag))
}

fn correction_for(chart: Chart, lag: Duration) -> Duration? {
  played(Judge(chart), presses_for(chart, lag)).suggested_correction()
}

test "late steps on close notes give no correction" {
  chart = chart_of(taps(0, 32, per_beat: 2))
  judge = played(Judge(chart), presses_for(chart, 140ms))
  expect judge.score() == 31
  expect judge.suggested_correction() is none
}

test "close notes don't outvote the clear ones in another lane" {
  chart = chart_of(taps(0, 32, per_beat: 2) + taps(1, 16))
  judge = played(Judge(chart), presses_for(chart, 130ms))
  expect judge.score() == 47
  expect judge.suggested_correction() == 130ms
}

test "notes that are 500ms apart are clear, and two that are a tick closer aren't" {
  var chart = chart_of(taps(0, 16))
  expect correction_for(chart, 40ms) == 40ms

  chart.notes[15].beat = Fraction(7_999_999, 500_000)
  expect correction_for(chart, 40ms) is none

  // That leaves 14 clear notes, so it takes two more.
  chart.notes += taps(1, 1)
  expect correction_for(chart, 40ms) is none
  chart.notes += taps(2, 1)
  expect correction_for(chart, 40ms) == 40ms
}

test "a note is clear however close the notes of other lanes are" {
  notes = List.filled_by(16, index => Note { lane: index % 4, beat: Fraction(u32(index), 4) })
  chart = chart_of(notes)
  expect correction_for(chart, -20ms) == -20ms
}

test "stops count toward the time between notes" {
  notes = taps(0, 16, per_beat: 2)
  stops = notes.map(note => Stop { beat: note.beat, length: 250ms })
  chart = Chart { ..chart_of(notes), stops }
  expect correction_for(chart, 25ms) == 25ms
}

test "a note isn't clear just because its neighbors were never pressed" {
  presses = List.filled_by(16, index => press(0, (index + 1) * 500ms + 10ms))
  judge = played(Judge(chart_of(taps(0, 32, per_beat: 2))), presses)
  expect judge.score() == 48
  expect judge.suggested_correction() is none
}

test "holds are clear by their starts, and a dropped one's press counts" {
  chart = chart_of(List.filled_by(16, beat => {
    Note { lane: 0, beat: Fraction(u32(beat)), hold_until: Fraction(u32(beat + 1)) }
  }))

  judge = played(Judge(chart), presses_for(chart, 60ms))
  expect judge.score() == 0
  expect judge.suggested_correction() == 60ms
}

test "it takes a lag of 365ms to mislead the correction by default" {
  chart = chart_of(taps(0, 17))
  direction = each(1, -1)
  expect correction_for(chart, 364_999us * direction) is none
  expect correction_for(chart, 365ms * direction) == -135ms * direction
}

// A random chart is laid out in units that last a tick at its first tempo.
const units_per_beat = 500_000
const chart_units = 20 * units_per_beat
const close_gaps = [1, 125_000, 250_000, 400_000, 499_999]
const wide_gaps = [500_000, 500_001, 750_000]

fn beat_at(units: Int) -> Fraction { Fraction(u32(units), units_per_beat) }

fn one_of(edit rng: Rng, choices: [Int]) -> Int { choices[rng.below(choices.size)] }

fn random_chart(edit rng: Rng) -> Chart {
  var chart = Chart { bpm: Fraction(120), offset: rng.between(-1000, 1000) * 1ms, lane_count: 6 }
  for lane in 0..chart.lane_count {
    crowding = rng.float() * 0.8
    var head = rng.below(if rng.chance(0.8) { units_per_beat } else { 2 * chart_units })
    while head < chart_units {
      gap = one_of(edit rng, if rng.chance(crowding) { close_gaps } else { wide_gaps })
      length = one_of(edit rng, [0, 0, gap / 2, gap])
      chart.notes.push(Note { lane, beat: beat_at(head), hold_until: beat_at(head + length) })
      head += gap
    }
  }

  for beat in 0..chart_units by units_per_beat {
    if rng.chance(0.04) {
      bpm = Fraction(u32(rng.between(600, 1800)), 10)
      chart.tempo_changes.push(TempoChange { beat: beat_at(beat), bpm })
    }

    if rng.chance(0.1) {
      chart.stops.push(Stop { beat: beat_at(beat), length: one_of(edit rng, close_gaps) * 1us })
    }
  }

  rng.shuffle(edit chart.notes)
  chart
}

// Presses once for each note, each time with one of the lags, which are in ticks.
fn unsteady_presses(edit rng: Rng, chart: Chart, lags: [Int]) -> List<Step> {
  presses_for(chart, 0s).map(exact => press(exact.lane, exact.down + one_of(edit rng, lags) * 1us))
}

test "the correction is between the least and the most that a player was out by" (seed: u64) {
  var rng = random.new(seed)
  chart = random_chart(edit rng)
  for most in [rng.between(1, 135_000), rng.between(135_000, 364_999), 364_999] {
    least = one_of(edit rng, [1, rng.between(1, most), most])
    for direction in [1, -1] {
      lags = [least, rng.between(least, most), most].map(lag => lag * direction)
      judge = played(Judge(chart), unsteady_presses(edit rng, chart, lags))
      correction = judge.suggested_correction() else continue
      expect least <= correction.micros() * direction <= most
    }
  }
}

// Compares every pair of the chart's notes.
fn plain_clear_notes(chart: Chart) -> List<Bool> {
  starts = presses_for(chart, 0s)
  starts.map(own => {
    starts.count(each => each.lane == own.lane and (each.down - own.down).abs() < 500ms) == 1
  })
}

fn plain_correction(judge: Judge, is_clear: [Bool]) -> Duration? {
  on_clear_notes = judge.judgments().filter(judgment => is_clear[judgment.note])
  errors = on_clear_notes.filter_map(judgment => judgment.error).sorted()
  if errors.size < 16 { none } else { errors[(errors.size - 1) / 2] }
}

test "after each scan, the correction is the middle error of the graded clear notes" (seed: u64) {
  var rng = random.new(seed)
  chart = random_chart(edit rng)
  is_clear = plain_clear_notes(chart)
  delays = Delays { sound: rng.between(-300, 300) * 1ms, screen: rng.between(-300, 300) * 1ms }
  lags = List.filled_by(50, _ => rng.between(-150_000, 150_000))
  var judge = Judge(chart, delays, Rules { good: rng.between(70, 600) * 1ms })
  for (time, contacts) in scans_until(unsteady_presses(edit rng, chart, lags), long_after) {
    judge.scan(time + delays.sound, contacts)
    expect judge.suggested_correction() == plain_correction(judge, is_clear)
  }

  judge.finish(long_after + delays.sound)
  expect judge.suggested_correction() == plain_correction(judge, is_clear)
}

test "mines and failing change no grade, nor the score or the correction" (seed: u64) {
  var rng = random.new(seed)
  chart = random_chart(edit rng)

  // Each mine is half a unit after a tap, so an early step stands on it.
  mines = chart.notes.filter(note => note.hold_until == note.beat).map(note => {
    units = Int(note.beat.numerator) * units_per_beat / note.beat.denominator
    Mine { lane: note.lane, beat: Fraction(u32(2 * units + 1), 2 * units_per_beat) }
  })

  presses =
    unsteady_presses(edit rng, chart, List.filled_by(50, _ => rng.between(-50_000, 50_000)) + [0])
  mined = played(Judge(Chart { ..chart, mines }, stakes: Stakes { mine_cost: 100 }), presses)
  expect mines.size < 50 or mined.failed_at() is not none

  bare = played(Judge(chart), presses)
  expect mined.judgments() == bare.judgments() and mined.score() == bare.score()
  expect mined.suggested_correction() == bare.suggested_correction()
}

test "most of the random charts have 16 notes that are clear, and 16 that aren't" {
  var rng = random.new(1)
  charts = List.filled_by(20, _ => plain_clear_notes(random_chart(edit rng)))
  mixed = charts.count(notes => 16 <= notes.count(is_clear => is_clear) <= notes.size - 16)
  expect mixed > 10
}
