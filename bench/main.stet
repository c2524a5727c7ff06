// Times the loading, scanning and drawing of an ordinary song, and of two far larger ones.

import rhythm { Chart, Fraction, Judge, Note, Stop, TempoChange, View }

// A stream of sixteenth notes, of which every fifth is a hold. No two tempos are alike, which is
// the worst case for the exact arithmetic.
fn stream(note_count: u32, tempo_count: u32) -> Chart {
  var chart = Chart { bpm: Fraction(180) }
  for index in 0..note_count {
    hold_until = if index % 5 == 0 { some(Fraction(index + 2, 4)) } else { none }
    chart.notes.push(Note { lane: index % 4, beat: Fraction(index, 4), hold_until })
  }

  for index in 0..tempo_count {
    beat = Fraction(index * (note_count / tempo_count), 4)
    chart.tempo_changes.push(TempoChange { beat, bpm: Fraction(150_001 + 7 * index, 1000) })
    if index % 10 == 0 { chart.stops.push(Stop { beat, length: 250ms }) }
  }

  chart
}

// Scans the pads every millisecond, and steps on every note.
fn play(edit judge: Judge, chart: Chart) -> Duration {
  var now = 0s, contacts: u32 = 0
  for note in chart.notes {
    due = judge.timeline.time_of(note.beat)
    while now < due {
      judge.scan(now, contacts)
      now += 1ms
    }

    contacts = (contacts | (u32(1) << note.lane)) & ~(u32(1) << ((note.lane + 1) % 4))
  }

  judge.scan(now, contacts)
  judge.finish(now + 1s)
  now
}

fn nanoseconds_each(start: MonotonicTime, count: Int) -> Int {
  (Clock.monotonic() - start).micros() * 1000 / count
}

fn measure(chart: Chart) {
  Console.print("{chart.notes.size} notes and {chart.tempo_changes.size} tempos")
  var start = Clock.monotonic()
  var judge = Judge(chart)
  Console.print("  loading: {Clock.monotonic() - start}")

  unplayed = copy judge
  start = Clock.monotonic()
  length = play(edit judge, chart)
  Console.print("  a scan: {nanoseconds_each(start, length / 1ms)}ns")
  if judge.score() != 3 * chart.notes.size { panic("a perfect run didn't get a perfect score") }

  frames = length / 16ms
  var arrows = 0
  start = Clock.monotonic()
  for frame in 0..frames {
    unplayed.each_arrow(frame * 16ms, View {}, arrow => { arrows += Int(arrow.head <= arrow.tail) })
  }

  Console.print("  a frame of {arrows / frames} arrows: {nanoseconds_each(start, frames)}ns")

  // At this tempo every note is clear, and the notes fall between scans, so their errors differ.
  slowed = Chart { bpm: Fraction(119), notes: chart.notes }
  judge = Judge(slowed)
  _ = play(edit judge, slowed)
  start = Clock.monotonic()
  correction = judge.suggested_correction() else panic("there's no suggestion")
  Console.print("  finding a correction of {correction}: {Clock.monotonic() - start}")
}

fn main() {
  measure(stream(2000, 20))
  measure(stream(100_000, 1000))
  measure(stream(1_000_000, 10_000))
}
