import big { Integer }
import ./chart { Stop, TempoChange }

// Four beats of 500ms, and then beats of 250ms, with a stop of a second at beat 6.
fn sample() -> Timeline {
  Timeline(Chart {
    bpm: Fraction(120),
    offset: 100ms,
    tempo_changes: [TempoChange { beat: Fraction(4), bpm: Fraction(240) }],
    stops: [Stop { beat: Fraction(6), length: 1s }],
  })
}

test "a beat's time follows the tempo changes and the stops before it" {
  expect sample().time_of(Fraction(0)) == 100ms
  expect sample().time_of(Fraction(1, 3)) == 266_667us
  expect sample().time_of(Fraction(4)) == 2100ms
  expect sample().time_of(Fraction(6)) == 2600ms
  expect sample().time_of(Fraction(25, 4)) == 3_662_500us
}

test "the arrows scroll at the tempo, and stand still during a stop" {
  for (time, beat) in [(-400ms, -1.0), (2350ms, 5.0), (2601ms, 6.0), (3600ms, 6.0), (3850ms, 7.0)] {
    expect (sample().beat_at(time) - beat).abs() < 1e-12
  }
}

test "beats that aren't a whole number of ticks don't drift" {
  // Each pair of beats lasts 3/7 + 2/7 of a second.
  tempo_changes = List.filled_by(1400, beat => TempoChange {
    beat: Fraction(u32(beat)),
    bpm: Fraction(if beat % 2 == 0 { 140 } else { 210 }),
  })

  expect Timeline(Chart { bpm: Fraction(1), tempo_changes }).time_of(Fraction(1400)) == 500s
}

test "a third and a sixth of a tick make a half, which goes to the later tick" {
  timeline = Timeline(Chart {
    bpm: Fraction(180_000_000),
    offset: -5us,
    tempo_changes: [TempoChange { beat: Fraction(1), bpm: Fraction(360_000_000) }],
  })

  expect timeline.time_of(Fraction(3_999_999_999, 2_000_000_000)) == -5us
  expect timeline.time_of(Fraction(2)) == -4us
}

test "timing that makes no sense is refused" {
  beat = Fraction(9, 2)
  plain = Chart { bpm: Fraction(120) }
  to_zero = TempoChange { beat, bpm: Fraction(0) }
  to_slow = TempoChange { beat, bpm: Fraction(60) }
  to_fast = TempoChange { beat, bpm: Fraction(240) }
  backward = Stop { beat, length: -1us }
  endless = Stop { beat, length: (1 << 60) * 1us }
  expect Timeline(Chart { bpm: Fraction(0) }) fails :zero_tempo(_)
  expect Timeline(Chart { ..plain, tempo_changes: [to_zero] }) fails :zero_tempo(_)
  expect Timeline(Chart { ..plain, tempo_changes: [to_slow, to_fast] }) fails :conflicting_tempos(_)
  expect Timeline(Chart { ..plain, tempo_changes: [to_slow, to_slow] }) succeeds
  expect Timeline(Chart { ..plain, stops: [backward] }) fails :negative_stop(_)
  expect Timeline(Chart { ..plain, stops: [endless] }) fails :too_late(_)
}

test "no chart causes a panic, and the arrows never scroll backward" (
  chart: Chart,
  beat: Fraction,
  a: Duration,
  b: Duration,
) {
  timeline = Timeline(chart) catch _ { return }
  expect timeline.beat_at(min(a, b)) <= timeline.beat_at(max(a, b))
  time = timeline.time_of(beat) catch :too_late(_) { return }
  expect time >= chart.offset
}

// From 1 to 2,000 beats a minute.
type MilliBpm = u32 where 1000 <= it <= 2_000_000

test "the arrows reach each beat on time, all through a long song with fractional tempos" (
  bpm: MilliBpm,
  offset: i32,
  changes: Map<u16, MilliBpm>,
  stops: List<(u16, u16)>,
  places: List<u16>,
) {
  timeline = Timeline(Chart {
    bpm: Fraction(bpm, 1000),
    offset: Int(offset) * 1us,
    tempo_changes: changes.map((place, tempo) => TempoChange {
      beat: Fraction(place, 48),
      bpm: Fraction(tempo, 1000),
    }),
    stops: stops.map(((place, ms)) => Stop { beat: Fraction(place, 48), length: Int(ms) * 1ms }),
  })

  // A beat and its segment's start are each rounded by up to half a tick, and floats round too.
  for place in places + changes.keys() + stops.map(stop => stop.0) {
    time = timeline.time_of(Fraction(place, 48))
    expect timeline.beat_at(time - 2us) < F64(place) / 48.0 <= timeline.beat_at(time + 2us)
  }
}

test "a lead-in scrolls at the chart's first tempo" (bpm: MilliBpm, ms: u16) {
  timeline = Timeline(Chart { bpm: Fraction(bpm, 1000), offset: 250ms })
  beats_to_go = F64(Int(ms) * bpm) / 60_000_000.0
  expect (timeline.beat_at(250ms - Int(ms) * 1ms) + beats_to_go).abs() < 1e-9
}

// The plain version adds up every stretch before the beat, in big fractions, and rounds once.
type Rational { top: Integer, bottom: Integer }

fn Rational.new(top: Int, bottom: Int) -> Rational {
  Rational { top: Integer.from_int(top), bottom: Integer.from_int(bottom) }
}

fn Rational.plus(self, other: Rational) -> Rational {
  Rational {
    top: @top.mul(other.bottom).add(other.top.mul(@bottom)),
    bottom: @bottom.mul(other.bottom),
  }
}

fn stretch(from: Fraction, to: Fraction, bpm: Fraction) -> Rational {
  beats =
    Rational(to.numerator, to.denominator).plus(Rational(-Int(from.numerator), from.denominator))
  Rational {
    top: beats.top.mul_int(60_000_000).mul_int(bpm.denominator),
    bottom: beats.bottom.mul_int(bpm.numerator),
  }
}

fn plain_time_of(chart: Chart, beat: Fraction) -> Duration? {
  var changes = chart.tempo_changes.filter(change => change.beat.is_less_than(beat))
  changes.sort_with((a, b) => a.beat.is_less_than(b.beat))
  var total = Rational(chart.offset.micros(), 1), from = Fraction(0), bpm = chart.bpm
  for change in changes {
    total = total.plus(stretch(from, change.beat, bpm))
    (from, bpm) = (change.beat, change.bpm)
  }

  total = total.plus(stretch(from, beat, bpm)).plus(Rational(1, 2))
  for stop in chart.stops {
    if stop.beat.is_less_than(beat) { total = total.plus(Rational(stop.length.micros(), 1)) }
  }

  ticks = try total.top.div_rounded(total.bottom, :floor)
  Duration.checked_from_micros(try ticks.to_int())
}

type Tempo = Fraction where it.numerator > 0

test "every beat gets the tick that big fractions give it" (
  bpm: Tempo,
  offset: i32,
  changes: List<(Fraction, Tempo)>,
  stops: List<(Fraction, u32)>,
  beats: List<Fraction>,
) {
  // Generated fractions aren't in lowest terms.
  tempos = Map.of(changes, ((beat, tempo)) => (Fraction(beat.numerator, beat.denominator), tempo))
  chart = Chart {
    bpm,
    offset: Int(offset) * 1us,
    tempo_changes: tempos.map((beat, tempo) => TempoChange { beat, bpm: tempo }),
    stops: stops.map(((beat, ticks)) => Stop { beat, length: Int(ticks) * 1us }),
  }

  event_beats = tempos.keys() + chart.stops.map(stop => stop.beat)
  timeline = Timeline(chart) catch :too_late(_) {
    expect event_beats.any(beat => plain_time_of(chart, beat) is none)
    return
  }

  for beat in beats + event_beats {
    if plain_time_of(chart, beat) is some(time) {
      expect timeline.time_of(beat) == time
    } else {
      expect timeline.time_of(beat) fails :too_late(_)
    }
  }
}
