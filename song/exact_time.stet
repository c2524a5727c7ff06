// The exact time of a beat, as the chart's author would work it out. Timeline is proved against it.

part of timeline

// `events` are the chart's tempo changes and stops, in order.
spec fn Timeline.is_exact_for(self, chart: Chart, events: [Event]) -> Bool {
  every beat: Fraction { is_tick_of(@tick_of(beat), beat, chart, events) }
}

// The tick is the nearest to the beat's exact time, or the later of two that are as near.
spec fn is_tick_of(tick: Int, beat: Fraction, chart: Chart, events: [Event]) -> Bool {
  opaque

  passed = events.filter(event => event.beat.is_less_than(beat))
  exact_time(chart, passed, beat).plus(Ratio { top: 1, bottom: 2 }).rounds_down_to(tick)
}

// `passed` has the tempo changes and stops that come before the beat, in order.
spec fn exact_time(chart: Chart, passed: [Event], beat: Fraction) -> Ratio {
  last =
    passed.last() else return Ratio { top: chart.offset.micros() }.plus(length_of(beat, chart.bpm))

  earlier = passed[..passed.size - 1]
  match last.effect {
    :stop(length) => exact_time(chart, earlier, beat).plus(Ratio { top: length.micros() })
    :tempo(bpm) => {
      since_change = length_of(beat, bpm).minus(length_of(last.beat, bpm))
      exact_time(chart, earlier, last.beat).plus(since_change)
    }
  }
}

// How many microseconds some beats last. A zero tempo is refused, so any answer will do for that.
spec fn length_of(beats: Fraction, bpm: Fraction) -> Ratio {
  Ratio {
    top: beats.numerator * bpm.denominator * 60_000_000,
    bottom: beats.denominator * max(bpm.numerator, 1),
  }
}

spec fn all_events(chart: Chart) -> [Event] {
  chart.tempo_changes.map(change => Event { beat: change.beat, effect: :tempo(change.bpm) })
    + chart.stops.map(stop => Event { beat: stop.beat, effect: :stop(stop.length) })
}
