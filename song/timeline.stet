// Converts between a chart's beats and positions in the music, whose ticks are microseconds.

part exact_time, proofs/timeline

import ./chart { Chart, ChartError }
import ./exact { Factor, Sum }
import ./fraction { Fraction }
import ./ratio {
  Ratio, a_sum_can_be_rounded_in_two_steps, order_is_ignored, the_same_stay_the_same,
}

const ticks_per_minute = 60_000_000

// The segments are in order, and the first starts at beat 0.
pub type Timeline { segments: List<Segment> } where segments.size > 0
  claim @segments.sorted((a, b) => a.beat.is_less_than(b.beat))

// A stretch of the chart that has one tempo and no stop.
type Segment {
  beat: Fraction,
  bpm: Fraction,

  // When the arrows move on from that beat, after any stop there.
  start: Duration,

  // The exact tick at which beat 0 would fall if this segment reached back that far, plus half a
  // tick so that rounding down finds the nearest, all multiplied by the tempo's numerator.
  origin: Factor,
}
  claim @bpm.numerator > 0

type Event { beat: Fraction, effect: Effect }
type Effect = tempo(Fraction) | stop(Duration)

pub fn Timeline.new(chart: Chart) -> Timeline fails ChartError {
  claim if succeeds { result.is_exact_for(chart, events_in_order(chart)) }

  if chart.bpm.numerator == 0 { fail :zero_tempo(Fraction(0)) }

  var origin = Sum(chart.offset.micros())
  origin.add(1, 2)
  var segments: List<Segment> = [Segment(Fraction(0), chart.bpm, chart.offset, origin)]
  var last_change: Fraction? = none
  events = events_in_order(chart)
  for index, event in events {
    invariant origin.value().is_same_as(origin_after(chart, events[..index]))
    invariant are_segments_of(segments, chart, events, index)

    spec exact = origin_after(chart, events[..index])
    spec before = origin.value()
    beat = event.beat
    current = segments[segments.size - 1]
    prove current.comes_after(chart, events[..index])
    reached = current.time_of(beat)
    match event.effect {
      :tempo(bpm) => {
        if bpm.numerator == 0 { fail :zero_tempo(beat) }
        if last_change == beat and bpm != current.bpm { fail :conflicting_tempos(beat) }
        last_change = beat

        // Moving the origin by this much leaves the change's own beat where it was.
        origin.add(tick_numerator(beat, current.bpm), tick_denominator(beat, current.bpm))
        spec halfway = origin.value()
        origin.add(-tick_numerator(beat, bpm), tick_denominator(beat, bpm))
        proof the_same_stay_the_same(
          halfway,
          exact.plus(length_of(beat, current.bpm)),
          length_of(beat, bpm).times(-1),
          origin.value(),
        )
        segments.push(Segment(beat, bpm, reached, origin))
      }
      :stop(length) => {
        if length < 0s { fail :negative_stop(beat) }
        resumed = to_time(reached.micros() + length.micros(), beat)
        origin.add(length.micros())
        proof the_same_stay_the_same(before, exact, Ratio { top: length.micros() }, origin.value())
        segments.push(Segment(beat, current.bpm, resumed, origin))
      }
    }

    proof segment_comes_after(segments[index + 1], origin, chart, events[..index + 1])
  }

  timeline = Timeline { segments }
  proof segments_are_exact(timeline, chart, events)
  timeline
}

// Returns the tick that's nearest to the beat's exact time, or the later one if it's halfway.
pub fn Timeline.time_of(self, beat: Fraction) -> Duration fails ChartError {
  claim never allocates
  claim if succeeds { result.micros() == @tick_of(beat) } else { @tick_of(beat).abs() > 1 << 60 }

  proof segments_split_at(self, beat)

  // A segment that starts on this very beat may start after a stop, so it's left out.
  earlier = @segments.partition_point(segment => segment.beat.is_less_than(beat))
  @segments[max(earlier - 1, 0)].time_of(beat)
}

// Returns the beat that the arrows have scrolled to, which is negative before beat 0. It's a float
// because it's only for drawing.
pub fn Timeline.beat_at(self, time: Duration) -> F64 {
  claim never allocates

  index = max(@segments.partition_point(segment => segment.start <= time) - 1, 0)
  segment = @segments[index]
  minutes = F64(time.micros() - segment.start.micros()) / F64(ticks_per_minute)
  beat = segment.beat.to_float() + minutes * segment.bpm.to_float()

  // During a stop, the arrows wait where the next segment will start.
  if @segments.get(index + 1) is some(next) { min(beat, next.beat.to_float()) } else { beat }
}

fn events_in_order(chart: Chart) -> List<Event> {
  claim is_permutation(result, all_events(chart))
  claim result.sorted((a, b) => a.beat.is_less_than(b.beat))

  var events = chart.tempo_changes.map(each => Event { beat: each.beat, effect: :tempo(each.bpm) })
  for stop in chart.stops {
    events.push(Event { beat: stop.beat, effect: :stop(stop.length) })
  }

  prove identical(events, all_events(chart))
  proof events_can_be_sorted(events)
  events.sort_with((a, b) => a.beat.is_less_than(b.beat))
  events
}

fn Segment.new(beat: Fraction, bpm: Fraction, start: Duration, origin: Sum) -> Segment {
  proved require bpm.numerator > 0

  Segment { beat, bpm, start, origin: origin.to_factor(bpm.numerator) }
}

fn Segment.time_of(self, beat: Fraction) -> Duration {
  claim if succeeds { result.micros() == @tick_of(beat) } else { @tick_of(beat).abs() > 1 << 60 }

  numerator = @origin.times_rounded_down(beat.denominator) + tick_numerator(beat, @bpm)
  to_time(numerator.floor_div(tick_denominator(beat, @bpm)), beat)
}

// At one tempo, a number of beats lasts exactly tick_numerator / tick_denominator ticks.
fn tick_numerator(beats: Fraction, bpm: Fraction) -> i128 {
  i128(beats.numerator) * bpm.denominator * ticks_per_minute
}

fn tick_denominator(beats: Fraction, bpm: Fraction) -> i128 {
  i128(beats.denominator) * bpm.numerator
}

fn to_time(ticks: i128, beat: Fraction) -> Duration {
  count = Int.of(ticks) else fail ChartError.too_late(beat)
  Duration.checked_from_micros(count) else fail ChartError.too_late(beat)
}
