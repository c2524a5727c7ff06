// Why a Timeline's segments give each beat its exact time.

part of timeline

// What `time_of` returns, if it fits in a Duration.
pub spec fn Timeline.tick_of(self, beat: Fraction) -> Int {
  earlier = @segments.count(segment => segment.beat.is_less_than(beat))
  @segments[max(earlier - 1, 0)].tick_of(beat)
}

spec fn Segment.tick_of(self, beat: Fraction) -> Int {
  opaque

  length = length_of(beat, @bpm)
  (@origin.rounded_product(beat.denominator) + length.top).floor_div(length.bottom)
}

spec fn tempo_after(chart: Chart, passed: [Event]) -> Fraction {
  last = passed.last() else return chart.bpm
  if last.effect is :tempo(bpm) { bpm } else { tempo_after(chart, passed[..passed.size - 1]) }
}

spec fn origin_after(chart: Chart, passed: [Event]) -> Ratio {
  last =
    passed.last() else return Ratio { top: chart.offset.micros() }.plus(Ratio { top: 1, bottom: 2 })

  earlier = passed[..passed.size - 1]
  origin = origin_after(chart, earlier)
  match last.effect {
    :stop(length) => origin.plus(Ratio { top: length.micros() })
    :tempo(bpm) => origin.plus(length_of(last.beat, tempo_after(chart, earlier)))
      .minus(length_of(last.beat, bpm))
  }
}

spec fn Segment.comes_after(self, chart: Chart, passed: [Event]) -> Bool {
  opaque

  @bpm == tempo_after(chart, passed)
    and @origin.stands_for(origin_after(chart, passed).times(@bpm.numerator))
}

// There's a segment for the start, and then one for each event.
spec fn are_segments_of(segments: [Segment], chart: Chart, events: [Event], count: Int) -> Bool {
  0 <= count <= events.size
    and segments.size == count + 1
    and segments[0].beat.numerator == 0
    and (every index in 0..count { segments[index + 1].beat == events[index].beat })
    and every index, segment in segments { segment.comes_after(chart, events[..index]) }
}

proof fn segment_comes_after(segment: Segment, origin: Sum, chart: Chart, passed: [Event]) {
  require segment.bpm == tempo_after(chart, passed)
  require origin.value().is_same_as(origin_after(chart, passed))
  require segment.origin.stands_for(origin.value().times(segment.bpm.numerator))

  claim segment.comes_after(chart, passed)
}

proof fn time_counts_from_the_origin(chart: Chart, passed: [Event], beat: Fraction) {
  decreases passed.size

  claim exact_time(chart, passed, beat).plus(Ratio { top: 1, bottom: 2 })
    == origin_after(chart, passed).plus(length_of(beat, tempo_after(chart, passed)))

  half = Ratio { top: 1, bottom: 2 }
  if passed.last() is some(last) {
    earlier = passed[..passed.size - 1]
    if last.effect is :stop(length) {
      pause = Ratio { top: length.micros() }
      time_counts_from_the_origin(chart, earlier, beat)
      order_is_ignored(exact_time(chart, earlier, beat), pause, half)
    }

    if last.effect is :tempo(bpm) {
      reached = exact_time(chart, earlier, last.beat)
      time_counts_from_the_origin(chart, earlier, last.beat)
      order_is_ignored(reached.plus(half), length_of(beat, bpm), length_of(last.beat, bpm))
    }
  }
}

proof fn rounding_twice_is_harmless(segment: Segment, origin: Ratio, beat: Fraction) {
  require segment.origin.stands_for(origin.times(segment.bpm.numerator))

  claim origin.plus(length_of(beat, segment.bpm)).rounds_down_to(segment.tick_of(beat))

  length = length_of(beat, segment.bpm)
  scaled = segment.origin.rounded_product(beat.denominator)
  a_sum_can_be_rounded_in_two_steps(origin, length, scaled)
}

proof fn segments_are_exact(timeline: Timeline, chart: Chart, events: [Event]) {
  require are_segments_of(timeline.segments, chart, events, events.size)
  require events.sorted((a, b) => a.beat.is_less_than(b.beat))

  claim timeline.is_exact_for(chart, events)

  prove every beat: Fraction { is_tick_of(timeline.tick_of(beat), beat, chart, events) } by {
    beat_is_exact(timeline, chart, events, beat)
  }
}

proof fn beat_is_exact(timeline: Timeline, chart: Chart, events: [Event], beat: Fraction) {
  require are_segments_of(timeline.segments, chart, events, events.size)
  require events.sorted((a, b) => a.beat.is_less_than(b.beat))

  claim is_tick_of(timeline.tick_of(beat), beat, chart, events)

  count = events.count(event => event.beat.is_less_than(beat))
  earlier_ones_come_first(events, event => event.beat.is_less_than(beat))
  segments_split_at(timeline, beat)
  time_counts_from_the_origin(chart, events[..count], beat)
  rounding_twice_is_harmless(timeline.segments[count], origin_after(chart, events[..count]), beat)
}

proof fn segments_split_at(timeline: Timeline, beat: Fraction) {
  claim every index, segment in timeline.segments {
    segment.beat.is_less_than(beat)
      == (index < timeline.segments.count(each => each.beat.is_less_than(beat)))
  }

  earlier_ones_come_first(timeline.segments, segment => segment.beat.is_less_than(beat))
}

proof fn earlier_ones_come_first<T: Exact>(items: [T], is_earlier: fn(T) -> Bool) {
  require items.is_partitioned(is_earlier)

  claim every index, item in items { is_earlier(item) == (index < items.count(is_earlier)) }
  claim identical(items.filter(is_earlier), items[..items.count(is_earlier)])

  if items.size > 0 { earlier_ones_come_first(items[..items.size - 1], is_earlier) }
}

proof fn events_can_be_sorted(events: [Event]) {
  claim is_strict_weak_order(events, (a, b) => a.beat.is_less_than(b.beat))
}
