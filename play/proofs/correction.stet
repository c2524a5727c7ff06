// The lemmas behind the claims about clear notes.

part of correction

pub proof fn clear_in_a_lane_is_clear_in_the_chart(
  notes: [TimedNote],
  lane: Int,
  chart: Chart,
  timeline: Timeline,
) {
  require is_lane_of(notes, lane, chart, timeline)

  claim every note in notes {
    is_clear_among(note, notes) == is_clear_in_chart(note.id, chart, timeline)
  }

  prove every note in notes {
    note.time.micros() == timeline.tick_of(chart.notes[note.id].beat)
  }
}
