// Sorts a chart's notes into lanes, and works out when each is due.

import ./chart { Chart, ChartError, Note }
import ./fraction { Fraction }
import ./timeline { Timeline }

// A tap ends when it starts. The times are for judging, and the beats are for drawing.
pub data TimedNote {
  id: Size,  // Its position in the chart's list.
  time: Duration,
  end: Duration,
  beat: F64,
  end_beat: F64,
}

// Returns each lane's notes, in order of both their starts and their ends.
pub fn by_lane(chart: Chart, timeline: Timeline) -> List<List<TimedNote>> fails ChartError {
  var ids_by_lane = List.filled(chart.lane_count, List<Size>())
  for id, note in chart.notes {
    edit ids = ids_by_lane.get(note.lane) else fail :no_such_lane(note.beat)
    if end_beat(note).is_less_than(note.beat) { fail :backward_hold(note.beat) }
    ids.push(id)
  }

  for edit ids in ids_by_lane {
    ids.sort_with((a, b) => chart.notes[a].beat.is_less_than(chart.notes[b].beat))
    for index in 1..ids.size {
      note = chart.notes[ids[index]]
      if overlaps(chart.notes[ids[index - 1]], note) { fail :overlapping_notes(note.beat) }
    }
  }

  ids_by_lane.map(ids => ids.map(id => timed(id, chart.notes[id], timeline)))
}

// A note may start just as a hold ends.
fn overlaps(earlier: Note, later: Note) -> Bool {
  later.beat == earlier.beat or later.beat.is_less_than(end_beat(earlier))
}

fn end_beat(note: Note) -> Fraction { note.hold_until else note.beat }

fn timed(id: Size, note: Note, timeline: Timeline) -> TimedNote {
  time = timeline.time_of(note.beat)
  end = if note.hold_until is some(beat) { timeline.time_of(beat) } else { time }
  TimedNote { id, time, end, beat: note.beat.to_float(), end_beat: end_beat(note).to_float() }
}
