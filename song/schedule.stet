// Sorts a chart's notes into lanes, and works out when each is due.

import ./chart { Chart, ChartError, Note }
import ./fraction { Fraction }
import ./timeline { Timeline }

// A tap ends when it starts. The times are for judging, and the beats are for drawing.
pub data TimedNote {
  id: Size,  // Its position in the chart's list.
  time: Duration,
  end: Duration,
  beat: F64,
  end_beat: F64,
}

// Returns each lane's notes, in order of both their starts and their ends.
pub fn by_lane(chart: Chart, timeline: Timeline) -> List<List<TimedNote>> fails ChartError {
  claim if succeeds { is_schedule_of(result, chart, timeline) }
  claim if succeeds {
    every notes in result { is_in_beat_order(notes, chart) }
  }

  claim if succeeds { chart.notes.all(note => 0 <= note.lane < chart.lane_count) }
  claim if succeeds { result.sum(notes => notes.size) == chart.notes.size }
  claim if succeeds { has_unique_ids(result, chart.notes.size) }

  var ids_by_lane = List.filled(chart.lane_count, List<Size>())
  for id, note in chart.notes {
    invariant ids_by_lane.size == chart.lane_count and ids_by_lane.sum(each => each.size) == id
    invariant every lane, each in ids_by_lane { lists_lane(each, lane, chart, id) }

    edit ids = ids_by_lane.get(note.lane) else fail :no_such_lane(note.beat)
    if end_beat(note).is_less_than(note.beat) { fail :backward_hold(note.beat) }
    ids.push(id)
  }

  for edit ids in ids_by_lane {
    invariant every lane, each in ids_by_lane { lists_lane(each, lane, chart, chart.notes.size) }

    put_in_order(edit ids, chart.notes)
  }

  ids_by_lane.map(ids => all_timed(ids, chart, timeline))
}

fn all_timed(ids: [Size], chart: Chart, timeline: Timeline) -> List<TimedNote> {
  claim if succeeds {
    result.size == ids.size and every lane in 0..chart.lane_count {
      if lists_lane(ids, lane, chart, chart.notes.size) {
        is_lane_of(result, lane, chart, timeline)
      }
    }
  }

  claim if succeeds and are_in_order(ids, chart.notes) { is_in_beat_order(result, chart) }

  ids.map(id => timed(id, chart.notes[id], timeline))
}

fn put_in_order(edit ids: List<Size>, notes: [Note]) fails ChartError {
  proved require every id in ids { id < notes.size }

  claim are_in_order(ids, notes)
  claim ids.size == old ids.size
  claim ids.all_distinct(id => id) == (old ids).all_distinct(id => id)
  claim every id: Size { ids.has(id) == (old ids).has(id) }

  ids.sort_with((a, b) => notes[a].beat.is_less_than(notes[b].beat))
  for index in 1..ids.size {
    note = notes[ids[index]]
    if overlaps(notes[ids[index - 1]], note) { fail :overlapping_notes(note.beat) }
  }
}

// A note may start just as a hold ends.
fn overlaps(earlier: Note, later: Note) -> Bool {
  later.beat == earlier.beat or later.beat.is_less_than(end_beat(earlier))
}

pub fn end_beat(note: Note) -> Fraction { note.hold_until else note.beat }

fn timed(id: Size, note: Note, timeline: Timeline) -> TimedNote {
  claim if succeeds { result.id == id and is_timing_of(result, note, timeline) }

  time = timeline.time_of(note.beat)
  end = if note.hold_until is some(beat) { timeline.time_of(beat) } else { time }
  TimedNote { id, time, end, beat: note.beat.to_float(), end_beat: end_beat(note).to_float() }
}

// Each of the chart's notes is in its own lane just once, with its own times, and nothing else is.
pub spec fn is_schedule_of(lanes: [List<TimedNote>], chart: Chart, timeline: Timeline) -> Bool {
  lanes.size == chart.lane_count
    and every lane, notes in lanes { is_lane_of(notes, lane, chart, timeline) }
}

pub spec fn is_lane_of(notes: [TimedNote], lane: Int, chart: Chart, timeline: Timeline) -> Bool {
  notes.all_distinct(note => note.id)
    and (every note in notes {
      chart.notes.get(note.id) is some(written)
        and written.lane == lane
        and is_timing_of(note, written, timeline)
    })
    and every id, written in chart.notes {
      if written.lane == lane {
        any note in notes { note.id == id }
      }
    }
}

// So of two notes that fall on one tick, the one on the earlier beat comes first.
pub spec fn is_in_beat_order(notes: [TimedNote], chart: Chart) -> Bool {
  every later in 0..notes.size {
    every earlier in 0..later { is_no_later(notes[earlier].id, notes[later].id, chart.notes) }
  }
}

spec fn are_in_order(ids: [Size], notes: [Note]) -> Bool {
  every later in 0..ids.size {
    every earlier in 0..later { is_no_later(ids[earlier], ids[later], notes) }
  }
}

spec fn is_no_later(id: Size, other: Size, notes: [Note]) -> Bool {
  opaque

  id < notes.size and other < notes.size and not notes[other].beat.is_less_than(notes[id].beat)
}

pub spec fn has_unique_ids(lanes: [List<TimedNote>], count: Int) -> Bool {
  every lane, notes in lanes {
    notes.all_distinct(note => note.id) and every note in notes {
      note.id < count and every other, others in lanes {
        other == lane or every each in others { each.id != note.id }
      }
    }
  }
}

spec fn is_timing_of(note: TimedNote, written: Note, timeline: Timeline) -> Bool {
  opaque

  last_beat = written.hold_until else written.beat
  note.time.micros() == timeline.tick_of(written.beat)
    and note.end.micros() == timeline.tick_of(last_beat)
    and identical(note.beat, written.beat.to_float())
    and identical(note.end_beat, last_beat.to_float())
}

// The ids are those of a lane's notes among the chart's first `count`, each just once.
spec fn lists_lane(ids: [Size], lane: Int, chart: Chart, count: Int) -> Bool {
  count <= chart.notes.size
    and ids.all_distinct(id => id)
    and (every id in ids { id < count and chart.notes[id].lane == lane })
    and every id in 0..count {
      if chart.notes[id].lane == lane {
        any each in ids { each == id }
      }
    }
}
