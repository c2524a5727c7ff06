// Checks a chart's mines against its notes, and works out when each is due.

import ./chart { Chart, ChartError }
import ./fraction { Fraction }
import ./schedule { TimedNote, end_beat }
import ./timeline { Timeline }

pub data TimedMine {
  id: Size,  // Its position in the chart's list.
  lane: Size,
  time: Duration,
  beat: Fraction,
} where lane < 32

// Returns the mines by tick, then by lane, and then by beat, which is the order in which they
// count.
pub fn in_order(
  chart: Chart,
  notes_by_lane: [List<TimedNote>],
  timeline: Timeline,
) -> List<TimedMine> fails ChartError {
  var mines = List<TimedMine>()
  for id, mine in chart.mines {
    notes = notes_by_lane.get(mine.lane) else fail :no_lane_for_mine(mine.beat)
    if is_on_a_note(mine.beat, notes, chart) { fail :overlapping_mine(mine.beat) }
    time = timeline.time_of(mine.beat)
    mines.push(TimedMine { id, lane: mine.lane, time, beat: mine.beat })
  }

  mines.sort_with(counts_before)
  for index in 1..mines.size {
    mine = mines[index]
    previous = mines[index - 1]
    if mine.lane == previous.lane and mine.beat == previous.beat {
      fail :overlapping_mine(mine.beat)
    }
  }

  mines
}

// This goes by exact beats, since different ones can share a tick or a float.
fn is_on_a_note(beat: Fraction, notes: [TimedNote], chart: Chart) -> Bool {
  ended = notes.partition_point(note => end_beat(chart.notes[note.id]).is_less_than(beat))
  notes.get(ended) is some(next) and not beat.is_less_than(chart.notes[next.id].beat)
}

fn counts_before(a: TimedMine, b: TimedMine) -> Bool {
  if a.time != b.time { return a.time < b.time }
  if a.lane != b.lane { a.lane < b.lane } else { a.beat.is_less_than(b.beat) }
}
