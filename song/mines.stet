// Checks a chart's mines against its notes, and works out when each is due.

import ./chart { Chart, ChartError, Mine, max_lanes }
import ./fraction { Fraction }
import ./schedule { TimedNote, end_beat }
import ./timeline { Timeline }

pub data TimedMine {
  id: Size,  // Its position in the chart's list.
  lane: Size,
  time: Duration,
  beat: Fraction,
} where lane < max_lanes

// Returns the mines by tick, then by lane, and then by beat, which is the order in which they
// count.
pub fn in_order(
  chart: Chart,
  notes_by_lane: [List<TimedNote>],
  timeline: Timeline,
) -> List<TimedMine> fails ChartError {
  claim if succeeds {
    are_mines_of(result, chart, timeline) and are_in_order(result)
  }

  var mines = List<TimedMine>()
  for id, mine in chart.mines {
    invariant mines.size == id and every done, timed in mines {
      timed.id == done and is_timing_of(timed, chart.mines[done], timeline)
    }

    notes = notes_by_lane.get(mine.lane) else fail :no_lane_for_mine(mine.beat)
    if is_on_a_note(mine.beat, notes, chart) { fail :overlapping_mine(mine.beat) }
    time = timeline.time_of(mine.beat)
    mines.push(TimedMine { id, lane: mine.lane, time, beat: mine.beat })
  }

  mines.sort_with(counts_before)
  for index in 1..mines.size {
    mine = mines[index]
    previous = mines[index - 1]
    if mine.lane == previous.lane and mine.beat == previous.beat {
      fail :overlapping_mine(mine.beat)
    }
  }

  mines
}

// This goes by exact beats, since different ones can share a tick or a float.
fn is_on_a_note(beat: Fraction, notes: [TimedNote], chart: Chart) -> Bool {
  ended = notes.partition_point(note => end_beat(chart.notes[note.id]).is_less_than(beat))
  notes.get(ended) is some(next) and not beat.is_less_than(chart.notes[next.id].beat)
}

fn counts_before(a: TimedMine, b: TimedMine) -> Bool {
  if a.time != b.time { return a.time < b.time }
  if a.lane != b.lane { a.lane < b.lane } else { a.beat.is_less_than(b.beat) }
}

// Each of the chart's mines is there just once, with its own lane and time, and nothing else is.
pub spec fn are_mines_of(mines: [TimedMine], chart: Chart, timeline: Timeline) -> Bool {
  mines.size == chart.mines.size and mines.all_distinct(mine => mine.id) and every mine in mines {
    chart.mines.get(mine.id) is some(written) and is_timing_of(mine, written, timeline)
  }
}

spec fn is_timing_of(mine: TimedMine, written: Mine, timeline: Timeline) -> Bool {
  opaque

  mine.lane == written.lane
    and mine.beat == written.beat
    and mine.time.micros() == timeline.tick_of(written.beat)
}

// They go by tick, and those of a lane that share a tick go by beat.
pub spec fn are_in_order(mines: [TimedMine]) -> Bool {
  opaque

  every index, later in mines {
    every before in 0..index {
      earlier = mines[before]
      earlier.time <= later.time
        and if earlier.time == later.time and earlier.lane == later.lane {
          not later.beat.is_less_than(earlier.beat)
        }
    }
  }
}
