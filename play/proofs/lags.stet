// Why the correction is always one of the lags that a player really had.

import ../../song/chart { Chart }
import ../../song/schedule { is_lane_of }
import ../../song/timeline { Timeline }
import ../contacts { is_closed }
import ../correction { is_clear_among, is_median, marks_clear_notes }
import ../lane { Lane, is_running_out, is_scanned }
import ../playfield { Playfield }
import ../rules { Rules }

// The least and the most that a player's presses are late by, in ticks. An early one is negative.
pub data Lags { least: Int, most: Int }

pub spec fn Lags.has(self, ticks: Int) -> Bool { @least <= ticks <= @most }

// No press is so far out that it could hit a note 500ms from its own.
pub spec fn Lags.are_under_the_limit(self, rules: Rules) -> Bool {
  max(-@least, @most) < 500_000 - rules.good.micros()
}

// A press at `now` could be the player's step for one of the lane's notes.
pub spec fn Lags.explain(self, now: Duration, lane: Int, chart: Chart, timeline: Timeline) -> Bool {
  any note in chart.notes {
    note.lane == lane and @has(now.micros() - timeline.tick_of(note.beat))
  }
}

// Each clear note that has been pressed has one of the lags as its error.
pub spec fn Lags.cover(self, lane: Lane) -> Bool {
  opaque

  every index, note in lane.notes {
    if is_clear_among(note, lane.notes) {
      match lane.statuses()[index] {
        :held(hit) => @has(hit.error.micros())
        :graded(_, some(error)) => @has(error.micros())
        :unpressed | :graded(_, none) => true
      }
    }
  }
}

pub spec fn has_the_notes_of(field: Playfield, chart: Chart, timeline: Timeline) -> Bool {
  field.scoreboard.note_count() == chart.notes.size
    and field.lanes.size == chart.lane_count
    and chart.notes.all(note => 0 <= note.lane < chart.lane_count)
    and every index, lane in field.lanes { is_lane_of(lane.notes, index, chart, timeline) }
}

pub proof fn a_scan_keeps_to_the_lags(
  lags: Lags,
  before: Playfield,
  after: Playfield,
  now: Duration,
  chart: Chart,
  timeline: Timeline,
) {
  require has_the_notes_of(before, chart, timeline)
    and after.is_scan_of(before, now, after.contacts)
  require lags.are_under_the_limit(before.rules) and every lane in before.lanes { lags.cover(lane) }
  require every index, lane in before.lanes {
    if is_closed(after.contacts, index) and lane.pad.is_at_rest(now, before.rules.bounce) {
      lags.explain(now, index, chart, timeline)
    }
  }

  claim every lane in after.lanes { lags.cover(lane) }

  prove every lane in before.lanes {
    every note in lane.notes {
      note.time.micros() == timeline.tick_of(chart.notes[note.id].beat)
    }
  }

  prove every index, lane in after.lanes { lags.cover(lane) } by {
    only_its_own_press_hits_a_clear_note(
      lags,
      before.lanes[index],
      lane,
      now,
      is_closed(after.contacts, index),
      before.rules,
    )
  }
}

proof fn only_its_own_press_hits_a_clear_note(
  lags: Lags,
  before: Lane,
  after: Lane,
  now: Duration,
  is_down: Bool,
  rules: Rules,
) {
  require is_scanned(before, after, now, is_down, rules)
  require lags.are_under_the_limit(rules) and lags.cover(before)
  require if is_down and before.pad.is_at_rest(now, rules.bounce) {
    any meant in before.notes { lags.has(now.micros() - meant.time.micros()) }
  }

  claim lags.cover(after)
}

pub proof fn running_out_keeps_to_the_lags(lags: Lags, before: Playfield, after: Playfield) {
  require after.is_running_out_from(before) and every lane in before.lanes { lags.cover(lane) }

  claim every lane in after.lanes { lags.cover(lane) }
}

pub proof fn the_median_is_one_of_the_lags(
  lags: Lags,
  median: Duration,
  field: Playfield,
  is_clear: [Bool],
  chart: Chart,
  timeline: Timeline,
) {
  require has_the_notes_of(field, chart, timeline) and is_clear.size == chart.notes.size
  require every lane in field.lanes { lags.cover(lane) and marks_clear_notes(is_clear, lane.notes) }
  require is_median(median, field.scoreboard.judgments(), is_clear)

  claim lags.has(median.micros())

  // Each judgment on the board is some lane's, so its error is one that the lags cover.
  board = field.scoreboard
  prove every lane in field.lanes {
    every index, note in lane.notes {
      board.judgment_of(note.id) == lane.judgment_of(index)
        and if is_clear[note.id] and lane.judgment_of(index)?.error is some(error) {
          lags.has(error.micros())
        }
    }
  }

  prove every id, written in chart.notes {
    (any note in field.lanes[written.lane].notes { note.id == id })
      and if is_clear[id] and board.judgment_of(id)?.error is some(error) {
        lags.has(error.micros())
      }
  }

  prove every each in board.judgments() { board.judgment_of(each.note) == each }
}
