// Suggests a change to a delay, from how early or late the presses on clear notes have been.
//
// A note is clear if no other in its lane starts near it. Between close notes, a late press for one
// looks just like an early press for the next, so its error says nothing about the delay.

part proofs/correction

import ../song/chart { Chart }
import ../song/schedule { TimedNote, is_lane_of }
import ../song/timeline { Timeline }
import ./lane { Judgment, Lane }
import ./playfield { share_no_note }

// Notes that start at least this far apart aren't near each other.
const clear_gap = 500ms

// Fewer presses than this say more about the player's luck than about the equipment.
const min_presses = 16

// Returns whether each note is clear, by its position in the chart's list.
pub fn clear_notes(lanes: [Lane], note_count: Size) -> List<Bool> {
  proved require share_no_note(lanes)

  claim result.size == note_count
  claim every lane in lanes { marks_clear_notes(result, lane.notes) }

  var is_clear = List.filled(note_count, false)
  for lane in lanes {
    for index, note in lane.notes { is_clear[note.id] = is_clear_of_neighbors(lane, index) }
  }

  is_clear
}

fn is_clear_of_neighbors(lane: Lane, index: Size) -> Bool {
  require index < lane.notes.size

  claim result == is_clear_among(lane.notes[index], lane.notes)

  time = lane.notes[index].time
  if lane.notes.get(index - 1) is some(before) and time - before.time < clear_gap { return false }
  if lane.notes.get(index + 1) is some(after) and after.time - time < clear_gap { return false }
  true
}

// Returns the median error of the presses on clear notes, or the lower of the middle two. Unlike a
// mean, that isn't pulled about by a few stumbles.
pub fn suggest(judgments: [Judgment], is_clear: [Bool]) -> Duration? {
  proved require every judgment in judgments { judgment.note < is_clear.size }

  claim (result is none) == (press_count(judgments, is_clear) < 16)
  claim if result is some(median) { is_median(median, judgments, is_clear) }

  var presses = 0, low = 0s, high = 0s
  for index, judgment in judgments {
    invariant presses == press_count(judgments[..index], is_clear)
    invariant every each in judgments[..index] {
      if clear_error(each, is_clear) is some(seen) { low <= seen <= high }
    }

    if not is_clear[judgment.note] { continue }
    error = judgment.error else continue
    presses += 1
    (low, high) = (min(low, error), max(high, error))
  }

  if presses < min_presses { return none }

  // Halving the range of errors needs no memory to sort them in.
  while low < high {
    invariant 2 * count_before(judgments, is_clear, low.micros()) < presses
    invariant presses <= 2 * count_before(judgments, is_clear, high.micros() + 1)

    middle = (low.micros() + high.micros()).floor_div(2) * 1us
    no_later = count_up_to(judgments, is_clear, middle)
    if 2 * no_later >= presses { high = middle } else { low = middle + 1us }
  }

  low
}

fn count_up_to(judgments: [Judgment], is_clear: [Bool], limit: Duration) -> Size {
  judgments.count(judgment => {
    is_clear[judgment.note] and judgment.error is some(error) and error <= limit
  })
}

// The claims above are written in these terms.

pub spec fn marks_clear_notes(is_clear: [Bool], notes: [TimedNote]) -> Bool {
  every note in notes { is_clear.get(note.id) == is_clear_among(note, notes) }
}

// No other note of its lane starts less than 500ms before or after it.
pub spec fn is_clear_among(note: TimedNote, notes: [TimedNote]) -> Bool {
  every other in notes {
    other.id == note.id or (other.time.micros() - note.time.micros()).abs() >= 500_000
  }
}

// The same, for a note as the chart's author wrote it.
pub spec fn is_clear_in_chart(id: Int, chart: Chart, timeline: Timeline) -> Bool {
  note = chart.notes[id]
  every other_id, other in chart.notes {
    if other_id != id and other.lane == note.lane {
      (timeline.tick_of(other.beat) - timeline.tick_of(note.beat)).abs() >= 500_000
    }
  }
}

// Fewer than half of the presses on clear notes were earlier than it, and at least half were no
// later.
pub spec fn is_median(median: Duration, judgments: [Judgment], is_clear: [Bool]) -> Bool {
  total = press_count(judgments, is_clear)
  2 * count_before(judgments, is_clear, median.micros()) < total
    and total <= 2 * count_before(judgments, is_clear, median.micros() + 1)
}

pub spec fn press_count(judgments: [Judgment], is_clear: [Bool]) -> Int {
  judgments.count(judgment => clear_error(judgment, is_clear) is not none)
}

spec fn count_before(judgments: [Judgment], is_clear: [Bool], tick: Int) -> Int {
  judgments.count(each => clear_error(each, is_clear) is some(error) and error.micros() < tick)
}

spec fn clear_error(judgment: Judgment, is_clear: [Bool]) -> Duration? {
  if is_clear.get(judgment.note) is some(true) { judgment.error } else { none }
}
