// Works out where the arrows and mines are. It only reads them, so drawing can't affect a song.

import ../song/schedule { TimedNote }
import ./lane { Lane }
import ./minefield { Minefield }
import ./progress { Status }

// How many beats of the chart the screen has room for, on each side of the targets.
pub data View { ahead: F64 = 8.0, behind: F64 = 1.0 } where ahead >= 0.0 and behind >= 0.0

// An arrow is `waiting` while its note is unpressed. One that was missed or dropped is `lost`, and
// scrolls on past the targets.
pub type ArrowState = waiting | held | lost

// `head` and `tail` are in beats from the target, and are negative once past it. They're the same
// for a tap, and either end of a hold may be out of view.
pub data Arrow { note: Size, lane: Size, head: F64, tail: F64, state: ArrowState }

// `mine` is its position in the chart's list. `position` is in beats from the target, as for an
// arrow.
pub data MineMarker { mine: Size, lane: Size, position: F64, is_passed: Bool }

// Visits the arrows that are in view when `beat` is at the targets, earliest first.
pub fn each_in_view<E>(lane: Lane, beat: F64, view: View, visit: fn(Arrow) fails E) fails E {
  first = lane.notes.partition_point(note => note.end_beat - beat < -view.behind)

  // A held arrow stays on its target, even once its beats have scrolled out of view.
  for (index, _) in lane.progress.held_before(first) {
    visit(place(lane.notes[index], lane.number, beat, :held))
  }

  for index in first..lane.notes.size {
    note = lane.notes[index]
    if note.beat - beat > view.ahead { break }
    state = state_of(lane.statuses()[index]) else continue
    visit(place(note, lane.number, beat, state))
  }
}

// Visits the mines that are in view and haven't gone off, earliest first.
pub fn each_mine_in_view<E>(
  minefield: Minefield,
  beat: F64,
  view: View,
  visit: fn(MineMarker) fails E,
) fails E {
  mines = minefield.mines
  by_beat = minefield.by_beat
  first = by_beat.partition_point(index => mines[index].beat.to_float() - beat < -view.behind)
  for index in by_beat[first..] {
    mine = mines[index]
    position = mine.beat.to_float() - beat
    if position > view.ahead { break }
    state = minefield.states[index]
    if state is :exploded { continue }
    visit(MineMarker { mine: mine.id, lane: mine.lane, position, is_passed: state is :passed })
  }
}

// A note that has earned its points has no arrow.
fn state_of(status: Status) -> ArrowState? {
  match status {
    :unpressed => :waiting
    :held(_) => :held
    :graded(:miss | :dropped, _) => :lost
    :graded(:perfect | :great | :good, _) => none
  }
}

fn place(note: TimedNote, lane: Size, beat: F64, state: ArrowState) -> Arrow {
  claim result.note == note.id and result.lane == lane and result.state == state
  claim is_drawn_at(result.head, note.beat - beat, state)
  claim is_drawn_at(result.tail, note.end_beat - beat, state)

  arrow = Arrow { note: note.id, lane, head: note.beat - beat, tail: note.end_beat - beat, state }
  if state is not :held { return arrow }

  // A hold that's under a foot stops at the target, and shrinks into it.
  Arrow { ..arrow, head: max(arrow.head, 0.0), tail: max(arrow.tail, 0.0) }
}

// An end of an arrow is as far from the target as its beat is, except that a held one never passes.
spec fn is_drawn_at(position: F64, beats_to_go: F64, state: ArrowState) -> Bool {
  if beats_to_go.is_nan() { return true }
  position == if state is :held and beats_to_go < 0.0 { 0.0 } else { beats_to_go }
}
