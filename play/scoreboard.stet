// The grades that have been given so far, in room that's set aside before the song.

import ./lane { Judgment, Lane }
import ./rules { Grade }

pub type Scoreboard {
  slots: List<Judgment>,
  pub readonly size: Size = 0,
  pub readonly score: Int = 0,
} where size <= slots.size
  // There's room for one judgment of each note, and no note has two.
  claim every judgment in @slots[..@size] { judgment.note < @slots.size }
  claim @slots[..@size].all_distinct(judgment => judgment.note)
  claim @score == @slots[..@size].sum(judgment => judgment.grade.points)
  claim 0 <= @score <= @size * Grade.perfect.points

pub fn Scoreboard.new(note_count: Size) -> Scoreboard {
  Scoreboard { slots: List.filled(note_count, Judgment { note: 0, grade: :miss, error: none }) }
}

pub fn Scoreboard.record(edit self, judgment: Judgment) {
  proved require judgment.note < @note_count() and @judgment_of(judgment.note) is none

  claim never panics
  claim @judgments() == (old self).judgments() + [judgment]
  claim @note_count() == (old self).note_count() and @size == old @size + 1
  claim every note: Size {
    @judgment_of(note)
      == if note == judgment.note { some(judgment) } else { (old self).judgment_of(note) }
  }

  prove @size < @slots.size by {
    pigeonhole_in_range(@judgments(), each => each.note, 0, @note_count())
  }

  @slots[@size] = judgment
  @size += 1
  @score += judgment.grade.points
}

pub fn Scoreboard.judgments(self) -> [Judgment] { @slots[..@size] }

pub fn Scoreboard.is_full(self) -> Bool { @size == @slots.size }

pub fn Scoreboard.note_count(self) -> Int { @slots.size }

pub spec fn Scoreboard.room(self) -> Int { @slots.size - @size }

pub spec fn Scoreboard.judgment_of(self, note: Int) -> Judgment? {
  opaque

  @slots[..@size].first_where(judgment => judgment.note == note)
}

// It has the lane's own judgment of each of the lane's notes, and none for one that's ungraded.
pub spec fn Scoreboard.agrees_with(self, lane: Lane) -> Bool {
  every index, note in lane.notes {
    note.id < @note_count() and @judgment_of(note.id) == lane.judgment_of(index)
  }
}

pub proof fn a_full_board_has_each_note_once(board: Scoreboard) {
  require board.is_full()

  claim every note in 0..board.note_count() {
    board.judgments().count(judgment => judgment.note == note) == 1
  }

  pigeonhole_in_range(board.judgments(), judgment => judgment.note, 0, board.note_count())
}
