// The grades that have been given so far, in room that's set aside before the song.

import ./lane { Judgment }

pub type Scoreboard {
  slots: List<Judgment>,
  pub readonly size: Size = 0,
  pub readonly score: Int = 0,
} where size <= slots.size

pub fn Scoreboard.new(note_count: Size) -> Scoreboard {
  Scoreboard { slots: List.filled(note_count, Judgment { note: 0, grade: :miss, error: none }) }
}

pub fn Scoreboard.record(edit self, judgment: Judgment) {
  require @size < @slots.size

  @slots[@size] = judgment
  @size += 1
  @score += judgment.grade.points
}

pub fn Scoreboard.judgments(self) -> [Judgment] { @slots[..@size] }

pub fn Scoreboard.is_full(self) -> Bool { @size == @slots.size }

pub spec fn Scoreboard.room(self) -> Int { @slots.size - @size }
