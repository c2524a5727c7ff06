// The two orders of a song. Deadlines are revealed to the game by Turn, and everything counts
// toward life and the combo by Place.
//
// They differ only when a hold waits out a bounce. Its drop's place is the last tick of its grace,
// but its turn doesn't come until the contact has been open for too long to be bouncing.
//
// Both are compared field by field. So among one tick's deadlines, lower lanes go first, then notes
// before mines, and then earlier beats. The minefield keeps its own mines in order of beat.

// Where a deadline comes in the order of revealing. The first scan after `time` reveals it. What a
// closing contact causes needs no turn, since its own scan reveals that.
pub type Turn {
  pub readonly time: Duration,
  pub readonly lane: Size,
  pub readonly is_mine: Bool = false,
  note: Size = 0,  // Its position in its lane.
}

pub Turn is Ordered

pub fn Turn.of_note(time: Duration, lane: Size, note: Size) -> Turn { Turn { time, lane, note } }

pub fn Turn.of_mine(time: Duration, lane: Size) -> Turn { Turn { time, lane, is_mine: true } }

// Where something comes in the order of counting. Things with the same place count in the order in
// which they're found.
pub type Place {
  pub readonly time: Duration,
  is_deadline: Bool = false,
  lane: Size = 0,
  is_mine: Bool = false,
  note: Size = 0,  // Its position in its lane.
}

pub Place is Ordered

// What a closing contact causes comes first on its tick, and is found scan by scan.
pub fn Place.of_closing(time: Duration) -> Place { Place { time } }

// A miss, a drop or the end of a kept hold.
pub fn Place.of_note(time: Duration, lane: Size, note: Size) -> Place {
  Place { time, is_deadline: true, lane, note }
}

// A mine that's stood on.
pub fn Place.of_mine(time: Duration, lane: Size) -> Place {
  Place { time, is_deadline: true, lane, is_mine: true }
}
