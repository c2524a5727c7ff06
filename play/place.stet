// Where something comes in the order of counting. Things with the same place count in the order in
// which they're found.

// Places are compared field by field.
pub type Place {
  pub readonly time: Duration,
  is_deadline: Bool = false,
  lane: Size = 0,
  is_mine: Bool = false,
  note: Size = 0,  // Its position in its lane.
}

pub Place is Ordered

// What a closing contact causes comes first on its tick, and is found scan by scan.
pub fn Place.of_closing(time: Duration) -> Place { Place { time } }

// A miss, a drop or the end of a kept hold.
pub fn Place.of_note(time: Duration, lane: Size, note: Size) -> Place {
  Place { time, is_deadline: true, lane, note }
}

// A mine that's stood on. Those of one tick and lane are found beat by beat.
pub fn Place.of_mine(time: Duration, lane: Size) -> Place {
  Place { time, is_deadline: true, lane, is_mine: true }
}
