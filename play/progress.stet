// How far each of a lane's notes has got, from unpressed to graded.

import ./rules { Grade }

// A hold is `held` from its press until it's graded. A graded note keeps its error.
pub type Status = unpressed | held(Hit) | graded(Grade, Duration?)

// A press that began a hold.
pub data Hit {
  grade: Grade,
  error: Duration,       // It's positive if the press was late.
  grace_left: Duration,  // The grace, less each lift that has come back down since the press.
}

pub type Progress {
  pub readonly statuses: List<Status>,

  // These mark out the lane's window, so that no search passes the notes that are done with or
  // those that are far off. No note from `held_end` on is held.
  pub readonly first_unpressed: Size = 0,
  first_held: Size? = none,
  held_end: Size = 0,
}
  claim @first_unpressed <= @statuses.size and @held_end <= @statuses.size
  claim every status in @statuses {
    if status is :held(hit) { hit.grade.points > 0 }
  }

  // The window never leaves out a note that still needs its grade.
  claim every index in 0..@first_unpressed { @statuses[index] is not :unpressed }
  claim @first_unpressed == @statuses.size or @statuses[@first_unpressed] is :unpressed
  claim if @first_held is some(first) { first < @held_end and @statuses[first] is :held(_) }
  claim every index, status in @statuses {
    if status is :held(_) { @first_held is some(first) and first <= index < @held_end }
  }

pub fn Progress.new(note_count: Size) -> Progress {
  Progress { statuses: List.filled(note_count, Status.unpressed) }
}

pub fn Progress.is_holding(self) -> Bool { @first_held is not none }

// Goes through the held notes, earliest first, and gives each one's index and hit.
pub fn Progress.held(self) -> HeldNotes { @held_before(@held_end) }

pub fn Progress.held_before(self, end: Size) -> HeldNotes {
  HeldNotes { statuses: @statuses[..min(end, @held_end)], from: @first_held else @held_end }
}

// Moves a note on from being unpressed or held, and moves the window with it.
pub fn Progress.set(edit self, index: Size, status: Status) {
  require index < @statuses.size and status is not :unpressed
  proved require if status is :held(hit) { hit.grade.points > 0 }

  claim @statuses == (old @statuses).with_item_at(index, status)

  @statuses[index] = status
  while @first_unpressed < @statuses.size and @statuses[@first_unpressed] is not :unpressed {
    @first_unpressed += 1
  }

  if status is :held(_) {
    @first_held = min(index, @first_held else index)
    @held_end = max(@held_end, index + 1)
  } else if @first_held == index {
    @first_held = find_held(@statuses[..@held_end], index + 1).map(((next, _)) => next)
  }
}

// Takes a lift that has just ended from the grace of each hold that's being held.
pub fn Progress.use_grace(edit self, lift: Duration) {
  claim every index, status in @statuses { status == less_grace((old @statuses)[index], lift) }

  var from = @first_held else return
  while find_held(@statuses[..@held_end], from) is some((index, hit)) {
    invariant every each, was in old @statuses {
      @statuses[each] == if each < from { less_grace(was, lift) } else { was }
    }

    @statuses[index] = :held(Hit { ..hit, grace_left: hit.grace_left - lift })
    from = index + 1
  }
}

pub type HeldNotes { statuses: [Status], pub readonly from: Size }

pub HeldNotes is Iterator {
  fn next(edit self) -> (Size, Hit)? {
    claim if result is some((index, hit)) {
      old @from <= index and @from == index + 1 and @statuses.get(index) == :held(hit)
    }

    // It passes over no held note.
    claim every index in old @from..if result is none { @statuses.size } else { @from - 1 } {
      @statuses[index] is not :held(_)
    }

    (index, hit) = try find_held(@statuses, @from)
    @from = index + 1
    (index, hit)
  }
}

fn find_held(statuses: [Status], from: Size) -> (Size, Hit)? {
  for index in from..statuses.size {
    if statuses[index] is :held(hit) { return (index, hit) }
  }

  none
}

spec fn less_grace(status: Status, lift: Duration) -> Status {
  :held(hit) = status else return status
  :held(Hit { ..hit, grace_left: hit.grace_left - lift })
}
