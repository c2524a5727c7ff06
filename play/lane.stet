// Matches one pad's steps to one lane's notes. Its times are positions in the music as it's heard.

import ../song/schedule { TimedNote }
import ./pad { Pad }
import ./rules { Grade, Hit, Rules }

// A hold is `held` from its press until it ends or is dropped.
pub type Status = waiting | held(Hit) | graded(Grade)

// A note's one grade.
pub data Judgment {
  note: Size,  // Its position in the chart's list.
  grade: Grade,
  error: Duration?,  // How late its press was, which is negative if it was early. A miss has none.
}

// The grade that a note will get once this time has passed, unless the pad changes by then.
pub data Deadline { time: Duration, index: Size, grade: Grade, error: Duration? }

pub type Lane {
  pub readonly notes: List<TimedNote>,
  pub readonly statuses: List<Status>,
  pad: Pad = :untouched,

  // These mark out the lane's window, so that no search passes the notes that are done with or
  // those that are far off. No note from `held_end` on is held.
  first_waiting: Size = 0,
  first_held: Size? = none,
  held_end: Size = 0,
}

// The notes have to be in order.
pub fn Lane.new(take notes: List<TimedNote>) -> Lane {
  statuses = List.filled(notes.size, Status.waiting)
  Lane { notes, statuses }
}

// Closes the pad's contact, and returns the judgment that this leads to at once, if any.
pub fn Lane.close(edit self, now: Duration, rules: Rules) -> Judgment? {
  if not @pad.close(now, rules.bounce) { return none }
  index = try @nearest_open(now, rules.good)
  note = @notes[index]
  error = now - note.time
  grade = rules.grade(error)
  if note.end <= max(note.time, now) { return @award(index, grade, error) }

  // There's some of a hold still to come, so its grade has to wait.
  @set_status(index, :held(Hit { grade, error }))
  none
}

pub fn Lane.open(edit self, now: Duration) { @pad.open(now) }

pub fn Lane.next_deadline(self, rules: Rules) -> Deadline? {
  hold = @hold_deadline(rules) else return @miss_deadline(rules)
  miss = @miss_deadline(rules) else return hold
  if (miss.time, miss.index) < (hold.time, hold.index) { miss } else { hold }
}

// Lets the next deadline pass, if there is one.
pub fn Lane.expire(edit self, rules: Rules) -> Judgment? {
  deadline = try @next_deadline(rules)
  @award(deadline.index, deadline.grade, deadline.error)
}

fn Lane.miss_deadline(self, rules: Rules) -> Deadline? {
  note = try @notes.get(@first_waiting)
  Deadline { time: note.time + rules.good, index: @first_waiting, grade: :miss, error: none }
}

fn Lane.hold_deadline(self, rules: Rules) -> Deadline? {
  index = try @first_held
  :held(hit) = @statuses[index] else panic("the first held note isn't held")
  end = @notes[index].end
  if @pad is :up(since) and since + rules.hold_grace < end {
    return Deadline { time: since + rules.hold_grace, index, grade: :dropped, error: hit.error }
  }

  Deadline { time: end, index, grade: hit.grade, error: hit.error }
}

fn Lane.nearest_open(self, now: Duration, window: Duration) -> Size? {
  var nearest: Size? = none
  for index in @first_waiting..@notes.size {
    if @notes[index].time - now > window { break }
    gap = distance(@notes[index], now)
    if @statuses[index] is not :waiting or gap > window.micros() { continue }

    // Only a note that's strictly nearer takes the press from an earlier one.
    if nearest is some(earlier) and distance(@notes[earlier], now) <= gap { continue }
    nearest = index
  }

  nearest
}

fn distance(note: TimedNote, now: Duration) -> Int { (now.micros() - note.time.micros()).abs() }

fn Lane.award(edit self, index: Size, grade: Grade, error: Duration?) -> Judgment {
  @set_status(index, :graded(grade))
  Judgment { note: @notes[index].id, grade, error }
}

// Moves a note on from waiting or from being held, and moves the window with it.
fn Lane.set_status(edit self, index: Size, status: Status) {
  @statuses[index] = status
  while @first_waiting < @statuses.size and @statuses[@first_waiting] is not :waiting {
    @first_waiting += 1
  }

  if status is :held(_) {
    @first_held = min(index, @first_held else index)
    @held_end = max(@held_end, index + 1)
  } else if @first_held == index {
    @first_held = find_held(@statuses, index + 1, @held_end)
  }
}

fn find_held(statuses: [Status], from: Size, to: Size) -> Size? {
  for index in from..to {
    if statuses[index] is :held(_) { return index }
  }

  none
}
