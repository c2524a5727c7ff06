// Matches one pad's steps to one lane's notes. Its times are positions in the music as it's heard.

import ../song/schedule { TimedNote }
import ./pad { Pad }
import ./rules { Grade, Rules }

pub type Status = waiting | graded(Grade)

// A note's one grade.
pub data Judgment {
  note: Size,  // Its position in the chart's list.
  grade: Grade,
  error: Duration?,  // How late its press was, which is negative if it was early. A miss has none.
}

// The grade that a note will get once this time has passed, unless the pad changes by then.
pub data Deadline { time: Duration, index: Size, grade: Grade }

pub type Lane {
  pub readonly notes: List<TimedNote>,
  pub readonly statuses: List<Status>,
  pad: Pad = :untouched,

  // The lane's window starts here, so no search has to pass the notes that are done with.
  first_waiting: Size = 0,
}

// The notes have to be in order.
pub fn Lane.new(take notes: List<TimedNote>) -> Lane {
  statuses = List.filled(notes.size, Status.waiting)
  Lane { notes, statuses }
}

// Closes the pad's contact, and returns the judgment that this leads to at once, if any.
pub fn Lane.close(edit self, now: Duration, rules: Rules) -> Judgment? {
  if not @pad.close(now, rules.bounce) { return none }
  index = try @nearest_open(now, rules.good)
  error = now - @notes[index].time
  @award(index, rules.grade(error), error)
}

pub fn Lane.open(edit self, now: Duration) { @pad.open(now) }

pub fn Lane.next_deadline(self, rules: Rules) -> Deadline? {
  note = try @notes.get(@first_waiting)
  Deadline { time: note.time + rules.good, index: @first_waiting, grade: :miss }
}

// Lets the next deadline pass, if there is one.
pub fn Lane.expire(edit self, rules: Rules) -> Judgment? {
  deadline = try @next_deadline(rules)
  @award(deadline.index, deadline.grade, none)
}

fn Lane.nearest_open(self, now: Duration, window: Duration) -> Size? {
  var nearest: Size? = none
  for index in @first_waiting..@notes.size {
    if @notes[index].time - now > window { break }
    gap = distance(@notes[index], now)
    if @statuses[index] is not :waiting or gap > window.micros() { continue }

    // Only a note that's strictly nearer takes the press from an earlier one.
    if nearest is some(earlier) and distance(@notes[earlier], now) <= gap { continue }
    nearest = index
  }

  nearest
}

fn distance(note: TimedNote, now: Duration) -> Int { (now.micros() - note.time.micros()).abs() }

fn Lane.award(edit self, index: Size, grade: Grade, error: Duration?) -> Judgment {
  @statuses[index] = :graded(grade)
  while @first_waiting < @statuses.size and @statuses[@first_waiting] is not :waiting {
    @first_waiting += 1
  }

  Judgment { note: @notes[index].id, grade, error }
}
