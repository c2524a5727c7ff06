// What time alone does to a lane's notes: a miss, a drop or the end of a hold.

part of lane

// The grade that a note will get once this time has passed, unless the pad changes by then.
pub data Deadline {
  time: Duration,
  counts_at: Duration,  // It's before `time` only for a drop that has to wait out a bounce.
  lane: Size,
  index: Size,  // The note's position in its lane.
  grade: Grade,
  error: Duration?,
}

pub fn Deadline.turn(self) -> Turn { Turn.of_note(@time, @lane, @index) }

pub fn Deadline.place(self) -> Place { Place.of_note(@counts_at, @lane, @index) }

pub fn Lane.next_deadline(self, rules: Rules) -> Deadline? {
  claim (result is none) == @is_all_graded()

  // It's the earliest of all the notes' deadlines, though only the window's are looked at.
  claim if result is some(deadline) {
    deadline.index < @notes.size and deadline == @deadline_of(deadline.index, rules)
  }

  claim if result is some(deadline) { @is_quiet_until(deadline.time, rules) }

  // No note is due to be missed while it's open, and no hold to be lost under a foot or a bounce.
  claim if result is some(deadline) {
    match @statuses()[deadline.index] {
      :unpressed => deadline.time >= @notes[deadline.index].time + rules.good
      :held(hit) => deadline.grade == hit.grade
        or (@pad is :up(since) and deadline.time >= since + rules.bounce)
      :graded(_, _) => false
    }
  }

  hold = @first_hold_deadline(rules) else return @miss_deadline(rules)
  miss = @miss_deadline(rules) else return hold
  if miss.turn() < hold.turn() { miss } else { hold }
}

// Lets a deadline pass, which grades its note.
pub fn Lane.expire(edit self, deadline: Deadline) -> Judgment {
  proved require @statuses().get(deadline.index) is some(:unpressed | :held(_))

  claim never panics
  claim terminates
  claim identical(@notes, old @notes) and reports_change(old self, self, result)
  claim @ungraded_count() == (old self).ungraded_count() - 1
  claim @pad == old @pad
  claim @statuses()
    == (old @statuses()).with_item_at(deadline.index, :graded(deadline.grade, deadline.error))

  @award(deadline.index, deadline.grade, deadline.error)
}

// Returns the drop that has to wait out a bounce, if any does. Only one can, since there was a lift
// between any two holds' presses, which leaves their graces more than a bounce apart.
pub fn Lane.waiting_drop(self, rules: Rules) -> Deadline? {
  claim if result is some(drop) {
    drop.index < @notes.size and drop == @deadline_of(drop.index, rules)
  }

  if not @progress.is_holding() or @pad is not :up(_) { return none }
  for (index, hit) in @progress.held() {
    deadline = @hold_deadline(index, hit, rules)
    if deadline.counts_at < deadline.time { return deadline }
  }

  none
}

// Returns true for a held note whose end went by during a bounce that has since closed. Such a hold
// counts as the bounce closes, and the next scan grades it.
pub fn Lane.is_kept_past_its_end(self, index: Size) -> Bool {
  proved require index < @notes.size

  claim never panics

  @statuses()[index] is :held(_) and @pad is :down(since) and @notes[index].end < since
}

fn Lane.miss_deadline(self, rules: Rules) -> Deadline? {
  index = @progress.first_unpressed
  note = try @notes.get(index)
  time = note.time + rules.good
  Deadline { time, counts_at: time, lane: @number, index, grade: :miss, error: none }
}

// A later hold that was pressed first has less grace left, so any of those that are held can be
// next.
fn Lane.first_hold_deadline(self, rules: Rules) -> Deadline? {
  claim @is_first_hold_deadline(result, @notes.size, rules)

  if not @progress.is_holding() { return none }
  var earliest: Deadline? = none
  for (index, hit) in @progress.held() {
    invariant @is_first_hold_deadline(earliest, _rest.from, rules)

    deadline = @hold_deadline(index, hit, rules)
    if earliest is some(other) and other.turn() < deadline.turn() { continue }
    earliest = deadline
  }

  earliest
}

fn Lane.hold_deadline(self, index: Size, hit: Hit, rules: Rules) -> Deadline {
  end = @notes[index].end
  if @pad is :up(since) and since + hit.grace_left < end {
    // However little grace is left, the drop waits until this can't be a bounce.
    counts_at = since + hit.grace_left
    time = max(counts_at, since + rules.bounce)
    return Deadline { time, counts_at, lane: @number, index, grade: :dropped, error: hit.error }
  }

  Deadline { time: end, counts_at: end, lane: @number, index, grade: hit.grade, error: hit.error }
}
