// The terms in which the claims about a lane are written. They state the rules apart from the code
// that follows them, and are never run.

part of lane

pub spec fn Lane.is_new(self) -> Bool {
  @pad is :untouched and every status in @statuses() { status is :unpressed }
}

pub spec fn Lane.is_all_graded(self) -> Bool {
  every status in @statuses() { status is :graded(_, _) }
}

pub spec fn Lane.ungraded_count(self) -> Int {
  @statuses().count(status => status is not :graded(_, _))
}

// Its grade is known, though a hold that's kept past its end hasn't been given it yet.
pub spec fn Lane.is_settled(self, index: Size) -> Bool {
  match @statuses()[index] {
    :unpressed => false
    :held(_) => @pad.closed_after(@notes[index].end)
    :graded(_, _) => true
  }
}

// The lane has just had this landing, and that's what settled the note.
pub spec fn Lane.is_settled_by(self, index: Size, landing: Landing?) -> Bool {
  match @statuses()[index] {
    :unpressed => false
    :held(_) => landing is some(:bounce(_)) and @is_settled(index)
    :graded(_, _) => landing == :hit(index)
  }
}

// All that a scan does to a lane. A press goes to the nearest open note and ends a lift, and
// otherwise only time passes.
pub spec fn is_scanned(
  before: Lane,
  after: Lane,
  now: Duration,
  is_closed: Bool,
  rules: Rules,
) -> Bool {
  is_press = is_closed and before.pad.is_at_rest(now, rules.bounce)
  identical(after.notes, before.notes)
    and after.pad == before.pad.after_scan(now, is_closed)
    and every index, note in before.notes {
      after.statuses()[index]
        == if is_press and before.is_nearest_open(index, now, rules.good) {
          after_press(note, now, rules)
        } else if is_press {
          after_lift(before.status_at(index, now, rules), before.pad, now)
        } else {
          before.status_at(index, now, rules)
        }
    }
}

// What a player must never suffer from a scan, however presses are matched.
pub spec fn is_fair(before: Lane, after: Lane, now: Duration, rules: Rules) -> Bool {
  every index, status in after.statuses() {
    was = before.statuses()[index]
    status == was or match (was, status) {
      (:graded(_, _), _) | (_, :unpressed) => false
      (:unpressed, :graded(:miss, _)) => now > before.notes[index].time + rules.good
      (:held(_), :graded(:dropped, _)) => before.pad is :up(since) and now > since + rules.bounce
      (:held(hit), :held(kept)) => kept.grade == hit.grade
        and kept.error == hit.error
        and before.pad is :up(since)
        and now > since + rules.bounce
        and 0s <= kept.grace_left < hit.grace_left
      (:held(hit), _) => status == :graded(hit.grade, hit.error)
      (:unpressed, _) => before.pad is not :down(_)
        and after.pad is :down(_)
        and every other in 0..before.notes.size {
          other == index
            or before.statuses()[other] is not :unpressed
            or after.statuses()[other] is :unpressed | :graded(:miss, _)
        }
    }
  }
}

// What becomes of a note if its pad stays as it is.
pub spec fn Lane.deadline_of(self, index: Size, rules: Rules) -> Deadline? {
  note = @notes[index]
  match @statuses()[index] {
    :unpressed => {
      time = note.time + rules.good
      Deadline { time, counts_at: time, lane: @number, index, grade: :miss, error: none }
    }
    :held(hit) => if @pad is :up(since) and since + hit.grace_left < note.end {
      time = since + max(hit.grace_left, rules.bounce)
      Deadline {
        time,
        counts_at: since + hit.grace_left,
        lane: @number,
        index,
        grade: :dropped,
        error: hit.error,
      }
    } else {
      Deadline {
        time: note.end,
        counts_at: note.end,
        lane: @number,
        index,
        grade: hit.grade,
        error: hit.error,
      }
    }
    :graded(_, _) => none
  }
}

// It's the earliest deadline of those of the first `count` notes that are held, if any are.
spec fn Lane.is_first_hold_deadline(self, found: Deadline?, count: Int, rules: Rules) -> Bool {
  first = found else return every index in 0..count { @statuses()[index] is not :held(_) }
  first.index < count
    and @statuses()[first.index] is :held(_)
    and first == @deadline_of(first.index, rules)
    and every index in 0..count {
      if @statuses()[index] is :held(_) and @deadline_of(index, rules) is some(other) {
        first.time <= other.time
      }
    }
}

pub spec fn Lane.has_no_negative_grace(self) -> Bool {
  every status in @statuses() {
    if status is :held(hit) { hit.grace_left >= 0s }
  }
}

pub spec fn Lane.is_quiet_until(self, time: Duration, rules: Rules) -> Bool {
  every index in 0..@notes.size {
    if @deadline_of(index, rules) is some(deadline) { time <= deadline.time }
  }
}

// A note's status at a later time, if its pad stays as it is until then.
pub spec fn Lane.status_at(self, index: Size, now: Duration, rules: Rules) -> Status {
  if @deadline_of(index, rules) is some(deadline) and deadline.time < now {
    :graded(deadline.grade, deadline.error)
  } else {
    @statuses()[index]
  }
}

// The same, if the pad stays as it is for good.
pub spec fn Lane.final_status(self, index: Size, rules: Rules) -> Status {
  deadline = @deadline_of(index, rules) else return @statuses()[index]
  :graded(deadline.grade, deadline.error)
}

// What becomes of the note that a press goes to.
pub spec fn after_press(note: TimedNote, now: Duration, rules: Rules) -> Status {
  error = now - note.time
  grade = rules.grade(error)
  if note.time < note.end and now < note.end {
    :held(Hit { grade, error, grace_left: rules.hold_grace })
  } else {
    :graded(grade, error)
  }
}

// What becomes of any other note, if the pad was like this until the press.
pub spec fn after_lift(status: Status, pad: Pad, now: Duration) -> Status {
  if status is :held(hit) and pad is :up(since) {
    :held(Hit { ..hit, grace_left: hit.grace_left - (now - since) })
  } else {
    status
  }
}

spec fn is_hit(before: Lane, after: Lane, index: Int) -> Bool {
  before.statuses()[index] is :unpressed and after.statuses()[index] is not :unpressed
}

spec fn Lane.ticks_from(self, index: Int, now: Duration) -> Int {
  due = @notes[index].time.micros()
  max(now.micros() - due, due - now.micros())
}

spec fn Lane.is_open(self, index: Int, now: Duration, window: Duration) -> Bool {
  @statuses()[index] is :unpressed and @ticks_from(index, now) <= window.micros()
}

// A note wins a press from another if it's nearer, or if it's as near and no later.
spec fn Lane.wins(self, index: Int, other: Int, now: Duration) -> Bool {
  @ticks_from(index, now) < @ticks_from(other, now)
    or (@ticks_from(index, now) == @ticks_from(other, now) and index <= other)
}

pub spec fn Lane.is_nearest_open(self, index: Int, now: Duration, window: Duration) -> Bool {
  @is_open(index, now, window) and every other in 0..@notes.size {
    if @is_open(other, now, window) { @wins(index, other, now) }
  }
}

// No grade is changed, and a judgment reports the one note that got its grade, if any did.
pub spec fn reports_change(before: Lane, after: Lane, reported: Judgment?) -> Bool {
  judgment = reported else return every index in 0..before.notes.size {
    before.judgment_of(index) == after.judgment_of(index)
  }

  any index, note in before.notes {
    note.id == judgment.note
      and before.judgment_of(index) is none
      and after.judgment_of(index) == judgment
      and every other in 0..before.notes.size {
        other == index or before.judgment_of(other) == after.judgment_of(other)
      }
  }
}

pub spec fn Lane.judgment_of(self, index: Int) -> Judgment? {
  some(:graded(grade, error)) = @statuses().get(index) else return none
  Judgment { note: @notes[index].id, grade, error }
}

// Some deadlines have passed, however late they were, and nothing else has happened.
pub spec fn is_running_out(before: Lane, after: Lane, rules: Rules) -> Bool {
  identical(after.notes, before.notes)
    and after.pad == before.pad
    and every index, status in after.statuses() {
      status == before.statuses()[index] or status == before.final_status(index, rules)
    }
}
