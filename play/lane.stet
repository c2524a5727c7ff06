// Matches one pad's steps to one lane's notes. Its times are positions in the music as it's heard.

part proofs/lane

import ../song/schedule { TimedNote }
import ./order { Place, Turn }
import ./pad { Pad }
import ./progress { Hit, Progress, Status }
import ./rules { Grade, Rules }

// A note's one grade.
pub data Judgment {
  note: Size,  // Its position in the chart's list.
  grade: Grade,
  error: Duration?,  // How late its press was, which is negative if it was early. A miss has none.
}

// The grade that a note will get once this time has passed, unless the pad changes by then.
pub data Deadline {
  time: Duration,
  counts_at: Duration,  // It's before `time` only for a drop that has to wait out a bounce.
  lane: Size,
  index: Size,  // The note's position in its lane.
  grade: Grade,
  error: Duration?,
}

pub fn Deadline.turn(self) -> Turn { Turn.of_note(@time, @lane, @index) }

pub fn Deadline.place(self) -> Place { Place.of_note(@counts_at, @lane, @index) }

// What it means when a contact closes.
pub type Landing =
  | bounce(Duration)  // It's the same step as before, whose contact opened at this time.
  | hit(Size)         // A press hits the note at this position in the lane.
  | back_on_hold      // A press hits no note while a hold is being held.
  | idle              // Any other press.

pub type Lane {
  pub readonly number: Size,
  pub readonly notes: List<TimedNote>,
  pub readonly progress: Progress,
  pub readonly pad: Pad = :untouched,
}
  claim @statuses().size == @notes.size
  claim every later in 0..@notes.size {
    every earlier in 0..later { @notes[earlier].time <= @notes[later].time }
  }
  claim every later in 0..@notes.size {
    every earlier in 0..later { @notes[earlier].end <= @notes[later].end }
  }

  claim @notes.all_distinct(note => note.id)

pub fn Lane.new(number: Size, take notes: List<TimedNote>) -> Lane {
  require every index in 1..notes.size { notes[index - 1].time <= notes[index].time }
  require every index in 1..notes.size { notes[index - 1].end <= notes[index].end }
  proved require notes.all_distinct(note => note.id)

  claim result.number == number
  claim identical(result.notes, notes) and result.is_new()
  claim result.ungraded_count() == result.notes.size

  progress = Progress(notes.size)
  Lane { number, notes, progress }
}

pub fn Lane.statuses(self) -> [Status] { @progress.statuses }

// Returns what closing the pad's open contact would mean.
pub fn Lane.landing(self, now: Duration, rules: Rules) -> Landing {
  spec is_press = @pad.is_at_rest(now, rules.bounce)

  claim if result is :bounce(opened) {
    @pad == :up(opened) and not is_press
  } else {
    is_press or @pad is :down(_)
  }

  claim if is_press {
    (result is :idle) == every index, status in @statuses() {
      status is not :held(_) and not @is_open(index, now, rules.good)
    }
  }

  if @pad.bouncing_since(now, rules.bounce) is some(opened) { return :bounce(opened) }
  if @nearest_open(now, rules.good) is some(index) { return :hit(index) }
  if @progress.is_holding() { :back_on_hold } else { :idle }
}

// Closes the pad's open contact, and returns the judgment that its landing leads to at once, if
// any.
pub fn Lane.close(edit self, landing: Landing, now: Duration, rules: Rules) -> Judgment? {
  proved require @pad is not :down(_) and landing == @landing(now, rules)

  spec before = old self
  spec is_press = before.pad.is_at_rest(now, rules.bounce)

  claim never panics
  claim terminates
  claim @pad is :down(_)
  claim if before.is_quiet_until(now, rules) { is_scanned(before, self, now, true, rules) }
  claim identical(@notes, before.notes) and reports_change(before, self, result)
  claim @ungraded_count() == before.ungraded_count() - Int(result is not none)
  claim result == if landing is :hit(index) { @judgment_of(index) } else { none }

  // A note is hit exactly when it's the nearest open one to a press.
  claim every index in 0..@notes.size {
    is_hit(before, self, index) == (is_press and before.is_nearest_open(index, now, rules.good))
  }

  claim every index, status in @statuses() {
    status
      == if is_hit(before, self, index) {
        after_press(@notes[index], now, rules)
      } else if is_press {
        after_lift(before.statuses()[index], before.pad, now)
      } else {
        before.statuses()[index]
      }
  }

  // A press never counts toward two notes.
  claim every a in 0..@notes.size {
    every b in 0..a { not (is_hit(before, self, a) and is_hit(before, self, b)) }
  }

  was = @pad
  @pad.close(now)
  if landing is :bounce(_) { return none }
  if was is :up(since) { @progress.use_grace(now - since) }
  :hit(index) = landing else return none
  note = @notes[index]
  error = now - note.time
  grade = rules.grade(error)
  if is_graded_at_once(note, now) { return @award(index, grade, error) }

  // There's some of a hold still to come, so its grade has to wait.
  @progress.set(index, :held(Hit { grade, error, grace_left: rules.hold_grace }))
  none
}

pub fn Lane.open(edit self, now: Duration) {
  claim identical(@notes, old @notes) and @statuses() == old @statuses()
  claim @pad == if old @pad is :down(_) { :up(now) } else { old @pad }

  @pad.open(now)
}

// Every deadline before `now` has to have passed first.
pub fn Lane.has_open_note(self, now: Duration, rules: Rules) -> Bool {
  claim if @is_quiet_until(now, rules) {
    result == any index in 0..@notes.size { @is_open(index, now, rules.good) }
  }

  @notes.get(@progress.first_unpressed) is some(note) and distance(note, now) <= rules.good.micros()
}

pub fn Lane.next_deadline(self, rules: Rules) -> Deadline? {
  claim (result is none) == @is_all_graded()

  // It's the earliest of all the notes' deadlines, though only the window's are looked at.
  claim if result is some(deadline) {
    deadline.index < @notes.size and deadline == @deadline_of(deadline.index, rules)
  }

  claim if result is some(deadline) { @is_quiet_until(deadline.time, rules) }

  // No note is due to be missed while it's open, and no hold to be lost under a foot or a bounce.
  claim if result is some(deadline) {
    match @statuses()[deadline.index] {
      :unpressed => deadline.time >= @notes[deadline.index].time + rules.good
      :held(hit) => deadline.grade == hit.grade
        or (@pad is :up(since) and deadline.time >= since + rules.bounce)
      :graded(_, _) => false
    }
  }

  hold = @first_hold_deadline(rules) else return @miss_deadline(rules)
  miss = @miss_deadline(rules) else return hold
  if miss.turn() < hold.turn() { miss } else { hold }
}

// Returns the drop that has to wait out a bounce, if any does. Only one can, since there was a lift
// between any two holds' presses, which leaves their graces more than a bounce apart.
pub fn Lane.waiting_drop(self, rules: Rules) -> Deadline? {
  claim if result is some(drop) {
    drop.index < @notes.size and drop == @deadline_of(drop.index, rules)
  }

  if @pad is not :up(_) { return none }
  for (index, hit) in @progress.held() {
    deadline = @hold_deadline(index, hit, rules)
    if deadline.counts_at < deadline.time { return deadline }
  }

  none
}

// Returns true for a held note whose end went by during a bounce that has since closed. Such a hold
// counts as the bounce closes, and the next scan grades it.
pub fn Lane.is_kept_past_its_end(self, index: Size) -> Bool {
  @statuses()[index] is :held(_) and @pad is :down(since) and @notes[index].end < since
}

// Lets a deadline pass, which grades its note.
pub fn Lane.expire(edit self, deadline: Deadline) -> Judgment {
  proved require @statuses().get(deadline.index) is some(:unpressed | :held(_))

  claim never panics
  claim terminates
  claim identical(@notes, old @notes) and reports_change(old self, self, result)
  claim @ungraded_count() == (old self).ungraded_count() - 1
  claim @pad == old @pad
  claim @statuses()
    == (old @statuses()).with_item_at(deadline.index, :graded(deadline.grade, deadline.error))

  @award(deadline.index, deadline.grade, deadline.error)
}

fn Lane.miss_deadline(self, rules: Rules) -> Deadline? {
  note = try @notes.get(@progress.first_unpressed)
  time = note.time + rules.good
  Deadline {
    time,
    counts_at: time,
    lane: @number,
    index: @progress.first_unpressed,
    grade: :miss,
    error: none,
  }
}

// A later hold that was pressed first has less grace left, so any of those that are held can be
// next.
fn Lane.first_hold_deadline(self, rules: Rules) -> Deadline? {
  claim @is_first_hold_deadline(result, @notes.size, rules)

  var earliest: Deadline? = none
  for (index, hit) in @progress.held() {
    invariant @is_first_hold_deadline(earliest, _rest.from, rules)

    deadline = @hold_deadline(index, hit, rules)
    if earliest is some(other) and other.turn() < deadline.turn() { continue }
    earliest = deadline
  }

  earliest
}

fn Lane.hold_deadline(self, index: Size, hit: Hit, rules: Rules) -> Deadline {
  end = @notes[index].end
  if @pad is :up(since) and since + hit.grace_left < end {
    // However little grace is left, the drop waits until this can't be a bounce.
    counts_at = since + hit.grace_left
    time = max(counts_at, since + rules.bounce)
    return Deadline { time, counts_at, lane: @number, index, grade: :dropped, error: hit.error }
  }

  Deadline { time: end, counts_at: end, lane: @number, index, grade: hit.grade, error: hit.error }
}

fn Lane.nearest_open(self, now: Duration, window: Duration) -> Size? {
  claim if result is some(index) {
    index < @notes.size and @is_nearest_open(index, now, window)
  } else {
    every index in 0..@notes.size { not @is_open(index, now, window) }
  }

  var nearest: Size? = none
  for index in @progress.first_unpressed..@notes.size {
    invariant if nearest is some(best) {
      best < index and @is_open(best, now, window) and every other in 0..index {
        if @is_open(other, now, window) { @wins(best, other, now) }
      }
    } else {
      every other in 0..index { not @is_open(other, now, window) }
    }

    if @notes[index].time - now > window { break }
    gap = distance(@notes[index], now)
    if @statuses()[index] is not :unpressed or gap > window.micros() { continue }

    // Only a note that's strictly nearer takes the press from an earlier one.
    if nearest is some(earlier) and distance(@notes[earlier], now) <= gap {
      if @notes[index].time > now { break }  // The rest are no nearer.
      continue
    }

    nearest = index
  }

  nearest
}

fn distance(note: TimedNote, now: Duration) -> Int { (now.micros() - note.time.micros()).abs() }

fn is_graded_at_once(note: TimedNote, now: Duration) -> Bool { note.end <= max(note.time, now) }

fn Lane.award(edit self, index: Size, grade: Grade, error: Duration?) -> Judgment {
  @progress.set(index, :graded(grade, error))
  Judgment { note: @notes[index].id, grade, error }
}

// The claims above are written in these terms.

pub spec fn Lane.is_new(self) -> Bool {
  @pad is :untouched and every status in @statuses() { status is :unpressed }
}

pub spec fn Lane.is_all_graded(self) -> Bool {
  every status in @statuses() { status is :graded(_, _) }
}

pub spec fn Lane.ungraded_count(self) -> Int {
  @statuses().count(status => status is not :graded(_, _))
}

// All that a scan does to a lane. A press goes to the nearest open note and ends a lift, and
// otherwise only time passes.
pub spec fn is_scanned(
  before: Lane,
  after: Lane,
  now: Duration,
  is_closed: Bool,
  rules: Rules,
) -> Bool {
  is_press = is_closed and before.pad.is_at_rest(now, rules.bounce)
  identical(after.notes, before.notes)
    and after.pad == before.pad.after_scan(now, is_closed)
    and every index, note in before.notes {
      after.statuses()[index]
        == if is_press and before.is_nearest_open(index, now, rules.good) {
          after_press(note, now, rules)
        } else if is_press {
          after_lift(before.status_at(index, now, rules), before.pad, now)
        } else {
          before.status_at(index, now, rules)
        }
    }
}

// What a player must never suffer from a scan, however presses are matched.
pub spec fn is_fair(before: Lane, after: Lane, now: Duration, rules: Rules) -> Bool {
  every index, status in after.statuses() {
    was = before.statuses()[index]
    status == was or match (was, status) {
      (:graded(_, _), _) | (_, :unpressed) => false
      (:unpressed, :graded(:miss, _)) => now > before.notes[index].time + rules.good
      (:held(_), :graded(:dropped, _)) => before.pad is :up(since) and now > since + rules.bounce
      (:held(hit), :held(kept)) => kept.grade == hit.grade
        and kept.error == hit.error
        and before.pad is :up(since)
        and now > since + rules.bounce
        and 0s <= kept.grace_left < hit.grace_left
      (:held(hit), _) => status == :graded(hit.grade, hit.error)
      (:unpressed, _) => before.pad is not :down(_)
        and after.pad is :down(_)
        and every other in 0..before.notes.size {
          other == index
            or before.statuses()[other] is not :unpressed
            or after.statuses()[other] is :unpressed | :graded(:miss, _)
        }
    }
  }
}

// What becomes of a note if its pad stays as it is.
pub spec fn Lane.deadline_of(self, index: Size, rules: Rules) -> Deadline? {
  note = @notes[index]
  match @statuses()[index] {
    :unpressed => {
      time = note.time + rules.good
      Deadline { time, counts_at: time, lane: @number, index, grade: :miss, error: none }
    }
    :held(hit) => if @pad is :up(since) and since + hit.grace_left < note.end {
      time = since + max(hit.grace_left, rules.bounce)
      Deadline {
        time,
        counts_at: since + hit.grace_left,
        lane: @number,
        index,
        grade: :dropped,
        error: hit.error,
      }
    } else {
      Deadline {
        time: note.end,
        counts_at: note.end,
        lane: @number,
        index,
        grade: hit.grade,
        error: hit.error,
      }
    }
    :graded(_, _) => none
  }
}

// It's the earliest deadline of those of the first `count` notes that are held, if any are.
spec fn Lane.is_first_hold_deadline(self, found: Deadline?, count: Int, rules: Rules) -> Bool {
  first = found else return every index in 0..count { @statuses()[index] is not :held(_) }
  first.index < count
    and @statuses()[first.index] is :held(_)
    and first == @deadline_of(first.index, rules)
    and every index in 0..count {
      if @statuses()[index] is :held(_) and @deadline_of(index, rules) is some(other) {
        first.time <= other.time
      }
    }
}

pub spec fn Lane.has_no_negative_grace(self) -> Bool {
  every status in @statuses() {
    if status is :held(hit) { hit.grace_left >= 0s }
  }
}

pub spec fn Lane.is_quiet_until(self, time: Duration, rules: Rules) -> Bool {
  every index in 0..@notes.size {
    if @deadline_of(index, rules) is some(deadline) { time <= deadline.time }
  }
}

// A note's status at a later time, if its pad stays as it is until then.
pub spec fn Lane.status_at(self, index: Size, now: Duration, rules: Rules) -> Status {
  if @deadline_of(index, rules) is some(deadline) and deadline.time < now {
    :graded(deadline.grade, deadline.error)
  } else {
    @statuses()[index]
  }
}

// The same, if the pad stays as it is for good.
pub spec fn Lane.final_status(self, index: Size, rules: Rules) -> Status {
  deadline = @deadline_of(index, rules) else return @statuses()[index]
  :graded(deadline.grade, deadline.error)
}

// What becomes of the note that a press goes to.
pub spec fn after_press(note: TimedNote, now: Duration, rules: Rules) -> Status {
  error = now - note.time
  grade = rules.grade(error)
  if note.time < note.end and now < note.end {
    :held(Hit { grade, error, grace_left: rules.hold_grace })
  } else {
    :graded(grade, error)
  }
}

// What becomes of any other note, if the pad was like this until the press.
pub spec fn after_lift(status: Status, pad: Pad, now: Duration) -> Status {
  if status is :held(hit) and pad is :up(since) {
    :held(Hit { ..hit, grace_left: hit.grace_left - (now - since) })
  } else {
    status
  }
}

spec fn is_hit(before: Lane, after: Lane, index: Int) -> Bool {
  before.statuses()[index] is :unpressed and after.statuses()[index] is not :unpressed
}

spec fn Lane.ticks_from(self, index: Int, now: Duration) -> Int {
  due = @notes[index].time.micros()
  max(now.micros() - due, due - now.micros())
}

spec fn Lane.is_open(self, index: Int, now: Duration, window: Duration) -> Bool {
  @statuses()[index] is :unpressed and @ticks_from(index, now) <= window.micros()
}

// A note wins a press from another if it's nearer, or if it's as near and no later.
spec fn Lane.wins(self, index: Int, other: Int, now: Duration) -> Bool {
  @ticks_from(index, now) < @ticks_from(other, now)
    or (@ticks_from(index, now) == @ticks_from(other, now) and index <= other)
}

pub spec fn Lane.is_nearest_open(self, index: Int, now: Duration, window: Duration) -> Bool {
  @is_open(index, now, window) and every other in 0..@notes.size {
    if @is_open(other, now, window) { @wins(index, other, now) }
  }
}

// No grade is changed, and a judgment reports the one note that got its grade, if any did.
pub spec fn reports_change(before: Lane, after: Lane, reported: Judgment?) -> Bool {
  judgment = reported else return every index in 0..before.notes.size {
    before.judgment_of(index) == after.judgment_of(index)
  }

  any index, note in before.notes {
    note.id == judgment.note
      and before.judgment_of(index) is none
      and after.judgment_of(index) == judgment
      and every other in 0..before.notes.size {
        other == index or before.judgment_of(other) == after.judgment_of(other)
      }
  }
}

pub spec fn Lane.judgment_of(self, index: Int) -> Judgment? {
  some(:graded(grade, error)) = @statuses().get(index) else return none
  Judgment { note: @notes[index].id, grade, error }
}

// Some deadlines have passed, however late they were, and nothing else has happened.
pub spec fn is_running_out(before: Lane, after: Lane, rules: Rules) -> Bool {
  identical(after.notes, before.notes)
    and after.pad == before.pad
    and every index, status in after.statuses() {
      status == before.statuses()[index] or status == before.final_status(index, rules)
    }
}
