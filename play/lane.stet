// Matches one pad's steps to one lane's notes. Its times are positions in the music as it's heard.

part lane_deadlines, lane_terms, proofs/lane

import ../song/schedule { TimedNote }
import ./order { Place, Turn }
import ./pad { Pad }
import ./progress { Hit, Progress, Status }
import ./rules { Grade, Rules }

// A note's one grade.
pub data Judgment {
  note: Size,  // Its position in the chart's list.
  grade: Grade,
  error: Duration?,  // How late its press was, which is negative if it was early. A miss has none.
}

// What it means when a contact closes.
pub type Landing =
  | bounce(Duration)  // It's the same step as before, whose contact opened at this time.
  | hit(Size)         // A press hits the note at this position in the lane.
  | back_on_hold      // A press hits no note while a hold is being held.
  | idle              // Any other press.

pub type Lane {
  pub readonly number: Size,
  pub readonly notes: List<TimedNote>,
  pub readonly progress: Progress,
  pub readonly pad: Pad = :untouched,
}
  claim @statuses().size == @notes.size
  claim every later in 0..@notes.size {
    every earlier in 0..later { @notes[earlier].time <= @notes[later].time }
  }
  claim every later in 0..@notes.size {
    every earlier in 0..later { @notes[earlier].end <= @notes[later].end }
  }

  claim @notes.all_distinct(note => note.id)

pub fn Lane.new(number: Size, take notes: List<TimedNote>) -> Lane {
  require every index in 1..notes.size { notes[index - 1].time <= notes[index].time }
  require every index in 1..notes.size { notes[index - 1].end <= notes[index].end }
  proved require notes.all_distinct(note => note.id)

  claim result.number == number
  claim identical(result.notes, notes) and result.is_new()
  claim result.ungraded_count() == result.notes.size

  progress = Progress(notes.size)
  Lane { number, notes, progress }
}

pub fn Lane.statuses(self) -> [Status] { @progress.statuses }

// Returns what closing the pad's open contact would mean.
pub fn Lane.landing(self, now: Duration, rules: Rules) -> Landing {
  spec is_press = @pad.is_at_rest(now, rules.bounce)

  claim if result is :bounce(opened) {
    @pad == :up(opened) and not is_press
  } else {
    is_press or @pad is :down(_)
  }

  claim if result is :hit(index) { index < @notes.size }
  claim if is_press {
    every index in 0..@notes.size {
      (result == :hit(index)) == @is_nearest_open(index, now, rules.good)
    }
  }

  claim if is_press {
    (result is :idle) == every index, status in @statuses() {
      status is not :held(_) and not @is_open(index, now, rules.good)
    }
  }

  if @pad.bouncing_since(now, rules.bounce) is some(opened) { return :bounce(opened) }
  if @nearest_open(now, rules.good) is some(index) { return :hit(index) }
  if @progress.is_holding() { :back_on_hold } else { :idle }
}

// Closes the pad's open contact, and returns the judgment that its landing leads to at once, if
// any.
pub fn Lane.close(edit self, landing: Landing, now: Duration, rules: Rules) -> Judgment? {
  proved require @pad is not :down(_) and landing == @landing(now, rules)

  spec before = old self
  spec is_press = before.pad.is_at_rest(now, rules.bounce)

  claim never panics
  claim terminates
  claim @pad is :down(_)
  claim if before.is_quiet_until(now, rules) { is_scanned(before, self, now, true, rules) }
  claim identical(@notes, before.notes) and reports_change(before, self, result)
  claim @ungraded_count() == before.ungraded_count() - Int(result is not none)
  claim result == if landing is :hit(index) { @judgment_of(index) } else { none }

  // A note is hit exactly when it's the nearest open one to a press.
  claim every index in 0..@notes.size {
    is_hit(before, self, index) == (is_press and before.is_nearest_open(index, now, rules.good))
  }

  claim every index, status in @statuses() {
    status
      == if is_hit(before, self, index) {
        after_press(@notes[index], now, rules)
      } else if is_press {
        after_lift(before.statuses()[index], before.pad, now)
      } else {
        before.statuses()[index]
      }
  }

  // A press never counts toward two notes.
  claim every a in 0..@notes.size {
    every b in 0..a { not (is_hit(before, self, a) and is_hit(before, self, b)) }
  }

  was = @pad
  @pad.close(now)
  if landing is :bounce(_) { return none }
  if was is :up(since) { @progress.use_grace(now - since) }
  :hit(index) = landing else return none
  note = @notes[index]
  error = now - note.time
  grade = rules.grade(error)
  if is_graded_at_once(note, now) { return @award(index, grade, error) }

  // There's some of a hold still to come, so it isn't graded yet.
  @progress.set(index, :held(Hit { grade, error, grace_left: rules.hold_grace }))
  none
}

pub fn Lane.open(edit self, now: Duration) {
  claim identical(@notes, old @notes) and @statuses() == old @statuses()
  claim @pad == if old @pad is :down(_) { :up(now) } else { old @pad }

  @pad.open(now)
}

// Every deadline before `now` has to have passed first.
pub fn Lane.has_open_note(self, now: Duration, rules: Rules) -> Bool {
  claim if @is_quiet_until(now, rules) {
    result == any index in 0..@notes.size { @is_open(index, now, rules.good) }
  }

  @notes.get(@progress.first_unpressed) is some(note) and distance(note, now) <= rules.good.micros()
}

fn Lane.nearest_open(self, now: Duration, window: Duration) -> Size? {
  claim if result is some(index) {
    index < @notes.size and @is_nearest_open(index, now, window)
  } else {
    every index in 0..@notes.size { not @is_open(index, now, window) }
  }

  var nearest: Size? = none
  for index in @progress.first_unpressed..@notes.size {
    invariant if nearest is some(best) {
      best < index and @is_open(best, now, window) and every other in 0..index {
        if @is_open(other, now, window) { @wins(best, other, now) }
      }
    } else {
      every other in 0..index { not @is_open(other, now, window) }
    }

    if @notes[index].time - now > window { break }
    gap = distance(@notes[index], now)
    if @statuses()[index] is not :unpressed or gap > window.micros() { continue }

    // Only a note that's strictly nearer takes the press from an earlier one.
    if nearest is some(earlier) and distance(@notes[earlier], now) <= gap {
      if @notes[index].time > now { break }  // The rest are no nearer.
      continue
    }

    nearest = index
  }

  nearest
}

fn distance(note: TimedNote, now: Duration) -> Int { (now.micros() - note.time.micros()).abs() }

fn is_graded_at_once(note: TimedNote, now: Duration) -> Bool { note.end <= max(note.time, now) }

fn Lane.award(edit self, index: Size, grade: Grade, error: Duration?) -> Judgment {
  @progress.set(index, :graded(grade, error))
  Judgment { note: @notes[index].id, grade, error }
}
