// Why a hold is dropped exactly when its lifts add up to more than the grace.

import ../lane { Lane, is_running_out, is_scanned }
import ../pad { Pad }
import ../rules { Grade, Rules }

// A pad was up between these ticks, which are more than a bounce apart.
pub spec data Lift { from: Int, to: Int }

// How many ticks of the lift fall between a press and a hold's end.
pub spec fn Lift.ticks_between(self, pressed: Int, end: Int) -> Int {
  max(min(@to, end) - max(@from, pressed), 0)
}

pub spec fn time_off(lifts: [Lift], pressed: Int, end: Int) -> Int {
  lifts.sum(lift => lift.ticks_between(pressed, end))
}

// Adds the lift that the pad is in, if it has lasted for longer than a bounce by `now`.
pub spec fn with_lift(lifts: [Lift], pad: Pad, now: Int, rules: Rules) -> [Lift] {
  if pad is :up(since) and now - since.micros() > rules.bounce.micros() {
    lifts + [Lift { from: since.micros(), to: now }]
  } else {
    lifts
  }
}

// This is more than a bounce after any Duration.
pub spec fn for_good() -> Int { 1 << 62 }

// `lifts` are those that had come back down by `now`, which is the tick of the lane's latest scan.
pub spec fn accounts_for(lifts: [Lift], lane: Lane, now: Int, rules: Rules) -> Bool {
  opaque

  (every lift in lifts { lift.to <= now })
    and every index in 0..lane.notes.size { accounts_for_note(lifts, lane, index, now, rules) }
}

spec fn accounts_for_note(lifts: [Lift], lane: Lane, index: Int, now: Int, rules: Rules) -> Bool {
  start = lane.notes[index].time.micros()
  end = lane.notes[index].end.micros()
  grace = rules.hold_grace.micros()
  match lane.statuses()[index] {
    :unpressed => true
    :graded(grade, none) => grade is :miss
    :held(hit) => {
      pressed = start + hit.error.micros()
      start < end
        and pressed <= now
        and (if lane.pad is :up(since) { pressed <= since.micros() } else { true })
        and 0 <= hit.grace_left.micros() == grace - time_off(lifts, pressed, end)
    }

    // Nothing that the pad does later can put a grade in the wrong.
    :graded(:dropped, some(error)) => start < end
      and time_off(with_lift(lifts, lane.pad, now, rules), start + error.micros(), end) > grace
    :graded(_, some(error)) => end <= start
      or (end <= now
        and time_off(with_lift(lifts, lane.pad, for_good(), rules), start + error.micros(), end)
          <= grace)
  }
}

// A note is dropped just if it's a hold that was pressed, and its lifts come to over the grace.
pub spec fn is_graded_by(lifts: [Lift], lane: Lane, rules: Rules) -> Bool {
  every index, note in lane.notes {
    lane.statuses()[index] is :graded(grade, error)
      and (grade is :dropped)
        == (note.time < note.end
          and error is some(late)
          and time_off(lifts, note.time.micros() + late.micros(), note.end.micros())
            > rules.hold_grace.micros())
  }
}

pub proof fn a_scan_keeps_the_account(
  lifts: [Lift],
  before: Lane,
  after: Lane,
  latest: Int,
  now: Duration,
  is_down: Bool,
  rules: Rules,
) {
  require is_scanned(before, after, now, is_down, rules)
  require accounts_for(lifts, before, latest, rules) and latest <= now.micros()

  spec later = if is_down { with_lift(lifts, before.pad, now.micros(), rules) } else { lifts }

  claim accounts_for(later, after, now.micros(), rules)

  prove every lift in later { lift.to <= now.micros() }
  prove every index in 0..after.notes.size {
    accounts_for_note(later, after, index, now.micros(), rules)
  } by {
    prove accounts_for_note(lifts, before, index, latest, rules)
    prove time_off(later, now.micros(), before.notes[index].end.micros()) == 0
    cases before.statuses()[index]
  }
}

pub proof fn running_out_closes_the_account(
  lifts: [Lift],
  before: Lane,
  after: Lane,
  latest: Int,
  rules: Rules,
) {
  require is_running_out(before, after, rules) and after.is_all_graded()
  require accounts_for(lifts, before, latest, rules) and latest <= for_good()

  claim is_graded_by(with_lift(lifts, before.pad, for_good(), rules), after, rules)
}
