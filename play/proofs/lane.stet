// Why a scan can let a lane's deadlines pass one at a time, before it looks at the pad.

part of lane

pub spec fn Lane.has_deadline(self, deadline: Deadline, rules: Rules) -> Bool {
  deadline.index < @notes.size and deadline == @deadline_of(deadline.index, rules)
}

// Some of the deadlines before `now` have passed, and nothing else has happened.
pub spec fn is_catching_up(before: Lane, after: Lane, now: Duration, rules: Rules) -> Bool {
  identical(after.notes, before.notes)
    and after.pad == before.pad
    and every index, status in after.statuses() {
      status == before.statuses()[index] or status == before.status_at(index, now, rules)
    }
}

// A note that's missed by `now` isn't open then, so catching up can't send a press elsewhere.
pub proof fn catching_up_is_part_of_a_scan(
  before: Lane,
  caught_up: Lane,
  after: Lane,
  now: Duration,
  is_closed: Bool,
  rules: Rules,
) {
  require is_catching_up(before, caught_up, now, rules)
  require is_scanned(caught_up, after, now, is_closed, rules)

  claim is_scanned(before, after, now, is_closed, rules)

  prove every index in 0..before.notes.size {
    before.is_nearest_open(index, now, rules.good)
      == caught_up.is_nearest_open(index, now, rules.good)
  }
}

pub proof fn a_scan_is_fair(
  before: Lane,
  after: Lane,
  now: Duration,
  is_closed: Bool,
  rules: Rules,
) {
  require is_scanned(before, after, now, is_closed, rules)

  claim is_fair(before, after, now, rules)
}

// A hold is dropped before a lift can use more grace than it has left.
pub proof fn a_scan_leaves_no_negative_grace(
  before: Lane,
  after: Lane,
  now: Duration,
  is_closed: Bool,
  rules: Rules,
) {
  require before.has_no_negative_grace() and is_scanned(before, after, now, is_closed, rules)

  claim after.has_no_negative_grace()
}

// The notes that are newly settled are just those that the landing, if any, settled.
pub spec fn is_settling(before: Lane, after: Lane, landing: Landing?) -> Bool {
  opaque

  identical(after.notes, before.notes) and every index in 0..after.notes.size {
    if after.is_settled_by(index, landing) {
      not before.is_settled(index)
    } else {
      after.is_settled(index) == before.is_settled(index)
    }
  }
}

pub proof fn only_a_landing_settles_a_note(
  before: Lane,
  after: Lane,
  landing: Landing?,
  now: Duration,
  is_closed: Bool,
  rules: Rules,
) {
  require before.is_quiet_until(now, rules) and not before.pad.closed_after(now)
  require is_scanned(before, after, now, is_closed, rules)
  require landing
    == if is_closed and before.pad is not :down(_) {
      some(before.landing(now, rules))
    } else {
      none
    }

  claim is_settling(before, after, landing)
}
