// The lemmas behind a Stage's claims.

part of stage

// Stopping on the way to a time changes neither what happens nor its order.
pub proof fn advancing_twice_is_advancing_once(stage: Stage, partway: Duration) {
  decreases stage.turns_left()

  claim every now: Duration {
    if partway <= now {
      identical(stage.advanced(partway).advanced(now), stage.advanced(now))
    }
  }

  if stage.next_turn() is some(turn) and turn.time < partway {
    advancing_twice_is_advancing_once(stage.expired(turn), partway)
  }
}

// A lane's presses are more than a bounce apart, so its last stray has been counted by its next.
proof fn a_press_outlasts_a_wait(stage: Stage, lane: Size, now: Duration) {
  require lane < stage.field.lanes.size and stage.field.is_quiet_until(now)

  claim not (stage.field.lanes[lane].pad.is_at_rest(now, stage.field.rules.bounce)
    and stage.ledger.has_stray_in(lane))
}

proof fn a_change_keeps_each_lane_sound(before: Playfield, after: Playfield, now: Duration) {
  require before.is_quiet_until(now) and before.has_no_closing_after(now)
  require before.has_no_negative_grace() and after.is_scan_of(before, now, after.contacts)
  require every index, landing in after.landings {
    landing == before.landing_of(index, now, after.contacts)
  }

  claim after.has_no_negative_grace() and after.has_no_closing_after(now)
  claim every index, lane in after.lanes {
    is_settling(before.lanes[index], lane, after.landings[index])
  }

  prove every index, lane in after.lanes {
    lane.has_no_negative_grace() and is_settling(before.lanes[index], lane, after.landings[index])
  } by {
    // A hold whose grace ran out during a lift was dropped before this scan could end the lift.
    a_scan_leaves_no_negative_grace(
      before.lanes[index],
      lane,
      now,
      is_closed(after.contacts, index),
      after.rules,
    )
    only_a_landing_settles_a_note(
      before.lanes[index],
      lane,
      after.landings[index],
      now,
      is_closed(after.contacts, index),
      after.rules,
    )
  }
}

proof fn a_landing_adds_only_its_own_lanes_notes(
  before: Playfield,
  after: Playfield,
  ledger_before: Ledger,
  ledger: Ledger,
  number: Size,
  landing: Landing,
) {
  require after.continues(before) and number < after.lanes.size
  require has_landed(ledger_before, before, after, number)
  require is_settling(before.lanes[number], after.lanes[number], landing)
  require gains_the_notes_settled_by(ledger_before, ledger, after.lanes[number], landing)

  claim has_landed(ledger, before, after, number + 1)

  prove has_the_settled_notes(ledger, after.lanes[number])
  prove every other, lane in after.lanes {
    other == number
      or every note in lane.notes { ledger.has_note(note.id) == ledger_before.has_note(note.id) }
  }
}

// Of the notes that a change of the contacts settled, the ledger has those in the first `count`
// lanes.
spec fn has_landed(ledger: Ledger, before: Playfield, after: Playfield, count: Int) -> Bool {
  opaque

  after.lanes.size == before.lanes.size and every number, lane in after.lanes {
    if number < count {
      has_the_settled_notes(ledger, lane)
    } else {
      has_the_settled_notes(ledger, before.lanes[number])
    }
  }
}

spec fn lacks_the_notes_settled_by(ledger: Ledger, lane: Lane, landing: Landing) -> Bool {
  every index, note in lane.notes {
    not (lane.is_settled_by(index, landing) and ledger.has_note(note.id))
  }
}

spec fn gains_the_notes_settled_by(
  before: Ledger,
  after: Ledger,
  lane: Lane,
  landing: Landing,
) -> Bool {
  opaque

  every id: Size {
    after.has_note(id)
      == (before.has_note(id)
        or any index, note in lane.notes { note.id == id and lane.is_settled_by(index, landing) })
  }
}

// It has gained those of the lane's first `count` notes that are kept past their ends, and no
// others.
spec fn gains_the_kept_holds(before: Ledger, after: Ledger, lane: Lane, count: Int) -> Bool {
  every id: Size {
    after.has_note(id)
      == (before.has_note(id) or any index, note in lane.notes {
        note.id == id and index < count and lane.is_kept_past_its_end(index)
      })
  }
}
