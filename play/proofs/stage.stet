// The lemmas behind a Stage's claims.

part of stage

// Stopping on the way to a time changes neither what happens nor its order.
pub proof fn advancing_twice_is_advancing_once(stage: Stage, partway: Duration) {
  decreases stage.turns_left()

  claim every now: Duration {
    if partway <= now {
      identical(stage.advanced(partway).advanced(now), stage.advanced(now))
    }
  }

  if stage.next_turn() is some(turn) and turn.time < partway {
    advancing_twice_is_advancing_once(stage.expired(turn), partway)
  }
}

// A lane's presses are more than a bounce apart, so its last stray has been counted by its next.
proof fn a_press_outlasts_a_wait(stage: Stage, lane: Size, now: Duration) {
  require lane < stage.field.lanes.size and stage.field.is_quiet_until(now)

  claim not (stage.field.lanes[lane].pad.is_at_rest(now, stage.field.rules.bounce)
    and stage.ledger.has_stray_in(lane))
}
