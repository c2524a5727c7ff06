// The lemmas behind a Stage's claims.

part of stage

// Stopping on the way to a time changes neither what happens nor its order.
pub proof fn a_pause_changes_nothing(stage: Stage, pause: Duration) {
  decreases stage.turns_left()

  claim every now: Duration {
    if pause <= now {
      identical(stage.advanced(pause).advanced(now), stage.advanced(now))
    }
  }

  if stage.next_turn() is some(turn) and turn.due.time < pause {
    a_pause_changes_nothing(stage.expired(turn), pause)
  }
}
