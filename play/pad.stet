// One floor pad's contact, and the filter that tells a step from its bounce.

// A pad that has been touched holds the time when its contact last closed or opened.
pub type Pad = untouched | down(Duration) | up(Duration)

// If closing the contact now would only end a bounce, returns the time when it opened.
//
// A press counts from its first edge, so the filter adds no delay. A contact that closes again
// within `bounce` of opening is still the same step, whether the foot is landing or leaving.
pub fn Pad.bouncing_since(self, now: Duration, bounce: Duration) -> Duration? {
  claim (result is none) == (self is :down(_) or @is_at_rest(now, bounce))
  claim if result is some(opened) { self == :up(opened) }

  :up(since) = self else return none
  if now.micros() - since.micros() <= bounce.micros() { since } else { none }
}

pub fn Pad.close(edit self, now: Duration) {
  if self is not :down(_) { self = :down(now) }
}

pub fn Pad.open(edit self, now: Duration) {
  if self is :down(_) { self = :up(now) }
}

// A pad is at rest if no step is on it, or still bouncing.
pub spec fn Pad.is_at_rest(self, now: Duration, bounce: Duration) -> Bool {
  self is :untouched or (self is :up(since) and since.micros() + bounce.micros() < now.micros())
}

pub spec fn Pad.has_been_down_since(self, time: Duration) -> Bool {
  self is :down(_) or (self is :up(since) and time <= since)
}

pub spec fn Pad.closed_after(self, time: Duration) -> Bool { self is :down(since) and time < since }

pub spec fn Pad.after_scan(self, now: Duration, is_closed: Bool) -> Pad {
  if is_closed == (self is :down(_)) { self } else if is_closed { :down(now) } else { :up(now) }
}
