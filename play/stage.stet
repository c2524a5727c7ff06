// Runs the playfield, and counts all that happens toward life and the combo, in the order in which
// it happened. Its times are positions in the music as it's heard.
//
// Nothing here records when the pads were last scanned or what the game has been told, since those
// depend on the display rate.

part proofs/stage

import ./gauge { Gauge }
import ./lane { catching_up_is_part_of_a_scan, is_scanned }
import ./playfield { Due, Playfield, has_bit, is_closed }
import ./stakes { Stakes }

pub type Stage { pub readonly field: Playfield, pub readonly gauge: Gauge }
  claim every method { @field.continues(old @field) }

pub fn Stage.new(take field: Playfield, stakes: Stakes) -> Stage {
  Stage { field, gauge: Gauge(stakes) }
}

pub fn Stage.scan(edit self, now: Duration, contacts: u32) {
  claim @field.is_scan_of(old @field, now, contacts)
  claim identical(self, (old self).advanced(now).with_contacts(now, contacts))

  @advance(now)
  spec caught_up = @field
  if contacts != @field.contacts { @change_contacts(now, contacts) }
  prove every index, lane in old @field.lanes {
    is_scanned(lane, @field.lanes[index], now, is_closed(contacts, index), @field.rules)
  } by {
    catching_up_is_part_of_a_scan(
      lane,
      caught_up.lanes[index],
      @field.lanes[index],
      now,
      is_closed(contacts, index),
      @field.rules,
    )
  }
}

// Lets every deadline pass, with the pads as they are.
pub fn Stage.finish(edit self) {
  claim @field.scoreboard.is_full() and every lane in @field.lanes { lane.is_all_graded() }
  claim @field.is_running_out_from(old @field)

  while @field.next_due is some(due) {
    invariant @field.is_running_out_from(old @field)

    @expire(due)
  }
}

fn Stage.advance(edit self, now: Duration) {
  claim identical(self, (old self).advanced(now))
  claim @field.is_catching_up_from(old @field, now) and @field.is_quiet_until(now)

  while @field.next_due is some(due) and due.time < now {
    // Wherever the loop has got to, the rest of the way leads to the same place.
    invariant identical(@advanced(now), (old self).advanced(now))
    invariant @field.is_catching_up_from(old @field, now)

    @expire(due)
  }
}

fn Stage.change_contacts(edit self, now: Duration, contacts: u32) {
  proved require @field.is_quiet_until(now)

  claim never panics
  claim terminates
  claim @field.is_scan_of(old @field, now, contacts)

  // The lanes hear of the scan last, so a note that it hits is still open for all of its presses.
  closing = contacts & ~@field.contacts
  for index, lane in @field.lanes {
    if not has_bit(closing, index) { continue }
    match lane.landing(now, @field.rules) {
      :graded(grade) => @gauge.count(:grade(grade), now)
      :idle => if @field.has_open_note(now) { @gauge.count(:stray, now) }
      :bounce(_) | :holding => {}
    }
  }

  @field.change_contacts(now, contacts)
}

fn Stage.expire(edit self, due: Due) {
  proved require @field.next_due == due

  claim never panics
  claim terminates

  @gauge.count(:grade(@field.expire(due)), due.time)
}

// The claims above are written in these terms.

// The stage once every deadline before `now` has passed.
pub spec fn Stage.advanced(self, now: Duration) -> Stage {
  decreases @field.scoreboard.room()

  claim result.field.is_quiet_until(now)

  if @field.next_due is some(due) and due.time < now { @expired(due).advanced(now) } else { self }
}

// A claim can't make a call that edits, so these three make it on a copy. No code calls them.

fn Stage.expired(self, due: Due) -> Stage {
  proved require @field.next_due == due

  claim result.field.scoreboard.room() == @field.scoreboard.room() - 1

  var next = self
  next.expire(due)
  next
}

pub fn Stage.with_contacts(self, now: Duration, contacts: u32) -> Stage {
  proved require @field.is_quiet_until(now)

  var next = self
  if contacts != @field.contacts { next.change_contacts(now, contacts) }
  next
}

pub fn Stage.finished(self) -> Stage {
  var next = self
  next.finish()
  next
}
