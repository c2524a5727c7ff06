// All the lanes, and the grades that they've given. Its times are positions in the music as it's
// heard.
//
// Nothing here records when the pads were last scanned or what the game has been told, since those
// depend on the display rate.

part proofs/playfield

import ../song/chart { max_lanes }
import ../song/schedule { TimedNote, has_unique_ids }
import ./contacts { changed_bit, has_bit, is_closed }
import ./lane { Deadline, Landing, Lane, is_catching_up, is_running_out, is_scanned }
import ./order { Place }
import ./rules { Rules }
import ./scoreboard { Scoreboard }

pub type Playfield {
  pub readonly rules: Rules,
  pub readonly lanes: List<Lane>,
  pub readonly scoreboard: Scoreboard,
  pub readonly contacts: u32 = 0,

  // What the latest change of the contacts meant for each lane whose contact it closed.
  pub readonly landings: List<Landing?>,

  // Each lane's next deadline, and the first of those. So a lane is only searched when it changes,
  // and a scan with no news needn't look at any.
  deadlines: List<Deadline?>,
  pub readonly next_deadline: Deadline?,
}
  // The scoreboard is short of exactly as many grades as there are notes without one.
  claim @scoreboard.room() == @lanes.sum(lane => lane.ungraded_count())
  claim share_no_note(@lanes) and every lane in @lanes { @scoreboard.agrees_with(lane) }
  claim are_numbered(@lanes) and @landings.size == @lanes.size
  claim are_next_in(@deadlines, @lanes, @rules)
  claim is_earliest(@next_deadline, @lanes, @rules)

  // So a lane needs to hear of a scan only if its bit has changed.
  claim @lanes.size <= max_lanes
    and every index, lane in @lanes { (lane.pad is :down(_)) == is_closed(@contacts, index) }

  claim every method { @continues(old self) }

pub fn Playfield.new(take notes_by_lane: List<List<TimedNote>>, rules: Rules) -> Playfield {
  spec note_count = (old notes_by_lane).sum(notes => notes.size)

  proved require notes_by_lane.size <= max_lanes and has_unique_ids(notes_by_lane, note_count)

  claim result.rules == rules and result.contacts == 0
  claim result.scoreboard.size == 0 and result.scoreboard.note_count() == note_count
  claim result.lanes.size == notes_by_lane.size and every index, lane in result.lanes {
    lane.is_new() and identical(lane.notes, notes_by_lane[index])
  }

  var lanes = List<Lane>()
  for index, notes in take notes_by_lane {
    invariant lanes.size == index and every done, lane in lanes {
      lane.is_new() and identical(lane.notes, (old notes_by_lane)[done])
    }

    invariant lanes.sum(lane => lane.notes.size)
      == (old notes_by_lane)[..index].sum(each => each.size)

    lanes.push(Lane(index, notes))
  }

  deadlines = lanes.map(lane => lane.next_deadline(rules))
  next_deadline = first_by_turn(deadlines)
  scoreboard = Scoreboard(lanes.sum(lane => lane.notes.size))
  landings: List<Landing?> = List.filled(lanes.size, none)
  Playfield { rules, lanes, scoreboard, landings, deadlines, next_deadline }
}

// Every deadline before `now` has to have passed first.
pub fn Playfield.change_contacts(edit self, now: Duration, contacts: u32) {
  proved require @is_quiet_until(now)

  claim never panics
  claim terminates
  claim @is_scan_of(old self, now, contacts)
  claim every index, landing in @landings { landing == (old self).landing_of(index, now, contacts) }

  changed = contacts ^ @contacts
  for index in 0..@lanes.size {
    invariant share_no_note(@lanes) and every lane in @lanes { @scoreboard.agrees_with(lane) }

    invariant (old @scoreboard).judgments().is_prefix_of(@scoreboard.judgments())
    invariant are_numbered(@lanes) and are_next_in(@deadlines, @lanes, @rules)

    // The lanes from this one on are as they were.
    invariant every later in index..@lanes.size { identical(@lanes[later], (old @lanes)[later]) }

    // Those before it have been scanned.
    invariant every done in 0..index {
      is_scanned((old @lanes)[done], @lanes[done], now, is_closed(contacts, done), @rules)
    }

    invariant every done in 0..index {
      @landings[done] == (old self).landing_of(done, now, contacts)
    }

    @landings[index] = none
    proof changed_bit(contacts, @contacts, index)
    if not has_bit(changed, index) { continue }
    spec lanes = @lanes
    spec board = @scoreboard
    if has_bit(contacts, index) {
      landing = @lanes[index].landing(now, @rules)
      @landings[index] = landing
      if @lanes[index].close(landing, now, @rules) is some(judgment) {
        @scoreboard.record(judgment)
      }
    } else {
      @lanes[index].open(now)
    }

    @deadlines[index] = @lanes[index].next_deadline(@rules)
    proof other_lanes_still_agree(lanes, board, index, @lanes, @scoreboard)
  }

  @contacts = contacts
  @next_deadline = first_by_turn(@deadlines)
  proof the_first_by_turn_is_the_earliest(@next_deadline, @deadlines, @lanes, @rules)
}

// Lets the next deadline pass. If each lane caught up by itself, the order in which grades are
// revealed would depend on how far apart the scans were.
pub fn Playfield.expire(edit self, deadline: Deadline) {
  proved require @next_deadline == deadline

  claim never panics
  claim terminates
  claim @scoreboard.room() == (old @scoreboard).room() - 1
  claim deadline.index < @lanes[deadline.lane].notes.size
  claim if (old self).has_no_negative_grace() { @has_no_negative_grace() }
  claim every number, lane in @lanes {
    was = (old @lanes)[number]
    lane.pad == was.pad
      and lane.statuses()
        == if number == deadline.lane {
          was.statuses().with_item_at(deadline.index, :graded(deadline.grade, deadline.error))
        } else {
          was.statuses()
        }
  }

  @scoreboard.record(@lanes[deadline.lane].expire(deadline))
  proof other_lanes_still_agree(old @lanes, old @scoreboard, deadline.lane, @lanes, @scoreboard)
  @deadlines[deadline.lane] = @lanes[deadline.lane].next_deadline(@rules)
  @next_deadline = first_by_turn(@deadlines)
  proof the_first_by_turn_is_the_earliest(@next_deadline, @deadlines, @lanes, @rules)
}

// Returns true if a note was open as the contacts changed at `now`, even one that they then hit.
pub fn Playfield.had_open_note(self, now: Duration) -> Bool {
  @lanes.any(lane => lane.has_open_note(now, @rules))
    or @landings.any(landing => landing is some(:hit(_)))
}

// Of the drops that have to wait out a bounce, returns the place of the one that would count first.
pub fn Playfield.first_wait(self) -> Place? {
  proved require @has_no_negative_grace()

  claim if result is some(place) { @is_due_within_a_bounce_of(place.time) }

  var first: Place? = none
  for lane in @lanes {
    drop = lane.waiting_drop(@rules) else continue
    if first is some(other) and other < drop.place() { continue }
    first = drop.place()
  }

  first
}

fn first_by_turn(deadlines: [Deadline?]) -> Deadline? {
  claim is_first_by_turn(result, deadlines)

  var first: Deadline? = none
  for each in deadlines {
    deadline = each else continue
    if first is some(other) and other.turn() < deadline.turn() { continue }
    first = deadline
  }

  first
}

// The claims above are written in these terms.

pub spec fn Playfield.is_scan_of(self, before: Playfield, now: Duration, contacts: u32) -> Bool {
  @rules == before.rules
    and @contacts == contacts
    and @lanes.size == before.lanes.size
    and every index, lane in before.lanes {
      is_scanned(lane, @lanes[index], now, is_closed(contacts, index), @rules)
    }
}

pub spec fn Playfield.is_running_out_from(self, before: Playfield) -> Bool {
  @rules == before.rules
    and @lanes.size == before.lanes.size
    and every index, lane in before.lanes { is_running_out(lane, @lanes[index], @rules) }
}

pub spec fn Playfield.is_quiet_until(self, now: Duration) -> Bool {
  every lane in @lanes { lane.is_quiet_until(now, @rules) }
}

pub spec fn Playfield.has_no_closing_after(self, now: Duration) -> Bool {
  opaque

  every lane in @lanes { not lane.pad.closed_after(now) }
}

pub spec fn Playfield.has_no_negative_grace(self) -> Bool {
  opaque

  every lane in @lanes { lane.has_no_negative_grace() }
}

pub spec fn Playfield.is_due_within_a_bounce_of(self, time: Duration) -> Bool {
  @next_deadline is some(deadline)
    and deadline.time.micros() <= time.micros() + @rules.bounce.micros()
}

// What a scan would mean for a lane, if it closes that lane's contact.
pub spec fn Playfield.landing_of(self, number: Int, now: Duration, contacts: u32) -> Landing? {
  opaque

  lane = try @lanes.get(number)
  is_closing = is_closed(contacts, number) and not is_closed(@contacts, number)
  if is_closing { lane.landing(now, @rules) } else { none }
}

spec fn are_numbered(lanes: [Lane]) -> Bool {
  every index, lane in lanes { lane.number == index }
}

spec fn are_next_in(deadlines: [Deadline?], lanes: [Lane], rules: Rules) -> Bool {
  opaque

  deadlines.size == lanes.size and every index, lane in lanes {
    if deadlines[index] is some(deadline) {
      lane.has_deadline(deadline, rules) and lane.is_quiet_until(deadline.time, rules)
    } else {
      lane.is_all_graded()
    }
  }
}

spec fn is_first_by_turn(first: Deadline?, deadlines: [Deadline?]) -> Bool {
  (first is none or deadlines.has(first)) and every each in deadlines {
    if each is some(other) { first is some(found) and found.turn() <= other.turn() }
  }
}

spec fn is_earliest(next_deadline: Deadline?, lanes: [Lane], rules: Rules) -> Bool {
  deadline = next_deadline else return every lane in lanes { lane.is_all_graded() }
  deadline.lane < lanes.size
    and lanes[deadline.lane].has_deadline(deadline, rules)
    and every lane in lanes { lane.is_quiet_until(deadline.time, rules) }
}

// It has the same notes and rules, and has only added to the judgments.
pub spec fn Playfield.continues(self, before: Playfield) -> Bool {
  @rules == before.rules
    and @scoreboard.note_count() == before.scoreboard.note_count()
    and before.scoreboard.judgments().is_prefix_of(@scoreboard.judgments())
    and @lanes.size == before.lanes.size
    and every index, lane in @lanes { identical(lane.notes, before.lanes[index].notes) }
}

pub spec fn share_no_note(lanes: [Lane]) -> Bool {
  opaque

  every a, one in lanes {
    every b, other in lanes {
      a == b or every note in one.notes {
        every each in other.notes { each.id != note.id }
      }
    }
  }
}

// What a playfield does by itself, with no mines or life beside it.

// The playfield once every deadline before `now` has passed.
pub spec fn Playfield.advanced(self, now: Duration) -> Playfield {
  decreases @scoreboard.room()

  claim result.is_quiet_until(now)

  if @next_deadline is some(deadline) and deadline.time < now {
    @expired(deadline).advanced(now)
  } else {
    self
  }
}

// The playfield after a scan.
pub spec fn Playfield.scanned(self, now: Duration, contacts: u32) -> Playfield {
  opaque

  @advanced(now).with_contacts(now, contacts)
}

pub spec fn Playfield.finished(self) -> Playfield {
  decreases @scoreboard.room()

  if @next_deadline is some(deadline) { @expired(deadline).finished() } else { self }
}

// A claim can't make a call that edits, so these two make it on a copy. No code calls them.

pub fn Playfield.expired(self, deadline: Deadline) -> Playfield {
  proved require @next_deadline == deadline

  claim never panics
  claim terminates
  claim result.scoreboard.room() == @scoreboard.room() - 1

  var next = self
  _ = next.expire(deadline)
  next
}

pub fn Playfield.with_contacts(self, now: Duration, contacts: u32) -> Playfield {
  proved require @is_quiet_until(now)

  claim never panics
  claim terminates

  var next = self
  if contacts != @contacts { next.change_contacts(now, contacts) }
  next
}
