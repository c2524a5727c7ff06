// Runs the notes and the mines side by side, and counts all that happens toward life and the combo,
// in the order in which it happened. Its times are positions in the music as it's heard.
//
// Nothing here records when the pads were last scanned or what the game has been told, since those
// depend on the display rate.

part proofs/stage

import ../song/mines { TimedMine, are_in_order }
import ./contacts { is_closed }
import ./lane {
  Landing, Lane, a_scan_leaves_no_negative_grace, catching_up_is_part_of_a_scan, is_scanned,
  is_settling, only_a_landing_settles_a_note,
}
import ./ledger { Entry, Ledger }
import ./minefield { Minefield, MineState, other_lanes_make_no_difference }
import ./order { Place, Turn }
import ./playfield { Playfield, with_nothing_due_all_is_graded }
import ./stakes { Stakes }

pub type Stage {
  pub readonly field: Playfield,
  pub readonly minefield: Minefield,
  pub readonly ledger: Ledger,
}
  claim @field.rules.bounce <= @minefield.linger

  // Things are only held back while some note is due within a bounce of them.
  claim if @ledger.limit is some(limit) { @field.is_due_within_a_bounce_of(limit.time) }
  claim @field.has_no_negative_grace()

  // Each note is added to the ledger once, as soon as its grade is settled.
  claim every lane in @field.lanes { has_the_settled_notes(@ledger, lane) }

  // The ledger has room for all that can still happen.
  claim has_room(@ledger, @field, @minefield)
  claim every entry in @ledger.held_back() { is_on_its_pad(entry, @field) }

  claim every method {
    @field.continues(old @field)
      and @minefield.continues(old @minefield)
      and @ledger.gauge.continues(old @ledger.gauge)
  }

pub fn Stage.new(take field: Playfield, take mines: List<TimedMine>, stakes: Stakes) -> Stage {
  proved require are_in_order(mines) and mines.all_distinct(mine => mine.id)
  proved require every lane in field.lanes { lane.is_new() }

  minefield = Minefield(mines, stakes.reach, field.rules.bounce)
  ledger = Ledger(stakes, field.scoreboard.note_count(), minefield.mines.size)
  Stage { field, minefield, ledger }
}

// Most scans have no news, so a call to this or to `advance` would be much of their cost.
pub inline fn Stage.scan(edit self, now: Duration, contacts: u32) {
  proved require @ledger.has_no_stray_after(now) and @field.has_no_closing_after(now)

  claim @ledger.has_no_stray_after(now) and @field.has_no_closing_after(now)
  claim @field.is_scan_of(old @field, now, contacts)
  claim identical(self, (old self).advanced(now).with_contacts(now, contacts))
  claim identical(@field, (old @field).scanned(now, contacts))
  claim @has_the_mines_after((old self).advanced(now), now, contacts)
  claim @minefield.is_quiet_until(now)
  claim if (old @minefield).is_no_further_than(now) { @minefield.is_no_further_than(now) }

  @advance(now)
  spec caught_up = @field
  if contacts != @field.contacts { @change_contacts(now, contacts) }
  prove every index, lane in old @field.lanes {
    is_scanned(lane, @field.lanes[index], now, is_closed(contacts, index), @field.rules)
  } by {
    catching_up_is_part_of_a_scan(
      lane,
      caught_up.lanes[index],
      @field.lanes[index],
      now,
      is_closed(contacts, index),
      @field.rules,
    )
  }
}

// Lets every deadline pass, with the pads as they are.
pub fn Stage.finish(edit self) {
  claim @field.scoreboard.is_full() and every lane in @field.lanes { lane.is_all_graded() }
  claim @field.is_running_out_from(old @field)
  claim identical(@field, (old @field).finished())
  claim @minefield.is_over() and @ledger.held_back().is_empty()
  claim if old @field.contacts == 0 { @minefield.exploded() == (old @minefield).exploded() }

  while @next_turn() is some(turn) {
    invariant @field.is_running_out_from(old @field)
    invariant identical(@field.finished(), (old @field).finished())
    invariant if old @field.contacts == 0 {
      @field.contacts == 0 and @minefield.exploded() == (old @minefield).exploded()
    }

    decreases @turns_left()

    @expire(turn)
  }

  proof with_nothing_due_all_is_graded(@field)
}

inline fn Stage.advance(edit self, now: Duration) {
  claim identical(self, (old self).advanced(now))
  claim identical(@field, (old @field).advanced(now))
  claim @field.is_catching_up_from(old @field, now) and @field.is_quiet_until(now)

  while @next_turn() is some(turn) and turn.time < now {
    // Wherever the loop has got to, the rest of the way leads to the same place.
    invariant identical(@advanced(now), (old self).advanced(now))
    invariant identical(@field.advanced(now), (old @field).advanced(now))
    invariant @field.is_catching_up_from(old @field, now)
    decreases @turns_left()

    @expire(turn)
  }
}

fn Stage.change_contacts(edit self, now: Duration, contacts: u32) {
  proved require @field.is_quiet_until(now) and contacts != @field.contacts
  proved require @ledger.has_no_stray_after(now) and @field.has_no_closing_after(now)

  claim never panics
  claim terminates
  claim @ledger.has_no_stray_after(now) and @field.has_no_closing_after(now)
  claim identical(@field, (old @field).with_contacts(now, contacts))
  claim @has_the_mines_after(old self, now, contacts)
  claim @field.is_scan_of(old @field, now, contacts)

  // Callers need this to use what's claimed of `with_contacts`, and can't prove it for themselves.
  claim (old @field).with_contacts(now, contacts) returns _

  is_any_opening = (@field.contacts & ~contacts) != 0
  @field.change_contacts(now, contacts)
  proof a_change_keeps_each_lane_sound(old @field, @field, now)
  for index, closing in @field.landings {
    invariant @ledger.continues(old @ledger) and has_room(@ledger, @field, @minefield)
    invariant every entry in @ledger.held_back() {
      if entry.event is :stray(number) {
        (old @ledger).held_back().has(entry)
          or (number < index and is_closed(contacts, number) and entry.place.time == now)
      }
    }

    invariant has_landed(@ledger, old @field, @field, index)
    invariant @minefield.continues(old @minefield)
    invariant every each, mine in @minefield.mines {
      @minefield.states[each]
        == if mine.lane < index {
          (old self).mine_after(each, now, contacts)
        } else {
          (old @minefield.states)[each]
        }
    }

    landing = closing else continue
    proof other_lanes_make_no_difference(old @minefield, @minefield, index, landing, now)
    proof a_press_outlasts_a_wait(old self, index, now)
    spec ledger = @ledger
    land(@field, edit @minefield, edit @ledger, index, landing, now)
    proof a_landing_adds_only_its_own_lanes_notes(
      old @field,
      @field,
      ledger,
      @ledger,
      index,
      landing,
    )
  }

  // Any change can end a wait, but only a contact that opens can lead to one.
  if is_any_opening or @ledger.limit is not none { @ledger.hold_back_from(@field.first_wait()) }
}

// Sets off the mines that one lane's landing does, and adds all that it causes to the ledger. The
// playfield has already had the scan.
fn land(
  field: Playfield,
  edit minefield: Minefield,
  edit ledger: Ledger,
  number: Size,
  landing: Landing,
  now: Duration,
) {
  proved require number < field.lanes.size
  proved require if landing is :hit(index) { index < field.lanes[number].notes.size }
  proved require has_room(ledger, field, minefield)
  proved require not (landing is :idle and ledger.has_stray_in(number))
  proved require lacks_the_notes_settled_by(ledger, field.lanes[number], landing)

  claim never panics
  claim terminates
  claim minefield.is_after_landing(old minefield, number, landing, now)
  claim minefield.continues(old minefield)
  claim gains_the_notes_settled_by(old ledger, ledger, field.lanes[number], landing)
  claim ledger.continues(old ledger) and has_room(ledger, field, minefield)
  claim every entry in ledger.held_back() {
    if entry.event is :stray(strayed) {
      (old ledger).held_back().has(entry) or (strayed == number and entry.place.time == now)
    }
  }

  place = Place.of_closing(now)
  lane = field.lanes[number]
  match landing {
    :hit(index) => if lane.statuses()[index] is :graded(grade, _) {
      ledger.add_grade(lane.notes[index].id, grade, place)
    }
    :back_on_hold => {}
    :idle => if minefield.press(number, now) {
      ledger.add_mine(place)
    } else if field.had_open_note(now) {
      ledger.add_stray(number, place)
    }
    :bounce(opened) => {
      add_holds_kept_past_their_ends(edit ledger, lane)
      for added in 0..minefield.end_bounce(number, opened, now) {
        invariant ledger.mine_room() >= (old ledger).mine_room() - added

        ledger.add_mine(place)
      }
    }
  }
}

fn add_holds_kept_past_their_ends(edit ledger: Ledger, lane: Lane) {
  proved require every note in lane.notes { note.id < ledger.note_count() }
  proved require every index, note in lane.notes {
    not (lane.is_kept_past_its_end(index) and ledger.has_note(note.id))
  }

  claim never panics
  claim terminates
  claim ledger.continues(old ledger) and ledger.has_no_new_stray(old ledger)
  claim ledger.mine_room() >= (old ledger).mine_room()
  claim gains_the_kept_holds(old ledger, ledger, lane, lane.notes.size)

  for (index, hit) in lane.progress.held() {
    invariant gains_the_kept_holds(old ledger, ledger, lane, _rest.from)

    if not lane.is_kept_past_its_end(index) { break }
    note = lane.notes[index]
    ledger.add_grade(note.id, hit.grade, Place.of_note(note.end, lane.number, index))
  }
}

fn Stage.next_turn(self) -> Turn? {
  claim never panics

  deadline = @field.next_deadline else return @minefield.next_turn()
  mine = @minefield.next_turn() else return deadline.turn()
  if mine < deadline.turn() { mine } else { deadline.turn() }
}

// Lets the next deadline pass. That reveals it in its turn, and the ledger counts it in its place.
fn Stage.expire(edit self, turn: Turn) {
  proved require @next_turn() == turn

  claim never panics
  claim terminates
  claim 0 <= @turns_left() < (old self).turns_left()
  claim identical(
    @field,
    if not turn.is_mine and old @field.next_deadline is some(passed) {
      (old @field).expired(passed)
    } else {
      old @field
    },
  )

  claim @ledger.has_no_new_stray(old @ledger)
  claim every now: Duration {
    if turn.time < now { @field.is_catching_up_from(old @field, now) }
  }

  if not turn.is_mine {
    deadline = @field.next_deadline else panic("a note's turn has no deadline")
    lane = @field.lanes[deadline.lane]

    // A hold that was kept past its end was added as its bounce closed.
    if not lane.is_kept_past_its_end(deadline.index) {
      @ledger.add_grade(lane.notes[deadline.index].id, deadline.grade, deadline.place())
    }

    @field.expire(deadline)

    // A deadline can end a wait, but can't lead to one.
    if @ledger.limit is not none { @ledger.hold_back_from(@field.first_wait()) }
  } else if @minefield.expire(@field.contacts) {
    @ledger.add_mine(Place.of_mine(turn.time, turn.lane))
  }
}

// The claims above are written in these terms.

spec fn Stage.turns_left(self) -> Int { @field.scoreboard.room() + @minefield.turns_left() }

spec fn has_room(ledger: Ledger, field: Playfield, minefield: Minefield) -> Bool {
  opaque

  ledger.note_count() == field.scoreboard.note_count()
    and ledger.mine_room() >= minefield.mines.size - minefield.exploded().size
}

spec fn has_the_settled_notes(ledger: Ledger, lane: Lane) -> Bool {
  opaque

  every index, note in lane.notes { ledger.has_note(note.id) == lane.is_settled(index) }
}

// If it's a stray, its pad is still down, or opened no earlier than it.
spec fn is_on_its_pad(entry: Entry, field: Playfield) -> Bool {
  :stray(number) = entry.event else return true
  number < field.lanes.size and field.lanes[number].pad.has_been_down_since(entry.place.time)
}

// What becomes of a mine as a scan's contacts close.
spec fn Stage.mine_after(self, index: Int, now: Duration, contacts: u32) -> MineState {
  if @field.landing_of(@minefield.mines[index].lane, now, contacts) is some(landing) {
    @minefield.state_after(index, landing, now)
  } else {
    @minefield.states[index]
  }
}

pub spec fn Stage.has_the_mines_after(self, before: Stage, now: Duration, contacts: u32) -> Bool {
  opaque

  identical(@minefield.mines, before.minefield.mines)
    and every index, state in @minefield.states { state == before.mine_after(index, now, contacts) }
}

// The stage once every deadline before `now` has passed.
pub spec fn Stage.advanced(self, now: Duration) -> Stage {
  decreases @turns_left()

  claim result.field.is_quiet_until(now) and result.minefield.is_quiet_until(now)
  claim result.minefield.is_catching_up_from(@minefield, now, @field.contacts)
  claim result.ledger.has_no_new_stray(@ledger)
  claim if @field.has_no_closing_after(now) { result.field.has_no_closing_after(now) }

  if @next_turn() is some(turn) and turn.time < now { @expired(turn).advanced(now) } else { self }
}

// A claim can't make a call that edits, so these three make it on a copy. No code calls them.

fn Stage.expired(self, turn: Turn) -> Stage {
  proved require @next_turn() == turn

  claim never panics
  claim terminates
  claim 0 <= result.turns_left() < @turns_left()

  var next = self
  next.expire(turn)
  next
}

pub fn Stage.with_contacts(self, now: Duration, contacts: u32) -> Stage {
  proved require @field.is_quiet_until(now)
    and @ledger.has_no_stray_after(now)
    and @field.has_no_closing_after(now)

  var next = self
  if contacts != @field.contacts { next.change_contacts(now, contacts) }
  next
}

pub fn Stage.finished(self) -> Stage {
  var next = self
  next.finish()
  next
}
