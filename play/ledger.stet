// Counts events toward life and the combo in the order in which they happened. A hold that's
// waiting out a bounce may yet turn out to have been dropped, so what follows it is held back.

part proofs/ledger

import ../song/chart { max_lanes }
import ./gauge { Event, Gauge }
import ./order { Place }
import ./rules { Grade }
import ./stakes { Stakes }

// Nothing is held back for longer than a bounce, and a lane's presses are further apart than that.
// So each lane needs room for just one stray.
const stray_room = max_lanes

pub data Entry { event: Event, place: Place }

pub type Ledger {
  pub readonly gauge: Gauge,
  pub readonly strays: Int = 0,  // It includes those that are held back.

  // Whatever has this place or a later one is held back, in room that's set aside before the song.
  pub readonly limit: Place? = none,
  slots: List<Entry>,
  size: Size = 0,

  is_added: ProofOnly<List<Bool>>,  // Whether each of the chart's notes has been added.
}
  claim @size <= @slots.size and are_in_order(@held_back())
  claim every entry in @held_back() { not is_before(entry.place, @limit) }
  claim has_a_stray_each_at_most(@held_back()) and @mine_room() >= 0

  // This is what keeps the combo from overflowing.
  claim @gauge.combo + grade_count(@held_back()) + @notes_left() <= @note_count()
  claim @note_count() <= @slots.size

pub fn Ledger.new(stakes: Stakes, note_count: Size, mine_count: Size) -> Ledger {
  claim result.gauge == Gauge(stakes) and result.limit is none
  claim result.note_count() == note_count and result.mine_room() == mine_count

  blank = Entry { event: :mine, place: Place.of_closing(0s) }
  slots = List.filled(note_count + mine_count + stray_room, blank)
  Ledger { gauge: Gauge(stakes), slots, is_added: proof_only(List.filled(note_count, false)) }
}

pub fn Ledger.add_grade(edit self, note: Size, grade: Grade, place: Place) {
  proved require note < @note_count() and not @has_note(note)

  claim never panics
  claim terminates
  claim @is_after_adding(old self, Entry { event: :grade(grade), place })
  claim every each: Size {
    @has_note(each) == (each == note or (old self).has_note(each))
  }

  @is_added = proof_only(@is_added.with_item_at(note, true))
  @add(Entry { event: :grade(grade), place })
}

pub fn Ledger.add_mine(edit self, place: Place) {
  proved require @mine_room() > 0

  claim never panics
  claim terminates
  claim @is_after_adding(old self, Entry { event: :mine, place })

  @add(Entry { event: :mine, place })
}

pub fn Ledger.add_stray(edit self, lane: Size, place: Place) {
  proved require lane < stray_room and not @has_stray_in(lane)

  claim never panics
  claim terminates
  claim @is_after_adding(old self, Entry { event: :stray(lane), place })

  // Nothing in a chart limits this count, and a scan must never panic.
  @strays = @strays.saturating_add(1)
  @add(Entry { event: :stray(lane), place })
}

// Moves the limit, and counts whatever is now before it.
pub fn Ledger.hold_back_from(edit self, limit: Place?) {
  claim never panics
  claim terminates
  claim @limit == limit and @continues(old self) and @mine_room() >= (old self).mine_room()
  claim every entry in @held_back() { (old self).held_back().has(entry) }

  @limit = limit
  var counted = 0
  while counted < @size and is_before(@slots[counted].place, limit) {
    invariant @gauge.combo <= old @gauge.combo + grade_count(@slots[..counted])
    invariant @gauge.continues(old @gauge)

    @gauge.count(@slots[counted].event, @slots[counted].place.time)
    counted += 1
  }

  if counted == 0 { return }
  @slots[..@size].rotate_left(counted)
  @size -= counted
  prove @held_back() == (old self).held_back()[counted..]
  prove (old self).held_back() == (old @slots)[..counted] + @held_back()
}

fn Ledger.add(edit self, entry: Entry) {
  proved require match entry.event {
    :grade(_) =>
      @mine_room() > 0 and @gauge.combo + grade_count(@held_back()) + @notes_left() < @note_count()
    :mine => @mine_room() > 0
    :stray(lane) => lane < stray_room and not @has_stray_in(lane)
  }

  claim never panics
  claim terminates
  claim @limit == old @limit and @continues(old self)
  claim @mine_room() >= (old self).mine_room() - Int(entry.event is not :stray(_))
  claim every each in @held_back() { each == entry or (old self).held_back().has(each) }

  if is_before(entry.place, @limit) { return @gauge.count(entry.event, entry.place.time) }

  // Only a hold that has waited goes anywhere but last, so the search starts there.
  var at = @size
  while at > 0 and entry.place < @slots[at - 1].place { at -= 1 }

  prove @size < @slots.size by { a_stray_each_fits(@held_back() + [entry], stray_room) }
  @slots[@size] = entry
  @size += 1
  @slots[at..@size].rotate_right(1)
  proof inserting_adds_one((old self).held_back(), at, entry, @held_back())
}

fn is_before(place: Place, limit: Place?) -> Bool {
  if limit is some(first_held_back) { place < first_held_back } else { true }
}

// The claims above are written in these terms.

pub spec fn Ledger.held_back(self) -> [Entry] { @slots[..@size] }

pub spec fn Ledger.note_count(self) -> Int { @is_added.size }

pub spec fn Ledger.has_note(self, note: Size) -> Bool { @is_added.get(note) == true }

spec fn Ledger.notes_left(self) -> Int { @is_added.count(is_added => not is_added) }

// How many more mines would fit, along with every note that's left and a stray for each lane.
pub spec fn Ledger.mine_room(self) -> Int {
  @slots.size - @size - @notes_left() - (stray_room - stray_count(@held_back()))
}

pub spec fn Ledger.continues(self, before: Ledger) -> Bool {
  @gauge.continues(before.gauge) and @note_count() == before.note_count()
}

// Nothing but this entry is newly held back, and only a mine has used up a mine's room.
pub spec fn Ledger.is_after_adding(self, before: Ledger, entry: Entry) -> Bool {
  @continues(before)
    and @limit == before.limit
    and @mine_room() >= before.mine_room() - Int(entry.event is :mine)
    and every each in @held_back() { each == entry or before.held_back().has(each) }
}

pub spec fn Ledger.has_stray_in(self, lane: Size) -> Bool {
  any entry in @held_back() { entry.event == :stray(lane) }
}

pub spec fn Ledger.has_no_new_stray(self, before: Ledger) -> Bool {
  every entry in @held_back() {
    entry.event is not :stray(_) or before.held_back().has(entry)
  }
}

pub spec fn Ledger.has_no_stray_after(self, now: Duration) -> Bool {
  every entry in @held_back() { entry.event is not :stray(_) or entry.place.time <= now }
}

spec fn are_in_order(entries: [Entry]) -> Bool {
  every index, entry in entries {
    every earlier in 0..index { entries[earlier].place <= entry.place }
  }
}

spec fn stray_count(entries: [Entry]) -> Int { entries.count(entry => entry.event is :stray(_)) }

spec fn grade_count(entries: [Entry]) -> Int { entries.count(entry => entry.event is :grade(_)) }

spec fn has_a_stray_each_at_most(entries: [Entry]) -> Bool {
  every index, entry in entries {
    if entry.event is :stray(lane) {
      lane < stray_room and every earlier in 0..index { entries[earlier].event != entry.event }
    }
  }
}
