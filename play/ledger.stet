// Counts events toward life and the combo in the order in which they happened. A hold that's
// waiting out a bounce may yet turn out to have been dropped, so what follows it is held back.

import ./gauge { Event, Gauge }
import ./place { Place }
import ./rules { Grade }
import ./stakes { Stakes }

// Nothing is held back for longer than a bounce, and a lane's presses are further apart than that.
// So each lane needs room for just one stray.
const stray_room = 32

pub data Entry { event: Event, place: Place }

pub type Ledger {
  pub readonly gauge: Gauge,
  pub readonly strays: Int = 0,  // It includes those that are held back.

  // Whatever has this place or a later one is held back, in room that's set aside before the song.
  pub readonly limit: Place? = none,
  slots: List<Entry>,
  size: Size = 0,

  is_entered: List<Bool>,  // Whether each of the chart's notes has been added.
}

pub fn Ledger.new(stakes: Stakes, note_count: Size, mine_count: Size) -> Ledger {
  blank = Entry { event: :mine, place: Place.of_closing(0s) }
  slots = List.filled(note_count + mine_count + stray_room, blank)
  Ledger { gauge: Gauge(stakes), slots, is_entered: List.filled(note_count, false) }
}

// A hold may be added before it's graded, so this ignores a note that it already has.
pub fn Ledger.add_grade(edit self, note: Size, grade: Grade, place: Place) {
  if @is_entered[note] { return }
  @is_entered[note] = true
  @add(Entry { event: :grade(grade), place })
}

pub fn Ledger.add_mine(edit self, place: Place) { @add(Entry { event: :mine, place }) }

pub fn Ledger.add_stray(edit self, lane: Size, place: Place) {
  // Nothing in a chart limits this count, and a scan must never panic.
  @strays = @strays.saturating_add(1)
  @add(Entry { event: :stray(lane), place })
}

// Moves the limit, and counts whatever is now before it.
pub fn Ledger.hold_back_from(edit self, limit: Place?) {
  @limit = limit
  var counted = 0
  while counted < @size and is_before(@slots[counted].place, limit) {
    @gauge.count(@slots[counted].event, @slots[counted].place.time)
    counted += 1
  }

  if counted == 0 { return }
  @slots[..@size].rotate_left(counted)
  @size -= counted
}

fn Ledger.add(edit self, entry: Entry) {
  if is_before(entry.place, @limit) { return @gauge.count(entry.event, entry.place.time) }

  // Only a hold that has waited goes anywhere but last.
  var at = @size
  while at > 0 and entry.place < @slots[at - 1].place { at -= 1 }
  @slots[@size] = entry
  @size += 1
  @slots[at..@size].rotate_right(1)
}

fn is_before(place: Place, limit: Place?) -> Bool {
  if limit is some(first_held_back) { place < first_held_back } else { true }
}
