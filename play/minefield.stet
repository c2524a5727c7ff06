// All the mines, and which of them have gone off. Its times are positions in the music as it's
// heard.

part proofs/minefield

import ../song/mines { TimedMine, are_in_order }
import ./contacts { has_bit, is_closed }
import ./lane { Landing }
import ./order { Turn }

pub type MineState = armed | exploded | passed

pub type Minefield {
  pub readonly mines: List<TimedMine>,
  pub readonly states: List<MineState>,

  // The indexes of `mines` in the order of drawing. On one tick, `mines` itself goes by lane.
  pub readonly by_beat: List<Size>,

  reach: Duration,
  pub readonly linger: Duration,  // How long a mine stays armed after its tick.

  // The ids of the mines that have gone off, in room that's set aside before the song.
  slots: List<Size>,
  exploded_count: Size = 0,

  // Searches start at the first armed mine. The ticks of the first `reached` mines are over.
  first_armed: Size = 0,
  reached: Size = 0,
}
  claim @states.size == @slots.size == @mines.size
  claim @first_armed <= @mines.size and @reached <= @mines.size
  claim 0s <= @reach <= @linger
  claim are_in_order(@mines) and @mines.all_distinct(mine => mine.id)
  claim @exploded_count == @states.count(state => state is :exploded)
  claim lists_the_exploded(@slots[..@exploded_count], @mines, @states)

  // The window never leaves out a mine that's still armed.
  claim every index in 0..@first_armed { @states[index] is not :armed }
  claim @first_armed == @states.size or @states[@first_armed] is :armed

  claim every method { @continues(old self) }

pub fn Minefield.new(take mines: List<TimedMine>, reach: Duration, bounce: Duration) -> Minefield {
  proved require are_in_order(mines) and mines.all_distinct(mine => mine.id) and reach >= 0s

  claim identical(result.mines, mines) and result.is_new(reach, bounce)

  states = List.filled(mines.size, MineState.armed)
  slots = List.filled(mines.size, Size(0))
  var by_beat = List.filled_by(mines.size, index => Size(index))
  by_beat.sort_by(index => mines[index].beat.to_float())
  Minefield { mines, states, by_beat, reach, linger: max(reach, bounce), slots }
}

// Returns the ids of the mines that have gone off, oldest first.
pub fn Minefield.exploded(self) -> [Size] { @slots[..@exploded_count] }

pub fn Minefield.is_over(self) -> Bool {
  claim result == not @states.has(:armed)

  @first_armed == @mines.size
}

// Takes an idle press, and returns true if it sets off a mine.
pub fn Minefield.press(edit self, lane: Size, now: Duration) -> Bool {
  claim never panics
  claim terminates
  claim @is_after_landing(old self, lane, :idle, now)
  claim @exploded_count == old @exploded_count + Int(result)

  index = @nearest_in_reach(lane, now) else return false
  @settle(index, :exploded)
  true
}

// Sets off the mines whose ticks went by while a contact was bouncing, and returns how many.
pub fn Minefield.end_bounce(edit self, lane: Size, opened: Duration, now: Duration) -> Int {
  claim never panics
  claim terminates
  claim @is_after_landing(old self, lane, :bounce(opened), now)
  claim result >= 0 and @exploded_count == old @exploded_count + result

  before = @exploded_count
  for index in @first_armed..@mines.size {
    invariant every each, state in @states {
      state
        == if each < index and @mines[each].lane == lane {
          (old self).state_after(each, :bounce(opened), now)
        } else {
          (old @states)[each]
        }
    }

    mine = @mines[index]
    if mine.time >= now { break }
    if mine.lane == lane and opened <= mine.time and @states[index] is :armed {
      @settle(index, :exploded)
    }
  }

  @exploded_count - before
}

// Returns the turn of the next mine's tick, or of the last tick on which one is armed if that's
// sooner.
pub fn Minefield.next_turn(self) -> Turn? {
  claim (result is none) == @is_over()
  claim if result is some(turn) { @is_quiet_until(turn.time) }

  oldest = try @mines.get(@first_armed)
  next = @next_to_reach() else return Turn.of_mine(oldest.time + @linger, oldest.lane)
  Turn.of_mine(next.time, next.lane)
}

// Lets the next deadline pass, and returns true if a mine was stood on.
pub fn Minefield.expire(edit self, contacts: u32) -> Bool {
  proved require not @is_over()

  claim never panics
  claim terminates
  claim 0 <= @turns_left() < (old self).turns_left()
  claim if contacts == 0 { @exploded() == (old self).exploded() }
  claim every now: Duration {
    if (old self).next_turn() is some(turn) and turn.time < now {
      @is_catching_up_from(old self, now, contacts)
    }
  }

  mine = @next_to_reach() else {
    @settle(@first_armed, :passed)
    return false
  }

  is_stood_on = @states[@reached] is :armed and has_bit(contacts, mine.lane)
  if is_stood_on { @settle(@reached, :exploded) }
  @reached += 1
  is_stood_on
}

// Returns the mine whose tick is next, unless another is passed before then.
fn Minefield.next_to_reach(self) -> TimedMine? {
  proved require not @is_over()

  next = try @mines.get(@reached)
  if next.time <= @mines[@first_armed].time + @linger { next } else { none }
}

fn Minefield.nearest_in_reach(self, lane: Size, now: Duration) -> Size? {
  claim if result is some(index) {
    index < @mines.size and @is_nearest(index, lane, now)
  } else {
    every index in 0..@mines.size { not @is_in_reach(index, lane, now) }
  }

  var nearest: Size? = none
  for index in @first_armed..@mines.size {
    invariant if nearest is some(best) {
      best < index and @is_in_reach(best, lane, now) and every other in 0..index {
        if @is_in_reach(other, lane, now) { @wins(best, other, now) }
      }
    } else {
      every other in 0..index { not @is_in_reach(other, lane, now) }
    }

    mine = @mines[index]
    gap = distance(mine, now)

    // Only a mine that's strictly nearer takes the press from an earlier one.
    limit = if nearest is some(best) { distance(@mines[best], now) - 1 } else { @reach.micros() }
    if gap > limit and mine.time >= now { break }
    if gap <= limit and mine.lane == lane and @states[index] is :armed { nearest = index }
  }

  nearest
}

fn distance(mine: TimedMine, now: Duration) -> Int { (now.micros() - mine.time.micros()).abs() }

// Moves a mine on from being armed.
fn Minefield.settle(edit self, index: Size, state: MineState) {
  proved require @states.get(index) == :armed and state is not :armed

  claim never panics
  claim terminates
  claim @states == (old @states).with_item_at(index, state)
  claim @first_armed >= old @first_armed

  @states[index] = state
  if state is :exploded {
    @slots[@exploded_count] = @mines[index].id
    @exploded_count += 1
  }

  while @first_armed < @states.size and @states[@first_armed] is not :armed { @first_armed += 1 }
}

// The claims above are written in these terms.

// Each mine has at most two deadlines: its tick, and the last on which it's armed.
pub spec fn Minefield.turns_left(self) -> Int { 2 * @mines.size - @reached - @first_armed }

pub spec fn Minefield.is_new(self, reach: Duration, bounce: Duration) -> Bool {
  @reach == reach
    and @linger == max(reach, bounce)
    and @reached == 0
    and @exploded_count == 0
    and every state in @states { state is :armed }
}

// What becomes of a mine when its lane's contact closes.
pub spec fn Minefield.state_after(self, index: Int, landing: Landing, now: Duration) -> MineState {
  mine = @mines[index]
  goes_off = match landing {
    :idle => @is_nearest(index, mine.lane, now)
    :bounce(opened) => @states[index] is :armed and opened <= mine.time < now
    :hit(_) | :back_on_hold => false
  }

  if goes_off { :exploded } else { @states[index] }
}

pub spec fn Minefield.is_after_landing(
  self,
  before: Minefield,
  lane: Int,
  landing: Landing,
  now: Duration,
) -> Bool {
  identical(@mines, before.mines) and @reached == before.reached and every index, mine in @mines {
    @states[index]
      == if mine.lane == lane {
        before.state_after(index, landing, now)
      } else {
        before.states[index]
      }
  }
}

spec fn Minefield.ticks_from(self, index: Int, now: Duration) -> Int {
  due = @mines[index].time.micros()
  max(now.micros() - due, due - now.micros())
}

spec fn Minefield.is_in_reach(self, index: Int, lane: Int, now: Duration) -> Bool {
  @mines[index].lane == lane
    and @states[index] is :armed
    and @ticks_from(index, now) <= @reach.micros()
}

// A mine wins a press from another if it's nearer, or if it's as near and no later.
spec fn Minefield.wins(self, index: Int, other: Int, now: Duration) -> Bool {
  @ticks_from(index, now) < @ticks_from(other, now)
    or (@ticks_from(index, now) == @ticks_from(other, now) and index <= other)
}

spec fn Minefield.is_nearest(self, index: Int, lane: Int, now: Duration) -> Bool {
  @is_in_reach(index, lane, now) and every other in 0..@mines.size {
    if @is_in_reach(other, lane, now) { @wins(index, other, now) }
  }
}

// All that becomes of the mines while the pads stay as they are, from one scan until the next.
pub spec fn Minefield.is_after_time_passing(
  self,
  before: Minefield,
  from: Duration,
  now: Duration,
  contacts: u32,
) -> Bool {
  opaque

  identical(@mines, before.mines) and every index, mine in @mines {
    @states[index]
      == if before.states[index] is not :armed {
        before.states[index]
      } else if is_closed(contacts, mine.lane) and from <= mine.time < now {
        :exploded
      } else if mine.time + @linger < now {
        :passed
      } else {
        :armed
      }
  }
}

// Each mine that has gone off is listed once, and no other mine is.
pub spec fn lists_the_exploded(ids: [Size], mines: [TimedMine], states: [MineState]) -> Bool {
  opaque

  every index, mine in mines { ids.count_of(mine.id) == Int(states.get(index) == :exploded) }
}

// It has the same mines and limits, and only mines that were armed have changed.
pub spec fn Minefield.continues(self, before: Minefield) -> Bool {
  identical(@mines, before.mines)
    and @reach == before.reach
    and @linger == before.linger
    and before.exploded().is_prefix_of(@exploded())
    and every index, state in before.states { state is :armed or @states[index] == state }
}
