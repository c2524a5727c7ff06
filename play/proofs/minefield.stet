// Why a scan can let the mines' deadlines pass one at a time, and then take its lanes in turn.

part of minefield

// No armed mine has a deadline before `now`.
pub spec fn Minefield.is_quiet_until(self, now: Duration) -> Bool {
  opaque

  every index, mine in @mines {
    if @states[index] is :armed {
      now <= mine.time + @linger and (index < @reached or now <= mine.time)
    }
  }
}

// No armed mine's tick has been taken as over unless it's before `now`.
pub spec fn Minefield.is_no_further_than(self, now: Duration) -> Bool {
  opaque

  every index in 0..@reached { @states[index] is not :armed or @mines[index].time < now }
}

// A mine's state at a later time, if the pads stay as they are until then.
spec fn Minefield.state_at(self, index: Int, now: Duration, contacts: u32) -> MineState {
  mine = @mines[index]
  if @states[index] is not :armed { return @states[index] }
  if index >= @reached and mine.time < now and is_closed(contacts, mine.lane) { return :exploded }
  if mine.time + @linger < now { :passed } else { :armed }
}

// Some of the deadlines before `now` have passed, and nothing else has happened.
pub spec fn Minefield.is_catching_up_from(
  self,
  before: Minefield,
  now: Duration,
  contacts: u32,
) -> Bool {
  opaque

  identical(@mines, before.mines)
    and @linger == before.linger
    and (if before.is_no_further_than(now) { @is_no_further_than(now) })
    and every index in 0..@mines.size {
      @state_at(index, now, contacts) == before.state_at(index, now, contacts)
    }
}

pub proof fn catching_up_is_time_passing(
  before: Minefield,
  after: Minefield,
  from: Duration,
  now: Duration,
  contacts: u32,
) {
  require contacts == 0 or (before.is_quiet_until(from) and before.is_no_further_than(from))
  require after.is_catching_up_from(before, now, contacts) and after.is_quiet_until(now)

  claim after.is_after_time_passing(before, from, now, contacts)
}

// What a landing does depends on its own lane's mines alone.
pub proof fn other_lanes_make_no_difference(
  one: Minefield,
  other: Minefield,
  lane: Int,
  landing: Landing,
  now: Duration,
) {
  require other.continues(one)
  require every index, mine in one.mines {
    mine.lane != lane or one.states[index] == other.states[index]
  }

  claim every index, mine in one.mines {
    mine.lane != lane
      or one.state_after(index, landing, now) == other.state_after(index, landing, now)
  }
}
