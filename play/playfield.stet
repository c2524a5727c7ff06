// All the lanes, and the grades that they've given. Its times are positions in the music as it's
// heard.
//
// Nothing here records when the pads were last scanned or what the game has been told, since those
// depend on the display rate.

import ../song/schedule { TimedNote }
import ./lane { Lane }
import ./rules { Rules }
import ./scoreboard { Scoreboard }

pub type Playfield {
  pub readonly rules: Rules,
  pub readonly lanes: List<Lane>,
  pub readonly scoreboard: Scoreboard,
  pub readonly contacts: u32 = 0,

  // The earliest of the lanes' deadlines, so that a scan with no news needn't look at any lane.
  next_due: Due?,
}
  // The scoreboard is short of exactly as many grades as there are notes without one.
  claim @scoreboard.room() == @lanes.sum(lane => lane.ungraded_count())
  claim if @next_due is some(due) {
    due.lane < @lanes.size and not @lanes[due.lane].is_all_graded()
  } else {
    every lane in @lanes { lane.is_all_graded() }
  }

type Due { time: Duration, lane: Size }

pub fn Playfield.new(take notes_by_lane: List<List<TimedNote>>, rules: Rules) -> Playfield {
  var lanes = List<Lane>()
  for notes in take notes_by_lane { lanes.push(Lane(notes)) }
  next_due = earliest_due(lanes, rules)
  scoreboard = Scoreboard(lanes.sum(lane => lane.notes.size))
  Playfield { rules, lanes, scoreboard, next_due }
}

pub fn Playfield.scan(edit self, now: Duration, contacts: u32) {
  @advance(now)
  if contacts != @contacts { @change_contacts(now, contacts) }
}

// Lets every deadline pass, with the pads as they are.
pub fn Playfield.finish(edit self) {
  claim @scoreboard.is_full() and every lane in @lanes { lane.is_all_graded() }

  while @next_due is some(due) { @expire(due) }
}

fn Playfield.advance(edit self, now: Duration) {
  while @next_due is some(due) and due.time < now { @expire(due) }
}

fn Playfield.change_contacts(edit self, now: Duration, contacts: u32) {
  changed = contacts ^ @contacts
  for index in 0..@lanes.size {
    if not has_bit(changed, index) { continue }
    if not has_bit(contacts, index) {
      @lanes[index].open(now)
    } else if @lanes[index].close(now, @rules) is some(judgment) {
      @scoreboard.record(judgment)
    }
  }

  @contacts = contacts
  @next_due = earliest_due(@lanes, @rules)
}

// Deadlines pass one at a time, earliest first. If each lane caught up in turn, the order of the
// grades, and so a game's combo, would depend on how far apart the scans were.
fn Playfield.expire(edit self, due: Due) {
  judgment = @lanes[due.lane].expire(@rules) else panic("a lane that was due has no deadline")
  @scoreboard.record(judgment)
  @next_due = earliest_due(@lanes, @rules)
}

fn earliest_due(lanes: [Lane], rules: Rules) -> Due? {
  claim if result is some(due) {
    due.lane < lanes.size and not lanes[due.lane].is_all_graded()
  } else {
    every lane in lanes { lane.is_all_graded() }
  }

  var earliest: Due? = none
  for index, lane in lanes {
    deadline = lane.next_deadline(rules) else continue
    if earliest is some(due) and due.time <= deadline.time { continue }
    earliest = Due { time: deadline.time, lane: index }
  }

  earliest
}

fn has_bit(bits: u32, index: Size) -> Bool { ((bits >> index) & 1) == 1 }
