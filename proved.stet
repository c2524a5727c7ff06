// This file is only here for its claim, and the package's users can't import it.

import ./rhythm { Judge, View }

// A function that takes a closure is only checked where it's called, so this runs a whole frame. It
// returns how many things there are to draw.
pub fn run_frame(edit judge: Judge, time: Duration, contacts: u32, view: View) -> Int {
  claim never allocates

  var sprites = 0
  judge.scan(time, contacts)
  while judge.next_judgment() is not none { sprites += 1 }
  judge.each_arrow(time, view, _ => { sprites += 1 })
  sprites
}
