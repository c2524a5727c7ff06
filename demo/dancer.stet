// Stands in for a player and the floor pads. The player is a little unsteady, and the pads bounce.

import random
import rhythm { Chart, Note, Timeline }

pub type Dancer { steps: List<Step> }

type Step { lane: Int, down: Duration, up: Duration }

// The dancer follows the music, which takes `sound_delay` to reach them. They also step on
// `slips`, as if those were in the chart.
pub fn Dancer.new(chart: Chart, slips: List<Note>, sound_delay: Duration) -> Dancer {
  timeline = Timeline(chart)
  var rng = random.new(7)
  steps = (chart.notes + slips).map(note => {
    lag = sound_delay + rng.between(-15, 15) * 1ms
    end = timeline.time_of(note.hold_until else note.beat)
    Step { lane: note.lane, down: timeline.time_of(note.beat) + lag, up: end + lag + 60ms }
  })

  Dancer { steps }
}

pub fn Dancer.contacts_at(self, now: Duration) -> u32 {
  var contacts: u32 = 0
  for step in @steps {
    if step.is_closed(now) { contacts |= u32(1) << step.lane }
  }

  contacts
}

// The contact flickers for the first and last few milliseconds of a step.
fn Step.is_closed(self, now: Duration) -> Bool {
  is_firm = @down + 5ms <= now < @up - 5ms
  is_firm or (@down <= now < @up and (now - @down).ms() % 2 == 0)
}
