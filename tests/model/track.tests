// Random tempo changes and stops for a tiny song, and the time of each twelfth of a beat in it.
//
// A twelfth always lasts a whole number of sixths of a tick, so the times are plain sums that share
// no arithmetic with a Timeline. Several twelfths may fall on one tick.

import random { Rng }
import rhythm { Chart, Fraction, Stop, TempoChange }

// The chart has no notes yet.
pub data Track { chart: Chart, ticks: List<Int> }

pub fn beat_of(twelfth: Int) -> Fraction { Fraction(u32(twelfth), 12) }

fn bpm_for(sixths_per_twelfth: Int) -> Fraction { Fraction(30_000_000, u32(sixths_per_twelfth)) }

// A quarter of the tracks keep to one tick for each twelfth.
pub fn random_track(edit rng: Rng, twelfths: Int) -> Track {
  unsteadiness = if rng.chance(0.25) { 0.0 } else { rng.float() * 0.3 }
  offset = rng.between(-10, 10)
  var pace = 6, sixths = offset * 6, ticks = List<Int>()
  var chart = Chart { bpm: bpm_for(pace), offset: offset * 1us }
  for twelfth in 0..twelfths {
    ticks.push((sixths + 3).floor_div(6))
    if rng.chance(unsteadiness) {
      pace = 1 + rng.below(12)
      chart.tempo_changes.push(TempoChange { beat: beat_of(twelfth), bpm: bpm_for(pace) })
    }

    while rng.chance(unsteadiness / 3.0) {
      length = rng.below(8)
      chart.stops.push(Stop { beat: beat_of(twelfth), length: length * 1us })
      sixths += length * 6
    }

    sixths += pace
  }

  rng.shuffle(edit chart.tempo_changes)
  rng.shuffle(edit chart.stops)
  Track { chart, ticks }
}
