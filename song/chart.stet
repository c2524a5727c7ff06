// A step chart as its author writes it, in beats.

import ./fraction { Fraction }

// The lists may be in any order.
pub data Chart {
  bpm: Fraction,          // The tempo until the first change, in beats per minute.
  offset: Duration = 0s,  // Where beat 0 falls in the music.
  tempo_changes: List<TempoChange> = [],
  stops: List<Stop> = [],
}

pub data TempoChange { beat: Fraction, bpm: Fraction }

// The arrows stand still at a beat while the music plays on. A note on that very beat is due as the
// stop begins.
pub data Stop { beat: Fraction, length: Duration }

// Each case holds the beat where the mistake is.
pub type ChartError =
  | zero_tempo(Fraction)
  | conflicting_tempos(Fraction)
  | negative_stop(Fraction)
  | too_late(Fraction)

pub ChartError is Shown {
  fn text(self) -> Text {
    match self {
      :zero_tempo(beat) => "the tempo at beat {beat} is zero"
      :conflicting_tempos(beat) => "there are two different tempo changes at beat {beat}"
      :negative_stop(beat) => "the stop at beat {beat} has a negative length"
      :too_late(beat) => "the time of beat {beat} is too large for a Duration"
    }
  }
}
