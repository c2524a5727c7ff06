// A step chart as its author writes it, in beats.

import ./fraction { Fraction }

// A scan has 32 bits, one for each lane's pad.
pub const max_lanes = 32

pub type LaneCount = Int where 1 <= it <= max_lanes

// The lists may be in any order.
pub data Chart {
  bpm: Fraction,          // The tempo until the first change, in beats per minute.
  offset: Duration = 0s,  // Where beat 0 falls in the music.
  tempo_changes: List<TempoChange> = [],
  stops: List<Stop> = [],
  lane_count: LaneCount = 4,
  notes: List<Note> = [],
  mines: List<Mine> = [],
}

// A note is a tap, unless it has a later beat to be held until. Lanes count from 0.
pub data Note { lane: Int, beat: Fraction, hold_until: Fraction? = none }

// A mine is there to be avoided. It isn't a note, and gets no grade.
pub data Mine { lane: Int, beat: Fraction }

pub data TempoChange { beat: Fraction, bpm: Fraction }

// The arrows stand still at a beat while the music plays on. A note on that very beat is due as the
// stop begins.
pub data Stop { beat: Fraction, length: Duration }

// Each case holds the beat where the mistake is.
pub type ChartError =
  | zero_tempo(Fraction)
  | conflicting_tempos(Fraction)
  | negative_stop(Fraction)
  | too_late(Fraction)
  | no_such_lane(Fraction)
  | backward_hold(Fraction)
  | overlapping_notes(Fraction)
  | no_lane_for_mine(Fraction)
  | overlapping_mine(Fraction)

pub ChartError is Shown {
  fn text(self) -> Text {
    match self {
      :zero_tempo(beat) => "the tempo at beat {beat} is zero"
      :conflicting_tempos(beat) => "there are two different tempo changes at beat {beat}"
      :negative_stop(beat) => "the stop at beat {beat} has a negative length"
      :too_late(beat) => "the time of beat {beat} is too large for a Duration"
      :no_such_lane(beat) => "a note at beat {beat} is in a lane that the chart doesn't have"
      :backward_hold(beat) => "a hold at beat {beat} ends before it starts"
      :overlapping_notes(beat) => "a note at beat {beat} is on top of another in its lane"
      :no_lane_for_mine(beat) => "a mine at beat {beat} is in a lane that the chart doesn't have"
      :overlapping_mine(beat) => "a mine at beat {beat} is on top of a note or a mine in its lane"
    }
  }
}
