// Random songs, each with a player's steps.
//
// They're tiny, with notes a few ticks apart, so that ties and the edges of windows are common.

import random { Rng }
import rhythm { Chart, Delays, Mine, Note, Rules, Stakes }
import ./plain_judge { Song, Span, Spot }
import ./track { beat_of, random_track }

const lane_count = 3
pub const song_twelfths = 120
const longest_hold = 19

pub fn random_song(edit rng: Rng, hold_share: F64 = 0.4) -> Song {
  timing = random_track(edit rng, song_twelfths + longest_hold)
  var spans = List<Span>()
  for lane in 0..lane_count {
    var head = rng.below(10)
    while head < song_twelfths {
      tail = if rng.chance(hold_share) { head + rng.below(longest_hold + 1) } else { head }
      spans.push(Span { lane, head, tail, start: timing.ticks[head], end: timing.ticks[tail] })
      head = max(tail + rng.below(12), head + 1)
    }
  }

  rng.shuffle(edit spans)

  // A tap can be written either way.
  notes = spans.map(span => {
    has_tail = span.tail > span.head or rng.chance(0.5)
    hold_until = if has_tail { some(beat_of(span.tail)) } else { none }
    Note { lane: span.lane, beat: beat_of(span.head), hold_until }
  })

  var contacts = List<u32>(), closed: u32 = 0
  restlessness = rng.float() * 0.6
  for _ in 0..timing.ticks[song_twelfths] {
    for lane in 0..lane_count {
      if rng.chance(restlessness) { closed ^= u32(1) << lane }
    }

    contacts.push(closed)
  }

  perfect = rng.below(3) * 1us
  great = perfect + rng.below(4) * 1us
  good = great + rng.below(10) * 1us
  bounce = rng.below(4) * 1us
  rules = Rules { perfect, great, good, bounce, hold_grace: rng.below(9) * 1us }
  delays = random_delays(edit rng)
  spots = random_spots(edit rng, spans, timing.ticks)
  mines = spots.map(spot => Mine { lane: spot.lane, beat: beat_of(spot.twelfth) })
  chart = Chart { ..timing.chart, lane_count, notes, mines }
  Song { chart, spans, spots, rules, stakes: random_stakes(edit rng), delays, contacts }
}

// Each gap is a bounce or uses at least most of the grace, so holds often have to wait to see
// which. In half of the songs a hold can outlast one lift, and the rest have a grace of at most a
// bounce.
pub fn chattering_song(edit rng: Rng) -> Song {
  hold_share = 0.4 + rng.float() * 0.6
  var song = random_song(edit rng, hold_share)
  hold_grace = if rng.chance(0.5) { 6us } else { rng.below(5) * 1us }
  song.rules = Rules { ..song.rules, bounce: 4us, hold_grace }
  song.contacts = song.contacts.map(_ => u32(0))
  for lane in 0..lane_count {
    var tick = 0
    while tick < song.contacts.size {
      song.contacts[tick] |= u32(1) << lane
      tick += if rng.chance(0.3) { 1 } else { 4 + rng.below(4) }
    }
  }

  song
}

// A fifth of the songs have no mines.
fn random_spots(edit rng: Rng, spans: [Span], ticks: [Int]) -> List<Spot> {
  density = if rng.chance(0.2) { 0.0 } else { rng.float() * 0.6 }
  var spots = List<Spot>()
  for lane in 0..lane_count {
    for twelfth, tick in ticks {
      is_taken = spans.any(span => span.lane == lane and span.head <= twelfth <= span.tail)
      if not is_taken and rng.chance(density) { spots.push(Spot { lane, twelfth, tick }) }
    }
  }

  rng.shuffle(edit spots)
  spots
}

fn random_stakes(edit rng: Rng) -> Stakes {
  Stakes {
    perfect_gain: rng.below(40),
    great_gain: rng.below(30),
    good_gain: rng.below(20),
    drop_cost: rng.below(8),
    miss_cost: rng.below(6),
    mine_cost: rng.below(6),
    stray_cost: rng.below(8),
    reach: rng.below(7) * 1us,
  }
}

pub fn random_delays(edit rng: Rng) -> Delays {
  Delays { sound: rng.between(-50, 50) * 1us, screen: rng.between(-50, 50) * 1us }
}
