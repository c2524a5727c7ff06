// What a player gains and loses in life, and how easily a mine goes off. These are apart from the
// Rules, since no grade depends on them.

type Amount = Int where it >= 0

pub data Stakes {
  perfect_gain: Amount = 2,
  great_gain: Amount = 1,
  good_gain: Amount = 0,
  drop_cost: Amount = 8,
  miss_cost: Amount = 8,
  mine_cost: Amount = 10,
  stray_cost: Amount = 2,

  // How early or late an idle press may be, and still set off a mine. It includes its edges.
  reach: Duration = 70ms,
} where reach >= 0s
