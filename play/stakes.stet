// What a player gains and loses in life. These are apart from the Rules, since no grade depends on
// them.

type Amount = Int where it >= 0

pub data Stakes {
  perfect_gain: Amount = 2,
  great_gain: Amount = 1,
  good_gain: Amount = 0,
  drop_cost: Amount = 8,
  miss_cost: Amount = 8,
  stray_cost: Amount = 2,
}
