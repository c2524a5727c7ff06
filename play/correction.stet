// Suggests a change to a delay, from how early or late the presses have been.

import ./lane { Judgment }

// Fewer presses than this say more about the player's luck than about the equipment.
const min_presses = 16

// Returns the median of the presses' errors, or the lower of the middle two. Unlike a mean, that
// isn't pulled about by a few stumbles.
pub fn suggest(judgments: [Judgment]) -> Duration? {
  claim (result is none) == (judgments.count(judgment => judgment.error is not none) < 16)
  claim if result is some(median) { is_median(median, judgments) }

  var presses = 0, low = 0s, high = 0s
  for index, judgment in judgments {
    invariant presses == judgments[..index].count(each => each.error is not none)
    invariant every each in judgments[..index] {
      if each.error is some(seen) { low <= seen <= high }
    }

    error = judgment.error else continue
    presses += 1
    (low, high) = (min(low, error), max(high, error))
  }

  if presses < min_presses { return none }

  // Halving the range of errors needs no memory to sort them in.
  while low < high {
    invariant 2 * count_before(judgments, low.micros()) < presses
    invariant presses <= 2 * count_before(judgments, high.micros() + 1)

    middle = (low.micros() + high.micros()).floor_div(2) * 1us
    if 2 * count_up_to(judgments, middle) >= presses { high = middle } else { low = middle + 1us }
  }

  low
}

fn count_up_to(judgments: [Judgment], limit: Duration) -> Size {
  judgments.count(judgment => judgment.error is some(error) and error <= limit)
}

// Fewer than half of the presses were earlier than it, and at least half were no later.
pub spec fn is_median(median: Duration, judgments: [Judgment]) -> Bool {
  total = judgments.count(judgment => judgment.error is not none)
  2 * count_before(judgments, median.micros()) < total
    and total <= 2 * count_before(judgments, median.micros() + 1)
}

spec fn count_before(judgments: [Judgment], tick: Int) -> Int {
  judgments.count(judgment => judgment.error is some(error) and error.micros() < tick)
}
