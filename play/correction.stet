// Suggests a change to a delay, from how early or late the presses have been.

import ./lane { Judgment }

// Fewer presses than this say more about the player's luck than about the equipment.
const min_presses = 16

// Returns the median of the presses' errors, or the lower of the middle two. Unlike a mean, that
// isn't pulled about by a few stumbles.
pub fn suggest(judgments: [Judgment]) -> Duration? {
  var presses = 0, low = 0s, high = 0s
  for judgment in judgments {
    error = judgment.error else continue
    presses += 1
    (low, high) = (min(low, error), max(high, error))
  }

  if presses < min_presses { return none }

  // Halving the range of errors needs no memory to sort them in.
  while low < high {
    middle = (low.micros() + high.micros()).floor_div(2) * 1us
    if 2 * count_up_to(judgments, middle) >= presses { high = middle } else { low = middle + 1us }
  }

  low
}

fn count_up_to(judgments: [Judgment], limit: Duration) -> Size {
  judgments.count(judgment => judgment.error is some(error) and error <= limit)
}
