// A sum of fractions that's never rounded.
//
// Each new tempo can make the sum's denominator longer, so it needs big integers. Those are only
// used while a chart is loaded. What's kept is a Factor, which has a fixed size.

import big { Division, Integer }
import ./fraction { Denominator, Fraction }

pub type Sum { numerator: Integer, denominator: Integer }

// Stands in for a Sum. Multiplied by any Denominator and rounded down, the two agree exactly.
pub type Factor { whole: i128, part: Fraction }

pub fn Sum.new(start: Int) -> Sum {
  Sum { numerator: Integer.from_int(start), denominator: Integer.from_int(1) }
}

pub fn Sum.add(edit self, numerator: i128, denominator: i128 = 1) {
  require denominator > 0

  // With the least common denominator, a tempo that comes back doesn't make the sum any longer.
  other = Integer.from_i128(denominator)
  common = divide(@denominator, other).remainder.magnitude.gcd(other.magnitude).to_integer()
  growth = divide(other, common).quotient
  added = Integer.from_i128(numerator).mul(divide(@denominator, common).quotient)
  @numerator = @numerator.mul(growth).add(added)
  @denominator = @denominator.mul(growth)
}

// Returns the sum multiplied by `scale`, which has to fit in an i128.
pub fn Sum.to_factor(self, scale: Int) -> Factor {
  split = divide(@numerator.mul_int(scale), @denominator)
  whole = split.quotient.to_i128() else panic("the sum is too large for a Factor")
  Factor { whole, part: round_down(split.remainder, @denominator) }
}

pub fn Factor.times_rounded_down(self, multiplier: Denominator) -> i128 {
  @whole * multiplier + u64(@part.numerator) * multiplier / @part.denominator
}

// Returns the largest Fraction that isn't above numerator / denominator, which is less than 1.
//
// No Fraction k / d lies between the result and the exact value, which is why multiplying either
// by d and rounding down gives the same k. The search closes in from both sides, by the terms of
// the value's continued fraction. Each gap is that side's error, times both denominators.
fn round_down(numerator: Integer, denominator: Integer) -> Fraction {
  var below = Bound { numerator: 0, denominator: 1, gap: numerator }
  var above = Bound { numerator: 1, denominator: 1, gap: denominator.sub(numerator) }
  while not below.gap.is_zero() and below.denominator <= u32.max_value() - above.denominator {
    above.approach(below)
    if above.gap.is_zero() { return Fraction(above.numerator, above.denominator) }
    below.approach(above)
  }

  Fraction(below.numerator, below.denominator)
}

type Bound { numerator: u32, denominator: Denominator, gap: Integer }

// Moves as far toward the other bound as it can without passing the value or outgrowing a Fraction.
fn Bound.approach(edit self, other: Bound) {
  room = (u32.max_value() - @denominator) / other.denominator
  wanted = divide(@gap, other.gap).quotient.to_int()
  steps = if wanted is some(count) and count < room { u32(count) } else { room }
  @numerator += steps * other.numerator
  @denominator += steps * other.denominator
  @gap = @gap.sub(other.gap.mul_int(steps))
}

fn divide(dividend: Integer, divisor: Integer) -> Division {
  dividend.div_rem_floor(divisor) else panic("division by zero")
}
