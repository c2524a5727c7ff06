// A sum of fractions that's never rounded.
//
// Each new tempo can make the sum's denominator longer, so it needs big integers. Those are only
// used while a chart is loaded. What's kept is a Factor, which has a fixed size.

part proofs/exact

import big { Division, Integer }
import ./fraction { Denominator, Fraction }
import ./ratio { Ratio }

pub type Sum { numerator: Integer, denominator: Integer }
  claim @denominator.value() > 0

// Stands in for a Sum. Multiplied by any Denominator and rounded down, the two agree exactly.
pub type Factor { whole: i128, part: Fraction }

pub fn Sum.new(start: Int) -> Sum {
  claim result.value() == Ratio { top: start }

  Sum { numerator: Integer.from_int(start), denominator: Integer.from_int(1) }
}

pub fn Sum.add(edit self, numerator: i128, denominator: i128 = 1) {
  require denominator > 0

  claim @value().is_same_as((old self).value().plus(Ratio { top: numerator, bottom: denominator }))

  // With the least common denominator, a tempo that comes back doesn't make the sum any longer.
  other = Integer.from_i128(denominator)
  common = divide(@denominator, other).remainder.magnitude.gcd(other.magnitude).to_integer()
  growth = divide_exactly(other, common)
  added = Integer.from_i128(numerator).mul(divide_exactly(@denominator, common))
  @numerator = @numerator.mul(growth).add(added)
  @denominator = @denominator.mul(growth)
}

// Returns the sum multiplied by `scale`, which has to fit in an i128.
pub fn Sum.to_factor(self, scale: Int) -> Factor {
  claim result.stands_for(@value().times(scale))

  split = divide(@numerator.mul_int(scale), @denominator)
  whole = split.quotient.to_i128() else panic("the sum is too large for a Factor")
  part = round_down(split.remainder, @denominator)
  prove every multiplier: Denominator {
    @value()
      .times(scale)
      .times(multiplier)
      .rounds_down_to(whole * multiplier + part.numerator * multiplier / part.denominator)
  } by {
    rounds_like(part, split.remainder.value(), @denominator.value(), multiplier)
  }

  Factor { whole, part }
}

pub fn Factor.times_rounded_down(self, multiplier: Denominator) -> i128 {
  claim result == @rounded_product(multiplier)

  @whole * multiplier + u64(@part.numerator) * multiplier / @part.denominator
}

// Returns the largest Fraction that isn't above numerator / denominator, which is less than 1.
//
// No Fraction k / d lies between the result and the exact value, which is why multiplying either
// by d and rounding down gives the same k. The search closes in from both sides, by the terms of
// the value's continued fraction. Each gap is that side's error, times both denominators.
fn round_down(numerator: Integer, denominator: Integer) -> Fraction {
  spec top = numerator.value()
  spec bottom = denominator.value()

  proved require 0 <= top < bottom
  claim is_best_below(result.numerator, result.denominator, top, bottom)

  var below = Bound { numerator: 0, denominator: 1, gap: numerator }
  var above = Bound { numerator: 1, denominator: 1, gap: denominator.sub(numerator) }
  while not below.gap.is_zero() and below.denominator <= u32.max_value() - above.denominator {
    invariant 0 <= below.gap.value() == top * below.denominator - below.numerator * bottom
    invariant 0 < above.gap.value() == above.numerator * bottom - top * above.denominator

    // So any fraction between the two has a denominator of at least the sum of theirs.
    invariant above.numerator * below.denominator - below.numerator * above.denominator == 1

    above.approach(below)
    if above.gap.is_zero() {
      prove is_best_below(above.numerator, above.denominator, top, bottom)
      return above.to_fraction()
    }

    below.approach(above)
  }

  prove is_best_below(below.numerator, below.denominator, top, bottom) by {
    if below.gap.value() > 0 { nothing_fits_between(below, above, top, bottom) }
  }

  below.to_fraction()
}

type Bound { numerator: u32, denominator: Denominator, gap: Integer }

fn Bound.to_fraction(self) -> Fraction { Fraction(@numerator, @denominator) }

// Moves as far toward the other bound as it can without passing the value or outgrowing a Fraction.
fn Bound.approach(edit self, other: Bound) {
  room = (u32.max_value() - @denominator) / other.denominator
  wanted = divide(@gap, other.gap).quotient.to_int()
  steps = if wanted is some(count) and count < room { u32(count) } else { room }
  @numerator += steps * other.numerator
  @denominator += steps * other.denominator
  @gap = @gap.sub(other.gap.mul_int(steps))
}

fn divide(dividend: Integer, divisor: Integer) -> Division {
  dividend.div_rem_floor(divisor) else panic("division by zero")
}

// The greatest common divisor of big integers isn't proved, so this checks that it does divide.
fn divide_exactly(dividend: Integer, divisor: Integer) -> Integer {
  claim result.value() * divisor.value() == dividend.value()

  division = divide(dividend, divisor)
  if not division.remainder.is_zero() { panic("a common divisor left a remainder") }
  division.quotient
}

// The claims above are written in these terms.

pub spec fn Sum.value(self) -> Ratio {
  Ratio { top: @numerator.value(), bottom: @denominator.value() }
}

pub spec fn Factor.rounded_product(self, multiplier: Int) -> Int {
  @whole * multiplier + @part.numerator * multiplier / @part.denominator
}

pub spec fn Factor.stands_for(self, exact: Ratio) -> Bool {
  every multiplier: Denominator {
    exact.times(multiplier).rounds_down_to(@rounded_product(multiplier))
  }
}
