test "thirds and sixths add up to exactly one" {
  var sum = Sum(0)
  for denominator in [3, 6, 3, 6] { sum.add(1, denominator) }
  expect sum.to_factor(1) == Factor { whole: 1, part: Fraction(0) }
  expect sum.denominator.to_int() == 6
}

test "a factor still knows that its sum is a hair away from a third" {
  hair = each(-1, 0, 1)
  var sum = Sum(0)
  sum.add(1, 3)
  sum.add(hair, i128.max_value())
  shortfall = if hair < 0 { 1 } else { 0 }
  expect sum.to_factor(1).times_rounded_down(3) == 1 - shortfall
  expect sum.to_factor(1).times_rounded_down(4_294_967_295) == 1_431_655_765 - shortfall
}

test "a factor rounds as its sum would" (
  terms: List<(i32, Denominator)>,
  scale: u32,
  any_multiplier: Denominator,
) {
  var sum = Sum(0), top = Integer.from_int(0), bottom = Integer.from_int(1)
  for (numerator, denominator) in terms {
    sum.add(numerator, denominator)
    top = top.mul_int(denominator).add(bottom.mul_int(numerator))
    bottom = bottom.mul_int(denominator)
  }

  factor = sum.to_factor(scale)
  for multiplier in [any_multiplier, factor.part.denominator] {
    expected = top.mul_int(scale).mul_int(multiplier).div_rounded(bottom, :floor)
    expect Integer.from_i128(factor.times_rounded_down(multiplier)) == expected
  }
}

test "a sum on either side of any fraction stays on that side" (fraction: Fraction) {
  for hair in -1..=1 {
    var sum = Sum(0)
    sum.add(fraction.numerator, fraction.denominator)
    sum.add(hair, i128.max_value())
    expected = Int(fraction.numerator) + min(hair, 0)
    expect sum.to_factor(1).times_rounded_down(fraction.denominator) == expected
  }
}
