// Why a Factor rounds as the Sum that it stands for would.

part of exact

// No Fraction is above numerator / denominator without being above top / bottom too.
spec fn is_best_below(numerator: Int, denominator: Int, top: Int, bottom: Int) -> Bool {
  numerator * bottom <= top * denominator and every d: Denominator {
    every k: u32 {
      if is_at_most(k, d, top, bottom) { is_at_most(k, d, numerator, denominator) }
    }
  }
}

spec fn is_at_most(k: Int, d: Int, top: Int, bottom: Int) -> Bool {
  opaque

  k * bottom <= top * d
}

proof fn nothing_fits_between(below: Bound, above: Bound, top: Int, bottom: Int) {
  require bottom > 0 and below.numerator * bottom <= top * below.denominator
  require top * above.denominator < above.numerator * bottom
  require above.numerator * below.denominator - below.numerator * above.denominator == 1
  require below.denominator + above.denominator > u32.max_value()

  claim is_best_below(below.numerator, below.denominator, top, bottom)
}

proof fn rounds_like(part: Fraction, top: Int, bottom: Int, multiplier: Denominator) {
  require 0 <= top < bottom and is_best_below(part.numerator, part.denominator, top, bottom)
  claim Ratio { top: top * multiplier, bottom }.rounds_down_to(
    part.numerator * multiplier / part.denominator
  )

  whole = part.numerator * multiplier / part.denominator
  next = u32(whole + 1)
  prove not is_at_most(next, multiplier, top, bottom)
}
