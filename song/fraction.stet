// The exact numbers that a chart is written in.

import ./ratio { Ratio }

pub type Denominator = u32 where it >= 1

// A beat or a tempo. It's kept in lowest terms, so `==` compares values.
pub type Fraction { pub readonly numerator: u32, pub readonly denominator: Denominator }

pub Fraction is Equal

pub Fraction is Shown {
  fn text(self) -> Text {
    if @denominator == 1 { "{@numerator}" } else { "{@numerator}/{@denominator}" }
  }
}

// `Fraction(7, 3)` is seven thirds, and `Fraction(7)` is seven.
pub fn Fraction.new(numerator: u32, denominator: Denominator = 1) -> Fraction {
  claim never allocates  // A game makes one for each bar line that it asks the time of.
  claim result.numerator * denominator == numerator * result.denominator
  claim Int(result.numerator).gcd(result.denominator) == 1

  common = u32(Int(numerator).gcd(denominator))
  proof nothing_more_is_shared(numerator, denominator, numerator / common, denominator / common)
  Fraction { numerator: numerator / common, denominator: denominator / common }
}

pub fn Fraction.is_less_than(self, other: Fraction) -> Bool {
  claim result == (@value().minus(other.value()).top < 0)

  u64(@numerator) * other.denominator < u64(other.numerator) * @denominator
}

pub fn Fraction.to_float(self) -> F64 { F64(@numerator) / F64(@denominator) }

spec fn Fraction.value(self) -> Ratio { Ratio { top: @numerator, bottom: @denominator } }

proof fn nothing_more_is_shared(a: u32, b: Denominator, top: u32, bottom: u32) {
  spec common = Int(a).gcd(b)
  spec left = Int(top).gcd(bottom)

  require a == top * common and b == bottom * common

  claim left == 1

  // common * left divides both, and so it divides common.
  a_multiple_divides(a, top / left, common * left)
  a_multiple_divides(b, bottom / left, common * left)
}

proof fn a_multiple_divides(product: Int, count: Int, divisor: Int) {
  require divisor > 0 and product == count * divisor
  claim product % divisor == 0
}
