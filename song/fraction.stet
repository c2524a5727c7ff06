// The exact numbers that a chart is written in.

import ./ratio { Ratio }

pub type Denominator = u32 where it >= 1

// A beat or a tempo. It's kept in lowest terms, so `==` compares values.
pub type Fraction { pub readonly numerator: u32, pub readonly denominator: Denominator }

pub Fraction is Equal

pub Fraction is Shown {
  fn text(self) -> Text {
    if @denominator == 1 { "{@numerator}" } else { "{@numerator}/{@denominator}" }
  }
}

// `Fraction(7, 3)` is seven thirds, and `Fraction(7)` is seven.
pub fn Fraction.new(numerator: u32, denominator: Denominator = 1) -> Fraction {
  claim never allocates  // A game makes one for each bar line that it asks the time of.
  claim result.numerator * denominator == numerator * result.denominator

  common = u32(Int(numerator).gcd(denominator))
  Fraction { numerator: numerator / common, denominator: denominator / common }
}

pub fn Fraction.is_less_than(self, other: Fraction) -> Bool {
  claim result == (@value().minus(other.value()).top < 0)

  u64(@numerator) * other.denominator < u64(other.numerator) * @denominator
}

pub fn Fraction.to_float(self) -> F64 { F64(@numerator) / F64(@denominator) }

spec fn Fraction.value(self) -> Ratio { Ratio { top: @numerator, bottom: @denominator } }
