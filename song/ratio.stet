// Fractions of any size, which claims about exact times are written in.

pub spec data Ratio { top: Int, bottom: Int = 1 } where bottom > 0

pub spec fn Ratio.plus(self, other: Ratio) -> Ratio {
  Ratio { top: @top * other.bottom + other.top * @bottom, bottom: @bottom * other.bottom }
}

pub spec fn Ratio.minus(self, other: Ratio) -> Ratio {
  @plus(Ratio { top: -other.top, bottom: other.bottom })
}

// They needn't be in lowest terms, so `==` would say too much.
pub spec fn Ratio.is_same_as(self, other: Ratio) -> Bool {
  @top * other.bottom == other.top * @bottom
}

pub spec fn Ratio.times(self, factor: Int) -> Ratio {
  Ratio { top: @top * factor, bottom: @bottom }
}

pub spec fn Ratio.rounds_down_to(self, whole: Int) -> Bool {
  whole * @bottom <= @top < (whole + 1) * @bottom
}

pub proof fn order_is_ignored(a: Ratio, b: Ratio, c: Ratio) {
  claim a.plus(b).plus(c) == a.plus(c).plus(b)
  claim a.plus(b.minus(c)) == a.minus(c).plus(b)
}

pub proof fn the_same_stay_the_same(a: Ratio, b: Ratio, added: Ratio, sum: Ratio) {
  require a.is_same_as(b) and sum.is_same_as(a.plus(added))
  claim sum.is_same_as(b.plus(added))
}

pub proof fn a_sum_can_be_rounded_in_two_steps(a: Ratio, b: Ratio, scaled: Int) {
  require a.times(b.bottom).rounds_down_to(scaled)
  claim a.plus(b).rounds_down_to((scaled + b.top).floor_div(b.bottom))
}
