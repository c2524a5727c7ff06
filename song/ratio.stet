// Fractions of any size, which claims about exact times are written in.

pub spec data Ratio { top: Int, bottom: Int = 1 } where bottom > 0

pub spec fn Ratio.plus(self, other: Ratio) -> Ratio {
  Ratio { top: @top * other.bottom + other.top * @bottom, bottom: @bottom * other.bottom }
}

pub spec fn Ratio.minus(self, other: Ratio) -> Ratio {
  @plus(Ratio { top: -other.top, bottom: other.bottom })
}

// They needn't be in lowest terms, so `==` would say too much.
pub spec fn Ratio.is_same_as(self, other: Ratio) -> Bool {
  @top * other.bottom == other.top * @bottom
}

pub spec fn Ratio.times(self, factor: Int) -> Ratio {
  Ratio { top: @top * factor, bottom: @bottom }
}

pub spec fn Ratio.rounds_down_to(self, whole: Int) -> Bool {
  whole * @bottom <= @top < (whole + 1) * @bottom
}
