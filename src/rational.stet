// The terms in which claims speak of measurements and points. Nothing here runs.

// The number `top / bottom`. It needn't be in lowest terms, and is only a number if `bottom` is
// above 0.
pub spec data Rational { top: Int, bottom: Int }

pub spec fn whole(n: Int) -> Rational { Rational { top: n, bottom: 1 } }

pub spec fn Rational.is_below(self, other: Rational) -> Bool {
  @top * other.bottom < other.top * @bottom
}

pub spec fn Rational.is_same_as(self, other: Rational) -> Bool {
  @top * other.bottom == other.top * @bottom
}

pub spec fn Rational.minus(self, other: Rational) -> Rational {
  Rational { top: @top * other.bottom - other.top * @bottom, bottom: @bottom * other.bottom }
}

// `other` mustn't be 0.
pub spec fn Rational.over(self, other: Rational) -> Rational {
  (top, bottom) = (@top * other.bottom, @bottom * other.top)
  if other.top < 0 { Rational { top: -top, bottom: -bottom } } else { Rational { top, bottom } }
}
