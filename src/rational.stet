// The terms in which claims speak of measurements and points. Nothing here runs.

// The number `top / bottom`. It needn't be in lowest terms, and is only a number if `bottom` is
// above 0.
pub spec data Rational { top: Int, bottom: Int }

pub spec fn whole(n: Int) -> Rational { Rational { top: n, bottom: 1 } }

pub spec fn Rational.is_below(self, other: Rational) -> Bool {
  @top * other.bottom < other.top * @bottom
}

pub spec fn Rational.is_same_as(self, other: Rational) -> Bool {
  @top * other.bottom == other.top * @bottom
}

pub spec fn Rational.minus(self, other: Rational) -> Rational {
  Rational { top: @top * other.bottom - other.top * @bottom, bottom: @bottom * other.bottom }
}

// `other` mustn't be 0.
pub spec fn Rational.over(self, other: Rational) -> Rational {
  (top, bottom) = (@top * other.bottom, @bottom * other.top)
  if other.top < 0 { Rational { top: -top, bottom: -bottom } } else { Rational { top, bottom } }
}

// All three are numbers, and this one is from `low` to `high`.
pub spec fn Rational.is_between(self, low: Rational, high: Rational) -> Bool {
  @bottom > 0
    and low.bottom > 0
    and high.bottom > 0
    and not @is_below(low)
    and not high.is_below(self)
}

// All three are numbers, `factor` is above 0, and this one is `factor` times `other`.
pub spec fn Rational.is_times(self, factor: Rational, other: Rational) -> Bool {
  @bottom > 0
    and other.bottom > 0
    and factor.bottom > 0
    and factor.top > 0
    and @top * other.bottom * factor.bottom == factor.top * other.top * @bottom
}

pub proof fn order_is_transitive(a: Rational, b: Rational, c: Rational) {
  claim if b.is_between(a, c) { not c.is_below(a) }
}

pub proof fn minus_keeps_order(a: Rational, b: Rational, less: Rational) {
  require a.bottom > 0, b.bottom > 0, less.bottom > 0
  claim a.minus(less).is_below(b.minus(less)) == a.is_below(b)
}

pub proof fn factor_keeps_sign(new_a: Rational, a: Rational, factor: Rational) {
  require new_a.is_times(factor, a)
  claim new_a.top.sign() == a.top.sign()
}

pub proof fn factor_keeps_order(
  new_a: Rational,
  a: Rational,
  new_b: Rational,
  b: Rational,
  factor: Rational,
) {
  require new_a.is_times(factor, a), new_b.is_times(factor, b)
  claim new_a.is_below(new_b) == a.is_below(b), new_a.is_same_as(new_b) == a.is_same_as(b)

  factor_keeps_sign(new_a.minus(new_b), a.minus(b), factor)
}

pub proof fn factor_cancels(
  new_a: Rational,
  a: Rational,
  new_b: Rational,
  b: Rational,
  factor: Rational,
) {
  require new_a.is_times(factor, a), new_b.is_times(factor, b), b.top != 0
  claim new_a.over(new_b).is_same_as(a.over(b)), new_a.over(new_b).bottom > 0, a.over(b).bottom > 0
}
