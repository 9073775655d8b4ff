part of scale

// Measurements that are in order stay in order on each scale, because each step of its formula
// keeps them so or turns them round.
proof fn order_is_kept(
  scale: Scale,
  own: Rational,
  other: Rational,
  low: Rational,
  high: Rational,
) {
  require scale.is_valid(), scale.accepts(own), scale.accepts(other), scale.accepts(low)
  require own.is_between(low, high), other.is_between(low, high), scale.is_as_good(own, other)
  claim not scale.earns_between(own, low, high).is_below(scale.earns_between(other, low, high))

  match scale {
    :as_given => {}
    :marks(top) => percent_keeps_order(own, other, value_of(top))
    :anchored(zero, hundred) => {
      line_keeps_order(own, other, value_of(zero), value_of(hundred))
      cap_keeps_order(
        on_line(own, value_of(zero), value_of(hundred)),
        on_line(other, value_of(zero), value_of(hundred)),
      )
    }
    :share_of_best(:lower) => prove not percent_of(low, own).is_below(percent_of(low, other))
    :share_of_best(:higher) => if high.top != 0 { percent_keeps_order(own, other, high) }
    :worst_to_best(_) if low.is_same_as(high) => {}
    :worst_to_best(:lower) => line_keeps_order(own, other, high, low)
    :worst_to_best(:higher) => line_keeps_order(own, other, low, high)
  }
}

proof fn percent_keeps_order(a: Rational, b: Rational, all: Rational) {
  require a.bottom > 0, b.bottom > 0, all.bottom > 0, all.top != 0
  claim percent_of(a, all).bottom > 0
  claim percent_of(a, all).is_below(percent_of(b, all))
    == if all.top > 0 { a.is_below(b) } else { b.is_below(a) }
}

proof fn line_keeps_order(a: Rational, b: Rational, zero: Rational, hundred: Rational) {
  require a.bottom > 0, b.bottom > 0, zero.bottom > 0, hundred.bottom > 0
  require not zero.is_same_as(hundred)
  claim on_line(a, zero, hundred).bottom > 0, on_line(b, zero, hundred).bottom > 0
  claim on_line(a, zero, hundred).is_below(on_line(b, zero, hundred))
    == if zero.is_below(hundred) { a.is_below(b) } else { b.is_below(a) }

  rational.minus_keeps_order(a, b, zero)
  percent_keeps_order(a.minus(zero), b.minus(zero), hundred.minus(zero))
}

proof fn cap_keeps_order(a: Rational, b: Rational) {
  require a.bottom > 0, b.bottom > 0, not a.is_below(b)
  claim not capped(a).is_below(capped(b))
}

proof fn extremes_hold_all(column: [Rational]) {
  require column.size > 0, every own in column { own.bottom > 0 }
  claim column.has(lowest_of(column)), column.has(highest_of(column))
  claim every own in column { own.is_between(lowest_of(column), highest_of(column)) }

  earlier = column[..column.size - 1]
  if earlier.size > 0 { extremes_hold_all(earlier) }
}

proof fn points_are_bounded(scale: Scale, own: Rational, low: Rational, high: Rational) {
  require scale.is_valid(), scale is not :as_given, scale.accepts(own), scale.accepts(low)
  require own.is_between(low, high)
  claim scale.earns_between(own, low, high).is_between(whole(0), whole(100))

  rational.order_is_transitive(low, own, high)
  match scale {
    :as_given => {}
    :marks(top) => percent_is_bounded(own, value_of(top))
    :anchored(zero, hundred) => line_keeps_order(own, own, value_of(zero), value_of(hundred))
    :share_of_best(:lower) => percent_is_bounded(low, own)
    :share_of_best(:higher) => if high.top != 0 { percent_is_bounded(own, high) }
    :worst_to_best(_) if low.is_same_as(high) => {}
    :worst_to_best(:lower) => line_is_bounded(own, high, low)
    :worst_to_best(:higher) => line_is_bounded(own, low, high)
  }
}

proof fn percent_is_bounded(part: Rational, all: Rational) {
  require all.top != 0, part.is_between(whole(0), all) or part.is_between(all, whole(0))
  claim percent_of(part, all).is_between(whole(0), whole(100))
}

proof fn line_is_bounded(own: Rational, zero: Rational, hundred: Rational) {
  require not zero.is_same_as(hundred)
  require own.is_between(zero, hundred) or own.is_between(hundred, zero)
  claim on_line(own, zero, hundred).is_between(whole(0), whole(100))
}

// From here on, each `new_` number is `factor` times the one that follows it.
proof fn extremes_convert(new_column: [Rational], column: [Rational], factor: Rational) {
  require new_column.size == column.size, column.size > 0
  require every at in 0..column.size { new_column[at].is_times(factor, column[at]) }
  claim lowest_of(new_column).is_times(factor, lowest_of(column))
  claim highest_of(new_column).is_times(factor, highest_of(column))

  last = column.size - 1
  if last > 0 {
    extremes_convert(new_column[..last], column[..last], factor)
    (new_low, low) = (lowest_of(new_column[..last]), lowest_of(column[..last]))
    rational.factor_keeps_order(new_column[last], column[last], new_low, low, factor)
  }
}

proof fn points_convert(
  new_scale: Scale,
  scale: Scale,
  new_own: Rational,
  own: Rational,
  new_low: Rational,
  low: Rational,
  new_high: Rational,
  high: Rational,
  factor: Rational,
) {
  require scale.is_valid(), scale.accepts(own), new_scale.is_times(factor, scale)
  require new_own.is_times(factor, own), new_low.is_times(factor, low)
  require new_high.is_times(factor, high)

  spec points = scale.earns_between(own, low, high)

  claim new_scale.earns_between(new_own, new_low, new_high).is_same_as(points)

  rational.factor_keeps_order(new_low, low, new_high, high, factor)
  match (new_scale, scale) {
    (:marks(new_top), :marks(top)) =>
      percent_converts(new_own, own, value_of(new_top), value_of(top), factor)
    (:anchored(new_zero, new_hundred), :anchored(zero, hundred)) => {
      (new_from, new_to) = (value_of(new_zero), value_of(new_hundred))
      (start, end) = (value_of(zero), value_of(hundred))
      line_converts(new_own, own, new_from, start, new_to, end, factor)
      cap_keeps_order(on_line(new_own, new_from, new_to), on_line(own, start, end))
    }
    (_, :share_of_best(:lower)) => percent_converts(new_low, low, new_own, own, factor)
    (_, :share_of_best(:higher)) if high.top != 0 =>
      percent_converts(new_own, own, new_high, high, factor)
    (_, :worst_to_best(:lower)) if not low.is_same_as(high) =>
      line_converts(new_own, own, new_high, high, new_low, low, factor)
    (_, :worst_to_best(:higher)) if not low.is_same_as(high) =>
      line_converts(new_own, own, new_low, low, new_high, high, factor)
    else => {}
  }
}

proof fn percent_converts(
  new_part: Rational,
  part: Rational,
  new_all: Rational,
  all: Rational,
  factor: Rational,
) {
  require new_part.is_times(factor, part), new_all.is_times(factor, all), all.top != 0
  claim percent_of(new_part, new_all).is_same_as(percent_of(part, all))
  claim percent_of(new_part, new_all).bottom > 0, percent_of(part, all).bottom > 0

  rational.factor_cancels(new_part, part, new_all, all, factor)
}

proof fn line_converts(
  new_own: Rational,
  own: Rational,
  new_zero: Rational,
  zero: Rational,
  new_hundred: Rational,
  hundred: Rational,
  factor: Rational,
) {
  require new_own.is_times(factor, own), new_zero.is_times(factor, zero)
  require new_hundred.is_times(factor, hundred), not zero.is_same_as(hundred)
  claim on_line(new_own, new_zero, new_hundred).is_same_as(on_line(own, zero, hundred))
  claim on_line(new_own, new_zero, new_hundred).bottom > 0, on_line(own, zero, hundred).bottom > 0

  percent_converts(
    new_own.minus(new_zero),
    own.minus(zero),
    new_hundred.minus(new_zero),
    hundred.minus(zero),
    factor,
  )
}
