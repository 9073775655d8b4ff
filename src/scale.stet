// Turns one criterion's measurements into points.

import ./decimal_text { is_decimal, parse_decimal, value_of }
import ./fraction { Fraction }
import ./ratio { Ratio }
import ./rational { Rational, whole }

part proofs/scale

// How a criterion's measurements earn points. A scale's own numbers are decimal text.
pub type Scale =
  // The points are the measurement.
  | as_given
  // The points are 100 × mark ÷ top, for a mark from 0 to the top.
  | marks(top: Text)
  // The points follow a straight line between the measurements that earn 0 and 100, and stop there.
  | anchored(zero: Text, hundred: Text)
  // The points are 100 × lowest ÷ own, or 100 × own ÷ highest. On this scale and the next, adding
  // or removing an item can change the others' points and order.
  | share_of_best(Better)
  // The worst item earns 0, the best earns 100, and the rest lie on the straight line between.
  | worst_to_best(Better)

// Says which measurements are the better ones.
pub type Better = lower | higher

// What's wrong with a measurement or a scale.
pub table Fault  | reason: Str {
  not_a_decimal  | "isn't a plain decimal number"
  negative       | "is below 0"
  not_above_zero | "isn't above 0"
  above_top_mark | "is above the top mark"
  equal_anchors  | "is the same as the other anchor"
}

pub spec fn Scale.is_valid(self) -> Bool {
  match self {
    :marks(top) => is_decimal(top) and value_of(top).top > 0
    :anchored(zero, hundred) =>
      is_decimal(zero) and is_decimal(hundred) and not value_of(zero).is_same_as(value_of(hundred))
    :as_given | :share_of_best(_) | :worst_to_best(_) => true
  }
}

pub spec fn Scale.accepts(self, own: Rational) -> Bool {
  own.bottom > 0 and match self {
    :marks(top) => own.top >= 0 and not value_of(top).is_below(own)
    :share_of_best(:lower) => own.top > 0
    :share_of_best(:higher) => own.top >= 0
    :as_given | :anchored(_, _) | :worst_to_best(_) => true
  }
}

// The points that `own` earns, if the criterion's measurements are `column`.
pub spec fn Scale.earns(self, own: Rational, column: [Rational]) -> Rational {
  @earns_between(own, lowest_of(column), highest_of(column))
}

spec fn Scale.earns_between(self, own: Rational, low: Rational, high: Rational) -> Rational {
  opaque

  match self {
    :as_given => own
    :marks(top) => percent_of(own, value_of(top))
    :anchored(zero, hundred) => capped(on_line(own, value_of(zero), value_of(hundred)))
    :share_of_best(:lower) => percent_of(low, own)
    :share_of_best(:higher) => if high.top == 0 { whole(100) } else { percent_of(own, high) }
    :worst_to_best(_) if low.is_same_as(high) => whole(100)
    :worst_to_best(:lower) => on_line(own, high, low)
    :worst_to_best(:higher) => on_line(own, low, high)
  }
}

spec fn percent_of(part: Rational, all: Rational) -> Rational {
  share = part.over(all)
  Rational { top: 100 * share.top, bottom: share.bottom }
}

spec fn on_line(own: Rational, zero: Rational, hundred: Rational) -> Rational {
  percent_of(own.minus(zero), hundred.minus(zero))
}

spec fn capped(points: Rational) -> Rational {
  if points.top < 0 { whole(0) } else if whole(100).is_below(points) { whole(100) } else { points }
}

spec fn lowest_of(column: [Rational]) -> Rational {
  opaque

  last = column.last() else return whole(0)
  earlier = lowest_of(column[..column.size - 1])
  if column.size == 1 or last.is_below(earlier) { last } else { earlier }
}

spec fn highest_of(column: [Rational]) -> Rational {
  opaque

  last = column.last() else return whole(0)
  earlier = highest_of(column[..column.size - 1])
  if column.size == 1 or earlier.is_below(last) { last } else { earlier }
}

// `own` is as good a measurement as `other`, or better.
pub spec fn Scale.is_as_good(self, own: Rational, other: Rational) -> Bool {
  is_lower_better = match self {
    :anchored(zero, hundred) => value_of(hundred).is_below(value_of(zero))
    :share_of_best(better) | :worst_to_best(better) => better is :lower
    :as_given | :marks(_) => false
  }

  if is_lower_better { not other.is_below(own) } else { not own.is_below(other) }
}

// A better measurement never earns fewer points than a worse one, and equal ones earn the same.
pub proof fn better_earns_no_less(
  scale: Scale,
  own: Rational,
  other: Rational,
  column: [Rational],
) {
  require scale.is_valid(), column.has(own), column.has(other)
  require every measurement in column { scale.accepts(measurement) }

  spec points = scale.earns(own, column)
  spec other_points = scale.earns(other, column)

  claim if scale.is_as_good(own, other) { not points.is_below(other_points) }
  claim if own.is_same_as(other) { points.is_same_as(other_points) }

  extremes_hold_all(column)
  (low, high) = (lowest_of(column), highest_of(column))
  if scale.is_as_good(other, own) { order_is_kept(scale, other, own, low, high) }
}

// On every scale but `as_given`, points lie from 0 to 100.
pub proof fn points_are_out_of_100(scale: Scale, own: Rational, column: [Rational]) {
  require scale.is_valid(), scale is not :as_given, column.has(own)
  require every measurement in column { scale.accepts(measurement) }
  claim scale.earns(own, column).is_between(whole(0), whole(100))

  extremes_hold_all(column)
  points_are_bounded(scale, own, lowest_of(column), highest_of(column))
}

// This is the same kind of scale as `other`, but not `as_given`, with numbers `factor` times as
// large.
pub spec fn Scale.is_times(self, factor: Rational, other: Scale) -> Bool {
  match (self, other) {
    (:marks(top), :marks(other_top)) => value_of(top).is_times(factor, value_of(other_top))
    (:anchored(zero, hundred), :anchored(other_zero, other_hundred)) => value_of(zero)
        .is_times(factor, value_of(other_zero))
      and value_of(hundred).is_times(factor, value_of(other_hundred))
    (:share_of_best(better), :share_of_best(other_better)) => better == other_better
    (:worst_to_best(better), :worst_to_best(other_better)) => better == other_better
    else => false
  }
}

// Points don't change if the measurements and the scale's numbers are all multiplied by `factor`.
pub proof fn units_change_no_points(
  new_scale: Scale,
  scale: Scale,
  new_column: [Rational],
  column: [Rational],
  factor: Rational,
  at: Int,
) {
  require scale.is_valid(), new_scale.is_times(factor, scale), new_column.size == column.size
  require every k, own in column { scale.accepts(own) and new_column[k].is_times(factor, own) }
  require 0 <= at < column.size
  claim new_scale.earns(new_column[at], new_column).is_same_as(scale.earns(column[at], column))

  extremes_convert(new_column, column, factor)
  (new_low, new_high) = (lowest_of(new_column), highest_of(new_column))
  (low, high) = (lowest_of(column), highest_of(column))
  points_convert(new_scale, scale, new_column[at], column[at], new_low, low, new_high, high, factor)
}

// A valid scale, whose numbers have been read.
pub type Rule { pub readonly scale: Scale, form: Form }
  claim @scale.is_valid() and @form.is_of(@scale)

type Form =
  | as_given
  | marks(top: Ratio)
  | anchored(zero: Ratio, hundred: Ratio)
  | share_of_best(Better)
  | worst_to_best(Better)

spec fn Form.is_of(self, scale: Scale) -> Bool {
  match self {
    :as_given => scale is :as_given
    :marks(top) => scale is :marks(text) and top.value() == value_of(text)
    :anchored(zero, hundred) => scale is :anchored(zero_text, hundred_text)
      and zero.value() == value_of(zero_text)
      and hundred.value() == value_of(hundred_text)
    :share_of_best(better) => scale == :share_of_best(better)
    :worst_to_best(better) => scale == :worst_to_best(better)
  }
}

pub fn Rule.new(scale: Scale) -> Rule fails Fault {
  claim succeeds == scale.is_valid()
  claim if succeeds { result.scale == scale }

  form: Form = match scale {
    :as_given => :as_given
    :marks(text) => {
      top = number_in(text)
      if top.top.sign() <= 0 { fail Fault.not_above_zero }
      :marks(top)
    }
    :anchored(zero_text, hundred_text) => {
      (zero, hundred) = (number_in(zero_text), number_in(hundred_text))
      if zero.is_same_as(hundred) { fail Fault.equal_anchors }
      :anchored(zero, hundred)
    }
    :share_of_best(better) => :share_of_best(better)
    :worst_to_best(better) => :worst_to_best(better)
  }

  Rule { scale, form }
}

fn number_in(text: Str) -> Ratio fails Fault {
  claim succeeds == is_decimal(text)
  claim if succeeds { result.value() == value_of(text) }

  parse_decimal(text) else fail Fault.not_a_decimal
}

// Reads a measurement, and checks that the scale has points for it.
pub fn Rule.read(self, text: Str) -> Ratio fails Fault {
  claim succeeds == (is_decimal(text) and @scale.accepts(value_of(text)))
  claim if succeeds { result.value() == value_of(text) }

  own = number_in(text)
  prove own.value() == value_of(text)
  match @form {
    :marks(_) | :share_of_best(:higher) if own.top.sign() < 0 => fail Fault.negative
    :marks(top) if top.is_below(own) => fail Fault.above_top_mark
    :share_of_best(:lower) if own.top.sign() <= 0 => fail Fault.not_above_zero
    else => own
  }
}

// Returns the points that each of a criterion's measurements earns.
pub fn Rule.points(self, column: [Ratio]) -> List<Fraction> {
  spec values = column.map(own => own.value())

  proved require every own in values { @scale.accepts(own) }
  claim result.size == column.size
  claim every at, own in values {
    earned = @scale.earns(own, values)
    result[at].is_ratio(earned.top, earned.bottom)
  }

  (low, high) = extremes(column) else return []
  List.filled_by(column.size, at => {
    points = @points_for(column[at], low, high)
    Fraction(points.top, points.bottom)
  })
}

// `low` and `high` are the criterion's lowest and highest measurements.
fn Rule.points_for(self, own: Ratio, low: Ratio, high: Ratio) -> Ratio {
  proved require @scale.accepts(own.value())
  claim result.value() == @scale.earns_between(own.value(), low.value(), high.value())

  match @form {
    :as_given => own
    :marks(top) => percent(own, top)
    :anchored(zero, hundred) => cap(along(own, zero, hundred))
    :share_of_best(:lower) => percent(low, own)
    :share_of_best(:higher) => if high.top.is_zero() { Ratio(100) } else { percent(own, high) }
    :worst_to_best(_) if low.is_same_as(high) => Ratio(100)
    :worst_to_best(:lower) => along(own, high, low)
    :worst_to_best(:higher) => along(own, low, high)
  }
}

// Returns the lowest and the highest, or none if the column is empty.
fn extremes(column: [Ratio]) -> (Ratio, Ratio)? {
  spec values = column.map(own => own.value())

  claim (result is none) == column.is_empty()
  claim if result is some((low, high)) {
    low.value() == lowest_of(values) and high.value() == highest_of(values)
  }

  var low = try column.first(), high = copy low
  for at in 1..column.size {
    invariant low.value() == lowest_of(values[..at]) and high.value() == highest_of(values[..at])

    if column[at].is_below(low) { low = column[at] }
    if high.is_below(column[at]) { high = column[at] }
  }

  (low, high)
}

fn percent(part: Ratio, all: Ratio) -> Ratio {
  proved require all.value().top != 0
  claim result.value() == percent_of(part.value(), all.value())

  share = part.over(all)
  Ratio { top: share.top.mul_int(100), bottom: share.bottom }
}

fn along(own: Ratio, zero: Ratio, hundred: Ratio) -> Ratio {
  proved require not zero.value().is_same_as(hundred.value())
  claim result.value() == on_line(own.value(), zero.value(), hundred.value())

  percent(own.minus(zero), hundred.minus(zero))
}

fn cap(take points: Ratio) -> Ratio {
  claim result.value() == capped(points.value())

  if points.top.sign() < 0 { return Ratio(0) }
  if Ratio(100).is_below(points) { Ratio(100) } else { points }
}
