// How claims measure a change to the weights. Nothing here runs.

import ./vector { Scalar, inner, is_multiple, is_weighting, mix, scaled, sum_of_mix }

// The weight that moves on the way from `start` to `end`, times both their sums. It's the total
// that the gaining criteria gain.
pub spec fn weight_moved(start: [Int], end: [Int]) -> Int {
  opaque

  claim result >= 0

  gains(changes(start, end))
}

// Each criterion's change, times both the sums.
pub spec fn changes(start: [Int], end: [Int]) -> [Int] { mix(start.sum(), end, -end.sum(), start) }

pub spec fn gains(amounts: [Int]) -> Int { amounts.sum(amount => max(amount, 0)) }

// It takes no more weight to reach `x` than to reach `y`.
pub spec fn is_as_near(start: [Int], x: [Int], y: [Int]) -> Bool {
  weight_moved(start, x) * y.sum() <= weight_moved(start, y) * x.sum()
}

// At most 1 / `divisor` of the weight moves.
pub spec fn is_close(start: [Int], end: [Int], divisor: Int) -> Bool {
  weight_moved(start, end) * divisor <= start.sum() * end.sum()
}

// The two stand for the same weights.
pub spec fn is_in_proportion(u: [Int], v: [Int]) -> Bool {
  opaque

  claim if result { u.size == v.size and u.sum() > 0 and v.sum() > 0 }

  u.size == v.size
    and u.sum() > 0
    and v.sum() > 0
    and every at in 0..u.size { u[at] * v.sum() == v[at] * u.sum() }
}

pub proof fn multiple_is_in_proportion(u: [Int], v: [Int]) {
  require is_multiple(u, v), u.sum() > 0
  claim is_in_proportion(u, v)

  prove every factor: Scalar {
    if factor.value > 0 and u == scaled(factor.value, v) { is_in_proportion(u, v) }
  } by {
    sum_of_mix(factor.value, v, 0, v)
  }
}

pub proof fn gains_scale(a: Int, u: [Int], b: Int, v: [Int]) {
  require a > 0, b > 0, u.size == v.size, every at in 0..u.size { a * u[at] == b * v[at] }
  claim a * gains(u) == b * gains(v)

  last = u.size - 1
  if last >= 0 {
    gains_scale(a, u[..last], b, v[..last])
    prove a * max(u[last], 0) == b * max(v[last], 0)
  }
}

pub proof fn proportion_keeps_distance(u: [Int], v: [Int], w: [Int]) {
  require is_in_proportion(u, v), w.size == u.size
  claim v.sum() * weight_moved(u, w) == u.sum() * weight_moved(v, w)
  claim v.sum() * weight_moved(w, u) == u.sum() * weight_moved(w, v)

  unfold is_in_proportion(u, v)

  gains_scale(v.sum(), changes(u, w), u.sum(), changes(v, w))
  gains_scale(v.sum(), changes(w, u), u.sum(), changes(w, v))
}

// A point that's part of the way to `end` has moved that part of the weight.
pub proof fn part_way_moves_less(a: Int, start: [Int], b: Int, end: [Int]) {
  require b > 0, start.size == end.size
  claim weight_moved(start, mix(a, start, b, end)) == b * weight_moved(start, end)

  sum_of_mix(a, start, b, end)
  gains_scale(1, changes(start, mix(a, start, b, end)), b, changes(start, end))
}

pub proof fn gains_at_most(u: [Int], factor: Int, v: [Int]) {
  require factor >= 0,
    u.size == v.size,
    every at in 0..u.size { v[at] >= 0 and u[at] <= factor * v[at] }
  claim gains(u) <= factor * v.sum()

  last = u.size - 1
  if last >= 0 { gains_at_most(u[..last], factor, v[..last]) }
}

// No more than all of the weight can move.
pub proof fn all_are_close(start: [Int], end: [Int]) {
  require is_weighting(start), is_weighting(end), start.size == end.size
  claim is_close(start, end, 1)

  gains_at_most(changes(start, end), start.sum(), end)
}

// Some weight has to move to cross a plane.
pub proof fn crossing_moves_weight(start: [Int], end: [Int], plane: [Int]) {
  require start.sum() > 0, end.sum() > 0, plane.size == start.size == end.size
  require inner(plane, start) <= 0 < inner(plane, end)
  claim weight_moved(start, end) > 0

  unfold weight_moved(start, end)
  if weight_moved(start, end) == 0 {
    prove every at in 0..start.size { changes(start, end)[at] <= 0 }
    vector.inner_of_mix(plane, end.sum(), start, -start.sum(), end)
    vector.weighting_or_nothing(changes(end, start), plane)
  }
}

pub proof fn proportion_keeps_closeness(
  start: [Int],
  end: [Int],
  new_start: [Int],
  new_end: [Int],
  divisor: Int,
) {
  require is_in_proportion(start, new_start), is_in_proportion(end, new_end), start.size == end.size
  require is_close(start, end, divisor)
  claim is_close(new_start, new_end, divisor)

  proportion_keeps_distance(start, new_start, end)
  proportion_keeps_distance(end, new_end, new_start)
}

pub proof fn proportion_keeps_nearness(
  start: [Int],
  x: [Int],
  new_start: [Int],
  new_x: [Int],
  y: [Int],
) {
  require is_in_proportion(start, new_start),
    is_in_proportion(x, new_x),
    start.size == x.size == y.size
  require y.sum() > 0, is_as_near(start, x, y)
  claim is_as_near(new_start, new_x, y)

  proportion_keeps_distance(x, new_x, start)
  vector.ratios_in_order(
    weight_moved(start, new_x),
    new_x.sum(),
    weight_moved(start, x),
    x.sum(),
    weight_moved(start, y),
    y.sum(),
  )
  proportion_keeps_distance(start, new_start, new_x)
  proportion_keeps_distance(start, new_start, y)
  prove start.sum()
      * (weight_moved(new_start, new_x) * y.sum() - weight_moved(new_start, y) * new_x.sum())
    == new_start.sum()
      * (weight_moved(start, new_x) * y.sum() - weight_moved(start, y) * new_x.sum())
}
