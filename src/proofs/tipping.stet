part of tipping

proof fn step_is_close(tip: [Int], beyond: [Int], divisor: Int, past: [Int]) {
  spec stay = (divisor - 1) * beyond.sum()

  require is_weighting(tip), is_weighting(beyond), tip.size == beyond.size, divisor > 0
  require is_multiple(mix(stay, tip, tip.sum(), beyond), past)

  claim is_close(tip, past, divisor)

  mixed = mix(stay, tip, tip.sum(), beyond)
  vector.sum_of_mix(stay, tip, tip.sum(), beyond)
  distance.part_way_moves_less(stay, tip, tip.sum(), beyond)
  distance.all_are_close(tip, beyond)
  distance.multiple_is_in_proportion(mixed, past)
  distance.proportion_keeps_closeness(tip, mixed, tip, past, divisor)
}

spec fn is_condition(condition: [Number], constant: Int, factors: [Int]) -> Bool {
  values(condition) == [constant] + factors + scaled(-1, factors)
}

spec fn are_move_conditions(conditions: [List<Number>], start: [Int], planes: [Plane]) -> Bool {
  count = start.size
  conditions.size == 2 + count + planes.size
    and is_condition(conditions[0], 0, ones(count))
    and is_condition(conditions[1], 0, scaled(-1, ones(count)))
    and (every at in 0..count { is_condition(conditions[2 + at], start[at], axis(at, count)) })
    and every at, plane in planes {
      plane.factors.size == count
        and is_condition(conditions[2 + count + at], inner(plane.vector(), start), plane.vector())
    }
}

// Each criterion's gain, less its loss.
spec fn net_of(unknowns: [Int], count: Int) -> [Int] {
  require count >= 0, unknowns.size == 1 + 2 * count

  mix(1, unknowns[1..1 + count], -1, unknowns[1 + count..])
}

spec fn end_of(start: [Int], unknowns: [Int]) -> [Int] {
  require unknowns.size == 1 + 2 * start.size

  mix(unknowns[0], start, 1, net_of(unknowns, start.size))
}

proof fn condition_is_height(
  condition: [Number],
  constant: Int,
  factors: [Int],
  start: [Int],
  unknowns: [Int],
) {
  require is_condition(condition, constant, factors),
    factors.size == start.size,
    unknowns.size == 1 + 2 * start.size
  claim inner(values(condition), unknowns)
    == inner(factors, end_of(start, unknowns)) + unknowns[0] * (constant - inner(factors, start))

  (gained, lost) = (unknowns[1..1 + start.size], unknowns[1 + start.size..])
  inner_in_three(constant, factors, scaled(-1, factors), unknowns[0], gained, lost)
  vector.flip_negates(factors, lost)
  vector.inner_of_mix(factors, 1, gained, -1, lost)
  vector.inner_of_mix(factors, unknowns[0], start, 1, net_of(unknowns, start.size))
}

proof fn inner_in_three(a: Int, f: [Int], g: [Int], b: Int, u: [Int], v: [Int]) {
  require f.size == u.size, g.size == v.size
  claim inner([a] + f + g, [b] + u + v) == a * b + inner(f, u) + inner(g, v)
}

proof fn conditions_hold_end(
  conditions: [List<Number>],
  start: [Int],
  planes: [Plane],
  unknowns: [Int],
) {
  require are_move_conditions(conditions, start, planes), unknowns.size == 1 + 2 * start.size

  spec end = end_of(start, unknowns)
  claim inner(values(conditions[0]), unknowns) == end.sum() - unknowns[0] * start.sum()
  claim inner(values(conditions[1]), unknowns) == unknowns[0] * start.sum() - end.sum()
  claim every at in 2..conditions.size {
    if is_within(end, planes, start.size) { inner(values(conditions[at]), unknowns) >= 0 }
  } by {
    if at < 2 + start.size {
      condition_is_height(conditions[at], start[at - 2], axis(at - 2, start.size), start, unknowns)
      vector.inner_of_axis(at - 2, start)
      vector.inner_of_axis(at - 2, end)
    } else {
      plane = planes[at - 2 - start.size].vector()
      condition_is_height(conditions[at], inner(plane, start), plane, start, unknowns)
    }
  }

  all = ones(start.size)
  condition_is_height(conditions[0], 0, all, start, unknowns)
  condition_is_height(conditions[1], 0, scaled(-1, all), start, unknowns)
  vector.flip_negates(all, start)
  vector.flip_negates(all, end)
  vector.inner_of_ones(all, end)
}

spec fn are_move_costs(costs: [Number], count: Int) -> Bool {
  costs.size == 2 * count and every at in 0..costs.size { costs[at].value() == Int(at < count) }
}

proof fn cost_is_gain(costs: [Number], scale: Int, gained: [Int], lost: [Int]) {
  require are_move_costs(costs, gained.size), gained.size == lost.size
  claim cost_of([scale] + gained + lost, costs) == gained.sum()

  all = ones(gained.size)
  inner_in_three(0, all, scaled(0, all), scale, gained, lost)
  vector.inner_of_ones(all, gained)
  vector.mix_of_inners(0, all, 0, all, lost)
}

proof fn answer_is_a_move(
  start: [Int],
  planes: [Plane],
  costs: [Number],
  conditions: [List<Number>],
  answer: [Int],
  move: Move,
) {
  require start.sum() > 0,
    are_move_costs(costs, start.size),
    are_move_conditions(conditions, start, planes)
  require meets(answer, costs.size, conditions),
    is_multiple(end_of(start, answer), move.end.vector())
  require move.scale.value() == answer[0], move.length.value() == cost_of(answer, costs)
  claim move.is_from(start)

  (gained, lost) = (answer[1..1 + start.size], answer[1 + start.size..])
  (end, reduced) = (end_of(start, answer), move.end.vector())
  cost_is_gain(costs, answer[0], gained, lost)
  conditions_hold_end(conditions, start, planes, answer)
  prove end.sum() == answer[0] * start.sum()
  prove every at in 0..start.size {
    changes(start, end)[at] == start.sum() * (gained[at] - lost[at])
  }

  distance.gains_at_most(changes(start, end), start.sum(), gained)
  prove weight_moved(start, end) * answer[0] <= gained.sum() * end.sum()

  distance.multiple_is_in_proportion(end, reduced)
  distance.proportion_keeps_distance(end, reduced, start)
}

proof fn no_move_is_shorter(
  start: [Int],
  planes: [Plane],
  costs: [Number],
  conditions: [List<Number>],
  answer: [Int],
  move: Move,
) {
  require start.sum() > 0,
    are_move_costs(costs, start.size),
    are_move_conditions(conditions, start, planes)
  require is_cheapest(answer, costs, conditions)
  require move.scale.value() == answer[0], move.length.value() == cost_of(answer, costs)
  claim every x: Vector {
    if is_within(x.entries, planes, start.size) { move.is_as_short(start, x.entries) }
  } by {
    move_has_unknowns(start, planes, costs, conditions, x.entries)
  }
}

// The unknowns that stand for the move from `start` to `x`.
spec fn unknowns_for(start: [Int], x: [Int]) -> [Int] {
  opaque

  [x.sum()]
    + changes(start, x).map(change => max(change, 0))
    + changes(start, x).map(change => max(-change, 0))
}

proof fn move_has_unknowns(
  start: [Int],
  planes: [Plane],
  costs: [Number],
  conditions: [List<Number>],
  x: [Int],
) {
  spec unknowns = unknowns_for(start, x)

  require start.sum() > 0,
    are_move_costs(costs, start.size),
    are_move_conditions(conditions, start, planes)
  require is_within(x, planes, start.size)

  claim meets(unknowns, costs.size, conditions) and unknowns[0] == x.sum()
  claim cost_of(unknowns, costs) == weight_moved(start, x)

  gained = changes(start, x).map(change => max(change, 0))
  lost = changes(start, x).map(change => max(-change, 0))
  cost_is_gain(costs, x.sum(), gained, lost)
  prove net_of(unknowns, start.size) == changes(start, x)

  end = end_of(start, unknowns)
  vector.multiple_by(end, start.sum(), x)
  vector.multiple_keeps_signs(end, x)
  prove end == scaled(start.sum(), x)
  vector.sum_of_mix(start.sum(), x, 0, x)
  prove every plane in planes { inner(plane.vector(), end) >= 0 } by {
    vector.multiple_keeps_side(end, x, plane.vector())
  }

  prove is_within(end, planes, start.size)
  conditions_hold_end(conditions, start, planes, unknowns)
}

spec fn is_above_any(x: [Int], planes: [Plane]) -> Bool {
  planes.any(plane => inner(plane.vector(), x) > 0)
}

spec fn has_contests(planes: [Plane], rows: [Row], ranks: [Int], first: Int, at: Int) -> Bool {
  0 <= first < rows.size
    and 0 <= at < rows.size
    and has_tie(planes, rows[at], rows[first])
    and (ranks.get(at) != 1 or has_tie(planes, rows[first], rows[at]))
}

spec fn has_tie(planes: [Plane], row: Row, other: Row) -> Bool {
  planes.any(plane => is_tie(plane.vector(), row, other))
}

// If a rival passes a leader, either it has passed the first leader, or that one has passed the
// other.
proof fn contests_suffice(planes: [Plane], rows: [Row], ranks: [Int], first: Int) {
  require every at in 0..rows.size { has_contests(planes, rows, ranks, first, at) }
  claim every x: Vector {
    if rows.all(row => row.numerators.size == x.entries.size)
        and is_overtaken(x.entries, rows, ranks) {
      is_above_any(x.entries, planes)
    }
  } by {
    prove every at, row in rows {
      is_above_any(x.entries, planes)
        or (not is_ahead(row, rows[first], x.entries)
          and (ranks.get(at) != 1 or not is_ahead(rows[first], row, x.entries)))
    } by {
      lead_is_above_tie(planes, row, rows[first], x.entries)
      lead_is_above_tie(planes, rows[first], row, x.entries)
    }

    // A rival that's ahead of a leader is ahead of the first leader, unless that one is too.
    prove every at, leader in rows {
      every rival in rows {
        is_above_any(x.entries, planes)
          or ranks.get(at) != 1
          or not is_ahead(rival, leader, x.entries)
      }
    } by {
      ranking.passes_one_of(rival, rows[first], leader, x.entries)
    }
  }
}

proof fn lead_is_above_tie(planes: [Plane], row: Row, other: Row, x: [Int]) {
  require row.numerators.size == other.numerators.size == x.size
  claim if has_tie(planes, row, other) and is_ahead(row, other, x) { is_above_any(x, planes) }

  if planes.find_where(plane => is_tie(plane.vector(), row, other)) is some(at) {
    space.height_is_lead(planes[at].vector(), row, other, x)
  }
}

proof fn shorter_is_as_short(move: Move, other: Move, start: [Int]) {
  require move.is_from(start), other.is_from(start)
  claim every x: Vector {
    if move.length.value() * other.scale.value() <= other.length.value() * move.scale.value()
        and x.entries.sum() > 0
        and other.is_as_short(start, x.entries) {
      move.is_as_short(start, x.entries)
    }
  }
}

proof fn end_is_as_near(move: Move, start: [Int]) {
  spec end = move.end.vector()

  require move.is_from(start)

  claim every x: Vector {
    if x.entries.sum() > 0 and move.is_as_short(start, x.entries) {
      is_as_near(start, end, x.entries)
    }
  }
}
