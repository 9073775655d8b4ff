// Finds the nearest permitted weights at which a leader is about to be overtaken.

import ./geometry/distance { changes, is_as_near, is_close, is_in_proportion, weight_moved }
import ./geometry/number { Number, combine, dot, sum, unit, values }
import ./geometry/plane { Plane, Point }
import ./geometry/shortening { with_stand_ins }
import ./geometry/vector { Vector, axis, inner, is_multiple, is_weighting, mix, ones, scaled }
import ./ranking { is_ahead }
import ./row { Row }
import ./simplex { cheapest, cost_of, is_cheapest, meets }
import ./space { is_tie, is_within, tie_plane }
import ./witness { find_witness }

part proofs/tipping

// A rival is level with a leader at `point`, and ahead of it everywhere from there to `beyond`.
pub data Tipping { point: Point, beyond: Point }

// Both points are weights, and the first is in the proportions of `x`.
pub spec fn Tipping.is_at(self, x: [Int]) -> Bool {
  is_weighting(@point.vector())
    and is_weighting(@beyond.vector())
    and is_in_proportion(@point.vector(), x)
}

// At `x`, some row is ahead of one that `ranks` puts first.
pub spec fn is_overtaken(x: [Int], rows: [Row], ranks: [Int]) -> Bool {
  any at, leader in rows {
    ranks.get(at) == 1 and any rival in rows { is_ahead(rival, leader, x) }
  }
}

// `ranks` are the rows' ranks at `current`. Returns none if no leader can be overtaken.
pub fn nearest_tipping(rows: [Row], ranks: [Int], current: Point, limits: [Plane]) -> Tipping? {
  proved require current.vector().sum() > 0, ranks.size == rows.size
  proved require every row in rows { row.numerators.size == current.parts.size }
  claim if result is some(found) { is_weighting(found.beyond.vector()) }
  claim every x: Vector {
    if is_within(x.entries, limits, current.parts.size) and is_overtaken(x.entries, rows, ranks) {
      result is some(found) and is_as_near(current.vector(), found.point.vector(), x.entries)
    }
  }

  var nearest: (Move, Point)? = none
  all = contests(rows, ranks)
  for done, contest in all {
    invariant if nearest is some((shortest, beyond)) {
      shortest.is_from(current.vector()) and is_weighting(beyond.vector())
    }

    invariant every x: Vector {
      if is_within(x.entries, limits, current.parts.size) and is_above_any(x.entries, all[..done]) {
        nearest is some((shortest, _)) and shortest.is_as_short(current.vector(), x.entries)
      }
    }

    // A rival that can only ever draw level doesn't take the lead.
    clearest_win = find_witness(limits, [contest], current.parts.size) else continue
    move = shortest_move(current, limits + with_stand_ins([contest], plane => plane))
    if nearest is some((shortest, _)) {
      proof shorter_is_as_short(shortest, move, current.vector())
      proof shorter_is_as_short(move, shortest, current.vector())
      if not move.is_shorter_than(shortest) { continue }
    }

    nearest = (move, clearest_win)
  }

  (move, beyond) = try nearest
  proof end_is_as_near(move, current.vector())
  Tipping { point: move.end, beyond }
}

// Returns planes above which some leader has been overtaken. The first leader stands for them all,
// since any that's neither ahead of it nor behind it at any permitted weights shares its fate.
fn contests(rows: [Row], ranks: [Int]) -> List<Plane> {
  claim every x: Vector {
    if rows.all(row => row.numerators.size == x.entries.size)
        and is_overtaken(x.entries, rows, ranks) {
      is_above_any(x.entries, result)
    }
  }

  first = ranks.find(1) else return []
  var planes = List<Plane>()
  for at, row in rows {
    planes.push(tie_plane(row, rows[first]))
    if ranks[at] == 1 { planes.push(tie_plane(rows[first], row)) }
  }

  proof contests_suffice(planes, rows, ranks, first)
  planes
}

// A move takes `length / scale` of the starting point's parts from some criteria to others.
type Move { end: Point, length: Number, scale: Number }

// The move's end is no further from `start` than its length says.
spec fn Move.is_from(self, start: [Int]) -> Bool {
  end = @end.vector()
  end.size == start.size
    and end.sum() > 0
    and @scale.value() > 0
    and weight_moved(start, end) * @scale.value() <= @length.value() * end.sum()
}

// The move is no longer than the one from `start` to `x`.
spec fn Move.is_as_short(self, start: [Int], x: [Int]) -> Bool {
  @length.value() * x.sum() <= weight_moved(start, x) * @scale.value()
}

fn Move.is_shorter_than(self, other: Move) -> Bool {
  @length.times(other.scale).minus(other.length.times(@scale)).sign() < 0
}

// Returns the shortest move that ends on or above all the planes. Some weights have to be there.
fn shortest_move(start: Point, planes: [Plane]) -> Move {
  proved require start.vector().sum() > 0
  claim result.is_from(start.vector())
  claim every x: Vector {
    if is_within(x.entries, planes, start.parts.size) {
      result.is_as_short(start.vector(), x.entries)
    }
  }

  // The unknowns are what each criterion gains, and then what each one loses.
  count = start.parts.size
  costs = List.filled(count, Number(1)) + List.filled(count, Number(0))
  conditions = move_conditions(start, planes)
  answer = cheapest(costs, conditions) else panic("no move reaches weights that are known to exist")
  scale = answer[0]
  net = List.filled_by(count, at => answer[1 + at].minus(answer[1 + count + at]))
  prove values(net) == net_of(values(answer), count)
  end = Point(combine(scale, start.parts, Number(1), net))
  move = Move { end, length: dot(costs, answer[1..]), scale }

  proof {
    simplex.cost_skips_first(answer, costs)
    answer_is_a_move(start.vector(), planes, costs, conditions, values(answer), move)
    no_move_is_shorter(start.vector(), planes, costs, conditions, values(answer), move)
  }

  move
}

// Says that the gains equal the losses, no weight goes below 0, and the move clears the planes.
fn move_conditions(start: Point, planes: [Plane]) -> List<List<Number>> {
  claim are_move_conditions(result, start.vector(), planes)

  count = start.parts.size
  no_loss = condition(Number(0), List.filled(count, Number(1)))
  no_gain = condition(Number(0), List.filled(count, Number(-1)))
  floors = List.filled_by(count, own => condition(start.parts[own], unit(own, count)))
  limits = planes.map(plane => condition(plane.height(start), plane.factors))

  proof {
    prove values(List.filled(count, Number(1))) == ones(count)
    prove values(List.filled(count, Number(-1))) == scaled(-1, ones(count))
  }

  [no_loss, no_gain] + floors + limits
}

// Says that `start`, plus each factor times its criterion's change, is at least 0.
fn condition(start: Number, factors: [Number]) -> List<Number> {
  claim is_condition(result, start.value(), values(factors))

  [start] + factors + factors.map(factor => factor.negated())
}

// Returns the point that's 1 / `divisor` of the way from the tipping point to `beyond`.
pub fn Tipping.step_past(self, divisor: Number) -> Point {
  proved require is_weighting(@point.vector()), is_weighting(@beyond.vector()), divisor.value() > 0
  claim result.parts.size == @point.parts.size,
    is_close(@point.vector(), result.vector(), divisor.value())

  stay = divisor.minus(Number(1)).times(sum(@beyond.parts))
  past = Point(combine(stay, @point.parts, sum(@point.parts), @beyond.parts))
  proof step_is_close(@point.vector(), @beyond.vector(), divisor.value(), past.vector())
  past
}
