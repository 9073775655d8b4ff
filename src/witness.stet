// Finds permitted weights that clear some planes, by a linear program. It never lists corners, of
// which the permitted weights may have twice as many for each further criterion.

import ./geometry/number { Number, values }
import ./geometry/plane { Plane, Point, all_flipped, clears }
import ./geometry/shortening { is_easier, is_long, with_stand_ins }
import ./geometry/vector { Vector, inner, is_multiple }
import ./simplex { cheapest, meets }
import ./space { is_within }

part proofs/witness

// `x` is on or above each of `limits`, and strictly above each of `goals`.
pub spec fn is_witness(x: [Int], limits: [Plane], goals: [Plane], criterion_count: Int) -> Bool {
  is_within(x, limits, criterion_count) and every goal in goals { inner(goal.vector(), x) > 0 }
}

// Returns the witness that clears its nearest goal by the most, or none if there's no witness. A
// long goal's height is measured on its short stand-in.
pub fn find_witness(limits: [Plane], goals: [Plane], criterion_count: Size) -> Point? {
  require limits.all(limit => limit.factors.size == criterion_count)
  require goals.size > 0, goals.all(goal => goal.factors.size == criterion_count)
  claim if result is some(point) { is_witness(point.vector(), limits, goals, criterion_count) }
  claim every x: Vector {
    if is_witness(x.entries, limits, goals, criterion_count) { result is not none }
  }

  // The unknowns are proportions, so any witness can be scaled up until it clears each goal by 1.
  // The clearest is the one with the smallest sum.
  conditions = above_each(1, goals) + above_each(0, limits)
  proof witnesses_meet(conditions, limits, goals, criterion_count)
  answer = try cheapest(List.filled(criterion_count, Number(1)), conditions)
  point = Point(answer[1..])
  proof answer_is_witness(conditions, limits, goals, values(answer), point.vector())
  point
}

// Returns permitted weights that are on or below each of the planes, or none if there aren't any.
pub fn find_not_above(limits: [Plane], planes: [Plane], criterion_count: Size) -> Point? {
  require planes.all(plane => plane.factors.size == criterion_count)
  claim every x: Vector {
    if is_within(x.entries, limits, criterion_count)
        and every plane in planes { inner(plane.vector(), x.entries) <= 0 } {
      result is not none
    }
  }

  // Because of its stand-in, weights that only had to reach a long plane would stop barely past it.
  // That's no tie for a caller to notice, yet no round weights would do. So these try to clear it.
  goals = all_flipped(planes)
  if planes.any(is_long) {
    if find_witness(limits, goals, criterion_count) is some(point) { return point }
  }

  // A witness needs some goal, so this gives it one that all weights clear.
  all_above = Plane(List.filled(criterion_count, Number(1)))
  proof reaching_is_witness(limits, goals, all_above)
  find_witness(goals + limits, [all_above], criterion_count)
}

// Says that the unknowns are at least this far above each plane and each stand-in.
fn above_each(height: Size, planes: [Plane]) -> List<List<Number>> {
  claim has_each(result, height, planes)
  claim every condition in result { stands_for_any(condition, height, planes) }

  with_stand_ins(planes, plane => at_least(height, plane))
}

// Says that the unknowns are at least this far above the plane.
fn at_least(height: Size, plane: Plane) -> List<Number> {
  claim is_at_least(result, height, plane)

  [Number(-height)] + plane.factors
}
