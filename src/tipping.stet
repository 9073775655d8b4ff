// Finds the nearest permitted weights at which a leader is about to be overtaken.

import ./geometry/distance { changes, gains, is_as_near, is_close, is_in_proportion, weight_moved }
import ./geometry/number { Number, combine, dot, sum, values }
import ./geometry/plane { Plane, Point }
import ./geometry/vector { Vector, inner, is_multiple, is_weighting, mix }
import ./ranking { Item }
import ./simplex { cheapest }
import ./space { region_above, tie_plane }

part proofs/tipping

// A rival is level with a leader at `point`, and ahead of it everywhere from there to `beyond`.
pub data Tipping { point: Point, beyond: Point }

// `ranks` are the items' ranks at `current`. Returns none if no leader can be overtaken.
pub fn nearest_tipping(items: [Item], ranks: [Int], current: Point, limits: [Plane]) -> Tipping? {
  claim if result is some(found) { is_weighting(found.beyond.vector()) }

  region = region_above(limits, current.parts.size)
  var nearest: (Move, Point)? = none
  for contest in contests(items, ranks) {
    invariant if nearest is some((_, beyond)) { is_weighting(beyond.vector()) }

    // A rival that can only ever draw level doesn't take the lead.
    wins = region.corners.filter(corner => contest.side(corner.point) > 0)
    clearest_win = wins.max_by(corner => contest.rough_height(corner.point)) else continue

    move = shortest_move(current, limits + [contest])
    if nearest is some((shortest, _)) and not move.is_shorter_than(shortest) { continue }
    nearest = (move, clearest_win.point)
  }

  (move, beyond) = try nearest
  Tipping { point: move.end, beyond }
}

// Returns planes above which some leader has been overtaken. The first leader stands for them all,
// since any that's neither ahead of it nor behind it at any permitted weights shares its fate.
fn contests(items: [Item], ranks: [Int]) -> List<Plane> {
  first = ranks.find(1) else return []
  var planes = List<Plane>()
  for at, item in items {
    planes.push(tie_plane(item, items[first]))
    if ranks[at] == 1 { planes.push(tie_plane(items[first], item)) }
  }

  planes
}

// A move takes `length / scale` of the starting point's parts from some criteria to others.
type Move { end: Point, length: Number, scale: Number }

fn Move.is_shorter_than(self, other: Move) -> Bool {
  @length.times(other.scale).minus(other.length.times(@scale)).sign() < 0
}

// Returns the shortest move that ends on or above all the planes. Some weights have to be there.
fn shortest_move(start: Point, planes: [Plane]) -> Move {
  // The unknowns are what each criterion gains, and then what each one loses.
  count = start.parts.size
  zeros = List.filled(count, Number(0))
  ones = List.filled(count, Number(1))
  costs = ones + zeros

  // The gains equal the losses, and no weight goes below 0.
  balance = condition(Number(0), ones)
  var conditions: List<List<Number>> = [balance, balance.map(factor => factor.negated())]
  for own, part in start.parts {
    conditions.push(condition(part, List.filled_by(count, at => Number(Int(at == own)))))
  }

  for plane in planes {
    conditions.push(condition(plane.height(start), plane.factors))
  }

  answer = cheapest(costs, conditions) else panic("no move reaches weights that are known to exist")
  scale = answer[0]
  changes = List.filled_by(count, at => answer[1 + at].minus(answer[1 + count + at]))
  end = Point(combine(scale, start.parts, Number(1), changes))
  Move { end, length: dot(costs, answer[1..]), scale }
}

// Says that `start`, plus each factor times its criterion's change, is at least 0.
fn condition(start: Number, factors: [Number]) -> List<Number> {
  [start] + factors + factors.map(factor => factor.negated())
}

// Returns the point that's 1 / `divisor` of the way from the tipping point to `beyond`.
pub fn Tipping.step_past(self, divisor: Number) -> Point {
  proved require is_weighting(@point.vector()), is_weighting(@beyond.vector()), divisor.value() > 0
  claim result.parts.size == @point.parts.size,
    is_close(@point.vector(), result.vector(), divisor.value())

  stay = divisor.minus(Number(1)).times(sum(@beyond.parts))
  past = Point(combine(stay, @point.parts, sum(@point.parts), @beyond.parts))
  proof step_is_close(@point.vector(), @beyond.vector(), divisor.value(), past.vector())
  past
}
