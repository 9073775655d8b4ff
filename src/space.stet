// Turns a scorecard's limits and items into geometry, and points back into weights.

import big { Integer }
import ./geometry/distance { is_in_proportion }
import ./geometry/number { Number, combine, values }
import ./geometry/plane { Plane, Point, clears }
import ./geometry/region { Region }
import ./geometry/vector { Vector, axis, inner, is_weighting, mix, ones, scaled }
import ./limit { Limit, Term, obeys, part_of, position }
import ./ranking { is_ahead }
import ./row { Row }
import ./weights { Weights }

part proofs/space

// Returns planes that the permitted weights are on or above.
pub fn limit_planes(limits: [Limit], criteria: [Text]) -> List<Plane> {
  claim every weights: Weights {
    if weights.parts.size == criteria.size {
      clears(weights.vector(), result) == limits.all(limit => obeys(weights, limit, criteria))
    }
  }

  limits.flat_map(limit => planes_of(limit, criteria))
}

fn planes_of(limit: Limit, criteria: [Text]) -> List<Plane> {
  claim every weights: Weights {
    if weights.parts.size == criteria.size {
      clears(weights.vector(), result) == obeys(weights, limit, criteria)
    }
  }

  // The weights add up to 1, so taking the bound from every factor takes it from the sum.
  var factors = List.filled(criteria.size, Number(limit.bound).negated())
  proof bound_is_taken(values(factors), limit.bound, criteria)
  for done, term in limit.terms {
    // The factors stand for the terms so far, less the bound.
    invariant gives_surplus(values(factors), limit.terms[..done], limit.bound, criteria)

    spec before = values(factors)
    at = position(term.criterion, criteria)
    factors[at] = factors[at].plus(Number(term.factor))
    proof term_is_added(before, values(factors), at, limit, done, criteria)
  }

  plane = Plane(factors)
  proof surplus_decides(plane.vector(), limit, criteria)
  match limit.relation {
    :at_least => [plane]
    :at_most => [plane.flipped()]
    :exactly => [plane, plane.flipped()]
  }
}

// Past either of these, linear programs search better than corners do, as timed on random scores.
const most_criteria = 14
const most_corners = 1_000

// Returns the weights that are on or above the planes, or none if their corners aren't worth
// listing. Each further criterion can double them, and makes each cut add more.
pub fn region_above(planes: [Plane], criterion_count: Size) -> Region? {
  claim if result is some(region) {
    region.shape.size == criterion_count and is_cut_by(region, planes)
  }

  if criterion_count > most_criteria { return none }

  var region = Region.everything(criterion_count)
  proof nothing_is_cut(region)
  for done, plane in planes {
    spec before = region
    region = region.split(plane).above
    proof one_more_is_cut(before, region, planes, done)
    if region.corners.size > most_corners { return none }
  }

  region
}

// The region holds exactly the weights that are on or above the planes.
pub spec fn is_cut_by(region: Region, planes: [Plane]) -> Bool {
  opaque

  every x: Vector {
    region.shape.holds(x.entries) == is_within(x.entries, planes, region.shape.size)
  }
}

pub spec fn is_within(x: [Int], planes: [Plane], criterion_count: Int) -> Bool {
  x.size == criterion_count and is_weighting(x) and clears(x, planes)
}

// Returns the plane where two items tie. Above it, `item` is ahead of `other`.
pub fn tie_plane(item: Row, other: Row) -> Plane {
  claim is_tie(result.vector(), item, other)

  Plane(combine(other.denominator, item.numerators, item.denominator.negated(), other.numerators))
}

pub spec fn is_tie(plane: [Int], item: Row, other: Row) -> Bool {
  item.numerators.size == other.numerators.size and plane == tie_of(item, other)
}

// The differences between two items' points, times both their denominators.
pub spec fn tie_of(item: Row, other: Row) -> [Int] {
  mix(other.denominator.value(), item.vector(), -item.denominator.value(), other.vector())
}

pub fn point_at(weights: Weights) -> Point {
  claim is_in_proportion(weights.vector(), result.vector())

  parts = weights.parts.map(part => Number.from_big(part))
  point = Point(parts)
  proof distance.multiple_is_in_proportion(weights.vector(), point.vector())
  point
}

pub fn weights_at(point: Point) -> Weights {
  claim is_in_proportion(point.vector(), result.vector()), is_weighting(point.vector())

  parts = point.parts.map(part => part.to_big())
  weights = Weights.from_big(parts) catch e { panic("at a point, {e}") }
  proof shares_are_in_proportion(point.vector(), parts, weights)
  weights
}
