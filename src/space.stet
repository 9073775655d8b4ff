// Turns a scorecard's limits and items into geometry, and points back into weights.

import ./geometry/number { Number }
import ./geometry/plane { Plane, Point }
import ./geometry/region { Region }
import ./limit { Limit, position }
import ./ranking { Item }
import ./weights { Weights }

// Returns planes that the permitted weights are on or above.
pub fn limit_planes(limits: [Limit], criteria: [Text]) -> List<Plane> {
  var planes = List<Plane>()
  for limit in limits {
    // The weights add up to 1, so taking the bound from every factor takes it from the sum.
    var factors = List.filled(criteria.size, Number(limit.bound).negated())
    for term in limit.terms {
      edit factor = factors[position(term.criterion, criteria)]
      factor = factor.plus(Number(term.factor))
    }

    plane = Plane(factors)
    match limit.relation {
      :at_least => planes.push(plane)
      :at_most => planes.push(plane.flipped())
      :exactly => planes.extend([plane, plane.flipped()])
    }
  }

  planes
}

pub fn region_above(planes: [Plane], criterion_count: Size) -> Region {
  var region = Region.everything(criterion_count)
  for plane in planes { region = region.split(plane).above }

  region
}

// Returns the plane where two items tie. Above it, `item` is ahead of `other`.
pub fn tie_plane(item: Item, other: Item) -> Plane {
  Plane(
    List.filled_by(item.scores.size, at => Number(item.scores[at]).minus(Number(other.scores[at])))
  )
}

pub fn point_at(weights: Weights) -> Point {
  Point(weights.parts.map(part => Number.from_big(part)))
}

pub fn weights_at(point: Point) -> Weights {
  Weights.from_big(point.parts.map(part => part.to_big())) catch e { panic("at a point, {e}") }
}
