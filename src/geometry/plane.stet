// Points and planes in the space of weights. Each has exact numbers, an estimate that can settle
// most questions sooner, and floats for choices that can't make an answer wrong.

import ./estimate { Estimate, dot_sign }
import ./number { Number, dot, largest_size, reduce, sum, values }
import ./vector { Vector, flip_negates, inner, is_multiple, scaled }

// Weights in the proportions of `parts`, which aren't negative and aren't all 0.
pub type Point {
  pub readonly parts: List<Number>,
  pub readonly rough: List<F64>,
  estimate: Estimate,
}
  claim @estimate.is_of(values(@parts))

pub spec fn Point.vector(self) -> [Int] { values(@parts) }

pub fn Point.new(take parts: List<Number>) -> Point {
  claim is_multiple(values(parts), result.vector())

  reduce(edit parts)
  whole = sum(parts)
  rough = parts.map(part => part.float_ratio(whole))
  estimate = Estimate(parts)
  Point { parts, rough, estimate }
}

// The weights at which the sum of each factor times its weight is 0. That sum is a point's
// *height*, so points lie above, on or below the plane. A rough height is off by at most
// `tolerance`.
pub type Plane {
  pub readonly factors: List<Number>,
  rough: List<F64>,
  pub readonly tolerance: F64,
  estimate: Estimate,
}
  claim @estimate.is_of(values(@factors))

pub spec fn Plane.vector(self) -> [Int] { values(@factors) }

// `x` is on or above each of the planes.
pub spec fn clears(x: [Int], planes: [Plane]) -> Bool {
  every plane in planes { inner(plane.vector(), x) >= 0 }
}

pub fn Plane.new(take factors: List<Number>) -> Plane {
  claim result.factors == factors

  unit = rough_unit(factors)
  rough = factors.map(factor => factor.float_ratio(unit))
  var largest = 0.0
  for factor in rough { largest = max(largest, factor.abs()) }

  // The weights add up to 1, so the sizes of a height's terms add up to at most `largest`. A term's
  // two floats are each off by at most 2 epsilons, and its product and each addition round by half
  // of one. This allows twice all that.
  tolerance = largest * F64.epsilon() * F64(factors.size + 9)
  estimate = Estimate(factors)
  Plane { factors, rough, tolerance, estimate }
}

// Large factors may not fit in a float, so their rough heights are measured against the largest.
fn rough_unit(factors: [Number]) -> Number {
  if factors.all(factor => factor is :small(_)) { Number(1) } else { largest_size(factors) }
}

pub fn Plane.flipped(self) -> Plane {
  claim result.vector() == scaled(-1, @vector())

  factors = @factors.map(factor => factor.negated())
  estimate = Estimate(factors)
  Plane { factors, rough: @rough.map(factor => -factor), tolerance: @tolerance, estimate }
}

// Returns the planes the other way up.
pub fn all_flipped(planes: [Plane]) -> List<Plane> {
  claim result.size == planes.size
  claim every at, plane in planes { result[at].factors.size == plane.factors.size }
  claim every x: Vector {
    every at, plane in planes {
      inner(result[at].vector(), x.entries) == -inner(plane.vector(), x.entries)
    }
  } by {
    if x.entries.size == plane.factors.size { flip_negates(plane.vector(), x.entries) }
  }

  planes.map(plane => plane.flipped())
}

// Returns the point's height, times the sum of its parts.
pub fn Plane.height(self, point: Point) -> Number { dot(@factors, point.parts) }

pub fn Plane.rough_height(self, point: Point) -> F64 {
  var height = 0.0
  for at, factor in @rough { height += factor * point.rough[at] }

  height
}

// Returns 1 if the point is above the plane, 0 if it's on it and -1 if it's below.
pub inline fn Plane.side(self, point: Point) -> Int {
  claim result == inner(@vector(), point.vector()).sign()

  dot_sign(@estimate, point.estimate, proof_only(@factors), proof_only(point.parts))
    else @height(point).sign()
}
