// Planes with short factors, which stand in for those with long ones. Points on a long price list
// have thousands of bits, and each pivot of a linear program would multiply hundreds of those.

import ./number { Number, largest_size }
import ./plane { Plane }
import ./vector { Vector, inner, inner_rises, is_weighting, mix_of_inners, scaled }

// A short plane's factors are about this large, so that a product of a few seldom outgrows an i128.
const most = 1 << 31

// Factors that fit an Int, as a limit's do, aren't worth shortening.
pub fn is_long(plane: Plane) -> Bool { plane.factors.any(factor => factor.to_int() is none) }

// Converts the planes for a linear program, in the order that suits the solver. Each long plane has
// a stand-in in its place, and moves to the end. The solver takes its conditions in order, so only
// its last pivots work on long numbers. A stand-in rules out no weights that its plane permits.
//
// This takes `convert` so that short planes needn't be copied, which would slow a small program.
pub fn with_stand_ins<T: Owned>(planes: [Plane], convert: fn(Plane) -> T) -> List<T> {
  var first = List<T>(), last = List<T>()
  first.reserve(planes.size)
  for plane in planes {
    if is_long(plane) {
      first.push(convert(stand_in(plane)))
      last.push(convert(plane))
    } else {
      first.push(convert(plane))
    }
  }

  first.append(last)
  first
}

// Any weights that are on or above `plane` are on or above `easier`, and likewise if they're above.
pub spec fn is_easier(easier: [Int], plane: [Int]) -> Bool {
  easier.size == plane.size and every x: Vector {
    if is_weighting(x.entries) and x.entries.size == plane.size {
      inner(plane, x.entries).sign() <= inner(easier, x.entries).sign()
    }
  }
}

// Returns a short plane that's nearly the same, with each factor rounded up.
fn stand_in(plane: Plane) -> Plane {
  claim is_easier(result.vector(), plane.vector())

  unit = largest_size(plane.factors).divided_by(Number(most)).plus(Number(1))
  short = Plane(plane.factors.map(factor => factor.divided_up(unit)))
  proof rounding_up_eases(short, plane, unit.value())
  short
}

proof fn rounding_up_eases(short: Plane, plane: Plane, unit: Int) {
  require unit > 0, short.factors.size == plane.factors.size
  require every at, factor in plane.vector() { factor <= unit * short.vector()[at] }
  claim is_easier(short.vector(), plane.vector())

  prove every x: Vector {
    if is_weighting(x.entries) and x.entries.size == plane.factors.size {
      inner(plane.vector(), x.entries).sign() <= inner(short.vector(), x.entries).sign()
    }
  } by {
    inner_rises(plane.vector(), scaled(unit, short.vector()), x.entries)
    mix_of_inners(unit, short.vector(), 0, short.vector(), x.entries)
  }
}
