// Finds rounder weights that do the same job, since a person has to read them.

import ./number { Number }
import ./plane { Plane, Point }

// Weights are tried in tenths, then twentieths and so on.
const wholes = [10, 20, 100, 200, 1_000, 10_000, 100_000, 1_000_000]

// Returns a round point that's on or above each of `limits`, and on the same side of each of
// `planes` as `point` is. If it finds none that's shorter to write, it returns `point`.
pub fn rounded(point: Point, limits: [Plane], planes: [Plane]) -> Point {
  for whole in wholes {
    if point.parts.all(part => part.minus(Number(whole)).sign() < 0) { break }

    near = nearby(point, whole)
    is_permitted = limits.all(limit => limit.side(near) >= 0)
    if is_permitted and planes.all(plane => plane.side(near) == plane.side(point)) { return near }
  }

  point
}

// Rounds each part down, and gives what's left over to those that lost the most.
fn nearby(point: Point, whole: Int) -> Point {
  ideal = point.rough.map(weight => weight * F64(whole))
  var parts = ideal.map(part => part.floor().to_int() else panic("a weight is at most 1"))
  neediest = List.filled_by(parts.size, at => at).sorted_by(at => F64(parts[at]) - ideal[at])
  for at in neediest.first_items(whole - parts.sum()) { parts[at] += 1 }

  Point(parts.map(part => Number(part)))
}
