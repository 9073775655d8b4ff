// What it means for some points to be the corners of a convex set of weights. The search only looks
// at corners, and the lemmas here say why that's enough. Nothing here runs.

import ./vector { Vector, axis, inner, inner_of_axis, inner_of_mix, is_weighting, mix, scaled }

part proofs/corners, proofs/cuts, proofs/edges

// The weights that are on or above every wall. Wall k, for each criterion k, is where it has none.
// These are claims because Stet can't build a program if they're a `where`.
pub spec type Shape { pub readonly size: Int, pub readonly walls: List<List<Int>> }
  claim 0 <= @size <= @walls.size
  claim every at in 0..@walls.size { @walls[at].size == @size }
  claim every at in 0..min(@size, @walls.size) { @walls[at] == axis(at, @size) }

pub spec fn Shape.height(self, wall: Int, x: [Int]) -> Int {
  if 0 <= wall < @walls.size { inner(@walls[wall], x) } else { 0 }
}

pub spec fn Shape.holds(self, x: [Int]) -> Bool {
  x.size == @size and is_weighting(x) and every wall in 0..@walls.size { @height(wall, x) >= 0 }
}

// `y` is on every wall that `x` is on, so it's in the smallest face that holds `x`.
pub spec fn Shape.follows(self, y: [Int], x: [Int]) -> Bool {
  every wall in 0..@walls.size { @height(wall, x) != 0 or @height(wall, y) == 0 }
}

// Each point is in the shape, none is in another's face, and every face has one.
pub spec fn Shape.has_corners(self, points: [List<Int>]) -> Bool {
  (every at in 0..points.size { @holds(points[at]) }) and @are_apart(points) and @is_covered(points)
}

pub spec fn Shape.are_apart(self, points: [List<Int>]) -> Bool {
  opaque

  every i in 0..points.size {
    every j in 0..points.size { i == j or not @follows(points[i], points[j]) }
  }
}

pub spec fn Shape.is_covered(self, points: [List<Int>]) -> Bool {
  opaque

  every x: Vector {
    if @holds(x.entries) {
      any at in 0..points.size { @follows(points[at], x.entries) }
    }
  }
}

// No other corner is on all the walls that these two share.
pub spec fn Shape.is_edge(self, points: [List<Int>], first: Int, second: Int) -> Bool {
  opaque

  0 <= first < points.size and 0 <= second < points.size and every at in 0..points.size {
    at == first or at == second or not @follows(points[at], between(points[first], points[second]))
  }
}

pub spec fn between(x: [Int], y: [Int]) -> [Int] { mix(1, x, 1, y) }

// The part of the shape that's on or above a new wall.
pub spec fn Shape.cut(self, wall: [Int]) -> Shape {
  opaque

  claim result.size == @size
  claim wall.size != @size or result.walls == @walls + [wall]

  if wall.size == @size { Shape { size: @size, walls: @walls + [wall] } } else { self }
}

// The plane crosses an edge from `low` to `high`, or they're one corner that's on it.
pub spec fn Shape.is_crossed(self, points: [List<Int>], plane: [Int], low: Int, high: Int) -> Bool {
  if not (0 <= low < points.size and 0 <= high < points.size) { return false }
  if low == high { return inner(plane, points[low]) == 0 }

  inner(plane, points[low]) < 0 < inner(plane, points[high]) and @is_edge(points, low, high)
}

// Each crossing is listed once.
pub spec fn Shape.has_crossings(
  self,
  points: [List<Int>],
  plane: [Int],
  ends: [(Int, Int)],
) -> Bool {
  (every at in 0..ends.size { @is_crossed(points, plane, ends[at].0, ends[at].1) })
    and (every i in 0..ends.size {
      every j in 0..i { ends[i] != ends[j] }
    })
    and every low in 0..points.size {
      every high in 0..points.size {
        not @is_crossed(points, plane, low, high) or ends.has((low, high))
      }
    }
}

// `x` is on the plane, and on just the walls that `p` and `q` share.
pub spec fn Shape.is_meeting(self, x: [Int], plane: [Int], p: [Int], q: [Int]) -> Bool {
  @holds(x) and inner(plane, x) == 0 and every wall in 0..@walls.size {
    (@height(wall, x) == 0) == (@height(wall, p) == 0 and @height(wall, q) == 0)
  }
}

// These are the corners of the part of the shape that's on the plane.
pub spec fn Shape.has_section(self, plane: [Int], flat: [List<Int>]) -> Bool {
  opaque

  (every at in 0..flat.size { @holds(flat[at]) and inner(plane, flat[at]) == 0 })
    and @are_apart(flat)
    and every x: Vector {
      if @holds(x.entries) and inner(plane, x.entries) == 0 {
        any at in 0..flat.size { @follows(flat[at], x.entries) }
      }
    }
}

// Lists the walls that `x` is on, of the first `count`.
pub spec fn Shape.walls_among(self, x: [Int], count: Int) -> [Int] {
  claim result.size <= max(count, 0)
  claim every at in 0..result.size { 0 <= result[at] < count and @height(result[at], x) == 0 }
  claim every wall in 0..count { @height(wall, x) != 0 or result.has(wall) }
  claim is_rising(result)

  if count <= 0 { return [] }

  earlier = @walls_among(x, count - 1)
  if @height(count - 1, x) == 0 { earlier + [count - 1] } else { earlier }
}

pub spec fn Shape.walls_at(self, x: [Int]) -> [Int] { @walls_among(x, @walls.size) }

pub spec fn is_rising(numbers: [Int]) -> Bool {
  every i in 0..numbers.size {
    every j in 0..i { numbers[j] < numbers[i] }
  }
}
