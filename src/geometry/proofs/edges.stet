part of shape

// A point between two others is on just the walls that they share.
pub proof fn mix_is_inside(shape: Shape, a: Int, x: [Int], b: Int, y: [Int]) {
  require shape.holds(x), shape.holds(y), a > 0, b > 0
  claim every wall in 0..shape.walls.size {
    shape.height(wall, mix(a, x, b, y)).sign()
      == (shape.height(wall, x) + shape.height(wall, y)).sign()
  }

  claim shape.holds(mix(a, x, b, y))

  prove every wall in 0..shape.walls.size {
    shape.height(wall, mix(a, x, b, y)).sign()
      == (shape.height(wall, x) + shape.height(wall, y)).sign()
  } by {
    inner_of_mix(shape.walls[wall], a, x, b, y)
  }
}

// A wall that `x` is on, and `y` isn't.
spec fn own_wall(shape: Shape, x: [Int], y: [Int]) -> Int {
  opaque

  shape.walls.find_where(wall => inner(wall, x) == 0 and inner(wall, y) != 0) else 0
}

proof fn corner_has_own_wall(shape: Shape, points: [List<Int>], first: Int, second: Int) {
  require shape.has_corners(points), 0 <= first < points.size, 0 <= second < points.size
  require first != second

  spec wall = own_wall(shape, points[first], points[second])
  claim 0 <= wall < shape.walls.size
  claim shape.height(wall, points[first]) == 0, shape.height(wall, points[second]) > 0
}

// It takes at least this many walls to fix a line.
pub proof fn edge_has_enough_walls(shape: Shape, points: [List<Int>], first: Int, second: Int) {
  require shape.has_corners(points), 0 <= first < points.size, 0 <= second < points.size
  require first != second, shape.is_edge(points, first, second)
  claim shape.walls_at(between(points[first], points[second])).size >= shape.size - 2

  (p, q) = (points[first], points[second])
  x = between(p, q)
  if shape.walls_at(x).size < shape.size - 2 {
    // There's room to move to a smaller face, without leaving for either end's own wall.
    mix_is_inside(shape, 1, p, 1, q)
    corner_has_own_wall(shape, points, first, second)
    corner_has_own_wall(shape, points, second, first)
    (u, v) = (own_wall(shape, p, q), own_wall(shape, q, p))
    kept = shape.walls_at(x) + [u, v]
    y = along(shape, kept)
    along_is_on_each(shape, kept)
    prove shape.height(u, y) == 0 and shape.height(v, y) == 0
    prove shape.follows(y, x)
    push_gains_a_wall(shape, x, y)
    push_and_plane(shape, x, y, shape.walls[u])
    push_and_plane(shape, x, y, shape.walls[v])

    // Both ends would be in that face, so it wouldn't be smaller.
    z = pushed(shape, x, y)
    prove shape.height(u, z) > 0 and shape.height(v, z) > 0
    far_end_follows(shape, points, first, second, z, u)
    far_end_follows(shape, points, first, second, z, v)
    prove shape.follows(x, z)
  }
}

proof fn far_end_follows(
  shape: Shape,
  points: [List<Int>],
  first: Int,
  second: Int,
  z: [Int],
  wall: Int,
) {
  require shape.has_corners(points), 0 <= first < points.size, 0 <= second < points.size
  require shape.is_edge(points, first, second), shape.holds(z), shape.height(wall, z) > 0
  require shape.follows(z, between(points[first], points[second]))
  claim if shape.height(wall, points[first]) == 0 { shape.follows(points[second], z) }
  claim if shape.height(wall, points[second]) == 0 { shape.follows(points[first], z) }

  unfold shape.is_edge(points, first, second)
  corner_reaches(shape, points, z, shape.walls[wall])
}

// If a corner shares all but one of its walls with another, they're the ends of an edge.
pub proof fn one_wall_short_is_edge(shape: Shape, points: [List<Int>], first: Int, second: Int) {
  require shape.has_corners(points), 0 <= first < points.size, 0 <= second < points.size
  require first != second
  require shape.walls_at(points[first]).size
    <= shape.walls_at(between(points[first], points[second])).size + 1
  claim shape.is_edge(points, first, second), shape.is_edge(points, second, first)

  x = between(points[first], points[second])
  prove every at in 0..points.size {
    if at != first and at != second { not shape.follows(points[at], x) }
  } by {
    no_third_corner(shape, points, first, second, at)
  }
}

proof fn no_third_corner(shape: Shape, points: [List<Int>], first: Int, second: Int, third: Int) {
  require shape.has_corners(points), 0 <= first < points.size, 0 <= second < points.size
  require 0 <= third < points.size, first != second, third != first, third != second
  require shape.walls_at(points[first]).size
    <= shape.walls_at(between(points[first], points[second])).size + 1
  claim not shape.follows(points[third], between(points[first], points[second]))

  (p, q, r) = (points[first], points[second], points[third])
  if shape.follows(r, between(p, q)) {
    // The other two are on all of the first one's walls but `own`.
    mix_is_inside(shape, 1, p, 1, q)
    own = own_wall(shape, p, q)
    prove every wall in 0..shape.walls.size {
      if wall != own and shape.height(wall, p) == 0 {
        shape.height(wall, q) == 0 and shape.height(wall, r) == 0
      }
    } by {
      walls_add_up(shape, between(p, q), p, own, wall, shape.walls.size)
    }

    // So the first could move along its walls to a smaller face, and a corner has none.
    corner_has_own_wall(shape, points, first, third)
    slip_gains_a_wall(shape, points, second, third, shape.walls[own], p)
    z = slipped(shape, q, r, shape.walls[own], p)
    corner_exists(shape, points, z)
    prove shape.follows(points[corner_of(shape, points, z)], p)
  }
}

// Pushes `x` along the difference of `p` and `q` that's level with the plane.
spec fn slipped(shape: Shape, p: [Int], q: [Int], plane: [Int], x: [Int]) -> [Int] {
  pushed(shape, x, mix(inner(plane, q).abs(), p, -inner(plane, p).abs(), q))
}

proof fn slip_gains_a_wall(
  shape: Shape,
  points: [List<Int>],
  first: Int,
  second: Int,
  plane: [Int],
  x: [Int],
) {
  require shape.has_corners(points), 0 <= first < points.size, 0 <= second < points.size
  require first != second, shape.holds(x), plane.size == shape.size
  require inner(plane, points[first]) != 0
  require inner(plane, points[first]).sign() == inner(plane, points[second]).sign()
  require every wall in 0..shape.walls.size {
    if shape.height(wall, x) == 0 and shape.walls[wall] != plane {
      shape.height(wall, points[first]) == 0 and shape.height(wall, points[second]) == 0
    }
  }

  spec z = slipped(shape, points[first], points[second], plane, x)
  claim shape.holds(z), inner(plane, z).sign() == inner(plane, x).sign()
  claim shape.follows(z, x),
    not shape.follows(x, z),
    shape.walls_at(z).size > shape.walls_at(x).size

  (p, q) = (points[first], points[second])
  (a, b) = (inner(plane, q).abs(), -inner(plane, p).abs())
  y = mix(a, p, b, q)
  prove inner(plane, y) == 0 by { inner_of_mix(plane, a, p, b, q) }
  prove every wall in 0..shape.walls.size {
    if shape.height(wall, x) == 0 { shape.height(wall, y) == 0 }
  }

  corner_has_own_wall(shape, points, first, second)
  corner_has_own_wall(shape, points, second, first)
  (u, v) = (own_wall(shape, p, q), own_wall(shape, q, p))
  prove shape.height(u, y) < 0
  prove shape.height(v, y) > 0 by { inner_of_mix(shape.walls[v], a, p, b, q) }
  push_gains_a_wall(shape, x, y)
  push_and_plane(shape, x, y, shape.walls[u])
  push_and_plane(shape, x, y, plane)
}

// A direction that stays on each of these walls.
spec fn along(shape: Shape, walls: [Int]) -> [Int] {
  opaque

  solution(walls.map(wall => shape.walls.get(wall) else []), shape.size)
}

proof fn along_is_on_each(shape: Shape, walls: [Int]) {
  spec y = along(shape, walls)

  require walls.size < shape.size, every at in 0..walls.size { 0 <= walls[at] < shape.walls.size }

  claim y.size == shape.size, every at in 0..walls.size { shape.height(walls[at], y) == 0 }
  claim any wall in 0..shape.walls.size { shape.height(wall, y) > 0 }

  solution_solves(walls.map(wall => shape.walls.get(wall) else []), shape.size)
  rises_somewhere(shape, y)
}

// Fewer equations than unknowns have a solution that isn't 0. This finds one by elimination.
spec fn solution(rows: [List<Int>], size: Int) -> [Int] {
  opaque

  decreases size

  if size <= 0 { return [] }

  at = rows.find_where(row => last_of(row) != 0) else return axis(size - 1, size)
  extended(solution(eliminated(rows, at), size - 1), rows[at])
}

spec fn last_of(row: [Int]) -> Int { row.last() else 0 }
spec fn front_of(row: [Int]) -> [Int] { row[..max(row.size - 1, 0)] }

spec fn eliminated(rows: [List<Int>], at: Int) -> [List<Int>] {
  require 0 <= at < rows.size

  rows.without(at).map(row => shortened(row, rows[at]))
}

spec fn shortened(row: [Int], pivot: [Int]) -> [Int] {
  opaque

  claim result.size == max(row.size - 1, 0)

  mix(last_of(pivot), front_of(row), -last_of(row), front_of(pivot))
}

spec fn extended(y: [Int], pivot: [Int]) -> [Int] {
  opaque

  claim result.size == y.size + 1
  claim every at in 0..y.size { last_of(pivot) == 0 or y[at] <= 0 or result[at] > 0 }

  scaled(last_of(pivot) * last_of(pivot), y) + [-last_of(pivot) * inner(front_of(pivot), y)]
}

proof fn extended_solves(y: [Int], pivot: [Int], row: [Int]) {
  require pivot.size == row.size == y.size + 1, row == pivot or inner(shortened(row, pivot), y) == 0
  claim inner(row, extended(y, pivot)) == 0

  (p, z) = (last_of(pivot), extended(y, pivot))
  prove z[..y.size] == scaled(p * p, y)
  inner_of_mix(front_of(row), p * p, y, 0, y)
  vector.mix_of_inners(p, front_of(row), -last_of(row), front_of(pivot), y)
  prove inner(row, z) == p * inner(shortened(row, pivot), y)
}

proof fn solution_solves(rows: [List<Int>], size: Int) {
  spec y = solution(rows, size)

  require rows.size < size, every at in 0..rows.size { rows[at].size == size }
  decreases size

  claim y.size == size, y.any(entry => entry > 0)
  claim every at in 0..rows.size { inner(rows[at], y) == 0 }

  unfold solution(rows, size)
  if rows.find_where(row => last_of(row) != 0) is some(chosen) {
    rest = eliminated(rows, chosen)
    solution_solves(rest, size - 1)
    prove every at in 0..rows.size { inner(rows[at], y) == 0 } by {
      extended_solves(solution(rest, size - 1), rows[chosen], rows[at])
    }
  }
}
