part of shape

// If a point of the shape is above a plane, so is some corner. If it's on the plane, some corner is
// on it or above it.
pub proof fn corner_reaches(shape: Shape, points: [List<Int>], x: [Int], plane: [Int]) {
  require shape.has_corners(points), shape.holds(x), plane.size == shape.size
  decreases shape.walls.size - shape.walls_at(x).size
  claim any at in 0..points.size {
    shape.follows(points[at], x) and inner(plane, points[at]).sign() >= inner(plane, x).sign()
  }

  // If this corner is lower, then moving away from it leads to a smaller face that's still above.
  corner_exists(shape, points, x)
  y = points[corner_of(shape, points, x)]
  if inner(plane, y).sign() < inner(plane, x).sign() {
    rises_somewhere(shape, y)
    push_gains_a_wall(shape, x, y)
    push_and_plane(shape, x, y, plane)
    corner_reaches(shape, points, pushed(shape, x, y), plane)
  }
}

// If no corner is below a plane, and each one that's above `cut` is above the plane, then so is
// every point that's above `cut`.
pub proof fn rises_with_cut(shape: Shape, points: [List<Int>], x: [Int], cut: [Int], plane: [Int]) {
  require shape.has_corners(points), shape.holds(x), cut.size == plane.size == shape.size
  require inner(cut, x) > 0
  require every at in 0..points.size {
    inner(plane, points[at]).sign() >= max(inner(cut, points[at]).sign(), 0)
  }

  claim inner(plane, x) > 0

  // Some corner in the face of `x` is above both. If `x` weren't, then moving away from that corner
  // would lead below the plane, where no corner is.
  corner_reaches(shape, points, x, cut)
  prove every at in 0..points.size {
    if shape.follows(points[at], x) and inner(plane, points[at]) > 0 { inner(plane, x) > 0 }
  } by {
    (y, flipped) = (points[at], scaled(-1, plane))
    rises_somewhere(shape, y)
    vector.flip_negates(plane, x)
    vector.flip_negates(plane, y)
    push_and_plane(shape, x, y, flipped)
    corner_reaches_down(shape, points, pushed(shape, x, y), plane)
  }
}

// The position of a corner in the face of `x`.
spec fn corner_of(shape: Shape, points: [List<Int>], x: [Int]) -> Int {
  opaque

  points.find_where(point => shape.follows(point, x)) else 0
}

proof fn corner_exists(shape: Shape, points: [List<Int>], x: [Int]) {
  spec at = corner_of(shape, points, x)

  require shape.is_covered(points), shape.holds(x)

  claim 0 <= at < points.size and shape.follows(points[at], x)
}

// The point at which `x` meets a new wall, if more and more of `y` is taken from it.
spec fn pushed(shape: Shape, x: [Int], y: [Int]) -> [Int] {
  opaque

  wall = first_met(shape, x, y, shape.walls.size)
  mix(shape.height(wall, y), x, -shape.height(wall, x), y)
}

// Which wall that is, of the first `count`. It's -1 if none is in the way.
spec fn first_met(shape: Shape, x: [Int], y: [Int], count: Int) -> Int {
  opaque

  if count <= 0 { return -1 }

  (earlier, last) = (first_met(shape, x, y, count - 1), count - 1)
  is_sooner = earlier < 0 or is_met_by(shape, x, y, last, earlier)
  if shape.height(last, y) > 0 and is_sooner { last } else { earlier }
}

spec fn is_met_by(shape: Shape, x: [Int], y: [Int], wall: Int, other: Int) -> Bool {
  shape.height(wall, x) * shape.height(other, y) <= shape.height(other, x) * shape.height(wall, y)
}

proof fn first_met_is_first(shape: Shape, x: [Int], y: [Int], count: Int, other: Int) {
  spec wall = first_met(shape, x, y, count)

  claim wall < 0 or shape.height(wall, y) > 0
  claim if other < count and shape.height(other, y) > 0 {
    wall >= 0 and is_met_by(shape, x, y, wall, other)
  }

  if count > 0 { first_met_is_first(shape, x, y, count - 1, other) }
}

// Taking `y` from `x` keeps it on its walls, and brings it nearer to some other.
spec fn can_push(shape: Shape, x: [Int], y: [Int]) -> Bool {
  shape.holds(x)
    and y.size == shape.size
    and shape.follows(y, x)
    and any wall in 0..shape.walls.size { shape.height(wall, y) > 0 }
}

proof fn rises_somewhere(shape: Shape, y: [Int]) {
  require y.size == shape.size, y.sum() > 0 or y.any(entry => entry > 0)
  claim any wall in 0..shape.walls.size { shape.height(wall, y) > 0 }
}

proof fn push_meets_a_wall(shape: Shape, x: [Int], y: [Int], plane: [Int]) {
  spec met = first_met(shape, x, y, shape.walls.size)

  require can_push(shape, x, y), plane.size == shape.size

  claim shape.height(met, x) > 0, shape.height(met, y) > 0, pushed(shape, x, y).size == shape.size
  claim inner(plane, pushed(shape, x, y))
    == shape.height(met, y) * inner(plane, x) - shape.height(met, x) * inner(plane, y)

  prove every wall in 0..shape.walls.size {
    if shape.height(wall, y) > 0 { shape.height(met, y) > 0 }
  } by {
    first_met_is_first(shape, x, y, shape.walls.size, wall)
  }

  inner_of_mix(plane, shape.height(met, y), x, -shape.height(met, x), y)
}

proof fn push_gains_a_wall(shape: Shape, x: [Int], y: [Int]) {
  spec z = pushed(shape, x, y)

  require can_push(shape, x, y)

  claim every wall in 0..shape.walls.size { shape.height(wall, z) >= 0 }
  claim shape.follows(z, x),
    not shape.follows(x, z),
    shape.walls_at(z).size > shape.walls_at(x).size

  met = first_met(shape, x, y, shape.walls.size)
  push_meets_a_wall(shape, x, y, x)
  prove shape.height(met, z) == 0 by { push_meets_a_wall(shape, x, y, shape.walls[met]) }
  prove every wall in 0..shape.walls.size {
    shape.height(wall, z) >= 0 and (shape.height(wall, x) != 0 or shape.height(wall, z) == 0)
  } by {
    push_meets_a_wall(shape, x, y, shape.walls[wall])
    first_met_is_first(shape, x, y, shape.walls.size, wall)
  }

  walls_add_up(shape, x, z, met, met, shape.walls.size)
}

proof fn push_and_plane(shape: Shape, x: [Int], y: [Int], plane: [Int]) {
  spec z = pushed(shape, x, y)

  require can_push(shape, x, y), plane.size == shape.size

  claim if inner(plane, y) == 0 { inner(plane, z).sign() == inner(plane, x).sign() }
  claim if inner(plane, y).sign() < inner(plane, x).sign() { inner(plane, z) > 0 }
  claim if inner(plane, z) > 0 { shape.holds(z) }

  push_meets_a_wall(shape, x, y, plane)
  push_gains_a_wall(shape, x, y)
  prove every at in 0..z.size { z[at] >= 0 } by { inner_of_axis(at, z) }

  vector.weighting_or_nothing(z, plane)
}

// A point in the face of `x` is on as many walls, and on one more for each that `x` isn't on.
proof fn walls_add_up(shape: Shape, x: [Int], y: [Int], first: Int, second: Int, count: Int) {
  spec has_first = first < count and shape.height(first, y) == 0 and shape.height(first, x) != 0
  spec has_second = second < count and shape.height(second, y) == 0 and shape.height(second, x) != 0

  require shape.follows(y, x), 0 <= count <= shape.walls.size

  claim shape.walls_among(y, count).size
    >= shape.walls_among(x, count).size + Int(has_first) + Int(has_second and first != second)

  if count > 0 { walls_add_up(shape, x, y, first, second, count - 1) }
}
