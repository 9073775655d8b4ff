part of shape

pub proof fn cut_keeps_walls(shape: Shape, wall: [Int], x: [Int]) {
  require wall.size == shape.size
  claim every at in 0..shape.walls.size { shape.cut(wall).height(at, x) == shape.height(at, x) }
  claim shape.cut(wall).height(shape.walls.size, x) == inner(wall, x)
  claim shape.cut(wall).holds(x) == (shape.holds(x) and inner(wall, x) >= 0)
}

proof fn cut_keeps_faces(shape: Shape, wall: [Int], y: [Int], x: [Int]) {
  require wall.size == shape.size
  claim shape.cut(wall).follows(y, x)
    == (shape.follows(y, x) and (inner(wall, x) != 0 or inner(wall, y) == 0))
}

// Every face that meets the plane has a corner on it, or an edge that crosses it.
proof fn face_is_crossed(
  shape: Shape,
  points: [List<Int>],
  plane: [Int],
  ends: [(Int, Int)],
  x: [Int],
) {
  require shape.has_corners(points),
    plane.size == shape.size,
    shape.has_crossings(points, plane, ends)
  require shape.holds(x), inner(plane, x) == 0
  decreases shape.walls.size - shape.walls_at(x).size
  claim ends.any(
    pair => is_in_face(shape, points, pair.0, x) and is_in_face(shape, points, pair.1, x)
  )

  corner_reaches(shape, points, x, plane)
  corner_reaches_down(shape, points, x, plane)
  low = points.find_where(point => shape.follows(point, x) and inner(plane, point) <= 0) else 0
  high = points.find_where(point => shape.follows(point, x) and inner(plane, point) >= 0) else 0

  if points.find_where(point => shape.follows(point, x) and inner(plane, point) == 0) is some(at) {
    prove shape.is_crossed(points, plane, at, at) and ends.has((at, at))
    return
  }

  if shape.is_edge(points, low, high) {
    prove shape.is_crossed(points, plane, low, high) and ends.has((low, high))
    return
  }

  // A third corner is on the same side as one of these, which leaves room to move to a smaller
  // face.
  third = third_corner(shape, points, low, high)
  mix_is_inside(shape, 1, points[low], 1, points[high])
  prove is_in_face(shape, points, third, x)
  partner = if inner(plane, points[third]) < 0 { low } else { high }
  slip_gains_a_wall(shape, points, partner, third, plane, x)
  face_is_crossed(
    shape,
    points,
    plane,
    ends,
    slipped(shape, points[partner], points[third], plane, x),
  )
}

spec fn is_in_face(shape: Shape, points: [List<Int>], at: Int, x: [Int]) -> Bool {
  0 <= at < points.size and shape.follows(points[at], x)
}

spec fn third_corner(shape: Shape, points: [List<Int>], low: Int, high: Int) -> Int {
  opaque

  require 0 <= low < points.size, 0 <= high < points.size, not shape.is_edge(points, low, high)
  claim result != low
    and result != high
    and is_in_face(shape, points, result, between(points[low], points[high]))

  unfold shape.is_edge(points, low, high)
  x = between(points[low], points[high])
  range_list(0, points.size)
      .find_where(at => at != low and at != high and is_in_face(shape, points, at, x))
    else 0
}

pub proof fn corner_reaches_down(shape: Shape, points: [List<Int>], x: [Int], plane: [Int]) {
  require shape.has_corners(points), shape.holds(x), plane.size == shape.size
  claim any at in 0..points.size {
    shape.follows(points[at], x) and inner(plane, points[at]).sign() <= inner(plane, x).sign()
  }

  vector.flip_negates(plane, x)
  corner_reaches(shape, points, x, scaled(-1, plane))
}

// The crossings are the corners of the part that's on the plane.
pub proof fn crossings_make_section(
  shape: Shape,
  points: [List<Int>],
  plane: [Int],
  ends: [(Int, Int)],
  flat: [List<Int>],
) {
  require shape.has_corners(points),
    plane.size == shape.size,
    shape.has_crossings(points, plane, ends)
  require flat.size == ends.size
  require every at in 0..ends.size {
    shape.is_meeting(flat[at], plane, points[ends[at].0], points[ends[at].1])
  }

  claim shape.has_section(plane, flat)

  prove every i in 0..flat.size {
    every j in 0..flat.size {
      if i != j { not shape.follows(flat[i], flat[j]) }
    }
  } by {
    crossings_are_apart(shape, points, plane, ends[i], flat[i], ends[j], flat[j])
  }

  prove every x: Vector {
    if shape.holds(x.entries) and inner(plane, x.entries) == 0 {
      any at in 0..flat.size { shape.follows(flat[at], x.entries) }
    }
  } by {
    face_is_crossed(shape, points, plane, ends, x.entries)
  }
}

proof fn crossings_are_apart(
  shape: Shape,
  points: [List<Int>],
  plane: [Int],
  first: (Int, Int),
  y: [Int],
  second: (Int, Int),
  x: [Int],
) {
  require shape.has_corners(points), first != second
  require shape.is_crossed(points, plane, first.0, first.1)
  require shape.is_crossed(points, plane, second.0, second.1)
  require shape.is_meeting(y, plane, points[first.0], points[first.1])
  require shape.is_meeting(x, plane, points[second.0], points[second.1])
  claim not shape.follows(y, x)

  if shape.follows(y, x) {
    only_ends_follow(shape, points, plane, second, x, first.0)
    only_ends_follow(shape, points, plane, second, x, first.1)
  }
}

proof fn only_ends_follow(
  shape: Shape,
  points: [List<Int>],
  plane: [Int],
  ends: (Int, Int),
  x: [Int],
  at: Int,
) {
  require shape.has_corners(points), shape.is_crossed(points, plane, ends.0, ends.1)
  require shape.is_meeting(x, plane, points[ends.0], points[ends.1]),
    is_in_face(shape, points, at, x)
  claim at == ends.0 or at == ends.1

  if ends.0 == ends.1 {
    prove shape.follows(points[at], points[ends.0])
  } else {
    mix_is_inside(shape, 1, points[ends.0], 1, points[ends.1])
    prove shape.follows(points[at], between(points[ends.0], points[ends.1]))
  }
}

pub proof fn flip_keeps_section(shape: Shape, plane: [Int], flat: [List<Int>]) {
  require shape.has_section(plane, flat), plane.size == shape.size
  claim shape.has_section(scaled(-1, plane), flat)

  prove every at in 0..flat.size { inner(scaled(-1, plane), flat[at]) == 0 } by {
    vector.flip_negates(plane, flat[at])
  }
}

// `kept` has the positions of the corners that are above the wall.
pub spec fn are_above(kept: [Int], points: [List<Int>], wall: [Int]) -> Bool {
  is_rising(kept)
    and (every at in 0..kept.size {
      0 <= kept[at] < points.size and inner(wall, points[kept[at]]) > 0
    })
    and every at in 0..points.size { inner(wall, points[at]) <= 0 or kept.has(at) }
}

// A cut shape's corners are those that were above the new wall, and those of the section.
pub proof fn cut_has_corners(
  shape: Shape,
  points: [List<Int>],
  wall: [Int],
  kept: [Int],
  flat: [List<Int>],
  after: [List<Int>],
) {
  require shape.has_corners(points), wall.size == shape.size, shape.has_section(wall, flat)
  require are_above(kept, points, wall), after.size == kept.size + flat.size
  require every at in 0..after.size {
    after[at] == if at < kept.size { points[kept[at]] } else { flat[at - kept.size] }
  }

  claim shape.cut(wall).has_corners(after)

  half = shape.cut(wall)
  unfold shape.has_section(wall, flat)
  prove every at in 0..after.size { half.holds(after[at]) }

  prove every i in 0..after.size {
    every j in 0..after.size {
      if i != j { not half.follows(after[i], after[j]) }
    }
  } by {
    cut_keeps_faces(shape, wall, after[i], after[j])
    if j < kept.size <= i { corner_is_alone(shape, points, wall, kept[j], after[i]) }
  }

  prove every x: Vector {
    if half.holds(x.entries) {
      any at in 0..after.size { half.follows(after[at], x.entries) }
    }
  } by {
    cut_keeps_walls(shape, wall, x.entries)
    if inner(wall, x.entries) > 0 {
      corner_reaches(shape, points, x.entries, wall)
      found = kept.find_where(at => is_in_face(shape, points, at, x.entries)) else 0
      cut_keeps_faces(shape, wall, after[found], x.entries)
    } else {
      found = flat.find_where(point => shape.follows(point, x.entries)) else 0
      cut_keeps_faces(shape, wall, after[kept.size + found], x.entries)
    }
  }
}

// A corner's face has nothing else in it.
proof fn corner_is_alone(shape: Shape, points: [List<Int>], plane: [Int], at: Int, x: [Int]) {
  require shape.has_corners(points), plane.size == shape.size, 0 <= at < points.size, shape.holds(x)
  require inner(plane, x) == 0 < inner(plane, points[at])
  claim not shape.follows(x, points[at])

  if shape.follows(x, points[at]) { corner_reaches_down(shape, points, x, plane) }
}

// All the weights.
pub spec fn Shape.everything(size: Int) -> Shape {
  opaque

  require size >= 0
  claim result.size == size, result.walls.size == size

  Shape { size, walls: range_list(0, size).map(at => axis(at, size)) }
}

pub proof fn everything_holds(shape: Shape, x: [Int]) {
  require shape.walls.size == shape.size == x.size
  claim every wall in 0..shape.size { shape.height(wall, x) == x[wall] }
  claim shape.holds(x) == is_weighting(x)
}

// Each of its corners gives one criterion all the weight.
pub proof fn everything_has_corners(shape: Shape, points: [List<Int>]) {
  require shape.walls.size == shape.size == points.size
  require every at in 0..points.size { is_all_on(at, points[at], shape.size) }
  claim shape.has_corners(points)

  prove every at in 0..points.size {
    shape.holds(points[at])
      and every wall in 0..shape.size { (shape.height(wall, points[at]) == 0) == (wall != at) }
  } by {
    everything_holds(shape, points[at])
  }

  prove every x: Vector {
    if shape.holds(x.entries) {
      any at in 0..points.size { shape.follows(points[at], x.entries) }
    }
  } by {
    everything_holds(shape, x.entries)
  }
}

pub spec fn is_all_on(own: Int, x: [Int], size: Int) -> Bool {
  x.size == size and is_weighting(x) and every at in 0..size { (x[at] > 0) == (at == own) }
}
