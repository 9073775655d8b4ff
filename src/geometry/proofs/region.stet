part of region

spec fn shared(first: [Int], second: [Int]) -> [Int] { first.filter(wall => second.has(wall)) }

spec fn has_all(walls: [Int], wanted: [Int]) -> Bool { wanted.all(wall => walls.has(wall)) }

proof fn merge_goes_on(first: [Int], second: [Int]) {
  require is_rising(first), is_rising(second), first.size > 0, second.size > 0
  claim if first[0] < second[0] { shared(first, second) == shared(first[1..], second) }
  claim if first[0] > second[0] { shared(first, second) == shared(first, second[1..]) }
  claim if first[0] == second[0] {
    shared(first, second) == [first[0]] + shared(first[1..], second[1..])
  }

  if first[0] > second[0] { head_is_idle(first, second) }
  if first[0] == second[0] { head_is_idle(first[1..], second) }
}

proof fn head_is_idle(first: [Int], second: [Int]) {
  require second.size > 0, not first.has(second[0])
  claim shared(first, second) == shared(first, second[1..])
}

proof fn shared_walls_are_at(shape: Shape, x: [Int], p: [Int], q: [Int], count: Int) {
  require 0 <= count <= shape.walls.size
  require every wall in 0..shape.walls.size {
    (shape.height(wall, x) == 0) == (shape.height(wall, p) == 0 and shape.height(wall, q) == 0)
  }

  claim shape.walls_among(x, count) == shared(shape.walls_among(p, count), shape.walls_at(q))

  if count > 0 { shared_walls_are_at(shape, x, p, q, count - 1) }
}

spec fn mask_of(walls: [Int]) -> u64 {
  last = walls.last() else return 0
  mask_of(walls[..walls.size - 1]) | (u64(1) << (last & 63))
}

// A bit that only the first mask has stands for at least one wall that only the first list has.
proof fn few_own_bits(first: [Int], second: [Int]) {
  spec own = mask_of(first) & ~mask_of(second)

  claim own.count_ones() <= first.size - shared(first, second).size
  claim if has_all(second, first) { own == 0 }

  if first.last() is some(last) {
    few_own_bits(first[..first.size - 1], second)
    wall_has_its_bit(second, last)
    one_more_bit(mask_of(first[..first.size - 1]), mask_of(second), last & 63)
  }
}

proof fn wall_has_its_bit(walls: [Int], wall: Int) {
  claim if walls.has(wall) { (u64(1) << (wall & 63)) & ~mask_of(walls) == 0 }

  if walls.size > 0 { wall_has_its_bit(walls[..walls.size - 1], wall) }
}

proof fn one_more_bit(mask: u64, other: u64, shift: Int) {
  require 0 <= shift < 64

  spec bit = u64(1) << shift
  claim ((mask | bit) & ~other).count_ones() <= (mask & ~other).count_ones() + 1 by bits
  claim if bit & ~other == 0 { (mask | bit) & ~other == mask & ~other } by bits
}

// All that the lists of walls say about whether two corners make an edge.
proof fn walls_settle_edge(region: Region, first: Int, second: Int) {
  require 0 <= first < region.corners.size, 0 <= second < region.corners.size, first != second

  spec both = shared(region.corners[first].walls, region.corners[second].walls)
  spec is_edge = region.shape.is_edge(region.points(), first, second)
  claim if is_edge { both.size >= region.shape.size - 2 }
  claim if min(region.corners[first].walls.size, region.corners[second].walls.size)
      <= both.size + 1 {
    is_edge
  }

  claim is_edge == every at, other in region.corners {
    at == first or at == second or not has_all(other.walls, both)
  }

  (shape, points) = (region.shape, region.points())
  x = between(points[first], points[second])
  prove x == between(points[second], points[first])
  shapes.mix_is_inside(shape, 1, points[first], 1, points[second])
  shared_walls_are_at(shape, x, points[first], points[second], shape.walls.size)
  prove both == shape.walls_at(x)
  if is_edge { shapes.edge_has_enough_walls(shape, points, first, second) }
  if region.corners[first].walls.size <= both.size + 1 {
    shapes.one_wall_short_is_edge(shape, points, first, second)
  }

  prove every at, other in region.corners {
    has_all(other.walls, both) == shape.follows(points[at], x)
  } by {
    follows_by_walls(shape, points[at], x)
  }
}

proof fn follows_by_walls(shape: Shape, y: [Int], x: [Int]) {
  claim shape.follows(y, x) == has_all(shape.walls_at(y), shape.walls_at(x))
}

proof fn edge_has_few_own_bits(region: Region, low: Int, high: Int) {
  require 0 <= low < region.corners.size, 0 <= high < region.corners.size, low != high

  spec start = region.corners[low]
  claim if region.shape.is_edge(region.points(), low, high) {
    (start.wall_bits & ~region.corners[high].wall_bits).count_ones()
      <= start.walls.size - (start.point.parts.size - 2)
  }

  prove region.points()[low].size == region.shape.size
  walls_settle_edge(region, low, high)
  few_own_bits(start.walls, region.corners[high].walls)
}

// The sides of the first `count` corners have been sorted out.
spec fn are_sides(sides: Sides, points: [List<Int>], plane: [Int], count: Int) -> Bool {
  is_side(sides.lower, -1, points, plane, count)
    and is_side(sides.level, 0, points, plane, count)
    and is_side(sides.higher, 1, points, plane, count)
}

spec fn is_side(found: [Int], side: Int, points: [List<Int>], plane: [Int], count: Int) -> Bool {
  count <= points.size
    and is_rising(found)
    and (every at in 0..found.size {
      0 <= found[at] < count and inner(plane, points[found[at]]).sign() == side
    })
    and every at in 0..count { inner(plane, points[at]).sign() != side or found.has(at) }
}

proof fn sides_are_kept(region: Region, plane: [Int], sides: Sides) {
  spec points = region.points()

  require are_sides(sides, points, plane, points.size), plane.size == region.shape.size

  claim are_above(sides.higher, points, plane), are_above(sides.lower, points, scaled(-1, plane))

  prove every at in 0..points.size {
    inner(scaled(-1, plane), points[at]) == -inner(plane, points[at])
  } by {
    vector.flip_negates(plane, points[at])
  }
}

// `ends` has the crossings so far, when the next pair to try is `lower[row]` and `higher[column]`.
spec fn is_searched(
  region: Region,
  plane: [Int],
  sides: Sides,
  ends: [(Int, Int)],
  row: Int,
  column: Int,
) -> Bool {
  opaque

  (every at in 0..ends.size {
    region.shape.is_crossed(region.points(), plane, ends[at].0, ends[at].1)
  })
    and (every i in 0..ends.size {
      every j in 0..i { ends[i] != ends[j] }
    })
    and (every at in sides.level { ends.has((at, at)) })
    and every i, low in sides.lower {
      every j, high in sides.higher {
        ends.has((low, high))
          == ((i < row or (i == row and j < column))
            and region.shape.is_edge(region.points(), low, high))
      }
    }
}

proof fn search_goes_on(
  region: Region,
  plane: [Int],
  sides: Sides,
  before: [(Int, Int)],
  after: [(Int, Int)],
  row: Int,
  column: Int,
) {
  require are_sides(sides, region.points(), plane, region.corners.size)
  require 0 <= row < sides.lower.size, 0 <= column < sides.higher.size
  require is_searched(region, plane, sides, before, row, column)

  spec pair = (sides.lower[row], sides.higher[column])

  require after
    == if region.shape.is_edge(region.points(), pair.0, pair.1) { before + [pair] } else { before }

  claim is_searched(region, plane, sides, after, row, column + 1)
}

proof fn search_ends(region: Region, plane: [Int], sides: Sides, ends: [(Int, Int)]) {
  require are_sides(sides, region.points(), plane, region.corners.size)
  require is_searched(region, plane, sides, ends, sides.lower.size, 0)
  claim region.shape.has_crossings(region.points(), plane, ends)
}

// The mix of a point below a plane and one above it that's on the plane.
spec fn level_mix(below: [Int], above: [Int], plane: [Int]) -> [Int] {
  mix(inner(plane, above), below, -inner(plane, below), above)
}

proof fn crossing_is_sound(region: Region, plane: [Int], low: Int, high: Int, x: [Int]) {
  spec shape = region.shape
  spec points = region.points()

  require plane.size == shape.size, low != high, shape.is_crossed(points, plane, low, high)
  require is_multiple(level_mix(points[low], points[high], plane), x)

  claim shape.is_meeting(x, plane, points[low], points[high])
  claim shape.walls_at(x) == shared(region.corners[low].walls, region.corners[high].walls)

  (p, q) = (points[low], points[high])
  mixed = level_mix(p, q, plane)
  shapes.mix_is_inside(shape, inner(plane, q), p, -inner(plane, p), q)
  vector.inner_of_mix(plane, inner(plane, q), p, -inner(plane, p), q)
  vector.multiple_keeps_side(mixed, x, plane)
  vector.multiple_keeps_signs(mixed, x)
  prove every wall in 0..shape.walls.size {
    shape.height(wall, x).sign() == shape.height(wall, mixed).sign()
  }

  shared_walls_are_at(shape, x, p, q, shape.walls.size)
}

proof fn half_is_sound(
  region: Region,
  wall: [Int],
  kept: [Int],
  on_plane: [Frozen<Corner>],
  corners: [Frozen<Corner>],
) {
  spec shape = region.shape

  require wall.size == shape.size, are_above(kept, region.points(), wall)
  require shape.has_section(wall, points_of(on_plane))
  require every corner in on_plane {
    corner.walls == shape.walls_at(corner.point.vector()) + [shape.walls.size]
  }

  require corners.size == kept.size + on_plane.size
  require every at in 0..corners.size {
    identical(
      corners[at],
      if at < kept.size { region.corners[kept[at]] } else { on_plane[at - kept.size] },
    )
  }

  claim shape.cut(wall).has_corners(points_of(corners))
  claim every corner in corners {
    corner.walls == shape.cut(wall).walls_at(corner.point.vector())
  }

  shapes.cut_has_corners(
    shape,
    region.points(),
    wall,
    kept,
    points_of(on_plane),
    points_of(corners),
  )
  prove every at, corner in corners {
    corner.walls == shape.cut(wall).walls_at(corner.point.vector())
  } by {
    if at < kept.size { prove inner(wall, region.points()[kept[at]]) > 0 }

    cut_keeps_lists(shape, wall, corner.point.vector(), shape.walls.size)
  }
}

proof fn cut_keeps_lists(shape: Shape, wall: [Int], x: [Int], count: Int) {
  require wall.size == shape.size, 0 <= count <= shape.walls.size
  claim shape.cut(wall).walls_among(x, count) == shape.walls_among(x, count)

  if count > 0 { cut_keeps_lists(shape, wall, x, count - 1) }
}

proof fn lone_corner_is_sound(shape: Shape, own: Int, given: [Int], x: [Int], walls: [Int]) {
  require 0 <= own < shape.size == shape.walls.size,
    given == vector.axis(own, shape.size),
    is_multiple(given, x)
  require walls.size == shape.size - 1,
    every at in 0..walls.size { walls[at] == at + Int(at >= own) }
  claim is_all_on(own, x, shape.size), walls == shape.walls_at(x)

  shapes.everything_holds(shape, x)
  all_walls_but(shape, own, x, walls, shape.size)
}

proof fn all_walls_but(shape: Shape, own: Int, x: [Int], walls: [Int], count: Int) {
  require 0 <= own <= walls.size, 0 <= count <= walls.size + 1
  require every at in 0..walls.size { walls[at] == at + Int(at >= own) }
  require every wall in 0..count { (shape.height(wall, x) == 0) == (wall != own) }
  claim shape.walls_among(x, count) == walls[..count - Int(count > own)]

  if count > 0 { all_walls_but(shape, own, x, walls, count - 1) }
}
