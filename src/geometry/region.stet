// Convex regions of the space of weights, which can be cut along a plane. A region is kept as its
// corners, and a cut follows the double description method.

import ./number { combine, unit, values }
import ./plane { Plane, Point }
import ./shape as shapes {
  Shape, are_above, between, crossings_make_section, flip_keeps_section, is_all_on, is_rising,
}
import ./vector { Vector, inner, is_multiple, mix, scaled }

part proofs/region

// A region includes its boundary. It may be flat, a single point or empty. Each plane that has
// bounded it is a *wall*, and the walls are numbered from 0. Only proofs need the walls themselves,
// which are in `shape`.
pub type Region {
  pub readonly corners: List<Frozen<Corner>>,
  criterion_count: Size,
  wall_count: Int,
  pub readonly shape: ProofOnly<Shape>,
}
  claim @shape.has_corners(points_of(@corners))
  claim @criterion_count == @shape.size and @wall_count == @shape.walls.size
  claim every corner in @corners { corner.walls == @shape.walls_at(corner.point.vector()) }

pub spec fn Region.points(self) -> [List<Int>] { points_of(@corners) }

pub spec fn points_of(corners: [Frozen<Corner>]) -> [List<Int>] {
  opaque

  claim result.size == corners.size
  claim every at in 0..corners.size { result[at] == corners[at].point.vector() }

  corners.map(corner => corner.point.vector())
}

// `walls` lists every wall that the corner lies on, in rising order. `wall_bits` sums them up, with
// a bit for each wall's number modulo 64.
pub type Corner { pub readonly point: Point, walls: List<Int>, wall_bits: u64 }
  claim @wall_bits == mask_of(@walls)

fn corner_at(take point: Point, take walls: List<Int>) -> Frozen<Corner> {
  wall_bits = bits_of(walls)
  Frozen.of(Corner { point, walls, wall_bits })
}

fn bits_of(walls: [Int]) -> u64 {
  claim result == mask_of(walls)

  var bits: u64 = 0
  for wall in walls { bits |= u64(1) << (wall & 63) }

  bits
}

// Returns all the weights. Wall k is where criterion k has none.
pub fn Region.everything(criterion_count: Size) -> Region {
  claim result.shape == Shape.everything(criterion_count)

  corners = List.filled_by(criterion_count, own => lone_corner(own, criterion_count))
  proof shapes.everything_has_corners(Shape.everything(criterion_count), points_of(corners))
  Region {
    corners,
    criterion_count,
    wall_count: criterion_count,
    shape: proof_only(Shape.everything(criterion_count)),
  }
}

// Returns the corner where one criterion has all the weight.
fn lone_corner(own: Int, criterion_count: Size) -> Frozen<Corner> {
  proved require 0 <= own < criterion_count
  claim is_all_on(own, result.point.vector(), criterion_count)
  claim result.walls == Shape.everything(criterion_count).walls_at(result.point.vector())

  parts = unit(own, criterion_count)
  spec given = values(parts)
  point = Point(parts)
  walls = List.filled_by(criterion_count - 1, at => at + Int(at >= own))
  proof lone_corner_is_sound(Shape.everything(criterion_count), own, given, point.vector(), walls)
  corner_at(point, walls)
}

// Both halves include what's on the plane.
pub data Halves { below: Region, above: Region }

pub fn Region.split(self, plane: Plane) -> Halves {
  require plane.factors.size == @criterion_count
  claim result.above.shape == @shape.cut(plane.vector())
  claim result.below.shape == @shape.cut(scaled(-1, plane.vector()))

  sides = @sides_of(plane)
  ends = @crossings(plane, sides)
  on_plane = ends.map(((low, high)) => @corner_between(low, high, plane))

  proof {
    crossings_make_section(@shape, @points(), plane.vector(), ends, points_of(on_plane))
    flip_keeps_section(@shape, plane.vector(), points_of(on_plane))
    sides_are_kept(self, plane.vector(), sides)
  }

  Halves {
    below: @half(sides.lower, on_plane, proof_only(Vector { entries: scaled(-1, plane.vector()) })),
    above: @half(sides.higher, on_plane, proof_only(Vector { entries: plane.vector() })),
  }
}

fn Region.half(self, kept: [Int], on_plane: [Frozen<Corner>], wall: ProofOnly<Vector>) -> Region {
  proved require wall.entries.size == @shape.size, are_above(kept, @points(), wall.entries)
  proved require @shape.has_section(wall.entries, points_of(on_plane))
  proved require every corner in on_plane {
    corner.walls == @shape.walls_at(corner.point.vector()) + [@wall_count]
  }

  claim result.shape == @shape.cut(wall.entries)

  corners = kept.map(at => @corners[at]) + on_plane
  proof half_is_sound(self, wall.entries, kept, on_plane, corners)
  Region {
    corners,
    criterion_count: @criterion_count,
    wall_count: @wall_count + 1,
    shape: proof_only(@shape.cut(wall.entries)),
  }
}

// The positions of the corners that are below a plane, on it and above it.
type Sides { lower: List<Int>, level: List<Int>, higher: List<Int> }

fn Region.sides_of(self, plane: Plane) -> Sides {
  claim are_sides(result, @points(), plane.vector(), @corners.size)

  var sides = Sides { lower: [], level: [], higher: [] }
  for at, corner in @corners {
    match plane.side(corner.point) {
      -1 => sides.lower.push(at)
      1 => sides.higher.push(at)
      else => sides.level.push(at)
    }
  }

  sides
}

// Returns the ends of each edge that crosses the plane. A corner that's on it is paired with
// itself.
fn Region.crossings(self, plane: Plane, sides: Sides) -> List<(Int, Int)> {
  proved require are_sides(sides, @points(), plane.vector(), @corners.size)
  claim @shape.has_crossings(@points(), plane.vector(), result)

  var ends = sides.level.map(at => (at, at)), shared_walls = List<Int>()
  higher_bits = sides.higher.map(at => @corners[at].wall_bits)
  for done, low in sides.lower {
    start = @corners[low]
    spare_walls = start.walls.size - walls_to_fix_a_line(start)
    for at, bits in higher_bits {
      invariant is_searched(self, plane.vector(), sides, ends, done, at)

      spec before = ends
      proof edge_has_few_own_bits(self, low, sides.higher[at])

      // Each of these bits is a wall that the two don't share. This rules out most pairs.
      if (start.wall_bits & ~bits).count_ones() <= spare_walls {
        high = sides.higher[at]
        find_shared(start.walls, @corners[high].walls, edit shared_walls)
        if @is_edge(low, high, shared_walls) { ends.push((low, high)) }
      }

      proof search_goes_on(self, plane.vector(), sides, before, ends, done, at)
    }
  }

  proof search_ends(self, plane.vector(), sides, ends)
  ends
}

// Two corners are the ends of an edge if no other corner is on all the walls that they share.
fn Region.is_edge(self, first: Int, second: Int, shared_walls: [Int]) -> Bool {
  proved require 0 <= first < @corners.size, 0 <= second < @corners.size, first != second
  proved require shared_walls == shared(@corners[first].walls, @corners[second].walls)
  claim result == @shape.is_edge(@points(), first, second)

  proof walls_settle_edge(self, first, second)
  needed = walls_to_fix_a_line(@corners[first])
  if shared_walls.size < needed { return false }

  // If a corner has just enough walls to fix a point, then all but one of them do fix a line.
  if min(@corners[first].walls.size, @corners[second].walls.size) == needed + 1 { return true }

  shared_bits = bits_of(shared_walls)
  for at, other in @corners {
    invariant every earlier in 0..at {
      earlier == first or earlier == second or not has_all(@corners[earlier].walls, shared_walls)
    }

    proof few_own_bits(shared_walls, other.walls)
    if (shared_bits & ~other.wall_bits) != 0 or at == first or at == second { continue }
    if shared_walls.all(wall => other.walls.has(wall)) { return false }
  }

  true
}

// The weights add up to 1, so their space has one dimension fewer than there are criteria.
fn walls_to_fix_a_line(corner: Corner) -> Int { corner.point.parts.size - 2 }

fn find_shared(first: [Int], second: [Int], edit found: List<Int>) {
  proved require is_rising(first), is_rising(second)
  claim found == shared(first, second)

  found.clear()
  var i = 0, j = 0
  while i < first.size and j < second.size {
    invariant found + shared(first[i..], second[j..]) == shared(first, second)

    proof merge_goes_on(first[i..], second[j..])
    (a, b) = (first[i], second[j])
    if a == b { found.push(a) }
    i += Int(a <= b)
    j += Int(b <= a)
  }
}

// Returns the corner that a cut along the plane makes of a crossing.
fn Region.corner_between(self, low: Int, high: Int, plane: Plane) -> Frozen<Corner> {
  proved require plane.factors.size == @shape.size,
    @shape.is_crossed(@points(), plane.vector(), low, high)
  claim @shape.is_meeting(result.point.vector(), plane.vector(), @points()[low], @points()[high])
  claim result.walls == @shape.walls_at(result.point.vector()) + [@wall_count]

  below = @corners[low]
  if low == high { return corner_at(below.point, below.walls + [@wall_count]) }

  point = crossing(below.point, @corners[high].point, plane)
  proof crossing_is_sound(self, plane.vector(), low, high, point.vector())
  var walls = List<Int>()
  walls.reserve(below.walls.size)
  find_shared(below.walls, @corners[high].walls, edit walls)
  walls.push(@wall_count)
  corner_at(point, walls)
}

fn crossing(below: Point, above: Point, plane: Plane) -> Point {
  claim is_multiple(level_mix(below.vector(), above.vector(), plane.vector()), result.vector())

  Point(combine(plane.height(above), below.parts, plane.height(below).negated(), above.parts))
}

// Returns a point that's only on those walls that the whole region is on. It mustn't be empty.
pub fn Region.inner_point(self) -> Point {
  var parts = copy @corners[0].point.parts
  for corner in @corners[1..] {
    for at, edit part in parts { part = part.plus(corner.point.parts[at]) }
  }

  Point(parts)
}
