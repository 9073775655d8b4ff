// Convex regions of the space of weights, which can be cut along a plane. A region is kept as its
// corners, and a cut follows the double description method.

import ./number { Number, combine }
import ./plane { Plane, Point }

// A region includes its boundary. It may be flat, a single point or empty. Each plane that has
// bounded it is a *wall*, and the walls are numbered from 0.
pub type Region { pub readonly corners: List<Frozen<Corner>>, wall_count: Int }

// `walls` lists every wall that the corner lies on, in rising order. `wall_bits` sums them up, with
// a bit for each wall's number modulo 64.
pub type Corner { pub readonly point: Point, walls: List<Int>, wall_bits: u64 }

fn corner_at(take point: Point, take walls: List<Int>) -> Frozen<Corner> {
  wall_bits = bits_of(walls)
  Frozen.of(Corner { point, walls, wall_bits })
}

fn bits_of(walls: [Int]) -> u64 {
  var bits: u64 = 0
  for wall in walls { bits |= u64(1) << (wall & 63) }

  bits
}

// Returns all the weights. Wall k is where criterion k has none.
pub fn Region.everything(criterion_count: Size) -> Region {
  corners = List.filled_by(criterion_count, own => {
    point = Point(List.filled_by(criterion_count, at => Number(Int(at == own))))
    walls = List.filled_by(criterion_count, at => at).filter(wall => wall != own)
    corner_at(point, walls)
  })

  Region { corners, wall_count: criterion_count }
}

// Both halves include what's on the plane.
pub data Halves { below: Region, above: Region }

pub fn Region.split(self, plane: Plane) -> Halves {
  wall = @wall_count
  var lower = List<Int>(), higher = List<Int>(), on_plane = List<Frozen<Corner>>()
  for at, corner in @corners {
    match plane.side(corner.point) {
      -1 => lower.push(at)
      1 => higher.push(at)
      else => on_plane.push(corner_at(corner.point, corner.walls + [wall]))
    }
  }

  // Each edge that crosses the plane makes a new corner.
  var shared_walls = List<Int>()
  higher_bits = higher.map(at => @corners[at].wall_bits)
  for low in lower {
    start = @corners[low]
    spare_walls = start.walls.size - walls_to_fix_a_line(start)
    for at, bits in higher_bits {
      // Each of these bits is a wall that the two don't share. This rules out most pairs.
      if (start.wall_bits & ~bits).count_ones() > spare_walls { continue }

      high = higher[at]
      find_shared(start.walls, @corners[high].walls, edit shared_walls)
      if @is_edge(low, high, shared_walls) {
        point = crossing(start.point, @corners[high].point, plane)
        on_plane.push(corner_at(point, shared_walls + [wall]))
      }
    }
  }

  Halves {
    below: Region { corners: lower.map(at => @corners[at]) + on_plane, wall_count: wall + 1 },
    above: Region { corners: higher.map(at => @corners[at]) + on_plane, wall_count: wall + 1 },
  }
}

// Two corners are the ends of an edge if no other corner is on all the walls that they share.
fn Region.is_edge(self, first: Int, second: Int, shared_walls: [Int]) -> Bool {
  needed = walls_to_fix_a_line(@corners[first])
  if shared_walls.size < needed { return false }

  // If a corner has just enough walls to fix a point, then all but one of them do fix a line.
  if min(@corners[first].walls.size, @corners[second].walls.size) == needed + 1 { return true }

  shared_bits = bits_of(shared_walls)
  for at, other in @corners {
    if (shared_bits & ~other.wall_bits) != 0 or at == first or at == second { continue }
    if shared_walls.all(wall => other.walls.has(wall)) { return false }
  }

  true
}

// The weights add up to 1, so their space has one dimension fewer than there are criteria.
fn walls_to_fix_a_line(corner: Corner) -> Int { corner.point.parts.size - 2 }

fn find_shared(first: [Int], second: [Int], edit found: List<Int>) {
  found.clear()
  var i = 0, j = 0
  while i < first.size and j < second.size {
    (a, b) = (first[i], second[j])
    if a == b { found.push(a) }
    i += Int(a <= b)
    j += Int(b <= a)
  }
}

fn crossing(below: Point, above: Point, plane: Plane) -> Point {
  Point(combine(plane.height(above), below.parts, plane.height(below).negated(), above.parts))
}

// Returns a point that's only on those walls that the whole region is on. It mustn't be empty.
pub fn Region.inner_point(self) -> Point {
  var parts = copy @corners[0].point.parts
  for corner in @corners[1..] {
    for at, edit part in parts { part = part.plus(corner.point.parts[at]) }
  }

  Point(parts)
}
