// Convex regions of the space of weights, which can be cut along a plane. A region is kept as its
// corners, and a cut follows the double description method.

import ./number { Number, combine }
import ./plane { Plane, Point }

// A region includes its boundary. It may be flat, a single point or empty. Each plane that has
// bounded it is a *wall*, and the walls are numbered from 0.
pub type Region { pub readonly corners: List<Frozen<Corner>>, wall_count: Int }

// `walls` lists every wall that the corner lies on, in rising order.
pub type Corner { pub readonly point: Point, walls: List<Int> }

// Returns all the weights. Wall k is where criterion k has none.
pub fn Region.everything(criterion_count: Size) -> Region {
  corners = List.filled_by(criterion_count, own => {
    point = Point(List.filled_by(criterion_count, at => Number(Int(at == own))))
    walls = List.filled_by(criterion_count, at => at).filter(wall => wall != own)
    Frozen.of(Corner { point, walls })
  })

  Region { corners, wall_count: criterion_count }
}

// Both halves include what's on the plane.
pub data Halves { below: Region, above: Region }

pub fn Region.split(self, plane: Plane) -> Halves {
  wall = @wall_count
  var lower = List<Int>(), higher = List<Int>(), on_plane = List<Frozen<Corner>>()
  for at, corner in @corners {
    match plane.side(corner.point) {
      -1 => lower.push(at)
      1 => higher.push(at)
      else => on_plane.push(Frozen.of(Corner { point: corner.point, walls: corner.walls + [wall] }))
    }
  }

  // Each edge that crosses the plane makes a new corner.
  var shared_walls = List<Int>()
  for low in lower {
    for high in higher {
      find_shared(@corners[low].walls, @corners[high].walls, edit shared_walls)
      if @is_edge(low, high, shared_walls) {
        point = crossing(@corners[low].point, @corners[high].point, plane)
        on_plane.push(Frozen.of(Corner { point, walls: shared_walls + [wall] }))
      }
    }
  }

  Halves {
    below: Region { corners: lower.map(at => @corners[at]) + on_plane, wall_count: wall + 1 },
    above: Region { corners: higher.map(at => @corners[at]) + on_plane, wall_count: wall + 1 },
  }
}

// Two corners are the ends of an edge if no other corner is on all the walls that they share.
fn Region.is_edge(self, first: Int, second: Int, shared_walls: [Int]) -> Bool {
  // It takes this many walls to fix a point, and one fewer to fix a line.
  dimensions = @corners[first].point.parts.size - 1
  if shared_walls.size < dimensions - 1 { return false }

  // If a corner has no wall to spare, then all but one of its walls do fix a line.
  if min(@corners[first].walls.size, @corners[second].walls.size) == dimensions { return true }

  for at, other in @corners {
    if at != first and at != second and shared_walls.all(wall => other.walls.has(wall)) {
      return false
    }
  }

  true
}

fn find_shared(first: [Int], second: [Int], edit found: List<Int>) {
  found.clear()
  var i = 0, j = 0
  while i < first.size and j < second.size {
    (a, b) = (first[i], second[j])
    if a == b { found.push(a) }
    i += Int(a <= b)
    j += Int(b <= a)
  }
}

fn crossing(below: Point, above: Point, plane: Plane) -> Point {
  Point(combine(plane.height(above), below.parts, plane.height(below).negated(), above.parts))
}

// Returns a point that's only on those walls that the whole region is on. It mustn't be empty.
pub fn Region.inner_point(self) -> Point {
  var parts = copy @corners[0].point.parts
  for corner in @corners[1..] {
    for at, edit part in parts { part = part.plus(corner.point.parts[at]) }
  }

  Point(parts)
}
