import ./samples { plane_of }

fn show(point: Point) -> Text { point.parts.map(part => "{part.to_big()}").join(":") }

fn corners_of(region: Region) -> Text {
  region.corners.map(corner => show(corner.point)).sorted().join(" ")
}

test "a triangle is cut across two edges, or through a corner" {
  across = Region.everything(3).split(plane_of([2, -1, -1]))
  expect corners_of(across.above) == "1:0:0 1:0:2 1:2:0"
  expect corners_of(across.below) == "0:0:1 0:1:0 1:0:2 1:2:0"

  through = Region.everything(3).split(plane_of([1, -1, 0]))
  expect corners_of(through.above) == "0:0:1 1:0:0 1:1:0"
}

test "a diagonal isn't an edge" {
  four_sided = Region.everything(3).split(plane_of([2, -1, -1])).below
  expect corners_of(four_sided.split(plane_of([0, 1, -1])).above) == "0:1:0 0:1:1 1:1:1 1:2:0"
}

test "a plane that only touches leaves a face, and one that misses leaves nothing" {
  expect corners_of(Region.everything(3).split(plane_of([1, 0, 0])).below) == "0:0:1 0:1:0"
  expect Region.everything(3).split(plane_of([1, 2, 3])).below.corners.is_empty()
  expect corners_of(Region.everything(1).split(plane_of([0])).below) == "1"
}

test "a flat region can still be cut" {
  plane = plane_of([1, 1, -1, -1])
  square = Region.everything(4).split(plane).above.split(plane).below
  expect corners_of(square) == "0:1:0:1 0:1:1:0 1:0:0:1 1:0:1:0"
  half = square.split(plane_of([1, -1, 0, 0])).above
  expect corners_of(half) == "1:0:0:1 1:0:1:0 1:1:0:2 1:1:2:0"
  expect show(half.inner_point()) == "4:2:3:3"
}

// Small factors make many planes meet at one corner.
type Factor = Int where -2 <= it <= 2

test "the order of the cuts doesn't change the corners" (rows: [[Factor; 5]; 6]) {
  planes = rows.map(row => plane_of(row.map(factor => Int(factor))))
  var forward = Region.everything(5), backward = Region.everything(5)
  for plane in planes { forward = forward.split(plane).above }
  for plane in reverse planes { backward = backward.split(plane.flipped()).below }

  expect corners_of(forward) == corners_of(backward)
  for corner in forward.corners { expect planes.all(plane => plane.side(corner.point) >= 0) }
}

test "walls that share a bit aren't confused" (rows: [[Factor; 5]; 6], gap: u8) {
  // A plane that every point is above cuts nothing off, but uses up a wall's number.
  idle = plane_of([1, 1, 1, 1, 1])
  var plain = Region.everything(5), padded = Region.everything(5)
  for row in rows {
    plane = plane_of(row.map(factor => Int(factor)))
    plain = plain.split(plane).above
    for _ in 0..63 - gap % 3 { padded = padded.split(idle).above }
    padded = padded.split(plane).above
  }

  expect corners_of(padded) == corners_of(plain)
}
