part of search

// The point is no better than the best so far, or it's in a piece that's still to be searched.
spec fn Search.covers(self, x: [Int]) -> Bool {
  @fewest <= miss_count(x, @planes, @on_plane)
    or @pieces.items().any(piece => piece.covers(x, @planes, @on_plane))
}

spec fn Piece.covers(self, x: [Int], planes: [Plane], on_plane: OnPlane) -> Bool {
  is_counted_fairly(x, @region, @misses, @open, planes, on_plane)
}

// The point is in the region, and isn't charged with more misses than it has.
spec fn is_counted_fairly(
  x: [Int],
  region: Region,
  misses: Int,
  open: [Int],
  planes: [Plane],
  on_plane: OnPlane,
) -> Bool {
  region.shape.holds(x)
    and misses + count_among(x, open, planes, on_plane) <= miss_count(x, planes, on_plane)
}

spec fn misses_cut(x: [Int], cut: Int?, planes: [Plane], on_plane: OnPlane) -> Bool {
  at = cut else return true
  0 <= at < planes.size and misses_plane(x, planes[at], on_plane)
}

proof fn halves_cover(
  whole: Piece,
  place: Int,
  below: Region,
  above: Region,
  planes: [Plane],
  on_plane: OnPlane,
) {
  require 0 <= place < whole.open.size, 0 <= whole.open[place] < planes.size

  spec wall = planes[whole.open[place]].vector()
  spec open = whole.open.swap_removed(place)

  require wall.size == whole.region.shape.size
  require above.shape == whole.region.shape.cut(wall),
    below.shape == whole.region.shape.cut(scaled(-1, wall))

  claim every x: Vector {
    if whole.covers(x.entries, planes, on_plane) {
      is_counted_fairly(x.entries, below, whole.misses, open, planes, on_plane)
        or (is_counted_fairly(x.entries, above, whole.misses + 1, open, planes, on_plane)
          and misses_plane(x.entries, planes[whole.open[place]], on_plane))
    }
  } by {
    flip_negates(wall, x.entries)
    cut_keeps_walls(whole.region.shape, wall, x.entries)
  }
}

proof fn no_point_is_lower(region: Region, plane: [Int], lowest: Int) {
  require every at in 0..region.corners.size { lowest <= inner(plane, region.points()[at]).sign() }
  claim every x: Vector {
    if region.shape.holds(x.entries) { lowest <= inner(plane, x.entries).sign() }
  } by {
    if plane.size == region.shape.size {
      corner_reaches_down(region.shape, region.points(), x.entries, plane)
    }
  }
}
