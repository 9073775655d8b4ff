// The task that search.stet and wide_search.stet both do, which is to find the point that *misses*
// the fewest planes. A point misses a plane if it's above it. Both ends of an item's range come
// down to this.

import ./geometry/plane { Plane, Point }
import ./geometry/vector { inner }

// Says whether a point that's on a plane misses it.
pub type OnPlane = passes | misses

pub data Outcome {
  // The best point that was found, if any had fewer misses than the number to beat.
  point: Point?,
  // No point has fewer misses than this. If the search finished, it's the number that `point` has,
  // or else the number to beat.
  bound: Int,
}

// `side` is a point's side of a plane, as `Plane.side` gives it.
pub fn is_miss(side: Int, on_plane: OnPlane) -> Bool { side + Int(on_plane is :misses) > 0 }

pub spec fn miss_count(x: [Int], planes: [Plane], on_plane: OnPlane) -> Int {
  planes.count(plane => misses_plane(x, plane, on_plane))
}

pub spec fn misses_plane(x: [Int], plane: Plane, on_plane: OnPlane) -> Bool {
  height = inner(plane.vector(), x)
  if on_plane is :misses { height >= 0 } else { height > 0 }
}

// Counts only the planes whose positions are in `open`.
pub spec fn count_among(x: [Int], open: [Int], planes: [Plane], on_plane: OnPlane) -> Int {
  claim result >= 0

  open.count(at => 0 <= at < planes.size and misses_plane(x, planes[at], on_plane))
}
