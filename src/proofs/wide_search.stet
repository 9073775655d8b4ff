part of wide_search

spec fn Search.has_same_task(self, other: Search) -> Bool {
  identical(@limits, other.limits)
    and identical(@planes, other.planes)
    and @on_plane == other.on_plane
    and @criterion_count == other.criterion_count
}

// The point is no better than the best so far, or it's in a branch that's still to be searched.
spec fn Search.covers(self, x: [Int]) -> Bool {
  @fewest <= miss_count(x, @planes, @on_plane)
    or @branches.items().any(branch => branch.covers(x, @planes, @on_plane))
}

spec fn Branch.covers(self, x: [Int], planes: [Plane], on_plane: OnPlane) -> Bool {
  is_among(x, @in_play) and is_counted_fairly(x, @passed, @misses, @open, planes, on_plane)
}

// The point is in the branch, and isn't charged with more misses than it has.
spec fn is_counted_fairly(
  x: [Int],
  passed: [Plane],
  misses: Int,
  open: [Int],
  planes: [Plane],
  on_plane: OnPlane,
) -> Bool {
  passes_all(x, passed, on_plane)
    and misses + count_among(x, open, planes, on_plane) <= miss_count(x, planes, on_plane)
}

spec fn passes_all(x: [Int], planes: [Plane], on_plane: OnPlane) -> Bool {
  every plane in planes { not misses_plane(x, plane, on_plane) }
}

// `x` is a set of weights that gives nothing to any other criterion.
spec fn is_among(x: [Int], criteria: [Int]) -> Bool {
  is_weighting(x) and every at in 0..x.size { x[at] == 0 or criteria.has(at) }
}

proof fn none_is_below(x: [Int], plane: Plane, in_play: [Int]) {
  require is_among(x, in_play)
  require every at in in_play { 0 <= at < plane.factors.size and plane.vector()[at] >= 0 }
  claim inner(plane.vector(), x) >= 0
}

proof fn criteria_drop_out(x: [Int], cut: Plane, in_play: [Int]) {
  require is_among(x, in_play), x.size == cut.factors.size, inner(cut.vector(), x) <= 0
  claim every at in 0..x.size {
    if every other in 0..x.size { x[other] == 0 or cut.vector()[other] >= 0 } {
      x[at] == 0 or cut.vector()[at] == 0
    }
  } by {
    inner_rises(vector.axis(at, x.size), cut.vector(), x)
    vector.inner_of_axis(at, x)
  }
}
