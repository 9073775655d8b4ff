part of scorecard

// The best and worst ranks that an item can take. `item` is its name.
pub data Range { item: Text, best: Placing, worst: Placing, extent: Extent }

// A rank, with permitted weights that give it.
pub data Placing { rank: Int, weights: Weights }

// A range is partial if its search ran out of steps, so the true range may be wider.
pub type Extent = complete | partial(Bounds)

// No permitted weights give a rank outside these, though the bounds themselves may be out of reach.
pub data Bounds { best: Int, worst: Int }

Range is Shown {
  fn text(self) -> Text { "{@item}: {@best.rank} to {@worst.rank}{@extent.mark()}" }
}

// What follows a range, wherever it's written.
fn Extent.mark(self) -> Text {
  match self {
    :complete => ""
    :partial(bounds) => " (partial, at widest {bounds.best} to {bounds.worst})"
  }
}

pub const default_max_steps = 20_000_000

// Returns each item's range, in the items' order. `max_steps` limits the search for each end of
// each range.
pub fn Scorecard.ranges(self, max_steps: Size = default_max_steps) -> List<Range> {
  claim result.size == @rows.size
  claim every at, item in @rows {
    result[at].item == item.name
      and @gives(result[at].best, item)
      and @gives(result[at].worst, item)
      and result[at].best.rank <= rank_of(item, @rows, @current) <= result[at].worst.rank
  }

  claim every worse, item in @rows {
    every better, other in @rows {
      are_in_order(item, result[worse].best.rank, other, result[better].best.rank)
        and are_in_order(item, result[worse].worst.rank, other, result[better].worst.rank)
    }
  }

  claim every at, item in @rows {
    found = Bounds { best: result[at].best.rank, worst: result[at].worst.rank }
    match result[at].extent {
      :complete => @confines(found, item)
      :partial(bounds) => @confines(bounds, item) and is_wider(bounds, found, @rows.size)
    }
  }

  limits = space.limit_planes(@limits, @criteria)
  region = space.region_above(limits, @criteria.size)
  var seen = @start_spans(), bounds = List<Bounds>()
  if region is some(listed) {
    for corner in listed.corners { @try_weights(space.weights_at(corner.point), edit seen) }
  }

  // Items with the same points have the same rank at any weights, so one search does for them all.
  for at, first in first_twins(@rows) {
    invariant @is_sound(seen), bounds.size == at
    invariant every done in 0..at {
      @confines(bounds[done], @rows[done])
        and 1 <= bounds[done].best
        and bounds[done].worst <= @rows.size
    }

    if first < at {
      proof twins_are_confined(self, bounds[first], @rows[first], @rows[at])
      bounds.push(bounds[first])
    } else {
      bounds.push(@search_both_ends(at, region, limits, max_steps, edit seen))
    }
  }

  List.filled_by(@rows.size, at => {
    Span { best, worst } = seen[at]
    Range { item: @rows[at].name, best, worst, extent: extent_of(seen[at], bounds[at]) }
  })
}

// No permitted weights give the item a rank outside the bounds.
spec fn Scorecard.confines(self, bounds: Bounds, item: Row) -> Bool {
  opaque

  every weights: Weights {
    if is_permitted(weights, @criteria, @limits) {
      bounds.best <= rank_of(item, @rows, weights) <= bounds.worst
    }
  }
}

// The bounds are ranks, and they hold the range that was found with some room to spare.
spec fn is_wider(bounds: Bounds, found: Bounds, item_count: Int) -> Bool {
  1 <= bounds.best <= found.best and found.worst <= bounds.worst <= item_count and bounds != found
}

// Adds the weights that it finds to `seen`, and returns what it has ruled out.
fn Scorecard.search_both_ends(
  self,
  at: Int,
  region: Region?,
  limits: [Plane],
  max_steps: Size,
  edit seen: List<Span>,
) -> Bounds {
  proved require 0 <= at < @rows.size, @is_sound(seen), @is_limited_by(limits)
  proved require @has_region(region, limits)
  claim @is_sound(seen)
  claim @confines(result, @rows[at]), 1 <= result.best, result.worst <= @rows.size

  // The item's rank is 1 more than the number of rivals that are ahead of it.
  ahead = List.filled_by(@rows.size - 1, rival => {
    space.tie_plane(@rows[rival + Int(rival >= at)], @rows[at])
  })

  best = @fewest_misses(region, limits, ahead, :passes, seen[at].best.rank - 1, max_steps)
  if best.point is some(point) {
    @try_weights(space.weights_at(rounded(point, limits, ahead)), edit seen)
  }

  // It's also the number of items, less the rivals that are behind it or level with it.
  behind = ahead.map(plane => plane.flipped())
  worst =
    @fewest_misses(region, limits, behind, :misses, @rows.size - seen[at].worst.rank, max_steps)
  if worst.point is some(point) {
    @try_weights(space.weights_at(rounded(point, limits, ahead)), edit seen)
  }

  bounds = Bounds { best: 1 + best.bound, worst: @rows.size - worst.bound }
  proof searches_confine(self, at, limits, ahead, behind, bounds)
  bounds
}

// Searches the region's corners if they were listed, and otherwise works from the limits alone.
fn Scorecard.fewest_misses(
  self,
  region: Region?,
  limits: [Plane],
  planes: [Plane],
  on_plane: OnPlane,
  to_beat: Int,
  max_steps: Size,
) -> Outcome {
  proved require @has_region(region, limits)
  claim result.bound >= 0
  claim every x: Vector {
    if is_within(x.entries, limits, @criteria.size) {
      result.bound <= miss_count(x.entries, planes, on_plane)
    }
  }

  listed = region else {
    start = space.point_at(@current)
    return wide_search.fewest_misses(limits, start, planes, on_plane, to_beat, max_steps)
  }

  search.fewest_misses(listed, planes, on_plane, to_beat, max_steps)
}

// The placing's weights are permitted, and give the item that rank.
spec fn Scorecard.gives(self, placing: Placing, item: Row) -> Bool {
  is_permitted(placing.weights, @criteria, @limits)
    and placing.rank == rank_of(item, @rows, placing.weights)
}

// The best and worst ranks that an item has been seen to take.
type Span { best: Placing, worst: Placing }

// What's always true of the spans, which are in the items' order.
spec fn Scorecard.is_sound(self, seen: [Span]) -> Bool {
  seen.size == @rows.size
    and every at, item in @rows {
      @gives(seen[at].best, item)
        and @gives(seen[at].worst, item)
        and seen[at].best.rank <= rank_of(item, @rows, @current) <= seen[at].worst.rank
    }
    and every worse, item in @rows {
      every better, other in @rows {
        are_in_order(item, seen[worse].best.rank, other, seen[better].best.rank)
          and are_in_order(item, seen[worse].worst.rank, other, seen[better].worst.rank)
      }
    }
}

fn Scorecard.start_spans(self) -> List<Span> {
  claim @is_sound(result)

  @ranks_at(@current).map(rank => {
    placing = Placing { rank, weights: @current }
    Span { best: placing, worst: placing }
  })
}

// The search only proposes weights. Here they're checked against the limits as the user gave them,
// and every item is ranked afresh. Trying them on all the items gives later searches a head start,
// and keeps a beaten item below its better even if their searches don't finish.
fn Scorecard.try_weights(self, weights: Weights, edit seen: List<Span>) {
  proved require @is_sound(seen)
  claim @is_sound(seen)

  if not @permits(weights) { panic("the search left the permitted weights") }
  found = @ranks_at(weights)
  for at, edit span in seen {
    rank = found[at]
    if rank < span.best.rank { span.best = Placing { rank, weights } }
    if rank > span.worst.rank { span.worst = Placing { rank, weights } }
  }
}

// A range is complete only if nothing is left between what was found and what was ruled out.
fn extent_of(span: Span, bounds: Bounds) -> Extent {
  claim (result is :complete) == (span.best.rank == bounds.best and span.worst.rank == bounds.worst)
  claim bounds.best <= span.best.rank, span.worst.rank <= bounds.worst
  claim if result is :partial(given) { given == bounds }

  if span.best.rank < bounds.best or span.worst.rank > bounds.worst {
    panic("an item took a rank that the search had ruled out")
  }

  is_complete = span.best.rank == bounds.best and span.worst.rank == bounds.worst
  if is_complete { :complete } else { :partial(bounds) }
}
