part of scorecard

// If there's a region, it holds exactly the weights that are within the limits.
spec fn Scorecard.has_region(self, region: Region?, limits: [Plane]) -> Bool {
  listed = region else return true
  listed.shape.size == @criteria.size and space.is_cut_by(listed, limits)
}

// `ahead` has each rival's tie with the item, and `behind` has the same planes the other way up.
spec fn are_ties(ahead: [Plane], behind: [Plane], rivals: [Row], item: Row) -> Bool {
  ahead.size == behind.size == rivals.size and every at, rival in rivals {
    space.is_tie(ahead[at].vector(), rival, item)
      and behind[at].vector() == scaled(-1, ahead[at].vector())
  }
}

proof fn searches_confine(
  card: Scorecard,
  at: Int,
  limits: [Plane],
  ahead: [Plane],
  behind: [Plane],
  bounds: Bounds,
) {
  require 0 <= at < card.rows.size, card.is_limited_by(limits)

  spec item = card.rows[at]
  spec rivals = card.rows[..at] + card.rows[at + 1..]

  require are_ties(ahead, behind, rivals, item)
  require every x: Vector {
    if is_within(x.entries, limits, card.criteria.size) {
      bounds.best <= 1 + miss_count(x.entries, ahead, :passes)
        and bounds.worst >= card.rows.size - miss_count(x.entries, behind, :misses)
    }
  }

  claim card.confines(bounds, item)

  prove every weights: Weights {
    if is_permitted(weights, card.criteria, card.limits) {
      bounds.best <= rank_of(item, card.rows, weights) <= bounds.worst
    }
  } by {
    misses_are_rivals(ahead, behind, rivals, item, weights)
  }
}

proof fn misses_are_rivals(
  ahead: [Plane],
  behind: [Plane],
  rivals: [Row],
  item: Row,
  weights: Weights,
) {
  require are_ties(ahead, behind, rivals, item), item.numerators.size == weights.parts.size
  require every rival in rivals { rival.numerators.size == weights.parts.size }
  claim miss_count(weights.vector(), ahead, :passes) == rank_of(item, rivals, weights) - 1
  claim miss_count(weights.vector(), behind, :misses)
    == rivals.size + 1 - rank_of(item, rivals, weights)

  last = rivals.size - 1
  if last >= 0 {
    misses_are_rivals(ahead[..last], behind[..last], rivals[..last], item, weights)
    space.height_is_lead(ahead[last].vector(), rivals[last], item, weights.vector())
    vector.flip_negates(ahead[last].vector(), weights.vector())
  }
}

// Twins have the same rank at any weights.
proof fn twins_are_confined(card: Scorecard, bounds: Bounds, item: Row, twin: Row) {
  require card.confines(bounds, item), twin.is_twin_of(item)
  claim card.confines(bounds, twin)
}
