part of scorecard

spec fn Scorecard.has_ranks(self, current_ranks: [Int]) -> Bool {
  current_ranks.size == @rows.size
    and every at, item in @rows { current_ranks[at] == rank_of(item, @rows, @current) }
}

// `nearest_tipping` speaks for this point.
spec fn Scorecard.is_searched(self, x: Vector, current_ranks: [Int], limits: [Plane]) -> Bool {
  is_within(x.entries, limits, @criteria.size) and is_overtaken(x.entries, @rows, current_ranks)
}

proof fn upsets_are_searched(card: Scorecard, current_ranks: [Int], limits: [Plane]) {
  require card.has_ranks(current_ranks), card.is_limited_by(limits)
  claim every other: Weights {
    if is_permitted(other, card.criteria, card.limits) and card.is_upset_by(other) {
      card.is_searched(Vector { entries: other.vector() }, current_ranks, limits)
    }
  }
}

spec fn Scorecard.is_nearest(
  self,
  start: [Int],
  tip: [Int],
  current_ranks: [Int],
  limits: [Plane],
) -> Bool {
  every x: Vector {
    if @is_searched(x, current_ranks, limits) { is_as_near(start, tip, x.entries) }
  }
}

proof fn tipping_point_is_nearest(
  card: Scorecard,
  current_ranks: [Int],
  limits: [Plane],
  start: [Int],
  tip: [Int],
  tipping_point: Weights,
) {
  require card.has_ranks(current_ranks),
    card.is_limited_by(limits),
    card.is_nearest(start, tip, current_ranks, limits)
  require is_in_proportion(card.current.vector(), start),
    is_in_proportion(tip, tipping_point.vector())
  require is_permitted(tipping_point, card.criteria, card.limits)
  claim card.is_nearest(card.current.vector(), tipping_point.vector(), current_ranks, limits)
  claim not card.is_upset_by(tipping_point)

  prove every x: Vector {
    if card.is_searched(x, current_ranks, limits) {
      is_as_near(card.current.vector(), tipping_point.vector(), x.entries)
    }
  } by {
    distance.proportion_keeps_nearness(
      start,
      tip,
      card.current.vector(),
      tipping_point.vector(),
      x.entries,
    )
  }

  prove every at, leader in card.rows {
    every rival in card.rows {
      if current_ranks[at] == 1 { not is_ahead(rival, leader, tipping_point.vector()) }
    }
  } by {
    leader_holds_on(
      card,
      current_ranks,
      limits,
      card.current.vector(),
      tipping_point.vector(),
      at,
      rival,
    )
  }
}

// If a rival were ahead at the tipping point, it would also be ahead a little sooner.
proof fn leader_holds_on(
  card: Scorecard,
  current_ranks: [Int],
  limits: [Plane],
  start: [Int],
  tip: [Int],
  at: Int,
  rival: Row,
) {
  require 0 <= at < card.rows.size, current_ranks.get(at) == 1, card.rows.has(rival)
  require is_within(start, limits, card.criteria.size), is_within(tip, limits, card.criteria.size)
  require card.is_nearest(start, tip, current_ranks, limits)

  spec leader = card.rows[at]

  require not is_ahead(rival, leader, start)

  claim not is_ahead(rival, leader, tip)

  if is_ahead(rival, leader, tip) {
    tie = space.tie_of(rival, leader)
    space.height_is_lead(tie, rival, leader, start)
    space.height_is_lead(tie, rival, leader, tip)
    distance.crossing_moves_weight(start, tip, tie)

    far = 1 - inner(tie, start)
    sooner = Vector { entries: mix(1, start, far, tip) }
    vector.sum_of_mix(1, start, far, tip)
    vector.inner_of_mix(tie, 1, start, far, tip)
    space.height_is_lead(tie, rival, leader, sooner.entries)
    prove inner(tie, sooner.entries) > 0
    prove every plane in limits { inner(plane.vector(), sooner.entries) >= 0 } by {
      if plane.factors.size == start.size {
        vector.inner_of_mix(plane.vector(), 1, start, far, tip)
      }
    }

    prove card.is_searched(sooner, current_ranks, limits)
    distance.part_way_moves_less(1, start, far, tip)
    prove is_as_near(start, tip, sooner.entries)
  }
}
