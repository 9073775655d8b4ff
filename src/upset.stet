part of scorecard

// The smallest change to the weights that takes first place from an item that has it now.
pub data Upset {
  // How much of the weight has to move from some criteria to others, to reach the tipping point.
  moved: Fraction,
  // The winners draw level with the leader here. At any nearer weights, it keeps first place.
  tipping_point: Weights,
  // These are just past the tipping point, and crown the winners.
  weights: Weights,
  // There's more than one if they tie with each other.
  winners: List<Text>,
}

// Returns the names of the items that rank first. The weights needn't obey the limits.
pub fn Scorecard.leaders_at(self, weights: Weights) -> List<Text> {
  require weights.parts.size == @criteria.size
  claim result == leaders_of(@rows, @rows, weights)

  found = @ranks_at(weights)
  var names = List<Text>()
  for at, item in @rows {
    if found[at] == 1 { names.push(item.name) }
  }

  names
}

spec fn leaders_of(candidates: [Row], items: [Row], weights: Weights) -> [Text] {
  candidates.filter(item => rank_of(item, items, weights) == 1).map(item => item.name)
}

// An item that ranks first now doesn't at these weights.
spec fn Scorecard.is_upset_by(self, weights: Weights) -> Bool {
  any item in @rows {
    rank_of(item, @rows, @current) == 1 and rank_of(item, @rows, weights) > 1
  }
}

// Returns none if no permitted weights change the winner. The upset's `weights` are at most
// 1 / `precision` of the weight past its tipping point.
pub fn Scorecard.nearest_upset(self, precision: Int = 1_000) -> Upset? {
  require precision > 0
  claim if result is some(upset) {
    is_permitted(upset.tipping_point, @criteria, @limits)
      and is_permitted(upset.weights, @criteria, @limits)
      and upset.winners == leaders_of(@rows, @rows, upset.weights)
      and @is_upset_by(upset.weights)
  }

  // `moved` is the distance to the tipping point. The winners rank first there, and `weights` are
  // no further past it than was asked.
  claim if result is some(upset) {
    (start, tip) = (@current.vector(), upset.tipping_point.vector())
    upset.moved.is_ratio(weight_moved(start, tip), start.sum() * tip.sum())
      and upset.winners.all(name => leaders_of(@rows, @rows, upset.tipping_point).has(name))
      and is_close(tip, upset.weights.vector(), precision)
  }

  // The leaders still rank first at the tipping point.
  claim if result is some(upset) { not @is_upset_by(upset.tipping_point) }

  // If any permitted weights unseat a leader, there's an upset, and its tipping point is as near.
  claim every other: Weights {
    if is_permitted(other, @criteria, @limits) and @is_upset_by(other) {
      result is some(upset)
        and is_as_near(@current.vector(), upset.tipping_point.vector(), other.vector())
    }
  }

  limits = space.limit_planes(@limits, @criteria)
  (start, current_ranks) = (space.point_at(@current), @ranks_at(@current))
  proof upsets_are_searched(self, current_ranks, limits)
  tipping = try nearest_tipping(@rows, current_ranks, start, limits)
  tipping_point = space.weights_at(tipping.point)
  weights = @just_past(tipping, tipping_point, precision)

  if not (@permits(tipping_point) and @permits(weights)) { panic("the upset breaks a limit") }
  if not @unseats_a_leader(weights) { panic("the upset unseats nobody") }

  proof tipping_point_is_nearest(
    self,
    current_ranks,
    limits,
    start.vector(),
    tipping.point.vector(),
    tipping_point,
  )
  moved = @current.distance_to(tipping_point)
  Upset { moved, tipping_point, weights, winners: @leaders_at(weights) }
}

// Too long a step could carry the lead on to a third item, so this shortens the step until its
// winners are among those that are level at the tipping point.
fn Scorecard.just_past(self, tipping: Tipping, tipping_point: Weights, precision: Int) -> Weights {
  proved require is_weighting(tipping.point.vector()), is_weighting(tipping.beyond.vector())
  proved require is_in_proportion(tipping.point.vector(), tipping_point.vector()), precision > 0
  claim is_close(tipping_point.vector(), result.vector(), precision)
  claim every name in leaders_of(@rows, @rows, result) {
    leaders_of(@rows, @rows, tipping_point).has(name)
  }

  level = Set.of(@leaders_at(tipping_point))
  var divisor = Number(precision)
  loop {
    // The step only gets shorter, so it stays within the precision that was asked for.
    invariant divisor.value() >= precision

    past = tipping.step_past(divisor)
    weights = space.weights_at(past)
    proof distance.proportion_keeps_closeness(
      tipping.point.vector(),
      past.vector(),
      tipping_point.vector(),
      weights.vector(),
      precision,
    )
    if @leaders_at(weights).all(name => level.has(name)) { return weights }

    divisor = divisor.times(Number(10))
  }
}

fn Scorecard.unseats_a_leader(self, weights: Weights) -> Bool {
  require weights.parts.size == @criteria.size
  claim if result { @is_upset_by(weights) }

  before = @ranks_at(@current)
  after = @ranks_at(weights)
  for at in 0..@rows.size {
    if before[at] == 1 and after[at] > 1 { return true }
  }

  false
}
