part of scorecard

// The smallest change to the weights that takes first place from an item that has it now.
pub data Upset {
  // How much of the weight has to move from some criteria to others, to reach the tipping point.
  moved: Fraction,
  // The winners draw level with the leader here. At any nearer weights, it keeps first place.
  tipping_point: Weights,
  // These are just past the tipping point, and crown the winners.
  weights: Weights,
  // There's more than one if they tie with each other.
  winners: List<Text>,
}

// Returns the names of the items that rank first. The weights needn't obey the limits.
pub fn Scorecard.leaders_at(self, weights: Weights) -> List<Text> {
  require weights.parts.size == @criteria.size
  claim result == leaders_of(@rows, weights)

  found = @ranks_at(weights)
  var names = List<Text>()
  for at, item in @rows {
    if found[at] == 1 { names.push(item.name) }
  }

  names
}

spec fn leaders_of(rows: [Row], weights: Weights) -> [Text] {
  rows.filter(row => rank_of(row, rows, weights) == 1).map(row => row.name)
}

// An item that ranks first now doesn't at these weights.
spec fn Scorecard.is_upset_by(self, weights: Weights) -> Bool {
  any item in @rows {
    rank_of(item, @rows, @current) == 1 and rank_of(item, @rows, weights) > 1
  }
}

// Returns none if no permitted weights change the winner. The upset's `weights` are at most
// 1 / `precision` of the weight past its tipping point.
pub fn Scorecard.nearest_upset(self, precision: Int = 1_000) -> Upset? {
  require precision > 0
  claim if result is some(upset) {
    is_permitted(upset.tipping_point, @criteria, @limits)
      and is_permitted(upset.weights, @criteria, @limits)
      and upset.winners == leaders_of(@rows, upset.weights)
      and @is_upset_by(upset.weights)
  }

  // `moved` is the distance to the tipping point. The winners rank first there, and `weights` are
  // no further past it than was asked.
  claim if result is some(upset) {
    (start, tip) = (@current.vector(), upset.tipping_point.vector())
    upset.moved.is_ratio(weight_moved(start, tip), start.sum() * tip.sum())
      and upset.winners.all(name => leaders_of(@rows, upset.tipping_point).has(name))
      and is_close(tip, upset.weights.vector(), precision)
  }

  // The leaders still rank first at the tipping point.
  claim if result is some(upset) { not @is_upset_by(upset.tipping_point) }

  // If any permitted weights unseat a leader, there's an upset, and its tipping point is as near.
  claim every other: Weights {
    if is_permitted(other, @criteria, @limits) and @is_upset_by(other) {
      result is some(upset)
        and is_as_near(@current.vector(), upset.tipping_point.vector(), other.vector())
    }
  }

  limits = space.limit_planes(@limits, @criteria)
  (start, current_ranks) = (space.point_at(@current), @ranks_at(@current))
  proof upsets_are_searched(self, current_ranks, limits)
  tipping = try nearest_tipping(@rows, current_ranks, start, limits)
  tipping_point = space.weights_at(tipping.point)
  weights = @just_past(tipping, tipping_point, precision)

  if not (@permits(tipping_point) and @permits(weights)) { panic("the upset breaks a limit") }
  if not @unseats_a_leader(weights) { panic("the upset unseats nobody") }

  proof tipping_point_is_nearest(
    self,
    current_ranks,
    limits,
    start.vector(),
    tipping.point.vector(),
    tipping_point,
  )
  moved = @current.distance_to(tipping_point)
  Upset { moved, tipping_point, weights, winners: @leaders_at(weights) }
}

// Too long a step could carry the lead on to a third item, so this divides the step by the least
// power of ten whose winners are among those that are level at the tipping point. Any greater power
// would do too. Close measurements can need as many zeros as they have digits, so it doubles the
// zeros until there are enough, and then halves the gap.
fn Scorecard.just_past(self, tipping: Tipping, tipping_point: Weights, precision: Int) -> Weights {
  proved require tipping.is_at(tipping_point.vector()), precision > 0
  claim @is_just_past(result, tipping_point, precision)

  level = Set.of(@leaders_at(tipping_point))
  var fewest = 0, zeros = 0
  var found = @try_step(tipping, tipping_point, level, precision, zeros)
  while found is none {
    (fewest, zeros) = (zeros + 1, 2 * zeros + 1)
    found = @try_step(tipping, tipping_point, level, precision, zeros)
  }

  var weights = found else panic("the loop ends with some weights")
  while fewest < zeros {
    middle = (fewest + zeros) / 2
    match @try_step(tipping, tipping_point, level, precision, middle) {
      some(further) => (weights, zeros) = (further, middle)
      none => fewest = middle + 1
    }
  }

  weights
}

// The weights are within the precision, and their leaders also lead at the tipping point.
spec fn Scorecard.is_just_past(
  self,
  weights: Weights,
  tipping_point: Weights,
  precision: Int,
) -> Bool {
  is_close(tipping_point.vector(), weights.vector(), precision)
    and every name in leaders_of(@rows, weights) { leaders_of(@rows, tipping_point).has(name) }
}

// Steps 1 / (`precision` × 10^`zeros`) of the way. Returns none if a leader there isn't in `level`.
fn Scorecard.try_step(
  self,
  tipping: Tipping,
  tipping_point: Weights,
  level: Set<Text>,
  precision: Int,
  zeros: Size,
) -> Weights? {
  proved require tipping.is_at(tipping_point.vector()), precision > 0
  proved require every name in level { leaders_of(@rows, tipping_point).has(name) }
  claim if result is some(weights) { @is_just_past(weights, tipping_point, precision) }

  divisor = Number.from_big(Integer.from_int(10).pow(zeros).mul_int(precision))
  past = tipping.step_past(divisor)
  weights = space.weights_at(past)
  proof distance.proportion_keeps_closeness(
    tipping.point.vector(),
    past.vector(),
    tipping_point.vector(),
    weights.vector(),
    precision,
  )
  if @leaders_at(weights).all(name => level.has(name)) { weights } else { none }
}

fn Scorecard.unseats_a_leader(self, weights: Weights) -> Bool {
  require weights.parts.size == @criteria.size
  claim if result { @is_upset_by(weights) }

  before = @ranks_at(@current)
  after = @ranks_at(weights)
  for at in 0..@rows.size {
    if before[at] == 1 and after[at] > 1 { return true }
  }

  false
}
