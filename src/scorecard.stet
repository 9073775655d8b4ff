import big { Integer }
import ./decimal_text { is_decimal, value_of }
import ./fraction { Fraction }
import ./geometry/distance { is_as_near, is_close, is_in_proportion, weight_moved }
import ./geometry/number { Number }
import ./geometry/plane { Plane, clears }
import ./geometry/region { Region }
import ./geometry/rounding { rounded }
import ./geometry/vector { Vector, inner, mix, scaled }
import ./limit { Limit, allows, obeys }
import ./misses { OnPlane, Outcome, miss_count }
import ./percentages { Percentages }
import ./quoting { write_name }
import ./ranking { are_in_order, is_ahead, rank_of, ranks }
import ./ratio { Ratio }
import ./rational { Rational }
import ./row { Row, first_twins }
import ./scale { Fault, Rule, Scale }
import ./search
import ./space { is_within }
import ./tipping { Tipping, is_overtaken, nearest_tipping }
import ./weights { Weights }
import ./wide_search

part measured, ranges, report, upset, proofs/ranges, proofs/upset

// An item has a score for each criterion, and a higher score is better.
pub data Item { name: Text, scores: List<Int> }

// Items that are scored on some criteria, with the weights in use and the limits on any others.
pub type Scorecard {
  pub readonly criteria: List<Text>,
  // If the scorecard was made from measurements, these have only their names.
  pub readonly items: List<Item>,
  pub readonly current: Weights,
  pub readonly limits: List<Limit>,
  // The items' points, in the items' order. Every answer is worked out from these.
  rows: List<Row>,
}
  claim @rows.size == @items.size and every at, item in @items { @rows[at].name == item.name }
  claim every row in @rows { row.numerators.size == @criteria.size }
  claim is_permitted(@current, @criteria, @limits)

pub Scorecard is Equal

pub type ScorecardError =
  | repeated_criterion(Text)
  | repeated_item(Text)
  | wrong_score_count(Text)
  | wrong_weight_count
  | unknown_criterion(Text)
  | limit_broken(Int)  // This is the limit's position in the list, from 0.

ScorecardError is Shown {
  fn text(self) -> Text {
    match self {
      :repeated_criterion(name) => "two criteria are named {name}"
      :repeated_item(name) => "two items are named {name}"
      :wrong_score_count(name) => "{name} doesn't have one score for each criterion"
      :wrong_weight_count => "there isn't one weight for each criterion"
      :unknown_criterion(name) => "a limit names {name}, which isn't a criterion"
      :limit_broken(at) => "the current weights break the limit at position {at}"
    }
  }
}

spec fn is_permitted(weights: Weights, criteria: [Text], limits: [Limit]) -> Bool {
  weights.parts.size == criteria.size and every limit in limits { obeys(weights, limit, criteria) }
}

// The permitted weights are those that are on or above these planes.
spec fn Scorecard.is_limited_by(self, planes: [Plane]) -> Bool {
  every weights: Weights {
    if weights.parts.size == @criteria.size {
      clears(weights.vector(), planes) == is_permitted(weights, @criteria, @limits)
    }
  }
}

// The current weights have to obey the limits, so there are always some weights that do.
pub fn Scorecard.new(
  take criteria: List<Text>,
  take items: List<Item>,
  take current: Weights,
  take limits: List<Limit> = [],
) -> Scorecard fails ScorecardError {
  claim succeeds
    == (fits_together(criteria, items.map(item => item.name), current, limits)
      and items.all(item => item.scores.size == criteria.size))

  claim if succeeds {
    result.criteria == criteria
      and result.items == items
      and result.current == current
      and result.limits == limits
      and result.rows.size == items.size
      and every at, item in items {
        result.rows[at].name == item.name and result.rows[at].has_scores(item.scores)
      }
  }

  counts = items.map(item => item.scores.size)
  check_fit(criteria, items.map(item => item.name), counts, current, limits)
  rows = items.map(item => Row.from_scores(item.name, item.scores))
  Scorecard { criteria, items, current, limits, rows }
}

spec fn fits_together(criteria: [Text], names: [Text], current: Weights, limits: [Limit]) -> Bool {
  are_distinct(criteria)
    and are_distinct(names)
    and limits.all(limit => limit.terms.all(term => criteria.has(term.criterion)))
    and is_permitted(current, criteria, limits)
}

// `names` are the items' names, and `counts` says how many scores or measurements each one has.
fn check_fit(criteria: [Text], names: [Text], counts: [Int], current: Weights, limits: [Limit])
    fails ScorecardError {
  claim succeeds
    == (fits_together(criteria, names, current, limits)
      and counts.all(count => count == criteria.size))

  if first_repeat(criteria) is some(name) { fail :repeated_criterion(name) }
  if first_repeat(names) is some(name) { fail :repeated_item(name) }
  if current.parts.size != criteria.size { fail :wrong_weight_count }
  for at, count in counts {
    if count != criteria.size { fail :wrong_score_count(names[at]) }
  }

  for at, limit in limits {
    for term in limit.terms {
      if not criteria.has(term.criterion) { fail :unknown_criterion(term.criterion) }
    }

    if not allows(limit, current, criteria) { fail :limit_broken(at) }
  }
}

spec fn are_distinct(names: [Text]) -> Bool {
  every at, name in names { not names[..at].has(name) }
}

fn first_repeat(names: [Text]) -> Text? {
  claim (result is none) == are_distinct(names)

  var seen = Set<Text>()
  for name in names {
    if not seen.add(name) { return name }
  }

  none
}

// Returns true if there's a weight for each criterion, and they obey every limit.
pub fn Scorecard.permits(self, weights: Weights) -> Bool {
  claim result == is_permitted(weights, @criteria, @limits)

  weights.parts.size == @criteria.size and @limits.all(limit => allows(limit, weights, @criteria))
}

// Returns each item's points on each criterion, in their orders. A whole score is its own points.
pub fn Scorecard.points(self) -> List<List<Fraction>> {
  claim result.size == @rows.size
  claim every item, row in @rows {
    result[item].size == @criteria.size and every at, points in result[item] {
      points.is_ratio(row.vector()[at], row.denominator.value())
    }
  }

  @rows.map(row => row.points())
}

// Returns each item's weighted total, in the items' order. The weights needn't obey the limits.
pub fn Scorecard.totals_at(self, weights: Weights) -> List<Fraction> {
  require weights.parts.size == @criteria.size
  claim result.size == @rows.size
  claim every at, row in @rows { ranking.is_total(result[at], row, weights) }

  ranking.exact_totals(@rows, weights)
}

// Returns each item's rank, in the items' order. The weights needn't obey the limits.
pub fn Scorecard.ranks_at(self, weights: Weights) -> List<Int> {
  require weights.parts.size == @criteria.size
  claim result.size == @rows.size
  claim every at, item in @rows { result[at] == rank_of(item, @rows, weights) }
  claim every worse, item in @rows {
    every better, other in @rows { are_in_order(item, result[worse], other, result[better]) }
  }

  proof ranking.beaten_items_rank_lower(@rows, weights)
  ranks(@rows, weights)
}
