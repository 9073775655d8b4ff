// Ranks items at one set of weights.

import ./fraction { Fraction }
import ./geometry/number { Number, dot, values }
import ./geometry/vector { inner }
import ./row { Row }
import ./weights { Weights }

part proofs/ranking

// A row's weighted total, times its denominator and the sum of `x`.
pub spec fn total_of(row: Row, x: [Int]) -> Int { inner(row.vector(), x) }

// With weights in the proportions of `x`, `row` has a strictly higher total than `other`.
pub spec fn is_ahead(row: Row, other: Row, x: [Int]) -> Bool {
  opaque

  total_of(row, x) * other.denominator.value() > total_of(other, x) * row.denominator.value()
}

// Only a strictly higher total pushes an item down, so tied items share the better rank.
pub spec fn rank_of(row: Row, rows: [Row], weights: Weights) -> Int {
  1 + rows.count(other => is_ahead(other, row, weights.vector()))
}

// This has the sign of `row`'s lead over `other` on one criterion.
pub spec fn lead_on(at: Int, row: Row, other: Row) -> Int {
  (row.vector().get(at) else 0) * other.denominator.value()
    - (other.vector().get(at) else 0) * row.denominator.value()
}

pub spec fn is_worse_everywhere(row: Row, other: Row) -> Bool {
  row.numerators.size == other.numerators.size
    and every at in 0..row.numerators.size { lead_on(at, other, row) > 0 }
}

pub spec fn is_nowhere_better(row: Row, other: Row) -> Bool {
  row.numerators.size == other.numerators.size
    and every at in 0..row.numerators.size { lead_on(at, other, row) >= 0 }
}

// An item with fewer points on every criterion ranks below the other, and one with no more points
// on any doesn't rank above it.
pub spec fn are_in_order(row: Row, rank: Int, other: Row, other_rank: Int) -> Bool {
  (not is_worse_everywhere(row, other) or rank > other_rank)
    and (not is_nowhere_better(row, other) or rank >= other_rank)
}

// Returns each row's rank, in the rows' order.
pub fn ranks(rows: [Row], weights: Weights) -> List<Int> {
  claim result.size == rows.size
  claim every at, row in rows { result[at] == rank_of(row, rows, weights) }

  totals = totals_of(rows, weights)
  order = highest_first(totals)

  // Going down the order, the rank only changes where the total drops.
  var found = List.filled(rows.size, 1), rank = 1
  for place, at in order {
    invariant found.size == rows.size
    invariant rank == if place == 0 { 1 } else { rank_among(totals, order[place - 1]) }
    invariant every done in order[..place] { found[done] == rank_among(totals, done) }

    proof rank_follows_order(totals, order, place)
    if place > 0 and is_higher(totals[order[place - 1]], totals[at]) { rank = place + 1 }
    found[at] = rank
  }

  proof ranks_agree(rows, weights, totals)
  found
}

// Returns each row's weighted total, in the rows' order.
pub fn exact_totals(rows: [Row], weights: Weights) -> List<Fraction> {
  claim result.size == rows.size, every at, row in rows { is_total(result[at], row, weights) }

  totals_of(rows, weights).map(total => {
    Fraction(total.numerator.to_big(), total.denominator.to_big().mul(weights.whole))
  })
}

pub spec fn is_total(total: Fraction, row: Row, weights: Weights) -> Bool {
  total.is_ratio(total_of(row, weights.vector()), row.denominator.value() * weights.whole.value())
}

// A weighted total, times the weights' whole. It isn't reduced, which would take longer.
type Total { numerator: Number, denominator: Number } where denominator.sign() > 0

fn totals_of(rows: [Row], weights: Weights) -> List<Total> {
  claim result.size == rows.size, every at, row in rows { result[at].is_of(row, weights.vector()) }

  parts = weights.parts.map(part => Number.from_big(part))
  prove values(parts) == weights.vector()
  rows.map(row => Total { numerator: dot(row.numerators, parts), denominator: row.denominator })
}

inline fn is_higher(own: Total, other: Total) -> Bool {
  claim result == own.is_above(other)

  if own.denominator.compare(other.denominator) == 0 {
    return own.numerator.compare(other.numerator) > 0
  }

  own.numerator.times(other.denominator).compare(other.numerator.times(own.denominator)) > 0
}

// Returns the totals' positions.
fn highest_first(totals: [Total]) -> List<Int> {
  claim is_descending(totals, result)

  var order = List.filled_by(totals.size, at => at)
  proof totals_have_an_order(totals)
  order.sort_with((a, b) => is_higher(totals[a], totals[b]))
  order
}
