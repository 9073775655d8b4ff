// Ranks items at one set of weights.

import ./fraction { Fraction }
import ./geometry/number { Number, dot, values }
import ./geometry/vector { inner }
import ./row { Row }
import ./weights { Weights }

part proofs/ranking

// A row's weighted total, times its denominator and the sum of `x`.
pub spec fn total_of(row: Row, x: [Int]) -> Int { inner(row.vector(), x) }

// With weights in the proportions of `x`, `row` has a strictly higher total than `other`.
pub spec fn is_ahead(row: Row, other: Row, x: [Int]) -> Bool {
  opaque

  total_of(row, x) * other.denominator.value() > total_of(other, x) * row.denominator.value()
}

// Only a strictly higher total pushes an item down, so tied items share the better rank.
pub spec fn rank_of(row: Row, rows: [Row], weights: Weights) -> Int {
  1 + rows.count(other => is_ahead(other, row, weights.vector()))
}

// This has the sign of `row`'s lead over `other` on one criterion.
pub spec fn lead_on(at: Int, row: Row, other: Row) -> Int {
  (row.vector().get(at) else 0) * other.denominator.value()
    - (other.vector().get(at) else 0) * row.denominator.value()
}

pub spec fn is_worse_everywhere(row: Row, other: Row) -> Bool {
  row.numerators.size == other.numerators.size
    and every at in 0..row.numerators.size { lead_on(at, other, row) > 0 }
}

pub spec fn is_nowhere_better(row: Row, other: Row) -> Bool {
  row.numerators.size == other.numerators.size
    and every at in 0..row.numerators.size { lead_on(at, other, row) >= 0 }
}

// An item with fewer points on every criterion ranks below the other, and one with no more points
// on any doesn't rank above it.
pub spec fn are_in_order(row: Row, rank: Int, other: Row, other_rank: Int) -> Bool {
  (not is_worse_everywhere(row, other) or rank > other_rank)
    and (not is_nowhere_better(row, other) or rank >= other_rank)
}

// Returns each row's rank, in the rows' order.
pub fn ranks(rows: [Row], weights: Weights) -> List<Int> {
  claim result.size == rows.size
  claim every at, row in rows { result[at] == rank_of(row, rows, weights) }

  keys = sort_keys(rows, weights)
  var order = List.filled_by(rows.size, at => at)
  order.sort_with((a, b) => keys[a].compare(keys[b]) > 0)
  prove is_descending(values(keys), order)

  // Going down the order, the rank only changes where the total drops.
  var found = List.filled(rows.size, 1), rank = 1
  for place, at in order {
    invariant found.size == rows.size
    invariant rank == if place == 0 { 1 } else { rank_among(values(keys), order[place - 1]) }
    invariant every done in order[..place] { found[done] == rank_among(values(keys), done) }

    proof rank_follows_order(values(keys), order, place)
    if place > 0 and keys[order[place - 1]].compare(keys[at]) > 0 { rank = place + 1 }
    found[at] = rank
  }

  proof ranks_agree(rows, weights, values(keys))
  found
}

// Returns the rank of the row at this position, which needs no sort.
pub fn rank_at(at: Int, rows: [Row], weights: Weights) -> Int {
  require 0 <= at < rows.size
  claim result == rank_of(rows[at], rows, weights)

  totals = totals_of(rows, weights)
  var rank = 1
  for other, row in rows {
    invariant rank == rank_of(rows[at], rows[..other], weights)

    lead = totals[other].times(rows[at].denominator).compare(totals[at].times(row.denominator))
    rank += Int(lead > 0)
  }

  rank
}

// Returns whole numbers that are in exactly the same order as the rows' totals, ties and all. Two
// different fractions are at least 1 over the product of their denominators apart. So once they're
// multiplied by the square of the largest denominator, dropping the remainders can't bring them
// level.
fn sort_keys(rows: [Row], weights: Weights) -> List<Number> {
  claim are_keys(values(result), rows, weights.vector())

  totals = totals_of(rows, weights)
  var largest = Number(1)
  for row in rows {
    if row.denominator.compare(largest) > 0 { largest = row.denominator }
  }

  if largest is :small(1) { return totals }

  square = largest.times(largest)
  keys =
    List.filled_by(rows.size, at => totals[at].times(square).divided_down(rows[at].denominator))
  proof floors_are_keys(values(keys), rows, weights.vector(), largest.value())
  keys
}

// Returns each row's weighted total, in the rows' order.
pub fn exact_totals(rows: [Row], weights: Weights) -> List<Fraction> {
  claim result.size == rows.size, every at, row in rows { is_total(result[at], row, weights) }

  totals = totals_of(rows, weights)
  List.filled_by(rows.size, at => {
    Fraction(totals[at].to_big(), rows[at].denominator.to_big().mul(weights.whole))
  })
}

pub spec fn is_total(total: Fraction, row: Row, weights: Weights) -> Bool {
  total.is_ratio(total_of(row, weights.vector()), row.denominator.value() * weights.whole.value())
}

fn totals_of(rows: [Row], weights: Weights) -> List<Number> {
  claim result.size == rows.size
  claim every at, row in rows { result[at].value() == total_of(row, weights.vector()) }

  parts = weights.parts.map(part => Number.from_big(part))
  prove values(parts) == weights.vector()
  rows.map(row => dot(row.numerators, parts))
}
