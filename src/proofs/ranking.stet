part of ranking

pub proof fn beaten_items_rank_lower(rows: [Row], weights: Weights) {
  require every row in rows { row.numerators.size == weights.parts.size }
  claim every worse in rows {
    every better in rows {
      are_in_order(worse, rank_of(worse, rows, weights), better, rank_of(better, rows, weights))
    }
  } by {
    if is_nowhere_better(worse, better) { beaten_item_ranks_lower(worse, better, rows, weights) }
  }
}

proof fn beaten_item_ranks_lower(worse: Row, better: Row, rows: [Row], weights: Weights) {
  require is_nowhere_better(worse, better), rows.has(better)
  require worse.numerators.size == weights.parts.size
  claim are_in_order(worse, rank_of(worse, rows, weights), better, rank_of(better, rows, weights))

  x = weights.vector()
  lead_grows(worse, better, x, x.size, 0)
  prove not is_ahead(worse, better, x)
  prove every row in rows { not is_ahead(row, better, x) or is_ahead(row, worse, x) } by {
    passes_one_of(row, worse, better, x)
  }

  if is_worse_everywhere(worse, better) {
    lead_grows(worse, better, x, x.size, 1)
    prove is_ahead(better, worse, x) and not is_ahead(better, better, x)
  }
}

// Over the first few criteria, the better item leads by at least `least` times their weight.
proof fn lead_grows(worse: Row, better: Row, x: [Int], count: Int, least: Int) {
  require 0 <= count <= x.size, x.size == worse.numerators.size == better.numerators.size
  require every at in 0..x.size { x[at] >= 0 and lead_on(at, better, worse) >= least }
  claim inner(better.vector()[..count], x[..count]) * worse.denominator.value()
    >= inner(worse.vector()[..count], x[..count]) * better.denominator.value()
      + least * x[..count].sum()

  if count > 0 {
    lead_grows(worse, better, x, count - 1, least)
    prove lead_on(count - 1, better, worse) * x[count - 1] >= least * x[count - 1]
  }
}

// If one row is ahead of another, any third is behind the first or ahead of the second.
pub proof fn passes_one_of(high: Row, third: Row, low: Row, x: [Int]) {
  claim not is_ahead(high, low, x) or is_ahead(high, third, x) or is_ahead(third, low, x)

  vector.ratios_in_order(
    total_of(high, x),
    high.denominator.value(),
    total_of(third, x),
    third.denominator.value(),
    total_of(low, x),
    low.denominator.value(),
  )
}

spec fn Total.is_of(self, row: Row, x: [Int]) -> Bool {
  @numerator.value() == total_of(row, x) and @denominator.value() == row.denominator.value()
}

spec fn Total.is_above(self, other: Total) -> Bool {
  opaque

  @numerator.value() * other.denominator.value() > other.numerator.value() * @denominator.value()
}

spec fn rank_among(totals: [Total], at: Int) -> Int {
  if 0 <= at < totals.size { 1 + totals.count(other => other.is_above(totals[at])) } else { 0 }
}

// `order` has each position once, and no total comes after a lower one.
spec fn is_descending(totals: [Total], order: [Int]) -> Bool {
  is_permutation(order, range_list(0, totals.size))
    and (every at in order { 0 <= at < totals.size })
    and every i in 0..order.size {
      every j in i..order.size { not totals[order[j]].is_above(totals[order[i]]) }
    }
}

proof fn totals_have_an_order(totals: [Total]) {
  claim is_strict_weak_order(totals, (a, b) => a.is_above(b))

  prove every a in totals {
    every b in totals {
      every c in totals { not a.is_above(c) or a.is_above(b) or b.is_above(c) }
    }
  } by {
    vector.ratios_in_order(
      a.numerator.value(),
      a.denominator.value(),
      b.numerator.value(),
      b.denominator.value(),
      c.numerator.value(),
      c.denominator.value(),
    )
  }
}

// A total shares the rank of the one before it, unless it's lower than all that come before.
proof fn rank_follows_order(totals: [Total], order: [Int], place: Int) {
  require is_descending(totals, order), 0 <= place < order.size
  claim rank_among(totals, order[place])
    == if place == 0 or totals[order[place - 1]].is_above(totals[order[place]]) {
      place + 1
    } else {
      rank_among(totals, order[place - 1])
    }

  totals_have_an_order(totals)
  own = totals[order[place]]
  if place == 0 or totals[order[place - 1]].is_above(own) {
    prove every at in order[..place] { totals[at].is_above(own) }
    prove every at in order[place..] { not totals[at].is_above(own) }
    prove order.count(at => totals[at].is_above(own)) == place
    prove range_list(0, totals.size).count(at => totals[at].is_above(own)) == place
  } else {
    prove every other in totals {
      other.is_above(own) == other.is_above(totals[order[place - 1]])
    }
  }
}

proof fn ranks_agree(rows: [Row], weights: Weights, totals: [Total]) {
  require totals.size == rows.size,
    every at, row in rows { totals[at].is_of(row, weights.vector()) }
  claim every at, row in rows { rank_among(totals, at) == rank_of(row, rows, weights) } by {
    prove every k, other in rows {
      totals[k].is_above(totals[at]) == is_ahead(other, row, weights.vector())
    }
  }
}
