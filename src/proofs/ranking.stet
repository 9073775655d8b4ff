part of ranking

pub proof fn beaten_items_rank_lower(rows: [Row], weights: Weights) {
  require every row in rows { row.numerators.size == weights.parts.size }
  claim every worse in rows {
    every better in rows {
      are_in_order(worse, rank_of(worse, rows, weights), better, rank_of(better, rows, weights))
    }
  } by {
    if is_nowhere_better(worse, better) { beaten_item_ranks_lower(worse, better, rows, weights) }
  }
}

proof fn beaten_item_ranks_lower(worse: Row, better: Row, rows: [Row], weights: Weights) {
  require is_nowhere_better(worse, better), rows.has(better)
  require worse.numerators.size == weights.parts.size
  claim are_in_order(worse, rank_of(worse, rows, weights), better, rank_of(better, rows, weights))

  x = weights.vector()
  lead_grows(worse, better, x, x.size, 0)
  prove not is_ahead(worse, better, x)

  // Whatever is ahead of the better item is ahead of the worse one too.
  prove every row in rows { not is_ahead(row, better, x) or is_ahead(row, worse, x) }

  if is_worse_everywhere(worse, better) {
    lead_grows(worse, better, x, x.size, 1)
    prove is_ahead(better, worse, x) and not is_ahead(better, better, x)
  }
}

// Over the first few criteria, the better item leads by at least `least` times their weight.
proof fn lead_grows(worse: Row, better: Row, x: [Int], count: Int, least: Int) {
  require 0 <= count <= x.size, x.size == worse.numerators.size == better.numerators.size
  require every at in 0..x.size { x[at] >= 0 and lead_on(at, better, worse) >= least }
  claim inner(better.vector()[..count], x[..count]) * worse.denominator.value()
    >= inner(worse.vector()[..count], x[..count]) * better.denominator.value()
      + least * x[..count].sum()

  if count > 0 {
    lead_grows(worse, better, x, count - 1, least)
    prove lead_on(count - 1, better, worse) * x[count - 1] >= least * x[count - 1]
  }
}

// If one row is ahead of another, any third is behind the first or ahead of the second.
pub proof fn passes_one_of(high: Row, third: Row, low: Row, x: [Int]) {
  claim not is_ahead(high, low, x) or is_ahead(high, third, x) or is_ahead(third, low, x)
}

spec fn are_keys(keys: [Int], rows: [Row], x: [Int]) -> Bool {
  keys.size == rows.size and every i, row in rows {
    every j, other in rows { (keys[i] > keys[j]) == is_ahead(row, other, x) }
  }
}

spec fn is_floor(key: Int, top: Int, bottom: Int) -> Bool {
  key * bottom <= top < (key + 1) * bottom
}

proof fn floors_are_keys(keys: [Int], rows: [Row], x: [Int], largest: Int) {
  require keys.size == rows.size, every row in rows { row.denominator.value() <= largest }
  require every at, row in rows {
    is_floor(keys[at], total_of(row, x) * (largest * largest), row.denominator.value())
  }

  claim are_keys(keys, rows, x)

  prove every i, row in rows {
    every j, other in rows { (keys[i] > keys[j]) == is_ahead(row, other, x) }
  } by {
    (b, d) = (row.denominator.value(), other.denominator.value())

    // Different totals are at least 1 / (b × d) apart, so their keys are at least 1 apart.
    prove b * d <= largest * largest
  }
}

spec fn rank_among(keys: [Int], at: Int) -> Int {
  if 0 <= at < keys.size { 1 + keys.count(other => other > keys[at]) } else { 0 }
}

// `order` has each position once, and no key comes after a lower one.
spec fn is_descending(keys: [Int], order: [Int]) -> Bool {
  is_permutation(order, range_list(0, keys.size))
    and (every at in order { 0 <= at < keys.size })
    and every i in 0..order.size {
      every j in i..order.size { keys[order[i]] >= keys[order[j]] }
    }
}

// A key shares the rank of the one before it, unless it's lower than all that come before.
proof fn rank_follows_order(keys: [Int], order: [Int], place: Int) {
  require is_descending(keys, order), 0 <= place < order.size
  claim rank_among(keys, order[place])
    == if place == 0 or keys[order[place - 1]] > keys[order[place]] {
      place + 1
    } else {
      rank_among(keys, order[place - 1])
    }

  own = keys[order[place]]
  if place == 0 or keys[order[place - 1]] > own { prove order.count(at => keys[at] > own) == place }
}

proof fn ranks_agree(rows: [Row], weights: Weights, keys: [Int]) {
  require are_keys(keys, rows, weights.vector())
  claim every at, row in rows { rank_among(keys, at) == rank_of(row, rows, weights) }
}
