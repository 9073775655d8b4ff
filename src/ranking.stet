// Ranks items at one set of weights.

import big { Integer }
import ./weights { Weights }

part proofs/ranking

// An item has a score for each criterion, and a higher score is better.
pub data Item { name: Text, scores: List<Int> }

// An item's weighted total, times the weights' whole.
pub spec fn total_of(item: Item, weights: Weights) -> Int {
  range_list(0, item.scores.size).sum(at => points(item, weights, at))
}

pub spec fn points(item: Item, weights: Weights, at: Int) -> Int {
  if 0 <= at < min(item.scores.size, weights.parts.size) {
    item.scores[at] * weights.parts[at].value()
  } else {
    0
  }
}

// Only a strictly higher total pushes an item down, so tied items share the better rank.
pub spec fn rank_of(item: Item, items: [Item], weights: Weights) -> Int {
  1 + items.count(other => total_of(other, weights) > total_of(item, weights))
}

pub spec fn is_worse_everywhere(item: Item, other: Item) -> Bool {
  item.scores.size == other.scores.size
    and every at in 0..item.scores.size { item.scores[at] < other.scores[at] }
}

fn total(item: Item, weights: Weights) -> Integer {
  claim result.value() == total_of(item, weights)

  var sum = Integer.from_int(0)
  for at, score in item.scores {
    invariant sum.value() == range_list(0, at).sum(each => points(item, weights, each))

    sum = sum.add(weights.parts[at].mul_int(score))
  }

  sum
}

// Returns each item's rank, in the items' order.
pub fn ranks(items: [Item], weights: Weights) -> List<Int> {
  claim result.size == items.size
  claim every at, item in items { result[at] == rank_of(item, items, weights) }

  totals = items.map(item => total(item, weights))
  var descending = copy totals
  descending.sort_with((a, b) => a.compare(b) > 0)

  var found = List<Int>()
  for at, own in totals {
    invariant found.size == at

    ahead = count_above(descending, own)
    proof counts_agree(items, weights, totals, own.value())
    prove ahead == totals.count(other => other.value() > own.value())
    found.push(1 + ahead)
  }

  found
}

fn count_above(descending: [Integer], own: Integer) -> Int {
  proved require every i in 0..descending.size {
    every j in i..descending.size { descending[i].value() >= descending[j].value() }
  }

  claim result == descending.count(other => other.value() > own.value())

  descending.partition_point(other => other.compare(own) > 0)
}
