part of ranking

// An item that's worse on every criterion ranks below the item that beats it, at any weights.
pub proof fn beaten_items_rank_lower(items: [Item], weights: Weights) {
  require every item in items { item.scores.size == weights.parts.size }
  claim every worse in items {
    every better in items {
      if is_worse_everywhere(worse, better) {
        rank_of(worse, items, weights) > rank_of(better, items, weights)
      }
    }
  } by {
    beaten_item_ranks_lower(worse, better, items, weights)
  }
}

proof fn beaten_item_ranks_lower(worse: Item, better: Item, items: [Item], weights: Weights) {
  require is_worse_everywhere(worse, better), items.has(better)
  require worse.scores.size == weights.parts.size
  claim rank_of(worse, items, weights) > rank_of(better, items, weights)

  lead_grows(worse, better, weights, weights.parts.size)
}

// Over the first few criteria, the better item leads by at least the weight that they have.
proof fn lead_grows(worse: Item, better: Item, weights: Weights, count: Int) {
  require is_worse_everywhere(worse, better), worse.scores.size == weights.parts.size
  require 0 <= count <= weights.parts.size
  claim range_list(0, count).sum(at => points(better, weights, at))
    >= range_list(0, count).sum(at => points(worse, weights, at))
      + weights.parts[..count].sum(part => part.value())

  if count > 0 { lead_grows(worse, better, weights, count - 1) }
}

proof fn counts_agree(items: [Item], weights: Weights, totals: [Integer], own: Int) {
  require totals.size == items.size
  require every at, item in items { totals[at].value() == total_of(item, weights) }
  claim totals.count(other => other.value() > own)
    == items.count(other => total_of(other, weights) > own)
}
