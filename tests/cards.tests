// Scorecards that several tests use.

import rankings { Item, Limit, Scorecard, Weights }

// Names the criteria c0, c1 and so on, and the items i0, i1 and so on.
pub fn card_of(rows: [List<Int>], current: [Int], limits: [Limit] = []) -> Scorecard {
  criteria = List.filled_by(current.size, at => "c{at}")
  items = List.filled_by(rows.size, at => Item { name: "i{at}", scores: rows[at] })
  Scorecard(criteria, items, Weights(current), limits)
}
