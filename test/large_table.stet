// Searches a league table of real size to the end, and checks every rank against its weights.

import random
import rankings { Item, Limit, Scorecard, Weights }

fn main() {
  var rng = random.new(7)
  criteria: List<Text> = ["teaching", "research", "jobs", "cost"]
  items =
    List.filled_by(300, at => Item { name: "{at}", scores: criteria.map(_ => rng.below(1_001)) })
  limit = Limit.at_least_as_much("teaching", "cost")
  card = Scorecard(criteria, items, Weights([4, 3, 2, 1]), [limit])

  for at, range in card.ranges() {
    if range.extent is :partial(_) { panic("the search didn't finish: {range}") }
    for placing in [range.best, range.worst] {
      is_right =
        card.permits(placing.weights) and card.ranks_at(placing.weights)[at] == placing.rank
      if not is_right { panic("the weights don't give the rank: {range}") }
    }
  }

  upset = card.nearest_upset() else panic("no upset was found")
  if upset.winners == card.leaders_at(card.current) { panic("the upset has the same winner") }
}
