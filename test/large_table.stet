// Searches a league table and a purchasing scorecard of real size to the end, and checks every rank
// against its weights.

import random
import rankings { Item, Limit, Scorecard, Weights }

fn main() {
  check(league_table())
  check(purchasing_scorecard(10))
  check(purchasing_scorecard(20))
}

fn league_table() -> Scorecard {
  var rng = random.new(7)
  criteria: List<Text> = ["teaching", "research", "jobs", "cost"]
  items =
    List.filled_by(300, at => Item { name: "{at}", scores: criteria.map(_ => rng.below(1_001)) })
  limit = Limit.at_least_as_much("teaching", "cost")
  Scorecard(criteria, items, Weights([4, 3, 2, 1]), [limit])
}

// Each criterion has a floor and a ceiling.
fn purchasing_scorecard(criterion_count: Size) -> Scorecard {
  var rng = random.new(7)
  criteria = List.filled_by(criterion_count, at => "c{at}")
  items = List.filled_by(20, at => Item { name: "{at}", scores: criteria.map(_ => rng.below(101)) })
  limits = criteria.map(name => Limit.at_least(name, 5, out_of: 10 * criterion_count))
    + criteria.map(name => Limit.at_most(name, 25, out_of: 10 * criterion_count))
  Scorecard(criteria, items, Weights(criteria.map(_ => 1)), limits)
}

fn check(card: Scorecard) {
  for at, range in card.ranges() {
    if range.extent is :partial(_) { panic("the search didn't finish: {range}") }
    for placing in [range.best, range.worst] {
      is_right =
        card.permits(placing.weights) and card.ranks_at(placing.weights)[at] == placing.rank
      if not is_right { panic("the weights don't give the rank: {range}") }
    }
  }

  upset = card.nearest_upset() else panic("no upset was found")
  if upset.winners == card.leaders_at(card.current) { panic("the upset has the same winner") }
}
