// Checks for scorecards that are too large for the model to solve.

import random
import rankings { Item, Scorecard, Weights }
import ./answers { moved_text, ranges_text }
import ./cards { ScoreKind, random_card }
import ./model
import ./surveys { Spread, measured_card }

test "no sampled weights leave a range, or upset the winner sooner" {
  set_time_limit(120s)
  seed = each(0..4)
  card = random_card(seed, 16, 6, each(ScoreKind.all))
  ranges = card.ranges()
  upset = card.nearest_upset()
  leaders = card.leaders_at(card.current)
  expect ranges.all(range => range.extent is :complete)

  var rng = random.new(seed)
  for _ in 0..300 {
    // Cubes put many samples near the edges, where the extremes tend to be.
    weights = Weights(card.criteria.map(_ => rng.below(8).pow(3))) catch :no_weight { continue }
    if not model.is_permitted(card, weights) { continue }

    for at, item in card.items {
      rank = model.rank_at(card, item, weights)
      expect ranges[at].best.rank <= rank <= ranges[at].worst.rank
      if rank == 1 or not leaders.has(item.name) { continue }

      least = upset?.moved else panic("a sample unseats a leader")
      found = model.distance(card.current, weights)
      expect found.numerator.mul(least.denominator).compare(least.numerator.mul(found.denominator))
        > 0
    }
  }
}

test "listing the criteria and items backward changes no answer" {
  set_time_limit(120s)
  card = random_card(each(0..4), 16, 6, each(ScoreKind.all))
  items = card.items.reversed().map(item => Item { ..item, scores: item.scores.reversed() })
  current = Weights.from_big(card.current.parts.reversed())
  mirrored = Scorecard(card.criteria.reversed(), items, current, card.limits.reversed())
  expect ranges_text(mirrored.ranges().reversed()) == ranges_text(card.ranges())
  expect moved_text(mirrored) == moved_text(card)
}

test "splitting each criterion into two copies changes no answer" {
  set_time_limit(120s)
  drawn = random_card(each(0..4), 20, 4, each(ScoreKind.all))
  card = Scorecard(drawn.criteria, drawn.items, drawn.current)
  doubled = Scorecard(
    card.criteria + card.criteria.map(name => "{name} again"),
    card.items.map(item => Item { ..item, scores: item.scores + item.scores }),
    Weights.from_big(card.current.parts + card.current.parts),
  )
  expect ranges_text(doubled.ranges()) == ranges_text(card.ranges())
  expect moved_text(doubled) == moved_text(card)
}

test "a beaten item stays below its better when the searches are cut short" {
  card = random_card(each(0..4), 40, 5, :percent)
  ranges = card.ranges(max_steps: 500)
  expect ranges.any(range => range.extent is :partial(_))

  for worse, item in card.items {
    for better, other in card.items {
      if not model.beats(card, other, item).factors.all(lead => lead.sign() > 0) { continue }

      expect ranges[worse].best.rank > ranges[better].best.rank
      expect ranges[worse].worst.rank > ranges[better].worst.rank
    }
  }
}

test "an item with no more points on any criterion never ranks above the other" {
  card = measured_card(each(0..4), 20, 3, each(Spread.all))
  ranges = card.ranges(max_steps: each(0, 200))
  for worse, item in card.items {
    for better, other in card.items {
      if model.beats(card, other, item).factors.any(lead => lead.sign() < 0) { continue }

      expect ranges[worse].best.rank >= ranges[better].best.rank
      expect ranges[worse].worst.rank >= ranges[better].worst.rank
    }
  }
}
