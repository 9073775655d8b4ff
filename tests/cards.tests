// Scorecards that several tests use.

import random
import rankings { Item, Limit, Scorecard, Term, Weights }

// Names the criteria c0, c1 and so on, and the items i0, i1 and so on.
pub fn card_of(rows: [List<Int>], current: [Int], limits: [Limit] = []) -> Scorecard {
  criteria = List.filled_by(current.size, at => "c{at}")
  items = List.filled_by(rows.size, at => Item { name: "i{at}", scores: rows[at] })
  Scorecard(criteria, items, Weights(current), limits)
}

// Names the criteria x, y and z, and the items A, B and C.
pub fn lettered(rows: [List<Int>], current: [Int], limits: [Limit] = []) -> Scorecard {
  criteria = List.filled_by(current.size, at => "xyz"[at..at + 1])
  items = List.filled_by(rows.size, at => Item { name: "ABC"[at..at + 1], scores: rows[at] })
  Scorecard(criteria.map(name => "{name}"), items, Weights(current), limits)
}

// Coarse scores make many ties, the widest outgrow an i128 at the first cut, and sparse ones are
// mostly 0.
pub type ScoreKind = coarse | percent | widest | sparse

pub fn random_card(
  seed: Int,
  item_count: Size,
  criterion_count: Size,
  kind: ScoreKind,
) -> Scorecard {
  var rng = random.new(seed)
  rows =
    List.filled_by(item_count, _ => List.filled_by(criterion_count, _ => score(edit rng, kind)))
  var current = List.filled_by(criterion_count, _ => rng.below(6))
  current[rng.below(criterion_count)] += 1
  limits = List.filled_by(rng.below(3), _ => random_limit(edit rng, current))
  card_of(rows, current, limits)
}

// Adds a floor and a ceiling for each criterion, in whole percents, as real scorecards often have.
pub fn fenced_card(
  seed: Int,
  item_count: Size,
  criterion_count: Size,
  kind: ScoreKind,
) -> Scorecard {
  card = random_card(seed, item_count, criterion_count, kind)
  whole = card.current.whole.to_int() else panic("the weights are small")
  var rng = random.new(seed + 1), limits = List<Limit>()
  for at, name in card.criteria {
    part = card.current.parts[at].to_int() else panic("the weights are small")
    floor = max(0, 100 * part / whole - 5 * rng.below(3))
    ceiling = (100 * part).ceil_div(whole) + 5 * rng.below(5)
    limits.extend([Limit.at_least(name, floor, 100), Limit.at_most(name, ceiling, 100)])
  }

  Scorecard(card.criteria, card.items, card.current, limits + card.limits)
}

// The kinds of limit that people put on all their criteria at once. With each but the first, the
// permitted weights have about twice as many corners for each further criterion.
pub type Policy = anything | fenced | capped | first_counts_most | none_counts_double

pub type Many = Int where 12 <= it <= 30

// Returns a scorecard with equal weights, which every policy permits.
pub fn wide_card(seed: Int, item_count: Size, criterion_count: Size, policy: Policy) -> Scorecard {
  card = random_card(seed, item_count, criterion_count, :percent)
  limits = limits_of(policy, criterion_count)
  Scorecard(card.criteria, card.items, Weights(card.criteria.map(_ => 1)), limits)
}

pub fn limits_of(policy: Policy, criterion_count: Size) -> List<Limit> {
  names = List.filled_by(criterion_count, at => "c{at}")
  match policy {
    :anything => []
    :fenced => fences(criterion_count)
    :capped => names.map(name => Limit.at_most(name, 2, out_of: criterion_count))
    :first_counts_most => names[1..].map(name => Limit.at_least_as_much(names[0], name))
    :none_counts_double => names.flat_map(name => names.map(other => at_most_double(name, other)))
  }
}

fn at_most_double(criterion: Str, other: Str) -> Limit {
  terms: List<Term> = [Term { criterion }, Term { criterion: other, factor: -2 }]
  Limit { terms, relation: :at_most, bound: 0 }
}

// Keeps each weight between half an equal share and one and a half.
pub fn fences(criterion_count: Size) -> List<Limit> {
  names = List.filled_by(criterion_count, at => "c{at}")
  halves = 2 * criterion_count
  names.flat_map(name => [Limit.at_least(name, 1, halves), Limit.at_most(name, 3, halves)])
}

fn score(edit rng: random.Rng, kind: ScoreKind) -> Int {
  match kind {
    :coarse => rng.below(4)
    :percent => rng.below(101)
    // These are near coarse scores, so floats see ties where there are none.
    :widest => (rng.below(4) - 2) * ((1 << 62) - 2) + rng.below(5) - 2
    :sparse => max(rng.below(100) - 79, 0)
  }
}

// Returns a limit that the current weights obey, often with nothing to spare.
fn random_limit(edit rng: random.Rng, current: [Int]) -> Limit {
  factors = current.map(_ => rng.below(5) - 2)
  var sum = 0, terms = List<Term>()
  for at, factor in factors {
    sum += factor * current[at]
    terms.push(Term { criterion: "c{at}", factor: factor * current.sum() })
  }

  match rng.below(5) {
    0 => Limit { terms, relation: :exactly, bound: sum }
    1 | 2 => Limit { terms, relation: :at_least, bound: sum - rng.below(8) }
    else => Limit { terms, relation: :at_most, bound: sum + rng.below(8) }
  }
}
