// A slow, plain account of which weights exist, written from the spec. It has no regions, corners
// or floats, and only reads a scorecard's fields and points. It solves conditions on the weights by
// Fourier-Motzkin elimination. That takes too long with more than four, so it then uses a tableau.

import big { Integer }
import rankings { Fraction, Item, Limit, Scorecard, Weights }
import ./tableau

const most_to_eliminate = 4

// The sum of each factor times its weight is at least 0, or if it's strict, above 0. The weights
// are only proportions here, so they needn't add up to 1.
pub data Condition { factors: List<Integer>, is_strict: Bool }

// The conditions have to include those that keep the weights from being negative.
fn is_possible(conditions: [Condition]) -> Bool {
  is_small = conditions[0].factors.size <= most_to_eliminate
  if is_small { survives_elimination(conditions) } else { tableau.is_possible(conditions) }
}

pub fn survives_elimination(conditions: [Condition]) -> Bool {
  var left = copy conditions
  for at in 0..conditions[0].factors.size {
    var next = left.filter(condition => condition.factors[at].is_zero())
    floors = left.filter(condition => condition.factors[at].sign() > 0)
    ceilings = left.filter(condition => condition.factors[at].sign() < 0)
    for floor in floors {
      for ceiling in ceilings { next.push(eliminate(floor, ceiling, at)) }
    }

    // A strict condition with nothing left in it says that 0 is above 0.
    if next.any(condition => condition.is_strict and is_blank(condition)) { return false }
    left = Set.of(next.filter(condition => not is_blank(condition))).keys()
  }

  true
}

fn is_blank(condition: Condition) -> Bool { condition.factors.all(factor => factor.is_zero()) }

fn eliminate(floor: Condition, ceiling: Condition, at: Int) -> Condition {
  factors = List.filled_by(floor.factors.size, k => {
    ceiling.factors[k].mul(floor.factors[at]).sub(floor.factors[k].mul(ceiling.factors[at]))
  })

  Condition { factors: simplified(factors), is_strict: floor.is_strict or ceiling.is_strict }
}

// With one weight left, only its factor's sign matters. This makes such conditions merge, which
// keeps the last elimination small.
fn simplified(factors: [Integer]) -> List<Integer> {
  is_single = factors.count(factor => not factor.is_zero()) == 1
  factors.map(factor => if is_single { Integer.from_int(factor.sign()) } else { factor })
}

pub fn permitted(card: Scorecard) -> List<Condition> {
  size = card.criteria.size
  var conditions: List<Condition> = [
    Condition { factors: List.filled(size, Integer.from_int(1)), is_strict: true },
  ]
  conditions.append(none_negative(size))
  for limit in card.limits { conditions.append(conditions_of(limit, card.criteria)) }

  conditions
}

pub fn none_negative(size: Size) -> List<Condition> {
  List.filled_by(size, own => {
    factors = List.filled_by(size, at => Integer.from_int(Int(at == own)))
    Condition { factors, is_strict: false }
  })
}

fn conditions_of(limit: Limit, criteria: [Text]) -> List<Condition> {
  factors = criteria.map(name => {
    var factor = Integer.from_int(limit.bound).neg()
    for term in limit.terms.filter(term => term.criterion == name) {
      factor = factor.add_int(term.factor)
    }

    factor
  })

  floor = Condition { factors, is_strict: false }
  ceiling = Condition { factors: factors.map(factor => factor.neg()), is_strict: false }
  match limit.relation {
    :at_least => [floor]
    :at_most => [ceiling]
    :exactly => [floor, ceiling]
  }
}

pub fn beats(card: Scorecard, item: Item, other: Item) -> Condition {
  if item.scores.is_empty() { return beats_on_points(card, item, other) }

  factors = List.filled_by(item.scores.size, at => {
    Integer.from_int(item.scores[at]).sub_int(other.scores[at])
  })

  Condition { factors, is_strict: true }
}

// Measured items have no whole scores. points.tests checks the points that this reads.
fn beats_on_points(card: Scorecard, item: Item, other: Item) -> Condition {
  points = card.points()
  own = points[card.items.find(item) else panic("it's one of the items")]
  theirs = points[card.items.find(other) else panic("it's one of the items")]
  var common = Integer.from_int(1)
  for fraction in own + theirs { common = common.mul(fraction.denominator) }

  factors = List.filled_by(own.size, at => times(own[at], common).sub(times(theirs[at], common)))
  Condition { factors, is_strict: true }
}

fn times(fraction: Fraction, multiple: Integer) -> Integer {
  division = multiple.div_rem_floor(fraction.denominator) else panic("a denominator isn't 0")
  fraction.numerator.mul(division.quotient)
}

fn keeps_up_with(card: Scorecard, item: Item, other: Item) -> Condition {
  Condition { ..beats(card, item, other), is_strict: false }
}

// Tries each choice of which rivals are ahead.
pub fn possible_ranks(card: Scorecard, item: Item) -> List<Int> {
  var choices: List<(Int, List<Condition>)> = [(1, permitted(card))]
  for rival in card.items.filter(other => other.name != item.name) {
    var next = List<(Int, List<Condition>)>()
    for (rank, conditions) in choices {
      next.push((rank + 1, conditions + [beats(card, rival, item)]))
      next.push((rank, conditions + [keeps_up_with(card, item, rival)]))
    }

    choices = next.filter(((_, conditions)) => is_possible(conditions))
  }

  choices.map(((rank, _)) => rank)
}

pub fn holds(condition: Condition, weights: Weights) -> Bool {
  var sum = Integer.from_int(0)
  for at, factor in condition.factors { sum = sum.add(factor.mul(weights.parts[at])) }

  if condition.is_strict { sum.sign() > 0 } else { sum.sign() >= 0 }
}

pub fn is_permitted(card: Scorecard, weights: Weights) -> Bool {
  permitted(card).all(condition => holds(condition, weights))
}

pub fn rank_at(card: Scorecard, item: Item, weights: Weights) -> Int {
  1 + card.items.count(other => holds(beats(card, other, item), weights))
}

// Returns true if some permitted weights unseat a leader. If `within` is given, they also have to
// move less weight than that.
pub fn can_upset(card: Scorecard, within: Fraction?) -> Bool {
  directions = if within is some(most) { moves_below(card.current, most) } else { [[]] }
  leaders = card.items.filter(item => rank_at(card, item, card.current) == 1)
  leaders.any(leader => card.items.any(rival => directions.any(move => {
    is_possible(padded(permitted(card) + move + [beats(card, rival, leader)]))
  })))
}

// Gives each condition a factor of 0 for the unknowns that only others mention.
fn padded(conditions: [Condition]) -> List<Condition> {
  width = conditions.map(condition => condition.factors.size).max() else return []
  conditions.map(condition => {
    zeros = List.filled(width - condition.factors.size, Integer.from_int(0))
    Condition { ..condition, factors: condition.factors + zeros }
  })
}

// For each choice of which criteria gain, says that they do, and by less than `most` in all.
fn moves_below(start: Weights, most: Fraction) -> List<List<Condition>> {
  size = start.parts.size
  if size > most_to_eliminate { return [allowances_below(start, most)] }

  List.filled_by(1 << size, gainers => {
    var conditions = List<Condition>(), spare = List.filled(size, most.numerator.mul(start.whole))
    for own in 0..size {
      change = change_in(own, start)
      if (gainers >> own) & 1 == 1 {
        conditions.push(Condition { factors: change, is_strict: false })
        for at, edit factor in spare { factor = factor.sub(change[at].mul(most.denominator)) }
      } else {
        conditions.push(Condition { factors: change.map(factor => factor.neg()), is_strict: false })
      }
    }

    conditions + [Condition { factors: spare, is_strict: true }]
  })
}

// Ten criteria have too many such choices. So this adds an unknown for each criterion, which is at
// least its gain, and says that they add up to less than `most`.
fn allowances_below(start: Weights, most: Fraction) -> List<Condition> {
  size = start.parts.size
  covers = List.filled_by(size, own => {
    allowance = List.filled_by(size, at => Integer.from_int(Int(at == own)))
    Condition {
      factors: change_in(own, start).map(factor => factor.neg()) + allowance,
      is_strict: false,
    }
  })

  spare =
    List.filled(size, most.numerator.mul(start.whole)) + List.filled(size, most.denominator.neg())
  covers + [Condition { factors: spare, is_strict: true }]
}

// Returns the factors that give a criterion's change, times the start's whole.
fn change_in(own: Int, start: Weights) -> List<Integer> {
  List.filled_by(start.parts.size, at => start.whole.mul_int(Int(at == own)).sub(start.parts[own]))
}

// Returns half the sum of the weights' differences.
pub fn distance(from: Weights, to: Weights) -> Fraction {
  var sum = Integer.from_int(0)
  for at, part in from.parts {
    sum = sum.add(part.mul(to.whole).sub(to.parts[at].mul(from.whole)).abs())
  }

  Fraction(sum, from.whole.mul(to.whole).mul_int(2))
}
