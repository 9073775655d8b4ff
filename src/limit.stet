import big { Integer }
import ./weights { Weights }

// A limit on the weights: the sum of its terms is at least, at most or exactly `bound`.
pub data Limit { terms: List<Term>, relation: Relation, bound: Int }

// `factor` times the weight of a criterion.
pub data Term { criterion: Text, factor: Int = 1 }

pub type Relation = at_least | at_most | exactly

// The criterion has at least `share` out of `out_of` of the weight.
pub fn Limit.at_least(criterion: Str, share: Int, out_of: Int) -> Limit {
  require out_of > 0
  claim every weights: Weights {
    every criteria: List<Text> {
      obeys(weights, result, criteria)
        == (part_of(criterion, weights, criteria) * out_of >= share * weights.whole.value())
    }
  }

  Limit { terms: [Term { criterion, factor: out_of }], relation: :at_least, bound: share }
}

// The criterion has at most `share` out of `out_of` of the weight.
pub fn Limit.at_most(criterion: Str, share: Int, out_of: Int) -> Limit {
  require out_of > 0
  claim every weights: Weights {
    every criteria: List<Text> {
      obeys(weights, result, criteria)
        == (part_of(criterion, weights, criteria) * out_of <= share * weights.whole.value())
    }
  }

  Limit { terms: [Term { criterion, factor: out_of }], relation: :at_most, bound: share }
}

// The criterion has exactly `share` out of `out_of` of the weight.
pub fn Limit.exactly(criterion: Str, share: Int, out_of: Int) -> Limit {
  require out_of > 0
  claim every weights: Weights {
    every criteria: List<Text> {
      obeys(weights, result, criteria)
        == (part_of(criterion, weights, criteria) * out_of == share * weights.whole.value())
    }
  }

  Limit { terms: [Term { criterion, factor: out_of }], relation: :exactly, bound: share }
}

// The criterion counts at least as much as `other`, or at least `times` times as much.
pub fn Limit.at_least_as_much(criterion: Str, other: Str, times: Int = 1) -> Limit {
  require times > 0
  claim every weights: Weights {
    every criteria: List<Text> {
      obeys(weights, result, criteria)
        == (part_of(criterion, weights, criteria) >= times * part_of(other, weights, criteria))
    }
  }

  terms: List<Term> = [Term { criterion }, Term { criterion: other, factor: -times }]
  Limit { terms, relation: :at_least, bound: 0 }
}

// What it means to obey a limit. Both sides are multiplied by the weights' whole.
pub spec fn obeys(weights: Weights, limit: Limit, criteria: [Text]) -> Bool {
  sum = limit.terms.sum(term => term.factor * part_of(term.criterion, weights, criteria))
  match limit.relation {
    :at_least => sum >= limit.bound * weights.whole.value()
    :at_most => sum <= limit.bound * weights.whole.value()
    :exactly => sum == limit.bound * weights.whole.value()
  }
}

pub spec fn part_of(criterion: Str, weights: Weights, criteria: [Text]) -> Int {
  at = criteria.find_where(name => name == criterion) else return 0
  if at < weights.parts.size { weights.parts[at].value() } else { 0 }
}

// Returns a criterion's position. A scorecard refuses limits on criteria that it doesn't have.
pub fn position(criterion: Str, criteria: [Text]) -> Int {
  criteria.find_where(name => name == criterion) else panic("a limit names an unknown criterion")
}

pub fn allows(limit: Limit, weights: Weights, criteria: [Text]) -> Bool {
  claim result == obeys(weights, limit, criteria)

  var sum = Integer.from_int(0)
  for at, term in limit.terms {
    invariant sum.value()
      == limit.terms[..at].sum(each => each.factor * part_of(each.criterion, weights, criteria))

    sum = sum.add(weights.parts[position(term.criterion, criteria)].mul_int(term.factor))
  }

  order = sum.compare(weights.whole.mul_int(limit.bound))
  match limit.relation {
    :at_least => order >= 0
    :at_most => order <= 0
    :exactly => order == 0
  }
}
