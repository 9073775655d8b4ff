part of space

// At any weights, these factors give the sum of the terms, less the bound.
spec fn gives_surplus(factors: [Int], terms: [Term], bound: Int, criteria: [Text]) -> Bool {
  opaque

  claim if result { factors.size == criteria.size }

  factors.size == criteria.size and every weights: Weights {
    if weights.parts.size == criteria.size {
      inner(factors, weights.vector()) == surplus(weights, terms, bound, criteria)
    }
  }
}

spec fn surplus(weights: Weights, terms: [Term], bound: Int, criteria: [Text]) -> Int {
  terms.sum(term => term.factor * part_of(term.criterion, weights, criteria))
    - bound * weights.whole.value()
}

proof fn bound_is_taken(factors: [Int], bound: Int, criteria: [Text]) {
  require factors.size == criteria.size, every at in 0..factors.size { factors[at] == -bound }
  claim gives_surplus(factors, [], bound, criteria)

  all = ones(factors.size)
  prove factors == scaled(-bound, all)
  prove every weights: Weights {
    if weights.parts.size == criteria.size {
      inner(factors, weights.vector()) == -bound * weights.whole.value()
    }
  } by {
    vector.mix_of_inners(-bound, all, 0, all, weights.vector())
    vector.inner_of_ones(all, weights.vector())
  }
}

proof fn term_is_added(
  before: [Int],
  after: [Int],
  at: Int,
  limit: Limit,
  done: Int,
  criteria: [Text],
) {
  require 0 <= done < limit.terms.size,
    gives_surplus(before, limit.terms[..done], limit.bound, criteria)

  spec term = limit.terms[done]

  require criteria.find_where(name => name == term.criterion) == at
  require after == mix(1, before, term.factor, axis(at, before.size))

  claim gives_surplus(after, limit.terms[..done + 1], limit.bound, criteria)

  unfold gives_surplus(before, limit.terms[..done], limit.bound, criteria)
  prove every weights: Weights {
    if weights.parts.size == criteria.size {
      inner(after, weights.vector())
        == surplus(weights, limit.terms[..done + 1], limit.bound, criteria)
    }
  } by {
    vector.mix_of_inners(1, before, term.factor, axis(at, before.size), weights.vector())
    vector.inner_of_axis(at, weights.vector())
  }
}

proof fn surplus_decides(plane: [Int], limit: Limit, criteria: [Text]) {
  require gives_surplus(plane, limit.terms, limit.bound, criteria)
  claim every weights: Weights {
    if weights.parts.size == criteria.size {
      inner(plane, weights.vector()) == surplus(weights, limit.terms, limit.bound, criteria)
        and inner(scaled(-1, plane), weights.vector()) == -inner(plane, weights.vector())
    }
  } by {
    vector.flip_negates(plane, weights.vector())
  }
}

proof fn nothing_is_cut(region: Region) {
  require region.shape.walls.size == region.shape.size
  claim is_cut_by(region, [])
}

proof fn one_more_is_cut(before: Region, after: Region, planes: [Plane], done: Int) {
  require 0 <= done < planes.size, is_cut_by(before, planes[..done])

  spec wall = planes[done].vector()

  require wall.size == before.shape.size, after.shape == before.shape.cut(wall)

  claim is_cut_by(after, planes[..done + 1])
}

// An item is ahead of another just where the weights are above their tie.
pub proof fn height_is_lead(plane: [Int], item: Row, other: Row, x: [Int]) {
  require is_tie(plane, item, other), item.numerators.size == x.size
  claim (inner(plane, x) > 0) == is_ahead(item, other, x)

  (own, theirs) = (item.denominator.value(), other.denominator.value())
  vector.mix_of_inners(theirs, item.vector(), -own, other.vector(), x)
}

proof fn shares_are_in_proportion(x: [Int], parts: [Integer], weights: Weights) {
  spec total = parts.sum(part => part.value())

  require x == parts.map(part => part.value()), weights.parts.size == parts.size
  require every at, part in parts { weights.has_share(at, part.value(), total) }

  claim is_in_proportion(x, weights.vector())
}
