// An item's exact points, in the form that ranks and searches work on.

import big { Integer }
import ./fraction { Fraction, quotient }
import ./geometry/number { Number, values }

// The points on criterion k are `numerators[k] / denominator`. Each row has its own denominator,
// since one that suited a whole table could grow longer with every item.
pub data Row { name: Text, numerators: List<Number>, denominator: Number }
  where denominator.sign() > 0

pub spec fn Row.vector(self) -> [Int] { values(@numerators) }

// The points on this criterion are exactly `top / bottom`.
pub spec fn Row.has_points(self, at: Int, top: Int, bottom: Int) -> Bool {
  0 <= at < @numerators.size
    and bottom > 0
    and @numerators[at].value() * bottom == top * @denominator.value()
}

pub spec fn Row.has_scores(self, scores: [Int]) -> Bool {
  @numerators.size == scores.size and every at, score in scores { @has_points(at, score, 1) }
}

pub fn Row.from_scores(name: Str, scores: [Int]) -> Row {
  claim result.name == name, result.has_scores(scores)

  Row { name, numerators: scores.map(score => Number(score)), denominator: Number(1) }
}

// The denominator is the least that suits all the points.
pub fn Row.from_points(name: Str, points: [Fraction]) -> Row {
  claim result.name == name, result.numerators.size == points.size
  claim every at, given in points {
    result.has_points(at, given.numerator.value(), given.denominator.value())
  }

  var common = Integer.from_int(1)
  for given in points {
    shared = common.magnitude.gcd(given.denominator.magnitude).to_integer()
    common = common.mul(quotient(given.denominator, shared))
  }

  numerators = points.map(given => {
    Number.from_big(given.numerator.mul(quotient(common, given.denominator)))
  })

  Row { name, numerators, denominator: Number.from_big(common) }
}

pub fn Row.points(self) -> List<Fraction> {
  claim result.size == @numerators.size
  claim every at, points in result { points.is_ratio(@vector()[at], @denominator.value()) }

  denominator = @denominator.to_big()
  @numerators.map(numerator => Fraction(numerator.to_big(), denominator))
}

pub spec fn Row.is_twin_of(self, other: Row) -> Bool {
  @numerators == other.numerators and @denominator == other.denominator
}

// Returns, for each row, the position of the first row with the same points, which may be its own.
pub fn first_twins(rows: [Row]) -> List<Int> {
  claim result.size == rows.size
  claim every at, first in result { 0 <= first <= at and rows[at].is_twin_of(rows[first]) }

  var firsts = List<Int>(), seen = Map<(List<Number>, Number), Int>()
  for at, row in rows {
    invariant every points, first in seen {
      0 <= first < at and points == (rows[first].numerators, rows[first].denominator)
    }

    firsts.push(seen.get_or_insert((row.numerators, row.denominator), at))
  }

  firsts
}
