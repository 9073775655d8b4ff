// An item's exact points, in the form that ranks and searches work on.

import ./fraction { Fraction }
import ./geometry/number { Number, values }

// The points on criterion k are `numerators[k] / denominator`. Each row has its own denominator,
// since one that suited a whole table could grow longer with every item.
pub data Row { name: Text, numerators: List<Number>, denominator: Number }
  where denominator.sign() > 0

pub spec fn Row.vector(self) -> [Int] { values(@numerators) }

// The points on this criterion are exactly `top / bottom`.
pub spec fn Row.has_points(self, at: Int, top: Int, bottom: Int) -> Bool {
  0 <= at < @numerators.size
    and bottom > 0
    and @numerators[at].value() * bottom == top * @denominator.value()
}

pub spec fn Row.has_scores(self, scores: [Int]) -> Bool {
  @numerators.size == scores.size and every at, score in scores { @has_points(at, score, 1) }
}

pub fn Row.from_scores(name: Str, scores: [Int]) -> Row {
  claim result.name == name, result.has_scores(scores)

  Row { name, numerators: scores.map(score => Number(score)), denominator: Number(1) }
}

pub fn Row.points(self) -> List<Fraction> {
  claim result.size == @numerators.size
  claim every at, points in result { points.is_ratio(@vector()[at], @denominator.value()) }

  denominator = @denominator.to_big()
  @numerators.map(numerator => Fraction(numerator.to_big(), denominator))
}
