import big { Integer }
import ./fraction { Fraction, lowest_terms }
import ./geometry/distance { changes, gains, weight_moved }

// An exact weight for each criterion. None is negative, and they add up to 1: criterion k has
// `parts[k] / whole`. The parts have no common factor, so `==` compares the weights.
pub type Weights { pub readonly parts: List<Integer>, pub readonly whole: Integer }
  claim every part in @parts { part.value() >= 0 }
  claim @whole.value() == @parts.sum(part => part.value()) and @whole.value() > 0

pub Weights is Equal

pub type WeightsError = negative_weight | no_weight

WeightsError is Shown {
  fn text(self) -> Text {
    match self {
      :negative_weight => "a weight is negative"
      :no_weight => "at least one weight has to be above 0"
    }
  }
}

pub spec fn Weights.vector(self) -> [Int] {
  opaque

  claim result.size == @parts.size, result.sum() == @whole.value()
  claim every at in 0..@parts.size { result[at] == @parts[at].value() }

  @parts.map(part => part.value())
}

// The criterion at this position has exactly `share / out_of` of the weight.
pub spec fn Weights.has_share(self, at: Int, share: Int, out_of: Int) -> Bool {
  0 <= at < @parts.size and out_of > 0 and @parts[at].value() * out_of == share * @whole.value()
}

// Returns weights in these proportions, so [50, 30, 20] and [5, 3, 2] are the same.
pub fn Weights.new(proportions: [Int]) -> Weights fails WeightsError {
  claim succeeds == (proportions.all(each => each >= 0) and proportions.any(each => each > 0))
  claim if succeeds {
    result.parts.size == proportions.size and every at, proportion in proportions {
      result.has_share(at, proportion, proportions.sum())
    }
  }

  Weights.from_big(proportions.map(proportion => Integer.from_int(proportion)))
}

// The same as `new`, for proportions of any size.
pub fn Weights.from_big(proportions: [Integer]) -> Weights fails WeightsError {
  spec total = proportions.sum(each => each.value())

  claim succeeds
    == (proportions.all(each => each.value() >= 0) and proportions.any(each => each.value() > 0))
  claim if succeeds {
    result.parts.size == proportions.size
      and every at, proportion in proportions { result.has_share(at, proportion.value(), total) }
  }

  if proportions.all(proportion => proportion.is_zero()) { fail WeightsError.no_weight }

  parts = lowest_terms(proportions)
  var whole = Integer.from_int(0)
  for at, part in parts {
    invariant whole.value() == parts[..at].sum(each => each.value())
    invariant every earlier in parts[..at] { 0 <= earlier.value() <= whole.value() }

    if part.sign() < 0 { fail WeightsError.negative_weight }
    whole = whole.add(part)
  }

  Weights { parts, whole }
}

// Returns each criterion's weight, in order.
pub fn Weights.fractions(self) -> List<Fraction> {
  claim result.size == @parts.size
  claim every at, part in @parts { result[at].is_ratio(part.value(), @whole.value()) }

  @parts.map(part => Fraction(part, @whole))
}

// Returns how much weight has to move from some criteria to others, to turn these into `other`.
pub fn Weights.distance_to(self, other: Weights) -> Fraction {
  require @parts.size == other.parts.size
  claim result.is_ratio(
    weight_moved(@vector(), other.vector()),
    @whole.value() * other.whole.value(),
  )

  var gained = Integer.from_int(0)
  for at, part in @parts {
    invariant gained.value() == gains(changes(@vector(), other.vector())[..at])

    change = other.parts[at].mul(@whole).sub(part.mul(other.whole))
    if change.sign() > 0 { gained = gained.add(change) }
  }

  Fraction(gained, @whole.mul(other.whole))
}

Weights is Shown {
  fn text(self) -> Text { @fractions().map(weight => "{weight}").join(", ") }
}
