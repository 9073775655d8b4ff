import big { Integer }
import ./fraction { Fraction, lowest_terms }

// An exact weight for each criterion. None is negative, and they add up to 1: criterion k has
// `parts[k] / whole`. The parts have no common factor, so `==` compares the weights.
pub type Weights { pub readonly parts: List<Integer>, pub readonly whole: Integer }
  claim every part in @parts { part.value() >= 0 }
  claim @whole.value() == @parts.sum(part => part.value()) and @whole.value() > 0

pub Weights is Equal

pub type WeightsError = negative_weight | no_weight

WeightsError is Shown {
  fn text(self) -> Text {
    match self {
      :negative_weight => "a weight is negative"
      :no_weight => "at least one weight has to be above 0"
    }
  }
}

// Returns weights in these proportions, so [50, 30, 20] and [5, 3, 2] are the same.
pub fn Weights.new(proportions: [Int]) -> Weights fails WeightsError {
  Weights.from_big(proportions.map(proportion => Integer.from_int(proportion)))
}

// The same as `new`, for proportions of any size.
pub fn Weights.from_big(proportions: [Integer]) -> Weights fails WeightsError {
  if proportions.all(proportion => proportion.is_zero()) { fail WeightsError.no_weight }

  parts = lowest_terms(proportions)
  var whole = Integer.from_int(0)
  for at, part in parts {
    invariant whole.value() == parts[..at].sum(each => each.value())
    invariant every earlier in parts[..at] { earlier.value() >= 0 }

    if part.sign() < 0 { fail WeightsError.negative_weight }
    whole = whole.add(part)
  }

  if whole.sign() <= 0 { panic("a weight was lost in reducing them") }
  Weights { parts, whole }
}

// Returns each criterion's weight, in order.
pub fn Weights.fractions(self) -> List<Fraction> { @parts.map(part => Fraction(part, @whole)) }

// Returns how much weight has to move from some criteria to others, to turn these into `other`.
pub fn Weights.distance_to(self, other: Weights) -> Fraction {
  require @parts.size == other.parts.size

  var gained = Integer.from_int(0)
  for at, part in @parts {
    change = other.parts[at].mul(@whole).sub(part.mul(other.whole))
    if change.sign() > 0 { gained = gained.add(change) }
  }

  Fraction(gained, @whole.mul(other.whole))
}

Weights is Shown {
  fn text(self) -> Text { @fractions().map(weight => "{weight}").join(", ") }
}
