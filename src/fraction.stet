import big { Integer }

// An exact fraction. The package only returns ones in lowest terms, so `==` compares their values.
pub type Fraction { pub readonly numerator: Integer, pub readonly denominator: Integer }
  where denominator.sign() > 0

pub Fraction is Equal

// The fraction's value is `top / bottom`.
pub spec fn Fraction.is_ratio(self, top: Int, bottom: Int) -> Bool {
  bottom > 0 and @numerator.value() * bottom == top * @denominator.value()
}

pub fn Fraction.new(numerator: Integer, denominator: Integer) -> Fraction {
  require denominator.sign() > 0
  claim result.is_ratio(numerator.value(), denominator.value())

  common = numerator.magnitude.gcd(denominator.magnitude).to_integer()
  Fraction { numerator: quotient(numerator, common), denominator: quotient(denominator, common) }
}

// Returns the nearest float, for display. Weights that were rounded may give other ranks. It's an
// infinity if no float is large enough.
pub fn Fraction.to_float(self) -> F64 {
  @numerator.divide_to_float(@denominator) else (F64(@numerator.sign()) * F64.infinity())
}

Fraction is Shown {
  fn text(self) -> Text {
    if @denominator.to_int() == 1 { "{@numerator}" } else { "{@numerator}/{@denominator}" }
  }
}

// Divides by a number that's known to be a factor. The factors come from big's `gcd`, which isn't
// proved, so this checks that nothing is left over.
pub fn quotient(multiple: Integer, factor: Integer) -> Integer {
  claim factor.value() != 0 and result.value() * factor.value() == multiple.value()

  division = multiple.div_rem_truncated(factor) else panic("a factor is never 0")
  if not division.remainder.is_zero() { panic("a factor leaves no remainder") }
  division.quotient
}

// Divides out the numbers' common factor. At least one of them mustn't be 0.
pub fn lowest_terms(numbers: [Integer]) -> List<Integer> {
  claim result.size == numbers.size
  claim every at, number in numbers { result[at].value().sign() == number.value().sign() }
  claim every at, number in numbers {
    result[at].value() * numbers.sum(each => each.value())
      == number.value() * result.sum(each => each.value())
  }

  var common = big.Nat.zero()
  for number in numbers { common = common.gcd(number.magnitude) }

  factor = common.to_integer()
  reduced = numbers.map(number => quotient(number, factor))
  proof sum_is_scaled(numbers, reduced, factor.value())
  reduced
}

proof fn sum_is_scaled(numbers: [Integer], reduced: [Integer], factor: Int) {
  require numbers.size == reduced.size
  require every at, number in numbers { number.value() == factor * reduced[at].value() }
  claim numbers.sum(each => each.value()) == factor * reduced.sum(each => each.value())

  last = numbers.size - 1
  if last >= 0 { sum_is_scaled(numbers[..last], reduced[..last], factor) }
}
