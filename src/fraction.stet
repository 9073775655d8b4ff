import big { Integer }

// An exact fraction. The package only returns ones in lowest terms, so `==` compares their values.
pub type Fraction { pub readonly numerator: Integer, pub readonly denominator: Integer }
  where denominator.sign() > 0

pub Fraction is Equal

pub fn Fraction.new(numerator: Integer, denominator: Integer) -> Fraction {
  require denominator.sign() > 0

  common = numerator.magnitude.gcd(denominator.magnitude).to_integer()
  Fraction { numerator: quotient(numerator, common), denominator: quotient(denominator, common) }
}

// Returns the nearest float, for display. Weights that were rounded may give other ranks. It panics
// if no float is large enough, but the fractions that the package returns are at most 1.
pub fn Fraction.to_float(self) -> F64 {
  @numerator.divide_to_float(@denominator) else panic("the fraction is too large for a float")
}

Fraction is Shown {
  fn text(self) -> Text {
    if @denominator.to_int() == 1 { "{@numerator}" } else { "{@numerator}/{@denominator}" }
  }
}

// Divides by a number that's known to be a factor.
pub fn quotient(multiple: Integer, factor: Integer) -> Integer {
  division = multiple.div_rem_truncated(factor) else panic("a factor is never 0")
  division.quotient
}

// Divides out the numbers' common factor. At least one of them mustn't be 0.
pub fn lowest_terms(numbers: [Integer]) -> List<Integer> {
  var common = big.Nat.zero()
  for number in numbers { common = common.gcd(number.magnitude) }

  factor = common.to_integer()
  numbers.map(number => quotient(number, factor))
}
