// Says how a measurement or a scale's number may be written, and reads it exactly.

import big { Integer, Nat }
import system
import ./ratio { Ratio }
import ./rational { Rational }

// An optional minus sign, digits, and optionally a point and more digits.
pub spec fn is_decimal(text: Str) -> Bool {
  opaque

  (before, after) = unsigned(text).cut('.')
  are_digits(before) and (after is none or (after is some(places) and are_digits(places)))
}

// The number that a decimal stands for.
pub spec fn value_of(text: Str) -> Rational {
  opaque

  claim result.bottom > 0

  (before, after) = unsigned(text).cut('.')
  places = after else []
  bottom = big.power(10, places.size)
  size = value_of_digits(before, 10) * bottom + value_of_digits(places, 10)
  Rational { top: if text.starts_with("-") { -size } else { size }, bottom }
}

spec fn unsigned(text: Str) -> [u8] { text.bytes[Int(text.starts_with("-"))..] }

spec fn are_digits(text: [u8]) -> Bool {
  text.size > 0 and every c in text { '0' <= c <= '9' }
}

pub fn parse_decimal(text: Str) -> Ratio? {
  claim (result is not none) == is_decimal(text)
  claim if result is some(number) { number.value() == value_of(text) }

  (before, after) = (text.strip_prefix("-") else text).cut('.')
  var size = try Nat.parse_decimal(before, system.no_limit), bottom = Nat.from_u64(1)
  if after is some(places) {
    rest = try Nat.parse_decimal(places, system.no_limit)
    bottom = Nat.from_u64(10).pow(places.size)
    size = size.mul(bottom).add(rest)
  }

  top = Integer.from_sign_and_magnitude(text.starts_with("-"), size)
  Ratio { top, bottom: bottom.to_integer() }
}
