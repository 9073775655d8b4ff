fn fraction_of(top: Int, bottom: Int) -> Fraction {
  Fraction(Integer.from_int(top), Integer.from_int(bottom))
}

expect "{fraction_of(-6, 4)}" == "-3/2"
expect "{fraction_of(0, 7)}" == "0"

// The claims say that a fraction keeps its value, but not that it's in lowest terms.
test "fractions with the same value are equal" (top: i32, bottom: u16, factor: u16) {
  (denominator, common) = (Int(bottom) + 1, Int(factor) + 1)
  expect fraction_of(top * common, denominator * common) == fraction_of(top, denominator)
}

test "a fraction that's too large for a float shows as an infinity" {
  (huge, three) = (Integer.from_int(10).pow(400), Integer.from_int(3))
  expect Fraction(huge, three).to_float() == F64.infinity()
  expect Fraction(huge.neg(), three).to_float() == -F64.infinity()
  expect Fraction(huge.add_int(1), huge.mul_int(4)).to_float() == 0.25
}
