fn fraction_of(top: Int, bottom: Int) -> Fraction {
  Fraction(Integer.from_int(top), Integer.from_int(bottom))
}

expect "{fraction_of(-6, 4)}" == "-3/2"
expect "{fraction_of(0, 7)}" == "0"

// The claims say that a fraction keeps its value, but not that it's in lowest terms.
test "fractions with the same value are equal" (top: i32, bottom: u16, factor: u16) {
  (denominator, common) = (Int(bottom) + 1, Int(factor) + 1)
  expect fraction_of(top * common, denominator * common) == fraction_of(top, denominator)
}
