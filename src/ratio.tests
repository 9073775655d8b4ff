import ./fraction { Fraction }

fn shown(number: Ratio) -> Text { "{Fraction(number.top, number.bottom)}" }

fn ratio_of(top: Int, bottom: Int) -> Ratio {
  Ratio { top: Integer.from_int(top), bottom: Integer.from_int(bottom) }
}

test "ratios are compared, subtracted and divided by their values" {
  (half, less) = (ratio_of(50, 100), ratio_of(-15, 10))
  expect less.is_below(half) and not half.is_below(ratio_of(5, 10))
  expect half.is_same_as(ratio_of(5, 10)) and not half.is_same_as(less)
  expect shown(less.minus(half)) == "-2" and shown(half.over(less)) == "-1/3"
  expect shown(Ratio(3).over(half)) == "6"
}
