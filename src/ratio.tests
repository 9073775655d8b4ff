import ./fraction { Fraction }

fn shown(number: Ratio) -> Text { "{Fraction(number.top, number.bottom)}" }

fn decimal_of(text: Str) -> Ratio { parse_decimal(text) else panic("it's a decimal") }

test "a decimal is read exactly" {
  texts = ["12", "1.5", "1.50", "-0.25", "007.010", "-0", "-0.00"]
  expect texts.map(text => shown(decimal_of(text))).join(" ") == "12 3/2 3/2 -1/4 701/100 0 0"
}

test "nothing else is a decimal" {
  text = each(
    "",
    "-",
    ".",
    "1,250",
    "1e3",
    ".5",
    "5.",
    "-.5",
    "+5",
    " 5",
    "5 ",
    "5\n",
    "--5",
    "5-",
    "1.-5",
    "1.+5",
    "1.2.3",
    "1_000",
    "0x10",
    "inf",
    "−5",
    "٥",
    "５",
  )
  expect parse_decimal(text) is none
}

test "a decimal may be longer than big integers allow by default" {
  (zeros, power) = ("0".repeat(6_000), Integer.from_int(10).pow(6_001))
  number = decimal_of("-1{zeros}0.{zeros}1")
  expect number.top == power.mul(power).add_int(1).neg() and number.bottom == power
}

test "ratios are compared, subtracted and divided by their values" {
  (half, less) = (decimal_of("0.50"), decimal_of("-1.5"))
  expect less.is_below(half) and not half.is_below(decimal_of("0.5"))
  expect half.is_same_as(decimal_of("0.5")) and not half.is_same_as(less)
  expect shown(less.minus(half)) == "-2" and shown(half.over(less)) == "-1/3"
  expect shown(Ratio(3).over(half)) == "6"
}
