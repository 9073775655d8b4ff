import ./fraction { Fraction }

fn parsed(text: Str) -> Ratio { parse_decimal(text) else panic("it's a decimal") }

test "a decimal is read exactly" {
  texts = ["12", "1.5", "1.50", "-0.25", "007.010", "-0", "-0.00"]
  values = texts.map(parsed).map(number => "{Fraction(number.top, number.bottom)}")
  expect values.join(" ") == "12 3/2 3/2 -1/4 701/100 0 0"
}

test "text that isn't plain digits, with an optional minus and point, is no decimal" {
  text = each(
    "",
    "-",
    ".",
    "1,250",
    "1e3",
    ".5",
    "5.",
    "-.5",
    "+5",
    " 5",
    "5 ",
    "5\n",
    "--5",
    "5-",
    "1.-5",
    "1.+5",
    "1.2.3",
    "1_000",
    "0x10",
    "inf",
    "−5",
    "٥",
    "５",
  )
  expect parse_decimal(text) is none
}

test "a decimal may be longer than big integers allow by default" {
  (zeros, power) = ("0".repeat(6_000), Integer.from_int(10).pow(6_001))
  number = parsed("-1{zeros}0.{zeros}1")
  expect number.top == power.mul(power).add_int(1).neg() and number.bottom == power
}
