fn points(scale: Scale, texts: [Str]) -> Text {
  rule = Rule(scale)
  column = texts.map(text => rule.read(text))
  rule.points(column).map(earned => "{earned}").join(", ")
}

expect points(:as_given, ["0.1", "-0.25", "250"]) == "1/10, -1/4, 250"
expect points(each(Scale.as_given, :marks("1"), :worst_to_best(:lower)), []) == ""

test "marks run from 0 to the top" {
  expect points(:marks("7.5"), ["0", "-0", "2.5", "7.50"]) == "0, 0, 100/3, 100"
  expect points(:marks("7.5"), ["7.500001"]) fails :above_top_mark
  expect points(:marks("7.5"), ["-0.000001"]) fails :negative
  expect points(:marks(each("0", "-0.0", "-5")), []) fails :not_above_zero
  expect points(:marks("ten"), []) fails :not_a_decimal
}

test "anchors may be either way round, and points stop at them" {
  texts: List<Str> = ["-3", "-2", "-1", "1.0", "9"]
  expect points(:anchored("-2", "1"), texts) == "0, 0, 100/3, 100, 100"
  expect points(:anchored("1", "-2"), texts) == "100, 100, 200/3, 0, 0"
  expect points(:anchored("20", "20.0"), []) fails :equal_anchors
  expect points(each(Scale.anchored("", "1"), :anchored("1", "")), []) fails :not_a_decimal
}

test "a share of the best is measured from 0" {
  expect points(:share_of_best(:lower), ["1.5", "0.5", "2"]) == "100/3, 100, 25"
  expect points(:share_of_best(:lower), ["1", each("0", "-1")]) fails :not_above_zero
  expect points(:share_of_best(:higher), ["0", "1.5", "0.5"]) == "0, 100, 100/3"
  expect points(:share_of_best(:higher), ["0", "-0.0"]) == "100, 100"
  expect points(:share_of_best(:higher), ["1", "-0.1"]) fails :negative
}

test "worst to best spans the items" {
  expect points(:worst_to_best(:higher), ["0", "-2.5", "5"]) == "100/3, 0, 100"
  expect points(:worst_to_best(:lower), ["0", "-2.5", "5"]) == "200/3, 100, 0"
  expect points(:worst_to_best(each(Better.all)), ["9", "9.0"]) == "100, 100"
  expect points(:worst_to_best(each(Better.all)), ["-4"]) == "100"
}
