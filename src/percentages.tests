fn written(proportions: [Int], places: Size) -> Text {
  Percentages(Weights(proportions), places).decimals().join(" ")
}

test "percentages have all their places, and no point if there are none" {
  expect written([4, 5, 1], 0) == "40 50 10"
  expect written([4, 5, 1], 3) == "40.000 50.000 10.000"
  expect written([0, 1], 0) == "0 100"
  expect written([0, 1, 99_999], 4) == "0.0000 0.0010 99.9990"
  expect written([7], 1) == "100.0"
}

test "what's left goes to those that lost the most, and then to the earlier" {
  expect written([4, 2, 1], 1) == "57.1 28.6 14.3"
  expect written([1, 1, 1], 1) == "33.4 33.3 33.3"
  expect written([1, 1, 4], 1) == "16.7 16.7 66.6"
  expect written([1, 0, 9_999], 1) == "0.0 0.0 100.0"
  expect written([0, 1, 1, 1], 0) == "0 34 33 33"
}

test "losses are compared exactly, however close they are" {
  most = Int.max_value()
  expect written([most - 1, most, most - 1], 1) == "33.3 33.4 33.3"
}

test "with more criteria than units, the first hundred get one each" {
  expect written(List.filled(150, 1), 0) == "1 ".repeat(100) + "0 ".repeat(49) + "0"
}

test "there's no limit on the places" {
  expect written([1, 2], 6_000) == "33.{"3".repeat(6_000)} 66.{"6".repeat(5_999)}7"
}

// Hands out one unit at a time, each to the first criterion that's furthest below its exact share.
fn model_units(proportions: [Int], hundred: Int) -> List<Int> {
  whole = proportions.sum()
  var units = proportions.map(proportion => proportion * hundred / whole)
  while units.sum() < hundred {
    owed = List.filled_by(units.size, at => proportions[at] * hundred - units[at] * whole)
    units[owed.find(owed.max() else panic("there are criteria")) else panic("it's there")] += 1
  }

  units
}

type Places = Int where 0 <= it <= 8

test "percentages agree with a plain model" (given: [u8], coarse: Bool, places: Places) {
  proportions = given.map(each => if coarse { Int(each) % 4 } else { Int(each) }) + [1]
  one = Int(10).pow(places)
  expected = model_units(proportions, 100 * one).map(units => {
    if places == 0 { "{units}" } else { "{units / one}.{(units % one).zero_pad(places)}" }
  })

  expect written(proportions, places) == expected.join(" ")
}
